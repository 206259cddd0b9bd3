// The classes on the first screen: those that someone teaches, and those that they've joined.
import icons { Icon }
import router
import widgets/dialog
import ../../src/classes { ListedClass }
import ../../src/enrollment { JoinedClass }
import ./layout { Field, FormButtons }

pub view TaughtClasses(taught: [ListedClass]) {
  var is_starting = false

  <section>
    <header>
      <h2>"Classes you teach"</h2>
      <button on.click={@is_starting = true}><Icon name={icons.plus}/>"Start a class"</button>
    </header>
    if taught.is_empty() {
      <p class="empty">"Start a class, and you'll get a code for your students to join it with."</p>
    }
    <ul class="cards">
      for class in taught {
        <li class="card class-card">
          <h3><a href="/classes/{class.id}"><bdi>{class.title}</bdi></a></h3>
          <p class="muted">{class.student_count.with_noun("student", "students")}</p>
          <footer>
            <span>{class.interview_count.with_noun("interview", "interviews")}</span>
            if class.waiting_count > 0 {
              <span class="badge warning">
                "{class.waiting_count.with_noun("needs", "need")} a labeler"
              </span>
            }
          </footer>
        </li>
      }
    </ul>
    if @is_starting { <NewClassDialog on.close={@is_starting = false}/> }
  </section>
}

view NewClassDialog(on.close) {
  <dialog.Dialog aria-label="New class" on.close={on.close()}>
    <form
      on.submit={
        id = await Server.classes.start(form)
        router.push("/classes/{id}")
      }
    >
      <h2>"New class"</h2>
      <Field label="Name of the class" name="title" dir="auto" required autofocus/>
      <FormButtons accept="Start" on.cancel={on.close()}/>
    </form>
  </dialog.Dialog>
}

pub view JoinedClasses(joined: [JoinedClass], may_teach: Bool) {
  live is_next_step = joined.is_empty() and not may_teach

  <section class="stack">
    <h2>
      if @is_next_step {
        "Join a class"
      } else if joined.is_empty() {
        "Join one as a student"
      } else {
        "Classes you're in"
      }
    </h2>
    if @is_next_step {
      <p class="muted">
        "Ask your instructor for the class's code. Then you can type up an interview."
      </p>
    }
    <ul class="list joined-classes">
      for class in joined {
        <li>
          <div>
            <bdi>{class.title}</bdi>
            <small>
              "Taught by " <bdi>{class.instructor}</bdi>
              " · {class.classmates.size.with_noun("classmate", "classmates")}"
            </small>
          </div>
        </li>
      }
    </ul>
    <form
      class="row"
      on.submit={
        await Server.enrollment.join(form)
        form.reset()
      }
    >
      <div>
        <input
          name="code"
          aria-label="Class code"
          placeholder="Class code"
          autocomplete="off"
          required
        />
      </div>
      <button class.primary={@is_next_step}>"Join the class"</button>
    </form>
  </section>
}
