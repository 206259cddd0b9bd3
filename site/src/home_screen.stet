// The first screen, with whatever is waiting for this person.
import icons { Icon }
import widgets/dialog
import ../../src/account
import ../../src/classes { ListedClass }
import ./layout { Field, FormButtons, Shell }

view HomeScreen() at "/" in Shell {
  live name = await Server.account.my_name()
  live is_staff = await Server.account.is_staff()
  live taught = await Server.classes.taught()

  <header><h1>"Sholem aleykhem, " <bdi>{@name}</bdi></h1></header>
  if @is_staff { <Teaching taught={@taught}/> }
}

view Teaching(taught: [ListedClass]) {
  var is_starting = false

  <section>
    <header>
      <h2>"Classes you teach"</h2>
      <button on.click={@is_starting = true}><Icon name={icons.plus}/>"Start a class"</button>
    </header>
    if taught.is_empty() {
      <p class="empty">"Start a class, and you'll get a code for your students to join it with."</p>
    }
    <ul class="cards">
      for class in taught {
        <li class="card class-card"><h3 dir="auto">{class.title}</h3></li>
      }
    </ul>
    if @is_starting { <NewClassDialog on.close={@is_starting = false}/> }
  </section>
}

view NewClassDialog(on.close) {
  <dialog.Dialog aria-label="New class" on.close={on.close()}>
    <form
      on.submit={
        _ = await Server.classes.start(form)
        on.close()
      }
    >
      <h2>"New class"</h2>
      <Field label="Name of the class" name="title" dir="auto" required autofocus/>
      <FormButtons accept="Start" on.cancel={on.close()}/>
    </form>
  </dialog.Dialog>
}
