// Where the interviewer moves an interview to another of their classes.
import calls
import widgets/dialog
import ../../src/enrollment { JoinedClass }
import ../../src/interviews { Summary }
import ./layout { FormButtons }

pub view MoveDialog(interview: Summary, others: [JoinedClass], on.close) {
  // A class stays on offer if the student is removed from it meanwhile, so that the server can say
  // why the move is refused.
  var offered: List<JoinedClass> = others
  var class_id = ""

  fn move() {
    if @class_id.is_empty() { fail calls.invalid("Choose a class.", field: "class_id") }
    await Server.interviews.move(interview.id, @class_id)
    await on.close()
  }

  <dialog.Dialog aria-label="Move to another class" on.close={on.close()}>
    <form data-never-store="" on.submit={await move()}>
      <h2>"Move to another class"</h2>
      <p class="muted">"Its questions, answers, labels and rulings all go with it."</p>
      <fieldset>
        <legend>"Move it to"</legend>
        for class in @offered {
          <label>
            <input
              type="radio"
              name="class_id"
              value={class.id}
              checked={@class_id == class.id}
              on.change={@class_id = class.id}
            />
            <span><bdi>{class.title}</bdi> ", taught by " <bdi>{class.instructor}</bdi></span>
          </label>
        }
      </fieldset>
      <Consequences interview={interview} chosen={others.first_where(it => it.id == @class_id)}/>
      <FormButtons accept="Move" on.cancel={on.close()}/>
    </form>
  </dialog.Dialog>
}

view Consequences(interview: Summary, chosen: read JoinedClass?) {
  <div class="stack consequences" aria-live="polite">
    <p>
      "Only you and " <bdi>{chosen?.instructor else "the new class's instructor"}</bdi>
      " will be able to read the answers."
    </p>
    if chosen is some(class)
        and interview.labeler is some(labeler)
        and not class.classmates.any(it => it.id == interview.labeler_id) {
      <p class="warning">
        <bdi>{labeler}</bdi>
        " isn't in that class, and will stop being the labeler. The labels so far are kept."
      </p>
    }
  </div>
}
