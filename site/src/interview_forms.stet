// The dialogs that start an interview, and change its title, narrator or date.
import editing { Draft }
import locale
import router
import time
import widgets/dialog
import ../../src/enrollment { Classmate, JoinedClass }
import ../../src/interviews { Details, Summary }
import ../../src/state { Title }
import ./layout { Field, FormButtons }

// A classmate's id, or `outsider`. It's blank until the student has chosen.
type NarratorChoice = Text where not it.is_empty(), "Choose who you interviewed."

const outsider = "outsider"

pub view NewInterviewDialog(joined: [JoinedClass], on.close) {
  var class_id = joined.last()?.id else ""
  var today = locale.local_date(Clock.now())
  live classmates = joined.first_where(class => class.id == @class_id)?.classmates else []

  fn start(title: Title, narrator_id: NarratorChoice, held_on: time.Date) {
    classmate_id: Text? = if narrator_id == outsider { none } else { narrator_id }
    details = Details { title, narrator_id: classmate_id, held_on }
    id = await Server.interviews.start(@class_id, details)
    router.push("/interviews/{id}")
  }

  <dialog.Dialog aria-label="New interview" on.close={on.close()}>
    // allow(unchecked-edit): This form only adds an interview, and suggests today's date.
    <form on.submit={await start(form)}>
      <h2>"New interview"</h2>
      <Field label="Title" name="title" dir="auto" autocomplete="off" required autofocus/>
      if joined.size > 1 {
        <label>
          "Class"
          <select value={edit @class_id}>
            for class in joined { <option value={class.id}>{class.title}</option> }
          </select>
        </label>
      }
      <label>
        "Who did you interview?"
        <select name="narrator_id" key={@class_id}>
          <option value="">"Choose…"</option>
          <Narrators classmates={@classmates} outsider_value={outsider}/>
        </select>
      </label>
      <Field label="Date" name="held_on" type="date" value={@today} required/>
      <FormButtons accept="Start typing" on.cancel={on.close()}/>
    </form>
  </dialog.Dialog>
}

pub view DetailsDialog(interview: Summary, joined: [JoinedClass], on.close) {
  var draft = Draft.of(interview.details)
  live classmates = joined.first_where(class => class.id == interview.class_id)?.classmates else []

  <dialog.Dialog aria-label="Edit details" on.close={on.close()}>
    <form
      edits={edit @draft}
      key={interview.id}
      on.submit={
        await Server.interviews.update(interview.id, form)
        on.close()
      }
    >
      <h2>"Edit details"</h2>
      <Field label="Title" value={edit @draft.title} dir="auto" required autofocus/>
      <label>
        "Who did you interview?"
        <select value={edit @draft.narrator_id}>
          <Narrators classmates={@classmates} outsider_value=""/>
          // Someone who has left the class since is still the one who was interviewed.
          if interview.details.narrator_id is some(id) and not @classmates.any(it => it.id == id) {
            <option value={id}>{interview.narrator else ""}</option>
          }
        </select>
      </label>
      <Field label="Date" type="date" value={edit @draft.held_on} required/>
      <FormButtons accept="Save" on.cancel={on.close()}/>
    </form>
  </dialog.Dialog>
}

view Narrators(classmates: [Classmate], outsider_value: Str) {
  for classmate in classmates { <option value={classmate.id}>{classmate.name}</option> }
  <option value={outsider_value}>"Someone outside the class"</option>
}
