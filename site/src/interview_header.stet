// The top of an interview's screen: who took part, and what can be done with the whole of it.
import calls
import icons { Icon }
import locale
import router
import widgets/dialog
import widgets/menus
import ../../src/assignments
import ../../src/classes
import ../../src/enrollment
import ../../src/interviews { Outline, Summary }
import ./interview_forms { DetailsDialog }
import ./labeler_menu { LabelerMenu }
import ./move_dialog { MoveDialog }
import ./stage { StageBadge }

pub view InterviewHeader(interview: Summary) {
  <header class="interview-header">
    <hgroup>
      <h1><bdi>{interview.details.title}</bdi></h1>
      <p class="byline">
        <bdi>{interview.interviewer}</bdi>
        " interviewed "
        <bdi>{interview.narrator else "someone outside the class"}</bdi>
        " · {locale.date(interview.details.held_on)} · "
        if interview.is_mine {
          <bdi>{interview.class_title}</bdi>
        } else {
          <a href="/classes/{interview.class_id}"><bdi>{interview.class_title}</bdi></a>
        }
      </p>
    </hgroup>
    <div class="row progress">
      <StageBadge interview={interview}/>
      if interview.is_mine {
        <NextStep interview={interview}/>
        <InterviewMenu interview={interview}/>
      } else {
        <Assignment interview={interview}/>
      }
    </div>
  </header>
}

view NextStep(interview: Summary) {
  if interview.labeler is some(labeler) {
    <span class="muted">"Labeler: " <bdi>{labeler}</bdi></span>
  } else if not interview.is_handed_in and interview.measures.size > 0 {
    <button
      data-tip="Tells your instructor that it's ready to be labeled"
      on.click={await Server.assignments.hand_in(interview.id)}
    >
      <Icon name={icons.send}/>
      "Hand in"
    </button>
  }
}

view Assignment(interview: Summary) {
  live class = Server.classes.overview(interview.class_id)

  if interview.labeler is not none { <span class="muted">"Labeler"</span> }
  <LabelerMenu interview={interview} students={@class?.students else []}/>
}

view InterviewMenu(interview: Summary) {
  live joined = Server.enrollment.mine()
  live others = (@joined else []).filter(class => class.id != interview.class_id)
  live decision = calls.deciding_on(Outline {
    id: interview.id,
    title: interview.details.title,
    question_count: interview.measures.size,
  })

  var is_editing = false
  var is_moving = false

  fn delete() {
    is_sure = await dialog.confirm(
      "Delete this interview?",
      detail: "Its questions, answers and labels go too, and can't be brought back.",
      accept: "Delete",
      is_destructive: true,
    )
    if not is_sure { return }
    await Server.interviews.delete(@decision.seen)
    router.replace("/")
  }

  <menus.Menu class="icon" aria-label="More for this interview">
    view label() { <Icon name={icons.ellipsis}/> }
    <menus.MenuItem on.click={@is_editing = true}>"Edit details"</menus.MenuItem>
    if not @others.is_empty() {
      <menus.MenuItem on.click={@is_moving = true}>"Move to another class"</menus.MenuItem>
    }
    <menus.MenuItem on.click={await delete()}>"Delete interview"</menus.MenuItem>
  </menus.Menu>
  if @is_editing and @joined is some(classes) {
    <DetailsDialog interview={interview} joined={classes} on.close={@is_editing = false}/>
  }
  if @is_moving {
    <MoveDialog interview={interview} others={@others} on.close={@is_moving = false}/>
  }
}
