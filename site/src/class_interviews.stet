// The instructor's table of a class's interviews.
import fields
import locale
import time
import extra/data_table { DataTable, FilterOption }
import widgets/toasts
import ../../src/assignments
import ../../src/classes { Student }
import ../../src/interviews { Summary }
import ./labeler_menu { LabelerMenu }
import ./stage { Stage, stage_of, StageBadge }

// What the table sorts, searches and filters by.
data Row {
  id: Text,
  title: Text,
  interviewer: Text,
  held_on: time.Date,
  questions: Int,
  labeled: Int,
  stage: Stage,
  labeler: Text,
}

Row is fields.Fields

fn Row.new(interview: Summary) -> Row {
  Row {
    id: interview.id,
    title: interview.details.title,
    interviewer: interview.interviewer,
    held_on: interview.details.held_on,
    questions: interview.measures.size,
    labeled: interview.measures.count(it => it.kind is not none),
    stage: stage_of(interview),
    labeler: interview.labeler else "",
  }
}

pub view ClassInterviews(class_id: Str, interviews: [Summary], students: [Student]) {
  live stages = Stage.all.map(it => FilterOption { value: it.name, label: it.title })
  live columns = [
    data_table.column("title", "Interview", cell_class: "wrap"),
    data_table.column("interviewer", "Interviewer"),
    data_table.column("held_on", "Date"),
    data_table.column("questions", "Questions"),
    data_table.column("labeled", "Labeled"),
    data_table.column("stage", "Stage", options: @stages),
    data_table.column("labeler", "Labeler"),
  ]
  live rows = interviews.map(it => Row(it))
  live table = data_table.table(@rows, row => row.id, @columns)

  live waiting = @rows.count(row => row.stage is :needs_a_labeler)

  if @waiting > 0 { <ShareOut class_id={class_id} waiting={@waiting}/> }
  <DataTable table={@table} label="Interviews" empty="Nobody has started an interview yet.">
    view cell(row, field) {
      interview = interviews.first_where(it => it.id == row.id) else return
      match field {
        "title" => <TitleCell interview={interview}/>
        "held_on" => "{locale.date(row.held_on)}"
        "stage" => <StageBadge interview={interview}/>
        "labeler" => <div class="row"><LabelerMenu interview={interview} students={students}/></div>
        else => "{@table.cell_text(row, field)}"
      }
    }
  </DataTable>
}

view TitleCell(interview: Summary) {
  <a href="/interviews/{interview.id}"><bdi>{interview.details.title}</bdi></a>
  if interview.reworded_count > 0 {
    <small class="reworded warning">
      "{interview.reworded_count.with_noun("question", "questions")} reworded since an instructor labeled"
      if interview.reworded_count == 1 { " it" } else { " them" }
    </small>
  }
  if interview.lapsed_count > 0 {
    <small class="lapsed-count warning">
      "{interview.lapsed_count.with_noun("ruling", "rulings")} lapsed when the transcript changed"
    </small>
  }
}

view ShareOut(class_id: Str, waiting: Int) {
  fn share_out() {
    found = await Server.assignments.share_out(class_id)
    if found == 0 {
      toasts.show("Sharing out found nobody, so choose a labeler yourself.", kind: :warning)
    } else {
      toasts.show(
        "{found.with_noun("interview has", "interviews have")} been given a labeler.",
        kind: :success,
      )
    }
  }

  <div class="card row share-out">
    <p>
      <strong>"{waiting.with_noun("interview needs", "interviews need")} a labeler."</strong>
      " Sharing out picks the least busy classmate who wasn't there, and passes over disabled accounts."
    </p>
    <button class="primary end" on.click={await share_out()}>"Share out"</button>
  </div>
}
