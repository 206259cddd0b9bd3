// The menu in which the instructor picks who labels an interview.
import icons { Icon }
import widgets/menus
import ../../src/assignments
import ../../src/classes { Student }
import ../../src/interviews { Summary }
import ./class_students { DisabledBadge }

pub view LabelerMenu(interview: Summary, students: [Student]) {
  <menus.Menu class="small labeler-menu" aria-label="Labeler of {interview.details.title}">
    view label() {
      <bdi>{interview.labeler else "Choose a labeler"}</bdi>
      <Icon name={icons.chevron_down}/>
    }
    for student in students if student.id != interview.interviewer_id {
      <menus.RadioItem
        checked={student.id == interview.labeler_id}
        on.click={await Server.assignments.assign(interview.id, student.id)}
      >
        <bdi>{student.name}</bdi>
        if student.is_disabled { <DisabledBadge/> }
        if student.id == interview.details.narrator_id {
          <small class="end warning">"knows the answers"</small>
        } else {
          <small class="end muted">"{student.assigned_count} assigned"</small>
        }
      </menus.RadioItem>
    }
    <menus.RadioItem
      checked={interview.labeler_id is none}
      on.click={await Server.assignments.assign(interview.id, none)}
    >
      "Nobody"
    </menus.RadioItem>
  </menus.Menu>
  if students.any(it => it.id == interview.labeler_id and it.is_disabled) { <DisabledBadge/> }
  if interview.labeler_id is not none and interview.labeler_id == interview.details.narrator_id {
    <span class="badge warning">"knows the answers"</span>
  }
}
