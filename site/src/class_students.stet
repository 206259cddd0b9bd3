// The instructor's list of a class's students.
import avatar { Avatar }
import widgets/dialog
import ../../src/classes { Student }

pub view Students(class_id: Str, students: [Student]) {
  <ul class="list students" tabindex="-1">
    for student in students { <StudentRow class_id={class_id} student={student}/> }
  </ul>
}

pub view DisabledBadge() { <span class="badge danger disabled">"disabled"</span> }

view StudentRow(class_id: Str, student: Student) {
  fn remove() {
    is_sure = await dialog.confirm(
      "Remove {student.name} from the class?",
      detail: "They keep their own interviews, but stop labeling. The class gets a new code, so that they can't rejoin with the old one.",
      accept: "Remove",
      is_destructive: true,
    )
    if is_sure { await Server.classes.remove_student(class_id, student.id) }
  }

  <li>
    <Avatar name={student.name}/>
    <div>
      <span>
        <bdi>{student.name}</bdi> if student.is_disabled { " " <DisabledBadge/> }
      </span>
      <small>
        "{student.interview_count.with_noun("interview", "interviews")} · {student.assigned_count} assigned to label"
      </small>
    </div>
    <button class="ghost" aria-label="Remove {student.name}" on.click={await remove()}>
      "Remove"
    </button>
  </li>
}
