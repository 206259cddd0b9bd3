// Who may make which change to the saved rows. `State.rules` asks these of every change, so they
// don't share any code with access.stet, whose mistakes they're there to stop.
import ./roles { Role }
import ./state { State }

// One transaction, and who made it.
pub data Change { before: read State, after: read State, user_id: Text, rank: Int }

pub fn Change.keeps_classes(self) -> Bool {
  @after.classes.all_changes(@before.classes, (_, old_class, new_class) => {
    @rank >= Role.instructor.rank()
      and new_class?.instructor_id == @user_id
      and (old_class is none or old_class?.instructor_id == @user_id)
  })
}

pub fn Change.keeps_enrollments(self) -> Bool {
  @after.enrollments.all_changes(@before.enrollments, ((class_id, student_id), _, enrollment) => {
    if enrollment is none { return @is_by_instructor(class_id) }
    student_id == @user_id
      and @before.classes.get(class_id) is some(class)
      and class.instructor_id != student_id
  })
}

pub fn Change.keeps_interviews(self) -> Bool {
  @after.interviews.all_changes(
    @before.interviews,
    (_, old_row, new_row) => match (old_row, new_row) {
      (none, some(added)) =>
        added.interviewer_id == @user_id and @before.enrollments.has((added.class_id, @user_id))
      (some(was), some(edited)) => was.interviewer_id == @user_id
        and edited.interviewer_id == was.interviewer_id
        and edited.class_id == was.class_id
      (some(removed), none) => removed.interviewer_id == @user_id
      (none, none) => true
    },
  )
}

fn Change.is_by_instructor(self, class_id: Str) -> Bool {
  @rank >= Role.instructor.rank() and @before.classes.get(class_id)?.instructor_id == @user_id
}
