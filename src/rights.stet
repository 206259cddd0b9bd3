// Who may see what, in the words of NOTES.md. Claims use these, and they share no code with
// access.stet, so that a mistake there can't change the rule along with the code.
import server/backend { User }
import ./roles { Role }
import ./state { State }

pub spec fn teaches(db: State, user: User, class_id: Str) -> Bool {
  user.role >= Role.instructor.rank() and db.classes.row(class_id)?.instructor_id == user.id
}

pub spec fn is_interviewer(db: State, user: User, id: Str) -> Bool {
  db.interviews.row(id)?.interviewer_id == user.id
}

pub spec fn is_instructor(db: State, user: User, id: Str) -> Bool {
  db.interviews.row(id) is some(held) and teaches(db, user, held.class_id)
}

pub spec fn is_labeler(db: State, user: User, id: Str) -> Bool {
  db.interviews.row(id)?.labeler_id == user.id
}

// These two may see an interview's answers and details.
pub spec fn may_read(db: State, user: User, id: Str) -> Bool {
  is_interviewer(db, user, id) or is_instructor(db, user, id)
}
