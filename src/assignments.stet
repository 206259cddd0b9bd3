// Getting an interview labeled: its interviewer hands it in, and the instructor picks a classmate.
import calls
import server/backend { User }
import ./access
import ./interviews { Summary }
import ./state { Interview, State }

// Gives every interview of a class, newest first.
export query in_class(user: User, db: State, class_id: Text) -> List<Summary> {
  access.class_interview_ids(db, user, class_id)
    .reversed()
    .map(id => interviews.summarize(db, user, id))
}

export mutation hand_in(user: User, edit db: State, id: Text) {
  saved = access.interview(db, user, id, :write)
  if db.questions.count_under(id) == 0 { fail calls.invalid("Type at least one question first.") }
  db.interviews.put(id, Interview { ..saved, is_handed_in: true })
}

// With no `labeler_id`, this takes the interview away from whoever has it.
export mutation assign(user: User, edit db: State, id: Text, labeler_id: Text?) {
  saved = access.interview(db, user, id, :assign)
  if labeler_id == saved.interviewer_id {
    fail calls.invalid("A student can't label their own interview.")
  }

  if labeler_id is some(chosen) and not db.enrollments.has((saved.class_id, chosen)) {
    fail calls.invalid("That student isn't in this class.")
  }

  db.interviews.put(id, Interview { ..saved, labeler_id })
}
