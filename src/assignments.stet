// Getting an interview labeled: its interviewer hands it in, and the instructor picks a classmate.
import calls
import server/backend { Tx, User }
import server/members { Members }
import ../share/kinds { Labels }
import ../share/waiting
import ./access
import ./account
import ./interviews { Summary }
import ./rights
import ./state { Interview, State }

// Gives every interview of a class, newest first.
export query in_class(user: User, db: State, class_id: Text) -> List<Summary> {
  claim succeeds == rights.teaches(db, user, class_id)
  claim if succeeds {
    result.map(it => it.id) == access.class_interview_ids(db, user, class_id).reversed()
  }

  claim if succeeds {
    every summary in result { interviews.is_measured(db, summary) }
  }

  access.class_interview_ids(db, user, class_id)
    .reversed()
    .map(id => interviews.summarize(db, user, id))
}

export mutation hand_in(user: User, edit db: State, id: Text) {
  saved = access.interview(db, user, id, :write)
  if db.questions.count_under(id) == 0 { fail calls.invalid("Type at least one question first.") }
  db.interviews.put(id, Interview { ..saved, is_handed_in: true })
}

// With no `labeler_id`, this takes the interview away from whoever has it.
export mutation assign(user: User, edit db: State, edit tx: Tx, id: Text, labeler_id: Text?) {
  // The questions go to the classmate who was chosen, and no other interview changes hands.
  claim if succeeds {
    db.interviews.row(id) is some(held) and held.labeler_id == labeler_id
  }

  claim every other: Text {
    other == id or identical(db.interviews.row(other), (old db).interviews.row(other))
  }

  set_labeler(edit db, tx.members, user, id, labeler_id)
}

pub fn set_labeler(edit db: State, accounts: Members, user: User, id: Str, labeler_id: Text?) {
  saved = access.interview(db, user, id, :assign)
  if labeler_id == saved.interviewer_id {
    fail calls.invalid("A student can't label their own interview.")
  }

  if labeler_id is some(chosen) and not db.enrollments.has((saved.class_id, chosen)) {
    fail calls.invalid("That student isn't in this class.")
  }

  if labeler_id is some(chosen) and account.is_disabled(accounts, chosen) {
    fail calls.invalid("That student's account is disabled.")
  }

  db.interviews.put(id, Interview { ..saved, labeler_id })
}

pub fn needs_labeler(db: State, user: User, id: Str) -> Bool {
  claim if succeeds { result == is_waiting(db, id) }

  saved = access.interview(db, user, id, :read)
  waiting.needs_labeler(saved.is_handed_in, saved.labeler_id is not none, () => {
    db.questions_in_order(id).any(row => row.1.labels.kind() is none)
  })
}

pub spec fn is_waiting(db: State, id: Str) -> Bool {
  db.interviews.row(id) is some(held)
    and held.is_handed_in
    and held.labeler_id is none
    and any question_id: Text { db.questions.row((id, question_id))?.labels == Labels {} }
}

// Finds a labeler for each interview that needs one. Returns how many it found.
export mutation share_out(user: User, edit db: State, edit tx: Tx, class_id: Text) -> Int {
  claim every id: Text { is_shared_safely(old db, db, id) }

  var found = 0
  for id in access.class_interview_ids(db, user, class_id) {
    invariant every key: Text { is_shared_safely(old db, db, key) }

    if not needs_labeler(db, user, id) { continue }
    saved = access.interview(db, user, id, :assign)
    labeler_id = least_busy(workloads(db, tx.members, class_id), saved) else continue
    set_labeler(edit db, tx.members, user, id, labeler_id)
    found += 1
  }

  found
}

// The instructor's own choice stands, and nobody who heard the answers has been picked.
spec fn is_shared_safely(before: State, after: State, id: Str) -> Bool {
  was = before.interviews.row(id) else return after.interviews.row(id) is none
  after.interviews.row(id) is some(held)
    and held.class_id == was.class_id
    and held.interviewer_id == was.interviewer_id
    and held.narrator_id == was.narrator_id
    and (held.labeler_id == was.labeler_id
      or (was.labeler_id is none
        and held.labeler_id != was.interviewer_id
        and held.labeler_id != was.narrator_id))
}

data Workload { student_id: Text, assigned: Int }

// This leaves out the students who are disabled.
fn workloads(db: State, accounts: Members, class_id: Str) -> List<Workload> {
  enrolled = db.enrollments.all().under(class_id).keys()
  enrolled.filter(key => not account.is_disabled(accounts, key.1)).map(key => Workload {
    student_id: key.1,
    assigned: db.interviews.count_by(it => it.labeler, key),
  })
}

// Of those who are equally busy, this takes the next one after the interviewer. So when everyone
// hands in one interview, they tend to be passed round in a circle.
fn least_busy(students: [Workload], interview: Interview) -> Text? {
  // Nobody who heard the answers is picked.
  claim if result is some(id) {
    id != interview.interviewer_id and id != interview.narrator_id
  }

  absent = students.filter(it => {
    it.student_id != interview.interviewer_id and it.student_id != interview.narrator_id
  })

  absent.min_by(
    it => (it.assigned, it.student_id < interview.interviewer_id, it.student_id[..])
  )?.student_id
}
