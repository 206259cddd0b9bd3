// Who may see and do what. Queries and mutations get their rows from these functions, and don't
// test the user themselves.
import calls
import server/backend { User }
import server/private_rows
import ../share/pairs { AnswerText }
import ../share/verdicts { Ruling }
import ./revisions
import ./rights { is_instructor, is_interviewer, is_labeler, may_read, teaches }
import ./roles { Role }
import ./state { Class, Interview, State }

// ## Classes

pub fn may_teach(user: User) -> Bool { user.role >= Role.instructor.rank() }

pub fn check_may_teach(user: User) {
  if not may_teach(user) {
    fail calls.forbidden("Only an instructor can start a class.")
  }
}

pub fn taught_class_ids(db: State, user: User) -> List<Text> {
  claim every id: Text { result.has(id) == teaches(db, user, id) }
  claim is_ascending(result)

  if not may_teach(user) { return [] }
  db.classes.all_with_key(it => it.instructor, user.id).keys()
}

pub fn taught_class(db: State, user: User, id: Str) -> Class {
  claim succeeds == teaches(db, user, id)

  if db.classes.get(id) is some(class) and may_teach(user) and class.instructor_id == user.id {
    return class
  }

  fail calls.not_found("That isn't a class that you teach.")
}

pub fn joined_classes(db: State, user: User) -> List<(Text, Class)> {
  keys = db.enrollments.all_with_key(it => it.student, user.id).keys()
  keys.map(((class_id, _)) => (class_id, db.class(class_id)))
}

// Whoever has a class's code may join it. Returns the class's id.
pub fn class_to_join(db: State, user: User, code: Str) -> Text {
  (id, class) = db.classes.find(it => it.join_code, code)
    else fail calls.invalid("No class has that code. Check it with your instructor.", field: "code")
  if class.instructor_id == user.id { fail calls.invalid("You teach that class.", field: "code") }
  id
}

pub fn check_is_student(db: State, user: User, class_id: Str) {
  if not db.enrollments.has((class_id, user.id)) {
    fail calls.forbidden("You aren't a student in that class.")
  }
}

// ## Interviews

// What someone is to an interview.
type Part = interviewer | instructor | labeler | outsider

// To `read` an interview is to see all of it, answers included.
pub table Action | refusal: Str {
  read           | "Only the interviewer and the instructor can read an interview."
  write          | "Only the interviewer can change an interview."
  assign         | "Only the instructor can assign a labeler."
  label          | "Only the classmate who was assigned can label these questions."
  overrule       | "Only the instructor can overrule a label."
  rule           | "Only the instructor can rule on whether a story ended."
}

table allows(part: Part, action: Action) -> Bool {
  :interviewer | :read or :write                        => true
  :instructor  | :read or :assign or :overrule or :rule => true
  :labeler     | :label                                 => true
  _            | _                                      => false
}

fn part_in(db: State, user: User, interview: Interview) -> Part {
  if interview.interviewer_id == user.id { return :interviewer }
  if may_teach(user) and db.classes.get(interview.class_id)?.instructor_id == user.id {
    return :instructor
  }

  if interview.labeler_id == user.id { :labeler } else { :outsider }
}

pub fn may(db: State, user: User, interview: Interview, action: Action) -> Bool {
  allows(part_in(db, user, interview), action)
}

// Returns the interview if `user` may do `action` to it. An outsider can't tell that it exists.
pub fn interview(db: State, user: User, id: Str, action: Action) -> Interview {
  // Everyone who may is let through, and nobody else. The rules keep an instructor from being a
  // student of their own class, so the cases after each `and not` never arise.
  claim succeeds == match action {
    :read => may_read(db, user, id)
    :write => is_interviewer(db, user, id)
    :assign | :overrule | :rule => is_instructor(db, user, id) and not is_interviewer(db, user, id)
    :label => is_labeler(db, user, id) and not is_instructor(db, user, id)
  }

  missing = "That interview isn't here. It may have been deleted, or it may not be yours to see."
  found = db.interviews.get(id) else fail calls.not_found(missing)
  if part_in(db, user, found) is :outsider { fail calls.not_found(missing) }
  if not may(db, user, found, action) { fail calls.forbidden(action.refusal) }
  found
}

// An id that's listed twice would count its answers twice in the pooled figures.
pub spec fn is_ascending(ids: [Text]) -> Bool {
  every j in 0..ids.size {
    every i in 0..j { ids[i] < ids[j] }
  }
}

pub fn own_interview_ids(db: State, user: User) -> List<Text> {
  claim every id: Text { result.has(id) == is_interviewer(db, user, id) }
  claim is_ascending(result)

  db.interviews.all_with_key(it => it.interviewer, user.id).keys()
}

pub fn assigned_interview_ids(db: State, user: User) -> List<Text> {
  claim every id: Text {
    result.has(id)
      == (is_labeler(db, user, id)
        and db.interviews.row(id) is some(held)
        and db.enrollments.row((held.class_id, user.id)) is not none)
  }

  enrolled = db.enrollments.all_with_key(it => it.student, user.id).keys()
  by_class = enrolled.map(key => assigned_in_class(db, key.0, key.1))

  // The joined list has just the ids of its parts, and there's a part for each class they're in.
  prove every key in enrolled { key.1 == user.id and db.enrollments.row(key) is not none }
  prove every ids in by_class {
    every id in ids { is_labeler(db, user, id) }
  }

  prove every id in by_class.flat_map(list => list) {
    any ids in by_class { ids.has(id) }
  }

  prove every ids in by_class {
    every id in ids { by_class.flat_map(list => list).has(id) }
  }

  prove every class_id: Text {
    if db.enrollments.row((class_id, user.id)) is not none { enrolled.has((class_id, user.id)) }
  }

  by_class.flatten()
}

pub fn assigned_in_class(db: State, class_id: Str, student_id: Str) -> List<Text> {
  claim every id: Text {
    result.has(id)
      == (db.interviews.row(id) is some(held)
        and held.class_id == class_id
        and held.labeler_id == student_id)
  }

  claim is_ascending(result)

  db.interviews.all_with_key(it => it.labeler, (class_id, student_id)).keys()
}

pub fn class_interview_ids(db: State, user: User, class_id: Str) -> List<Text> {
  claim succeeds == teaches(db, user, class_id)
  claim if succeeds {
    every id: Text {
      result.has(id) == (db.interviews.row(id)?.class_id == class_id)
    }
  }

  claim if succeeds { is_ascending(result) }

  _ = taught_class(db, user, class_id)
  db.interviews.all_with_key(it => it.class, class_id).keys()
}

// ## Answers and rulings

// This is the only way to look inside a saved answer, as main.stet claims.
pub fn answer(db: State, user: User, interview_id: Str, question_id: Str) -> AnswerText {
  // Nobody is given an answer but its interviewer and the instructor of that class.
  claim if succeeds {
    db.interviews.row(interview_id) is some(held)
      and (held.interviewer_id == user.id
        or (db.classes.row(held.class_id)?.instructor_id == user.id
          and user.role >= Role.instructor.rank()))
  }

  claim if may_read(db, user, interview_id) { succeeds }

  // It's the answer that was saved for this very question.
  claim if succeeds { db.saved_answer(interview_id, question_id) == result }

  owner_id = interview(db, user, interview_id, :read).interviewer_id
  stored = db.answers.get((interview_id, question_id)) else panic("every question has an answer")
  stored.read(private_rows.read_as(owner_id)) else panic("an answer is its interviewer's")
}

// This is the only way to look inside a saved ruling. Returns none if the question has none.
pub fn ruling(db: State, user: User, interview_id: Str, question_id: Str) -> Ruling? {
  claim succeeds == may_read(db, user, interview_id)
  claim if succeeds { db.saved_ruling(interview_id, question_id) == result }

  owner_id = interview(db, user, interview_id, :read).interviewer_id
  stored = try db.rulings.get((interview_id, question_id))
  Ruling {
    decision: stored.decision.read(private_rows.read_as(owner_id))
      else panic("a ruling is its interviewer's"),
    has_lapsed: stored.revision != revisions.current(db, interview_id, question_id),
  }
}
