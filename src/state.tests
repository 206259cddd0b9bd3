// These tests break each rule on purpose. The mutations never do, so nothing else would notice if a
// rule were weakened or removed.

// Rivke teaches Ann, Bo and Cy, and Ann has held an interview with one question. Bo is its
// labeler, and has called that question open.
fn sample() -> State {
  var db = State {}
  db.classes.insert("class", class_of("rivke"))
  for id in ["ann", "bo", "cy"] { enroll(edit db, id) }
  db.interviews.insert("talk", interview_by("ann"))
  assign(edit db, "bo")
  add_question(edit db, "first", position: 1)
  edit_question(edit db, it => { it.labels.classmate = :open })
  db
}

fn assign(edit db: State, labeler_id: Text?) {
  _ = db.interviews.update("talk", it => { it.labeler_id = labeler_id })
}

fn add_question(edit db: State, id: Str, owner_id: Str = "ann", position: Int = 2) {
  db.questions.put(("talk", id), Question { position, text: "Where?" })
  db.answers.put(("talk", id), Private<AnswerText>(owner_id, "In Vilne."))
}

fn remove_question(edit db: State) {
  db.questions.remove(("talk", "first"))
  db.answers.remove(("talk", "first"))
}

fn edit_question(edit db: State, change: fn(edit Question)) {
  _ = db.questions.update(("talk", "first"), change)
}

fn interview_by(interviewer_id: Str) -> Interview {
  held_on = time.date(Moment.epoch())
  Interview { class_id: "class", interviewer_id, title: "Talk", narrator_id: none, held_on }
}

fn enroll(edit db: State, student_id: Str, class_id: Str = "class") {
  db.enrollments.put((class_id, student_id), Enrollment { joined_at: Moment.epoch() })
}

fn class_of(instructor_id: Str) -> Class {
  Class { title: "Workshop", instructor_id, join_code: "code of {instructor_id}" }
}

// Rivke and Zalmen are instructors, unless `is_demoted`.
fn is_allowed(
  user_id: Str,
  is_demoted: Bool = false,
  before: State = sample(),
  make_edit: fn(edit State),
) -> Bool {
  role: Role = match user_id {
    "admin" => :admin
    "rivke" | "zalmen" if not is_demoted => :instructor
    else => :student
  }

  var after = copy before, tx = saved_state.fake_tx(user_id, Moment.epoch(), role.rank())
  make_edit(edit after)
  saved_state.run_rules(before, after, edit tx)
  tx.broken_rule is none
}

test "only an admin can set someone else's name" {
  expect is_allowed("ann", db => db.names.put("ann", "Ann"))
  expect not is_allowed(each("bo", "rivke"), db => db.names.put("ann", "Ann"))
  expect is_allowed("admin", db => db.names.put("ann", "Ann"))
}

test "no title or name is made blank, though one that's already saved may stay" {
  expect not is_allowed("ann", db => db.names.put("ann", "\u{200f}"))
  blank_class = Class { ..class_of("rivke"), title: "\u{200f}" }
  expect not is_allowed("rivke", db => db.classes.put("class", blank_class))
  blank_interview = Interview { ..interview_by("ann"), title: "\u{200f}" }
  expect not is_allowed("ann", db => db.interviews.put("new", blank_interview))

  var before = sample()
  before.interviews.put("talk", blank_interview)
  expect is_allowed("rivke", before: before, db => assign(edit db, "cy"))
}

test "only its instructor changes a class" {
  expect is_allowed("zalmen", db => db.classes.put("new", class_of("zalmen")))
  expect not is_allowed("ann", db => db.classes.put("new", class_of("ann")))
  expect not is_allowed("rivke", db => db.classes.put("new", class_of("zalmen")))
  expect not is_allowed("zalmen", db => db.classes.put("class", class_of("zalmen")))
  expect not is_allowed("zalmen", db => db.classes.remove("class"))
}

test "students join a class themselves, and only its instructor removes them" {
  expect is_allowed("di", db => enroll(edit db, "di"))
  expect not is_allowed(each("ann", "rivke"), db => enroll(edit db, "di"))
  expect not is_allowed("rivke", db => enroll(edit db, "rivke"))
  expect is_allowed("rivke", db => db.enrollments.remove(("class", "cy")))
  expect not is_allowed(each("ann", "zalmen"), db => db.enrollments.remove(("class", "cy")))
  expect not is_allowed("rivke", is_demoted: true, db => db.enrollments.remove(("class", "cy")))
}

test "only its interviewer starts, changes or deletes an interview" {
  expect is_allowed("bo", db => db.interviews.put("new", interview_by("bo")))
  expect not is_allowed("bo", db => db.interviews.put("new", interview_by("cy")))
  expect not is_allowed("di", db => db.interviews.put("new", interview_by("di")))
  given_away = Interview { ..interview_by("cy"), labeler_id: "bo" }
  expect not is_allowed(each("ann", "cy"), db => db.interviews.put("talk", given_away))
  expect not is_allowed("ann", db => {
    _ = db.interviews.update("talk", it => { it.class_id = "other" })
  })

  user_id = each("ann", "bo", "rivke")
  may_rename = is_allowed(user_id, db => {
    _ = db.interviews.update("talk", it => { it.title = "New" })
  })

  expect may_rename == (user_id == "ann")
  expect is_allowed(user_id, db => {
    remove_question(edit db)
    db.interviews.remove("talk")
  }) == (user_id == "ann")
}

test "a student starts no more than 20 interviews in a class, and keeps any more that they have" {
  count = each(19, 20, 61)
  var before = sample()
  for number in 1..count {
    before.interviews.insert("talk {number}", interview_by("ann"))
  }

  expect is_allowed("ann", before: before, db => db.interviews.put("new", interview_by("ann")))
    == (count < 20)
  expect is_allowed("bo", before: before, db => db.interviews.put("new", interview_by("bo")))
  expect is_allowed("rivke", before: before, db => assign(edit db, "cy"))
  expect is_allowed("ann", before: before, db => db.interviews.remove("talk 1"))
}

// Zalmen teaches these students in another class.
fn with_other_class(student_ids: [Str]) -> State {
  var db = sample()
  db.classes.insert("other", class_of("zalmen"))
  for id in student_ids { enroll(edit db, id, "other") }
  db
}

fn move(edit db: State, labeler_id: Text? = "bo") {
  db.interviews.put("talk", Interview { ..interview_by("ann"), class_id: "other", labeler_id })
}

test "only its interviewer moves an interview, and only into a class that they're a student of" {
  before = with_other_class(["ann", "bo", "cy"])
  user_id = each("ann", "bo", "cy", "rivke", "zalmen", "admin")
  expect is_allowed(user_id, before: before, db => move(edit db)) == (user_id == "ann")
  expect not is_allowed(user_id, before: with_other_class(["bo", "cy"]), db => move(edit db))
  expect not is_allowed(user_id, before: before, db => {
    move(edit db)
    _ = db.interviews.update("talk", it => { it.is_handed_in = true })
  })
}

test "a move keeps a labeler who is in the new class, drops any other, and picks nobody" {
  labeler_id: Text? = each(none, "bo", "cy")
  (with_bo, without_bo) = (with_other_class(["ann", "bo", "cy"]), with_other_class(["ann", "cy"]))
  expect is_allowed("ann", before: with_bo, db => move(edit db, labeler_id)) == (labeler_id == "bo")
  expect is_allowed("ann", before: without_bo, db => move(edit db, labeler_id))
    == (labeler_id is none)
}

test "a student who has 20 interviews in a class moves no more there" {
  count = each(19, 20)
  var before = with_other_class(["ann", "bo"])
  for number in 0..count {
    before.interviews.insert("talk {number}", Interview {
      ..interview_by("ann"),
      class_id: "other",
    })
  }

  expect is_allowed("ann", before: before, db => move(edit db)) == (count < 20)
}

test "only the interviewer types questions and answers" {
  user_id = each("ann", "bo", "rivke")
  is_ann = user_id == "ann"
  expect is_allowed(user_id, db => add_question(edit db, "second", user_id)) == is_ann
  expect is_allowed(user_id, db => remove_question(edit db)) == is_ann
  expect is_allowed(user_id, db => edit_question(edit db, it => { it.position = 2 })) == is_ann
  other_answer = Private<AnswerText>("ann", "In Lodz.")
  expect is_allowed(user_id, db => db.answers.put(("talk", "first"), other_answer)) == is_ann
  expect not is_allowed("ann", db => add_question(edit db, "second", "bo"))
}

test "every question has an answer and an interview" {
  expect not is_allowed("ann", db => db.answers.remove(("talk", "first")))
  expect not is_allowed("ann", db => db.questions.remove(("talk", "first")))
  expect not is_allowed("ann", db => db.interviews.remove("talk"))
}

test "no two questions of an interview share a place" {
  expect not is_allowed("ann", db => add_question(edit db, "second", position: 1))
  position = each(2, 3)
  expect is_allowed("ann", db => {
    add_question(edit db, "second", position: 2)
    edit_question(edit db, it => { it.position = position })
  }) == (position == 3)
}

test "only the instructor assigns a labeler" {
  user_id = each("ann", "bo", "cy", "rivke", "zalmen", "admin")
  expect is_allowed(user_id, db => assign(edit db, "cy")) == (user_id == "rivke")
  expect is_allowed(user_id, db => assign(edit db, none)) == (user_id == "rivke")
  chosen = Interview { ..interview_by("ann"), labeler_id: "cy" }
  expect not is_allowed("ann", db => db.interviews.put("new", chosen))
}

test "a disabled account isn't made a labeler" {
  is_disabled = each(true, false)
  var before = sample(), tx = saved_state.fake_tx("rivke", Moment.epoch(), Role.instructor.rank())
  id = members.add_account(edit tx, "di@example.com", members.no_password(), database).id
  if is_disabled {
    members.disable(edit tx, id, members.allowed_by_app(), database)
  }

  enroll(edit before, id)
  var after = copy before
  assign(edit after, id)
  saved_state.run_rules(before, after, edit tx)
  expect (tx.broken_rule is none) == not is_disabled
}

test "a labeler is a student of the same class" {
  expect not is_allowed("rivke", db => assign(edit db, each("di", "rivke")))
  expect not is_allowed("rivke", db => db.enrollments.remove(("class", "bo")))
}

test "only the labeler labels, and only the instructor overrules" {
  user_id = each("ann", "bo", "cy", "rivke", "zalmen", "admin")
  may_label =
    is_allowed(user_id, db => edit_question(edit db, it => { it.labels.classmate = none }))
  expect may_label == (user_id == "bo")
  may_overrule =
    is_allowed(user_id, db => edit_question(edit db, it => { it.labels.instructor = :leading }))
  expect may_overrule == (user_id == "rivke")
}

test "a label never outlives its wording" {
  expect not is_allowed("ann", db => edit_question(edit db, it => { it.text = "When?" }))
  user_id = each("ann", "bo", "rivke")
  reworded = Question { position: 1, text: "When?" }
  expect is_allowed(user_id, db => db.questions.put(("talk", "first"), reworded))
    == (user_id == "ann")
}

test "a question that loses the instructor's label is flagged until it has one again" {
  is_flagged = each(true, false)
  reworded = Question { position: 1, text: "When?", lost_instructor_label: is_flagged }
  expect is_allowed("ann", db => db.questions.put(("talk", "first"), reworded)) == not is_flagged

  var before = sample()
  edit_question(edit before, it => { it.labels.instructor = :leading })
  expect is_allowed("ann", before: before, db => db.questions.put(("talk", "first"), reworded))
    == is_flagged

  before.questions.put(("talk", "first"), Question { ..reworded, lost_instructor_label: true })
  user_id = each("ann", "bo", "rivke")
  expect is_allowed(user_id, before: before, db => db.questions.put(("talk", "first"), reworded))
    == is_flagged
  labeled = Question { position: 1, text: "When?", labels: Labels { instructor: :open } }
  expect is_allowed(user_id, before: before, db => db.questions.put(("talk", "first"), labeled))
    == (user_id == "rivke")
}

test "a question's revision only goes up" {
  var before = sample()
  before.revisions.put(("talk", "first"), 2)
  user_id = each("ann", "bo", "rivke")
  revision = each(1, 3)
  expect is_allowed(user_id, before: before, db => db.revisions.put(("talk", "first"), revision))
    == (user_id == "ann" and revision == 3)
  expect not is_allowed(user_id, before: before, db => db.revisions.remove(("talk", "first")))
  expect not is_allowed(user_id, db => db.revisions.put(("talk", "missing"), 1))
}

fn add_ruling(edit db: State, id: Str = "first", revision: Int = 0, owner_id: Str = "ann") {
  decision = Private(owner_id, Decision { verdict: :ended })
  db.rulings.put(("talk", id), SavedRuling { revision, decision })
}

test "only the instructor rules, and only on a question as it now is" {
  user_id = each("ann", "bo", "rivke", "zalmen", "admin")
  expect is_allowed(user_id, db => add_ruling(edit db)) == (user_id == "rivke")
  expect not is_allowed(user_id, is_demoted: true, db => add_ruling(edit db))
  expect not is_allowed(user_id, db => add_ruling(edit db, revision: 1))
  expect not is_allowed(user_id, db => add_ruling(edit db, owner_id: "bo"))

  var before = sample()
  add_ruling(edit before)
  expect is_allowed(user_id, before: before, db => db.rulings.remove(("talk", "first")))
    == (user_id == "rivke")
}

test "a removed question leaves no ruling behind" {
  expect not is_allowed("rivke", db => add_ruling(edit db, id: "missing"))

  var before = sample()
  before.revisions.put(("talk", "first"), 1)
  add_ruling(edit before)
  (removes_ruling, removes_revision) = (each(true, false), each(true, false))
  expect is_allowed("ann", before: before, db => {
    remove_question(edit db)
    if removes_ruling { db.rulings.remove(("talk", "first")) }
    if removes_revision { db.revisions.remove(("talk", "first")) }
  }) == (removes_ruling and removes_revision)
}
