// These tests break each rule on purpose. The mutations never do, so nothing else would notice if a
// rule were weakened or removed.

// Rivke teaches a class.
fn sample() -> State {
  var db = State {}
  db.classes.insert("class", class_of("rivke"))
  db
}

fn class_of(instructor_id: Str) -> Class { Class { title: "Workshop", instructor_id } }

// Rivke and Zalmen are instructors, unless `is_demoted`.
fn is_allowed(user_id: Str, is_demoted: Bool = false, make_edit: fn(edit State)) -> Bool {
  role: Role = if user_id is "rivke" | "zalmen" and not is_demoted { :instructor } else { :student }
  before = sample()
  var after = copy before, tx = saved_state.fake_tx(user_id, Moment.epoch(), role.rank())
  make_edit(edit after)
  saved_state.run_rules(before, after, edit tx)
  tx.broken_rule is none
}

test "only staff can set someone else's name" {
  expect is_allowed("ann", db => db.names.put("ann", "Ann"))
  expect not is_allowed("bo", db => db.names.put("ann", "Ann"))
  expect is_allowed("rivke", db => db.names.put("ann", "Ann"))
}

test "only its instructor changes a class" {
  expect is_allowed("zalmen", db => db.classes.put("new", class_of("zalmen")))
  expect not is_allowed("ann", db => db.classes.put("new", class_of("ann")))
  expect not is_allowed("zalmen", db => db.classes.put("new", class_of("rivke")))
  expect not is_allowed("zalmen", db => db.classes.put("class", class_of("zalmen")))
  expect not is_allowed("zalmen", db => db.classes.remove("class"))
}
