// Who may see and do what. Queries and mutations get their rows from these functions, and don't
// test the user themselves.
import calls
import server/backend { User }
import ./roles { Role }
import ./state { Class, State }

pub fn may_teach(user: User) -> Bool { user.role >= Role.instructor.rank() }

pub fn check_may_teach(user: User) {
  if not may_teach(user) {
    fail calls.forbidden("Only an instructor can start a class.")
  }
}

pub fn taught_classes(db: State, user: User) -> List<(Text, Class)> {
  if not may_teach(user) { return [] }
  db.classes.all_with_key(it => it.instructor, user.id).to_list()
}

pub fn taught_class(db: State, user: User, id: Str) -> Class {
  if db.classes.get(id) is some(class) and may_teach(user) and class.instructor_id == user.id {
    return class
  }

  fail calls.not_found("That isn't a class that you teach.")
}

pub fn joined_classes(db: State, user: User) -> List<(Text, Class)> {
  db.enrollments.all_with_key(it => it.student, user.id).keys().map(((class_id, _)) => {
    (class_id, db.classes.get(class_id) else panic("a class is never removed"))
  })
}

// Whoever has a class's code may join it. Returns the class's id.
pub fn class_to_join(db: State, user: User, code: Str) -> Text {
  (id, class) = db.classes.find(it => it.join_code, code)
    else fail calls.invalid("No class has that code. Check it with your instructor.", field: "code")
  if class.instructor_id == user.id { fail calls.invalid("You teach that class.", field: "code") }
  id
}
