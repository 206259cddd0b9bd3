// Classes, as their students see them.
import calls
import server/backend { Now, User }
import ./access
import ./account
import ./join_codes
import ./state { Enrollment, State }

pub data Classmate { key id: Text, name: Text }
pub data JoinedClass { key id: Text, title: Text, instructor: Text, classmates: List<Classmate> }

export query mine(user: User, db: State) -> List<JoinedClass> {
  access.joined_classes(db, user).map(((id, class)) => JoinedClass {
    id,
    title: class.title,
    instructor: account.name_of(db, class.instructor_id),
    classmates: db.roster(id)
      .filter(row => row.0 != user.id)
      .map(row => Classmate { id: row.0, name: row.1 }),
  })
}

export mutation join(user: User, now: Now, edit db: State, code: Text) {
  class_id = access.class_to_join(db, user, join_codes.tidy(code))
  if db.enrollments.has((class_id, user.id)) {
    fail calls.invalid("You're already in that class.", field: "code")
  }

  db.enrollments.insert((class_id, user.id), Enrollment { joined_at: now })
}
