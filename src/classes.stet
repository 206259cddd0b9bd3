// Classes, as their instructors run them.
import server/backend { Tx, User }
import ./access
import ./state { Class, State, Title }

pub data ListedClass { key id: Text, title: Text }

export query taught(user: User, db: State) -> List<ListedClass> {
  access.taught_classes(db, user).map(((id, class)) => ListedClass { id, title: class.title })
}

export mutation start(user: User, edit db: State, edit tx: Tx, title: Title) -> Text {
  access.check_may_teach(user)
  id = tx.new_id()
  db.classes.insert(id, Class { title, instructor_id: user.id })
  id
}
