// Classes, as their instructors run them.
import calls { Edit }
import server/backend { After, Request, Tx, User }
import server/members { Members }
import ../share/stories { StoryLength }
import ./access
import ./account
import ./assignments
import ./blanks
import ./join_codes
import ./rights
import ./state { Class, database, State, Title }

pub data ListedClass {
  key id: Text,
  title: Text,
  student_count: Int,
  interview_count: Int,
  waiting_count: Int,
}

pub data Student {
  key id: Text,
  name: Text,
  is_disabled: Bool,
  interview_count: Int,
  assigned_count: Int,
}

pub data Overview {
  title: Title,
  join_code: Text,
  story_length: StoryLength,
  students: List<Student>,
}

export query taught(user: User, db: State) -> List<ListedClass> {
  access.taught_class_ids(db, user).map(id => ListedClass {
    id,
    title: db.class(id).title,
    student_count: db.enrollments.count_under(id),
    interview_count: db.interviews.count_by(it => it.class, id),
    waiting_count: waiting_count(db, user, id),
  })
}

pub fn waiting_count(db: State, user: User, class_id: Str) -> Int {
  claim if succeeds {
    result
      == access.class_interview_ids(db, user, class_id).count(id => assignments.is_waiting(db, id))
  }

  access.class_interview_ids(db, user, class_id)
    .count(id => assignments.needs_labeler(db, user, id))
}

// The accounts aren't part of the State, and a query that takes `db` can't read them.
export query overview(user: User, request: Request, id: Text) -> Overview {
  claim if succeeds { overview_of(_, _, user, id) returned result }

  accounts = database.members()
  database.read(request, db => overview_of(db, accounts, user, id))
}

pub fn overview_of(db: State, accounts: Members, user: User, id: Str) -> Overview {
  claim succeeds == rights.teaches(db, user, id)

  class = access.taught_class(db, user, id)
  Overview {
    title: class.title,
    join_code: class.join_code,
    story_length: class.story_length,
    students: students_of(db, accounts, user, id),
  }
}

fn students_of(db: State, accounts: Members, user: User, class_id: Str) -> List<Student> {
  held =
    access.class_interview_ids(db, user, class_id).map(id => access.interview(db, user, id, :read))
  db.roster(class_id).map(((id, name)) => Student {
    id,
    name,
    is_disabled: account.is_disabled(accounts, id),
    interview_count: held.count(interview => interview.interviewer_id == id),
    assigned_count: held.count(interview => interview.labeler_id == id),
  })
}

// A transaction can't draw a random code, so this draws one first, and `save` is the transaction.
export mutation start(_user: User, title: Title) -> After<NewClass, Text> {
  After(NewClass { title, join_code: join_codes.random() })
}

data NewClass { title: Title, join_code: Text }

NewClass is backend.Change {
  fn save(self, user: User, edit db: State, edit tx: Tx) -> Text {
    access.check_may_teach(user)
    blanks.check_title(@title, field: "title")
    id = tx.new_id()
    db.classes.insert(id, Class { title: @title, instructor_id: user.id, join_code: @join_code })
    id
  }
}

export mutation rename(user: User, edit db: State, id: Text, change: Edit<Title>) -> Title {
  class = access.taught_class(db, user, id)
  title = change.over(class.title)
  blanks.check_title(title)
  db.classes.put(id, Class { ..class, title })
  title
}

export mutation set_story_length(
  user: User,
  edit db: State,
  id: Text,
  change: Edit<StoryLength>,
) -> StoryLength {
  class = access.taught_class(db, user, id)
  story_length = change.over(class.story_length)
  db.classes.put(id, Class { ..class, story_length })
  story_length
}

// The join code is replaced too, or else the student could come straight back.
export mutation remove_student(_user: User, id: Text, student_id: Text) -> After<Removal, ()> {
  After(Removal { class_id: id, student_id, join_code: join_codes.random() })
}

data Removal { class_id: Text, student_id: Text, join_code: Text }

Removal is backend.Change {
  fn save(self, user: User, edit db: State, edit tx: Tx) {
    class = access.taught_class(db, user, @class_id)
    if not db.enrollments.has((@class_id, @student_id)) { return }
    for id in db.interviews.all_with_key(it => it.labeler, (@class_id, @student_id)).keys() {
      // This loop adds, moves and deletes no interview.
      invariant every key: Text {
        (old db).interviews.row(key)?.class_id == db.interviews.row(key)?.class_id
      }

      assignments.set_labeler(edit db, tx.members, user, id, none)
    }

    if db.interviews.count_by(it => it.labeler, (@class_id, @student_id)) != 0 {
      panic("the loop above has freed all of them")
    }

    db.enrollments.remove((@class_id, @student_id))
    db.classes.put(@class_id, Class { ..class, join_code: @join_code })
  }
}
