// Labeling an interview's questions. What a labeler is sent comes from here, and has nothing in it
// but the questions and their labels.
import calls { Seen }
import server/backend { User }
import ../share/kinds { Kind, Labels }
import ./access
import ./order
import ./rights
import ./state { Question, State }

pub data AskedQuestion { key id: Text, text: Text, labels: Labels }
pub data Sheet { key id: Text, class_title: Text, questions: List<AskedQuestion> }

export query assigned(user: User, db: State) -> List<Sheet> {
  claim succeeds and result.map(it => it.id) == access.assigned_interview_ids(db, user)
  claim if succeeds {
    every listed in result { is_own_sheet(db, user, listed) }
  }

  access.assigned_interview_ids(db, user).map(id => sheet_of(db, id))
}

export query sheet(user: User, db: State, id: Text) -> Sheet {
  claim if rights.is_labeler(db, user, id) and not rights.is_instructor(db, user, id) { succeeds }
  claim if succeeds { is_own_sheet(db, user, result) and result.id == id }

  _ = access.interview(db, user, id, :label)
  sheet_of(db, id)
}

// The interview is assigned to the user, and the sheet has each of its questions once and in order.
spec fn is_own_sheet(db: State, user: User, sheet: Sheet) -> Bool {
  rows = db.questions_in_order(sheet.id)
  rights.is_labeler(db, user, sheet.id)
    and sheet.questions.size == rows.size
    and every i, asked in sheet.questions {
      asked.id == rows[i].0 and asked.text == rows[i].1.text and asked.labels == rows[i].1.labels
    }
}

fn sheet_of(db: State, id: Str) -> Sheet {
  class_id = db.interviews.get(id)?.class_id else panic("access.stet has just found it")
  questions = db.questions_in_order(id).map(((question_id, question)) => AskedQuestion {
    id: question_id,
    text: question.text,
    labels: question.labels,
  })

  Sheet { id, class_title: db.class(class_id).title, questions }
}

// With no `kind`, this takes the classmate's label off.
export mutation label(
  user: User,
  edit db: State,
  question_id: Text,
  id: Text,
  wording: Seen<Text>,
  kind: Kind?,
) {
  claim if succeeds {
    is_labeled(old db, db, id, question_id, wording.value, Labels { classmate: kind })
  }

  claim if succeeds {
    (old db).questions.row((id, question_id))?.labels.instructor is none
  }

  _ = access.interview(db, user, id, :label)
  var question = as_seen(db, id, question_id, wording)
  if question.labels.instructor is not none {
    fail calls.invalid("The instructor has already decided this question's label.")
  }

  question.labels.classmate = kind
  db.questions.put((id, question_id), question)
}

// With no `kind`, this lets the classmate's label count again.
export mutation overrule(
  user: User,
  edit db: State,
  question_id: Text,
  id: Text,
  wording: Seen<Text>,
  kind: Kind?,
) {
  claim if succeeds {
    (old db).questions.row((id, question_id)) is some(was)
      and is_labeled(old db, db, id, question_id, wording.value, Labels {
        ..was.labels,
        instructor: kind,
      })
  }

  _ = access.interview(db, user, id, :overrule)
  var question = as_seen(db, id, question_id, wording)
  if kind is not none { question.lost_instructor_label = false }
  question.labels.instructor = kind
  db.questions.put((id, question_id), question)
}

// The question has the wording that was seen, and now has these labels. No other has changed.
spec fn is_labeled(
  before: State,
  after: State,
  id: Str,
  question_id: Str,
  wording: Str,
  labels: Labels,
) -> Bool {
  after.questions.row((id, question_id)) is some(question)
    and question.text == wording
    and question.labels == labels
    and order.changes_only(before, after, id, question_id)
}

// A label is for the wording that was on the screen, so it's refused if that has changed since.
fn as_seen(db: State, id: Str, question_id: Str, wording: Seen<Text>) -> Question {
  question = db.question(id, question_id)
  wording.check_unchanged(
    question.text,
    message: "That question has just been reworded. Read it again.",
  )
  question
}
