// Interviews, apart from what was said in them.
import calls { Edit, Seen }
import time
import server/backend { Now, Tx, User }
import ../share/exchanges { is_deciding, is_standing, measures_of }
import ../share/findings { Measure }
import ../share/stories { StoryLength }
import ../share/words
import ./access
import ./account
import ./blanks
import ./order
import ./rights
import ./state { Interview, State, Title }
import ./transcript

// The class's screen counts every answer, so without this one student could slow it without end.
const max_interviews = 20

// What the interviewer fills in. `narrator_id` is the classmate who was interviewed, if it was one.
pub data Details { title: Title, narrator_id: Text?, held_on: time.Date }

// An interview as its interviewer and its instructor see it in a list. It's never for a labeler.
pub data Summary {
  key id: Text,
  details: Details,
  class_id: Text,
  class_title: Text,
  story_length: StoryLength,
  interviewer_id: Text,
  interviewer: Text,
  narrator: Text?,
  labeler_id: Text?,
  labeler: Text?,
  is_handed_in: Bool,
  is_mine: Bool,
  measures: List<Measure>,  // one for each question, in order
  reworded_count: Int,      // how many questions have lost the instructor's label
  lapsed_count: Int,        // how many rulings have lapsed
}

// What someone had in mind when they chose to delete an interview.
pub data Outline { id: Text, title: Text, question_count: Int }

fn details_of(interview: Interview) -> Details {
  Details { title: interview.title, narrator_id: interview.narrator_id, held_on: interview.held_on }
}

pub fn summarize(db: State, user: User, id: Str) -> Summary {
  claim succeeds == rights.may_read(db, user, id)
  claim if succeeds { result.id == id and is_measured(db, result) }

  interview = access.interview(db, user, id, :read)
  class = db.class(interview.class_id)
  typed = transcript.exchanges_of(db, user, id)
  Summary {
    id,
    details: details_of(interview),
    class_id: interview.class_id,
    class_title: class.title,
    story_length: class.story_length,
    interviewer_id: interview.interviewer_id,
    interviewer: account.name_of(db, interview.interviewer_id),
    narrator: interview.narrator_id.map(narrator_id => account.name_of(db, narrator_id)),
    labeler_id: interview.labeler_id,
    labeler: interview.labeler_id.map(labeler_id => account.name_of(db, labeler_id)),
    is_handed_in: interview.is_handed_in,
    is_mine: access.may(db, user, interview, :write),
    measures: measures_of(typed),
    reworded_count: typed.count(it => it.lost_instructor_label),
    lapsed_count: typed.count(it => it.ruling?.has_lapsed == true),
  }
}

// It has each question once and in order, with the label and the ruling that count, and its own
// answer's length. The story length is its own class's.
pub spec fn is_measured(db: State, summary: Summary) -> Bool {
  rows = db.questions_in_order(summary.id)
  db.interviews.row(summary.id) is some(held)
    and db.classes.row(held.class_id)?.story_length == summary.story_length
    and summary.measures.size == rows.size
    and every i, row in rows {
      is_deciding(summary.measures[i].kind, row.1.labels)
        and is_standing(summary.measures[i].ruled, db.saved_ruling(summary.id, row.0))
        and db.saved_answer(summary.id, row.0) is some(answer)
        and summary.measures[i].words == words.count(answer)
    }
}

// Gives the newest first.
export query mine(user: User, db: State) -> List<Summary> {
  claim succeeds and result.map(it => it.id) == access.own_interview_ids(db, user).reversed()
  claim if succeeds {
    every summary in result { is_measured(db, summary) }
  }

  access.own_interview_ids(db, user).reversed().map(id => summarize(db, user, id))
}

export query one(user: User, db: State, id: Text) -> Summary {
  claim succeeds == rights.may_read(db, user, id)
  claim if succeeds { result.id == id and is_measured(db, result) }

  summarize(db, user, id)
}

export mutation start(
  user: User,
  now: Now,
  edit db: State,
  edit tx: Tx,
  class_id: Text,
  details: Details,
) -> Text {
  access.check_is_student(db, user, class_id)
  check_has_room(db, class_id, user.id)
  Details { title, narrator_id, held_on } = details
  interview = Interview { class_id, interviewer_id: user.id, title, narrator_id, held_on }
  blanks.check_title(title, field: "title")
  check_narrator(db, interview)
  check_date(held_on, now)
  id = tx.new_id()
  db.interviews.insert(id, interview)
  id
}

export mutation update(
  user: User,
  now: Now,
  edit db: State,
  id: Text,
  change: Edit<Details>,
) -> Details {
  saved = access.interview(db, user, id, :write)
  Details { title, narrator_id, held_on } = change.over(details_of(saved))
  edited = Interview { ..saved, title, narrator_id, held_on }
  blanks.check_title(title, field: "title")

  // The narrator may have left the class since, which mustn't stop a change of title.
  if narrator_id != saved.narrator_id { check_narrator(db, edited) }
  check_date(held_on, now)
  db.interviews.put(id, edited)
  details_of(edited)
}

// Everything else is saved under the interview's id, so only its own row has to change.
export mutation move(user: User, edit db: State, id: Text, class_id: Text) {
  claim succeeds == may_move(old db, user, id, class_id)
  claim if succeeds { db.interviews.row(id)?.class_id == class_id }

  // It changes nothing but this interview's row, and not even that if it's refused or there
  // already.
  claim identical(db, State { ..old db, interviews: db.interviews })
  claim db.interviews.differs_only_at((old db).interviews, id)
  claim if fails or (old db).interviews.row(id)?.class_id == class_id {
    identical(db.interviews.row(id), (old db).interviews.row(id))
  }

  // Nobody is left able to read the answers but the student and the new class's instructor.
  claim if succeeds {
    every reader: User {
      rights.may_read(db, reader, id)
        == (reader.id == user.id or rights.teaches(db, reader, class_id))
    }
  }

  var moved = access.interview(db, user, id, :write)
  if moved.class_id == class_id { return }
  access.check_is_student(db, user, class_id)
  check_has_room(db, class_id, user.id)
  if moved.narrator_id == db.class(class_id).instructor_id {
    fail calls.invalid(
      "The person you interviewed teaches that class, and isn't allowed to read the answers."
    )
  }

  moved.class_id = class_id
  if moved.labeler_id is some(labeler_id) and not db.enrollments.has((class_id, labeler_id)) {
    moved.labeler_id = none
  }

  db.interviews.put(id, moved)
}

spec fn may_move(db: State, user: User, id: Str, class_id: Text) -> Bool {
  held = db.interviews.row(id) else return false
  can_take_it = db.enrollments.row((class_id, user.id)) is not none
    and db.interviews.count_by(it => it.class_and_interviewer, (class_id, user.id)) < 20
    and db.classes.row(class_id)?.instructor_id != held.narrator_id
  held.interviewer_id == user.id and (held.class_id == class_id or can_take_it)
}

export mutation delete(user: User, edit db: State, seen: Seen<Outline>) {
  claim if succeeds { db.interviews.row(seen.value.id) is none }

  // No other interview loses anything.
  claim every other: Text {
    other == seen.value.id or identical(db.interviews.row(other), (old db).interviews.row(other))
  }

  claim every key: (Text, Text) {
    key.0 == seen.value.id or order.is_untouched(old db, db, key)
  }

  id = seen.value.id
  title = access.interview(db, user, id, :write).title
  seen.check_unchanged(Outline { id, title, question_count: db.questions.count_under(id) })
  _ = db.questions.remove_range(:under(id))
  _ = db.answers.remove_range(:under(id))
  _ = db.revisions.remove_range(:under(id))
  _ = db.rulings.remove_range(:under(id))
  db.interviews.remove(id)
}

fn check_has_room(db: State, class_id: Str, student_id: Str) {
  count = db.interviews.count_by(it => it.class_and_interviewer, (class_id, student_id))
  if count >= max_interviews {
    fail calls.invalid("You can have up to {max_interviews} interviews in a class.")
  }
}

fn check_narrator(db: State, interview: Interview) {
  id = interview.narrator_id else return
  if id == interview.interviewer_id or not db.enrollments.has((interview.class_id, id)) {
    fail calls.invalid("Choose a classmate who is in this class.", field: "narrator_id")
  }
}

// The day that's allowed for is because it's already tomorrow in some time zones.
fn check_date(held_on: time.Date, now: Moment) {
  if held_on > time.date(now + 24h) {
    fail calls.invalid("That day hasn't come yet.", field: "held_on")
  }
}
