// What the server saves. rules.stet says how it may change, and access.stet who may see it.
import calls
import time
import unicode
import server/members
import server/private_rows { Private }
import server/saved_state
import server/store
import ../share/kinds { Labels }
import ../share/pairs { AnswerText, QuestionText }
import ../share/stories { StoryLength, usual_story_length }
import ../share/verdicts { Decision, Ruling }
import ./order
import ./roles { Role }
import ./rules

// A form shows the message that follows each `where`.
pub type UserName = Text
  where not it.is_blank() and it.char_count() <= 100, "Enter a name of up to 100 characters."

pub type Title = Text
  where not it.is_blank() and it.char_count() <= 120, "Enter a title of up to 120 characters."

pub data Class {
  title: Title,
  instructor_id: Text,
  join_code: Text,
  story_length: StoryLength = usual_story_length,
}

pub data ClassIndexes { instructor: store.Index<Text>, join_code: store.Index<Text> }

pub ClassIndexes is store.Indexes<Text, Class> {
  fn add_keys(edit self, _id: Text, class: Class) {
    @instructor.add(class.instructor_id)
    @join_code.add_unique(class.join_code)
  }
}

pub data Enrollment { joined_at: Moment }

pub data EnrollmentIndexes { student: store.Index<Text> }

pub EnrollmentIndexes is store.Indexes<(Text, Text), Enrollment> {
  fn add_keys(edit self, key: (Text, Text), _enrollment: Enrollment) { @student.add(key.1) }
}

// The narrator is the classmate who was interviewed, and is none for someone outside the class.
pub data Interview {
  class_id: Text,
  interviewer_id: Text,
  title: Title,
  narrator_id: Text?,
  held_on: time.Date,
  is_handed_in: Bool = false,
  labeler_id: Text? = none,
} where labeler_id != interviewer_id

// by class and student
pub data InterviewIndexes {
  class: store.Index<Text>,
  interviewer: store.Index<Text>,
  class_and_interviewer: store.Index<(Text, Text)>,
  labeler: store.Index<(Text, Text)>,
}

pub InterviewIndexes is store.Indexes<Text, Interview> {
  fn add_keys(edit self, _id: Text, interview: Interview) {
    @class.add(interview.class_id)
    @interviewer.add(interview.interviewer_id)
    @class_and_interviewer.add((interview.class_id, interview.interviewer_id))
    if interview.labeler_id is some(id) { @labeler.add((interview.class_id, id)) }
  }
}

// An interview's questions are in the order of their positions, which may have gaps.
pub data Question {
  position: Int,
  text: QuestionText,
  labels: Labels = Labels {},

  // The flag on a question that was reworded since the instructor labeled it. This isn't in
  // `labels`, which a labeler is sent.
  lost_instructor_label: Bool = false,
} where not lost_instructor_label or labels.instructor is none

// by interview and position
pub data QuestionIndexes { place: store.Index<(Text, Int)> }

pub QuestionIndexes is store.Indexes<(Text, Text), Question> {
  fn add_keys(edit self, key: (Text, Text), question: Question) {
    @place.add((key.0, question.position))
  }
}

// It counts for as long as its question is at this revision. Only `access.ruling` can look inside
// the decision, whose owner is the interviewer.
pub data SavedRuling { revision: Int, decision: Private<Decision> }

pub type State {
  // By user id. Show these to others, and not email addresses.
  pub names: store.Table<Text, UserName> = store.Table(),
  pub classes: store.Table<Text, Class, store.InMemory, ClassIndexes> = store.Table(),

  // By class and student.
  pub enrollments: store.Table<(Text, Text), Enrollment, store.InMemory, EnrollmentIndexes> =
    store.Table(),

  pub interviews: store.Table<Text, Interview, store.InMemory, InterviewIndexes> = store.Table(),

  // Both are by interview and question. The answers are kept apart, so that nothing which is done
  // for a labeler has any reason to touch them, and only `access.answer` can look inside one.
  pub questions: store.Table<(Text, Text), Question, store.InMemory, QuestionIndexes> =
    store.Table(),
  pub answers: store.Table<(Text, Text), Private<AnswerText>> = store.Table(),

  // By interview and question, as revisions.stet explains. A question with no row is at 0. This
  // isn't in a Question, since it tells when an answer was changed.
  pub revisions: store.Table<(Text, Text), Int> = store.Table(),

  // By interview and question.
  pub rulings: store.Table<(Text, Text), SavedRuling> = store.Table(),
}

pub State is store.Tables

// This is for an id that another row holds, and not for one that a caller sends.
pub fn State.class(self, id: Str) -> Class {
  @classes.get(id) else panic("a class is never removed")
}

// Returns each student's id and name, in the order of their names.
pub fn State.roster(self, class_id: Str) -> List<(Text, Text)> {
  ids = @enrollments.all().under(class_id).keys().map(key => key.1)
  ids.map(id => (id, Text(@names.get(id) else ""))).sorted_by(row => unicode.name_key(row.1))
}

pub fn State.question(self, interview_id: Str, id: Str) -> Question {
  @questions.get((interview_id, id)) else fail calls.invalid("That question has been removed.")
}

// Returns each question with its id.
pub fn State.questions_in_order(self, interview_id: Str) -> List<(Text, Question)> {
  // It has the interview's own questions, all of them, each once and by their positions.
  claim every (id, question) in result { @questions.row((interview_id, id)) == question }
  claim every id: Text {
    if @questions.row((interview_id, id)) is not none {
      any row in result { row.0 == id }
    }
  }

  claim every j in 0..result.size {
    every i in 0..j {
      result[i].0 != result[j].0 and result[i].1.position <= result[j].1.position
    }
  }

  rows = @questions.all().under(interview_id).to_list()
  rows.map(((key, question)) => (key.1, question)).sorted_by(row => row.1.position)
}

// This is for claims. Code has to ask `access.answer`.
pub spec fn State.saved_answer(self, interview_id: Str, id: Str) -> AnswerText? {
  stored = try @answers.row((interview_id, id))
  stored.read(private_rows.read_as(stored.owner))
}

// This is for claims too. Code has to ask `access.ruling`.
pub spec fn State.saved_ruling(self, interview_id: Str, id: Str) -> Ruling? {
  stored = try @rulings.row((interview_id, id))
  Ruling {
    decision: try stored.decision.read(private_rows.read_as(stored.decision.owner)),
    has_lapsed: stored.revision != (@revisions.row((interview_id, id)) else 0),
  }
}

pub const database = saved_state.Database<State>.new()

// Users sign in with an email address that they've shown is theirs. Their session is in a cookie.
pub const store_options: saved_state.Options = saved_state.Options {
  members: members.Options {
    token_transport: :cookie,
    names: :confirmed_emails,
    top_role: Role.admin.rank(),  // So that an admin who leaves can be removed by another.
  },
}

pub State is saved_state.Stored {
  keeps_members = true
  keeps_jobs = true
  staff_role = Role.admin.rank()  // The lowest rank for an export that takes `Staff`.

  // This runs after every change. If a rule is broken, nothing is saved.
  fn rules(before: State, after: State, edit tx: saved_state.Tx) {
    // A new table won't compile until it's listed here, as a reminder to give it rules.
    State {
      names,
      classes: _,
      enrollments: _,
      interviews: _,
      questions: _,
      answers: _,
      revisions: _,
      rulings: _,
    } = after

    change = rules.Change { before, after, user_id: tx.user_id, rank: tx.role }

    only_own_name = names.all_changes(before.names, (member_id, _, _) => member_id == tx.user_id)
    tx.guard_rule(
      "only an admin can set someone else's name",
      only_own_name or tx.role >= Role.admin.rank(),
    )

    tx.guard_rule("no title or name is made blank", change.saves_visible_titles_and_names())

    kept_classes = tx.keeps_rule("only its instructor changes a class", change.keeps_classes())
    proved require kept_classes

    kept_enrollments = tx.keeps_rule(
      "students join a class themselves, and only its instructor removes them",
      change.keeps_enrollments(),
    )
    proved require kept_enrollments

    kept_interviews = tx.keeps_rule(
      "only its interviewer starts, changes or deletes an interview",
      change.keeps_interviews(),
    )
    proved require kept_interviews

    kept_moves = tx.keeps_rule(
      "only its interviewer moves an interview, and only into a class that they're a student of",
      change.keeps_interview_moves(),
    )
    proved require kept_moves

    kept_limit =
      tx.keeps_rule("a student with 20 interviews in a class adds no more", change.keeps_limit())
    proved require kept_limit

    kept_labelers = tx.keeps_rule("only the instructor assigns a labeler", change.keeps_labelers())
    proved require kept_labelers

    are_enabled = change.assigns_enabled_accounts(tx.members)
    kept_enabled = tx.keeps_rule("a disabled account isn't made a labeler", are_enabled)
    proved require kept_enabled

    kept_transcripts =
      tx.keeps_rule("only the interviewer types questions and answers", change.keeps_transcripts())
    proved require kept_transcripts

    kept_labels = tx.keeps_rule(
      "only the labeler labels, and only the instructor overrules",
      change.keeps_labels(),
    )
    proved require kept_labels

    kept_wordings = tx.keeps_rule("a label never outlives its wording", change.keeps_wordings())
    proved require kept_wordings

    kept_flags = tx.keeps_rule(
      "a question that loses the instructor's label is flagged until it has one again",
      change.keeps_reworded_flags(),
    )
    proved require kept_flags

    kept_revisions = tx.keeps_rule("a question's revision only goes up", change.keeps_revisions())
    proved require kept_revisions

    kept_rulings = tx.keeps_rule(
      "only the instructor rules, and only on a question as it now is",
      change.keeps_rulings(),
    )
    proved require kept_rulings

    // The guard on places, below, reads only the rows that changed. This is about all of them.
    if not tx.skips_proof {
      proved require if rules.has_distinct_places(before) { rules.has_distinct_places(after) }

      // A ruling never counts for any words or neighbor but those that the instructor saw.
      proved require if rules.has_distinct_places(before) { order.keeps_track(before, after) }
    }
  }

  // These are about how the tables agree, so a new release also tests them on the rows it finds.
  fn invariants(before: State, after: State, edit checks: saved_state.Checks) {
    are_classmates = rules.labelers_are_classmates(before, after)
    kept_classmates = checks.keeps_rule("a labeler is a student of the same class", are_classmates)
    proved require kept_classmates

    are_paired = rules.questions_have_answers(before, after)
    kept_pairs = checks.keeps_rule("every question has an answer", are_paired)
    proved require kept_pairs

    are_housed = rules.new_questions_have_interviews(before, after)
    kept_housed = checks.keeps_rule("a question is added to an interview", are_housed)
    proved require kept_housed

    are_empty = rules.deleted_interviews_are_empty(before, after)
    kept_empty = checks.keeps_rule("a deleted interview leaves no questions behind", are_empty)
    proved require kept_empty

    are_attached = rules.rulings_have_questions(before, after)
    kept_attached = checks.keeps_rule("a removed question leaves no ruling behind", are_attached)
    proved require kept_attached

    are_apart = rules.new_places_are_free(before, after)
    kept_apart = checks.keeps_rule("no two questions of an interview share a place", are_apart)
    proved require kept_apart
  }
}
