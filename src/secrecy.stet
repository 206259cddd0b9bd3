// Proofs that no reply depends on what its caller may not see. Each makes the same call on two
// states that differ only in such secrets, and claims that the two replies are the same. Nothing
// calls them.
part proofs/secrecy

import server/backend { User }
import server/members { Members }
import server/private_rows { Private }
import ../share/pairs { AnswerText }
import ./access
import ./account
import ./assignments
import ./classes
import ./enrollment
import ./interviews
import ./labeling
import ./rights { may_read, teaches }
import ./state { Class, Interview, SavedRuling, State }
import ./transcript

pub type Outcome<T, E> = replied(T) | refused(E)

// A refusal could give something away too, so it's compared like any other reply.
pub fn outcome<T, E>(ask: fn() -> T fails E) -> Outcome<T, E> {
  :replied(ask() catch failure { return :refused(failure) })
}

// The two states differ at most in what's secret from this user.
pub spec fn look_alike(a: State, b: State, user: User) -> Bool {
  identical(a.names, b.names)
    and identical(a.enrollments, b.enrollments)
    and identical(a.questions, b.questions)
    and (every id: Text { class_looks_alike(a, b, user, id) })
    and (every id: Text { interview_looks_alike(a, b, user, id) })
    and every key: (Text, Text) {
      if may_read(a, user, key.0) {
        identical(a.answers.row(key), b.answers.row(key))
          and identical(a.revisions.row(key), b.revisions.row(key))
          and identical(a.rulings.row(key), b.rulings.row(key))
      }
    }
}

// Its join code is secret from all but its instructor.
spec fn class_looks_alike(a: State, b: State, user: User, id: Str) -> Bool {
  (x, y) = (a.classes.row(id), b.classes.row(id))
  if teaches(a, user, id) { return identical(x, y) }
  x?.title == y?.title
    and x?.instructor_id == y?.instructor_id
    and x?.story_length == y?.story_length
}

// Its title, date, narrator and interviewer are secret from all but those who may read it.
spec fn interview_looks_alike(a: State, b: State, user: User, id: Str) -> Bool {
  (x, y) = (a.interviews.row(id), b.interviews.row(id))
  if may_read(a, user, id) or may_read(b, user, id) { return identical(x, y) }
  x?.class_id == y?.class_id and x?.labeler_id == y?.labeler_id
}

// The proofs below would say nothing if `look_alike` allowed no differences. So this shows that a
// user who isn't an interview's interviewer or instructor can have all of its secrets replaced.
pub fn secrets_can_differ(
  edit db: State,
  user: User,
  id: Text,
  question_id: Text,
  other_answer: AnswerText,
  other_ruling: SavedRuling,
  other_revision: Int,
  other: Interview,
  other_code: Text,
) -> ProofOnly<Bool> fails nothing {
  claim result

  held = db.interviews.get(id) else return proof_only(true)
  class = db.classes.get(held.class_id) else return proof_only(true)
  is_insider = user.id == held.interviewer_id
    or user.id == other.interviewer_id
    or user.id == class.instructor_id
  if is_insider or other.class_id != held.class_id or other.labeler_id != held.labeler_id {
    return proof_only(true)
  }

  db.answers.put((id, question_id), Private(held.interviewer_id, other_answer))
  db.rulings.put((id, question_id), other_ruling)
  db.revisions.put((id, question_id), other_revision)
  db.interviews.put(id, other)
  db.classes.put(held.class_id, Class { ..class, join_code: other_code })
  proof_only(look_alike(old db, db, user))
}

fn same_reply<T, E>(a: State, b: State, ask: fn(State) -> T fails E) -> ProofOnly<Bool> {
  first = outcome(() => ask(a))
  second = outcome(() => ask(b))
  proof_only(identical(first, second))
}

// ## Queries

// Every query that takes the State. Add a case for each new one.
pub type Query =
  | my_name
  | in_class
  | taught
  | overview
  | joined
  | mine
  | one
  | assigned
  | sheet
  | exchanges

pub fn query_keeps_secrets(
  a: State,
  b: State,
  accounts: Members,
  user: User,
  query: Query,
  id: Text,
) -> ProofOnly<Bool> fails nothing {
  proved require look_alike(a, b, user)
  claim result

  match query {
    :my_name => same_reply(a, b, db => account.my_name(user, db))
    :joined => same_reply(a, b, db => enrollment.mine(user, db))
    :sheet => same_reply(a, b, db => labeling.sheet(user, db, id))
    :assigned => {
      proof assigned_lists_agree(a, b, user)
      same_reply(a, b, db => labeling.assigned(user, db))
    }
    :exchanges => {
      proof exchanges_agree(a, b, user, id)
      same_reply(a, b, db => transcript.exchanges(user, db, id))
    }
    :one => {
      proof summaries_agree(a, b, user)
      same_reply(a, b, db => interviews.one(user, db, id))
    }
    :mine => {
      proof own_lists_agree(a, b, user)
      proof summaries_agree(a, b, user)
      same_reply(a, b, db => interviews.mine(user, db))
    }
    :in_class => {
      proof class_lists_agree(a, b, user, id)
      proof summaries_agree(a, b, user)
      same_reply(a, b, db => assignments.in_class(user, db, id))
    }
    :overview => {
      proof class_lists_agree(a, b, user, id)
      same_reply(a, b, db => classes.overview_of(db, accounts, user, id))
    }
    :taught => {
      proof taught_lists_agree(a, b, user)
      proof waiting_counts_agree(a, b, user)
      same_reply(a, b, db => classes.taught(user, db))
    }
  }
}

// What a labeler is sent doesn't depend on any answer or ruling, even in their own interviews.
pub fn sheet_hides_answers(user: User, edit db: State, other: State, id: Text) -> ProofOnly<Bool>
    fails nothing {
  claim result

  before = outcome(() => labeling.sheet(user, db, id))
  swap_secrets(edit db, other)
  after = outcome(() => labeling.sheet(user, db, id))
  proof_only(identical(before, after))
}

pub fn list_hides_answers(user: User, edit db: State, other: State) -> ProofOnly<Bool>
    fails nothing {
  claim result

  before = outcome(() => labeling.assigned(user, db))
  swap_secrets(edit db, other)
  after = outcome(() => labeling.assigned(user, db))
  proof_only(identical(before, after))
}

fn swap_secrets(edit db: State, other: State) {
  db.answers = copy other.answers
  db.revisions = copy other.revisions
  db.rulings = copy other.rulings
}
