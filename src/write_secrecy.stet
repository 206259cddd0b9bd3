// Proofs like those in secrecy.stet, for the mutations. A refusal mustn't tell a right guess at a
// secret from a wrong one, and a change mustn't copy a secret to where its caller can read it.
import calls { Edit, Seen }
import server/backend { Now, Tx, User }
import ../share/kinds { Kind }
import ../share/pairs { Pair }
import ../share/stories { StoryLength }
import ../share/verdicts { Decision }
import ./account
import ./assignments
import ./classes
import ./enrollment
import ./interviews { Details, Outline }
import ./labeling
import ./revisions
import ./rights
import ./rulings
import ./secrecy { look_alike, outcome }
import ./state { State, Title }
import ./transcript { Addition }

// The replies are the same, and the states still look alike if the change is saved.
fn same_effect<T, E>(
  edit a: State,
  edit b: State,
  user: User,
  change: fn(edit State) -> T fails E,
) -> ProofOnly<Bool> {
  first = outcome(() => change(edit a))
  second = outcome(() => change(edit b))
  proof_only(identical(first, second) and (first is :refused(_) or look_alike(a, b, user)))
}

// Each case has the call's arguments, apart from the ids. Add one for each new mutation.
pub type Mutation =
  | rename_self(Edit<Text>)
  | rename_class(Edit<Title>)
  | set_story_length(Edit<StoryLength>)
  | update(Edit<Details>)
  | move_interview(Text)
  | delete(Seen<Outline>)
  | hand_in
  | assign(Text?)
  | label(Seen<Text>, Kind?)
  | overrule(Seen<Text>, Kind?)
  | rule(Seen<Int>, Edit<Decision?>)
  | withdraw(Seen<Decision>)
  | correct(Edit<Pair>)
  | remove(Seen<Pair>)
  | join(Text)
  | share_out

pub fn mutation_keeps_secrets(
  edit a: State,
  edit b: State,
  edit tx: Tx,
  user: User,
  now: Now,
  mutation: Mutation,
  id: Text,
  question_id: Text,
) -> ProofOnly<Bool> fails nothing {
  proved require look_alike(a, b, user)

  // Joining is meant to tell whether a code is right.
  proved require mutation is not :join(_) or identical(a.classes, b.classes)

  // The prover can't compare two runs of the loop that shares out, so that's left to tests.
  proved require mutation is not :share_out or not rights.teaches(a, user, id)
  claim result

  match mutation {
    :rename_self(change) =>
      same_effect(edit a, edit b, user, db => account.rename(user, edit db, change))
    :rename_class(change) =>
      same_effect(edit a, edit b, user, db => classes.rename(user, edit db, id, change))
    :set_story_length(change) =>
      same_effect(edit a, edit b, user, db => classes.set_story_length(user, edit db, id, change))
    :update(change) =>
      same_effect(edit a, edit b, user, db => interviews.update(user, now, edit db, id, change))
    :move_interview(class_id) => interview_move_keeps_secrets(edit a, edit b, user, id, class_id)
    :delete(seen) => same_effect(edit a, edit b, user, db => interviews.delete(user, edit db, seen))
    :hand_in => same_effect(edit a, edit b, user, db => assignments.hand_in(user, edit db, id))
    :assign(labeler_id) => same_effect(
      edit a,
      edit b,
      user,
      db => assignments.assign(user, edit db, edit tx, id, labeler_id),
    )
    :label(seen, kind) => same_effect(
      edit a,
      edit b,
      user,
      db => labeling.label(user, edit db, question_id, id, seen, kind),
    )
    :overrule(seen, kind) => same_effect(
      edit a,
      edit b,
      user,
      db => labeling.overrule(user, edit db, question_id, id, seen, kind),
    )
    :rule(seen, change) => same_effect(
      edit a,
      edit b,
      user,
      db => rulings.rule(user, edit db, id, question_id, seen, change),
    )
    :withdraw(seen) => same_effect(
      edit a,
      edit b,
      user,
      db => rulings.withdraw(user, edit db, id, question_id, seen),
    )
    :correct(change) => correction_keeps_secrets(edit a, edit b, user, id, question_id, change)
    :remove(seen) => same_effect(
      edit a,
      edit b,
      user,
      db => transcript.remove(user, edit db, id, question_id, seen),
    )
    :join(code) =>
      same_effect(edit a, edit b, user, db => enrollment.join(user, now, edit db, code))
    :share_out =>
      same_effect(edit a, edit b, user, db => assignments.share_out(user, edit db, edit tx, id))
  }
}

// This case needs a longer search than it gets among the others.
fn correction_keeps_secrets(
  edit a: State,
  edit b: State,
  user: User,
  id: Text,
  question_id: Text,
  change: Edit<Pair>,
) -> ProofOnly<Bool> fails nothing {
  proved require look_alike(a, b, user)
  claim result

  prove identical(revisions.next_id(a, id, question_id), revisions.next_id(b, id, question_id))
  first = outcome(() => transcript.correct(user, edit a, id, question_id, change))
  second = outcome(() => transcript.correct(user, edit b, id, question_id, change))
  prove identical(first, second)
  prove first is :refused(_) or identical(a.questions, b.questions)
  prove first is :refused(_) or every key: (Text, Text) {
    if rights.may_read(a, user, key.0) { identical(a.revisions.row(key), b.revisions.row(key)) }
  }

  proof_only(identical(first, second) and (first is :refused(_) or look_alike(a, b, user)))
}

// So does this one.
fn interview_move_keeps_secrets(
  edit a: State,
  edit b: State,
  user: User,
  id: Text,
  class_id: Text,
) -> ProofOnly<Bool> fails nothing {
  proved require look_alike(a, b, user)
  claim result

  proof secrecy.own_counts_agree(a, b, user, class_id)
  same_effect(edit a, edit b, user, db => interviews.move(user, edit db, id, class_id))
}

// These make new ids or loop over rows, so only their replies are compared. transcript.stet claims
// what the last two save.
pub type Typing = start(Details) | add(Addition) | reorder(Text, Text?)

pub fn typing_keeps_secrets(
  edit a: State,
  edit b: State,
  edit tx_a: Tx,
  edit tx_b: Tx,
  user: User,
  now: Now,
  typing: Typing,
  id: Text,
) -> ProofOnly<Bool> fails nothing {
  proved require look_alike(a, b, user) and identical(tx_a, tx_b)
  claim result

  match typing {
    :start(details) => {
      proof secrecy.own_counts_agree(a, b, user, id)
      same_outcome(
        outcome(() => interviews.start(user, now, edit a, edit tx_a, id, details)),
        outcome(() => interviews.start(user, now, edit b, edit tx_b, id, details)),
      )
    }
    :add(addition) => same_outcome(
      outcome(() => addition.save(user, edit a, edit tx_a)),
      outcome(() => addition.save(user, edit b, edit tx_b)),
    )
    :reorder(question_id, before_id) => same_outcome(
      outcome(() => transcript.move(user, edit a, id, question_id, before_id)),
      outcome(() => transcript.move(user, edit b, id, question_id, before_id)),
    )
  }
}

fn same_outcome<T>(first: T, second: T) -> ProofOnly<Bool> { proof_only(identical(first, second)) }
