// Proofs that what a labeler is sent doesn't depend on the answers. Each asks twice, with all the
// answers replaced in between, and claims that the two replies are the same. Nothing calls them.
import server/backend { User }
import ./labeling
import ./state { State }

type Outcome<T, E> = replied(T) | refused(E)

// A refusal could give something away too, so it's compared like any other reply.
fn outcome<T, E>(ask: fn() -> T fails E) -> Outcome<T, E> {
  :replied(ask() catch failure { return :refused(failure) })
}

pub fn sheet_hides_answers(user: User, edit db: State, other: State, id: Text) -> ProofOnly<Bool>
    fails nothing {
  claim result

  before = outcome(() => labeling.sheet(user, db, id))
  db.answers = copy other.answers
  after = outcome(() => labeling.sheet(user, db, id))
  proof_only(identical(before, after))
}

pub fn list_hides_answers(user: User, edit db: State, other: State) -> ProofOnly<Bool>
    fails nothing {
  claim result

  before = outcome(() => labeling.assigned(user, db))
  db.answers = copy other.answers
  after = outcome(() => labeling.assigned(user, db))
  proof_only(identical(before, after))
}
