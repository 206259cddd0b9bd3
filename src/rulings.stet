// The instructor's rulings on whether a question ended a story.
import calls { Edit, Seen }
import server/backend { User }
import server/private_rows { Private }
import ../share/verdicts { Decision, Ruling }
import ./access
import ./order
import ./revisions
import ./rules
import ./state { SavedRuling, State }

// Makes or changes a ruling. `revision` is the question's, as it was when the instructor began.
export mutation rule(
  user: User,
  edit db: State,
  id: Text,
  question_id: Text,
  revision: Seen<Int>,
  change: Edit<Decision?>,
) -> Decision? {
  // What's saved is what was chosen, for the revision that was seen, and it counts.
  claim if succeeds {
    result is some(decision)
      and (any was: Decision? { change.over(was) returns typed and typed == result })
      and db.saved_ruling(id, question_id) == Ruling { decision, has_lapsed: false }
      and ((old db).revisions.row((id, question_id)) else 0) == revision.value
  }

  // It isn't on the first question.
  claim if succeeds and rules.has_distinct_places(old db) {
    any earlier: Text { order.is_before(db, id, earlier, question_id) }
  }

  claim db.rulings.differs_only_at((old db).rulings, (id, question_id))

  interview = access.interview(db, user, id, :rule)
  _ = db.question(id, question_id)
  if db.questions_in_order(id).first()?.0 == question_id {
    fail calls.invalid("The first question isn't after a story, so it can't be ruled on.")
  }

  revision.check_unchanged(
    revisions.current(db, id, question_id),
    message: "These questions and answers have changed since you began. Read them again.",
  )

  decision = change.over(access.ruling(db, user, id, question_id)?.decision)
    else fail calls.invalid("Choose whether it ended a story.")
  db.rulings.put((id, question_id), SavedRuling {
    revision: revision.value,
    decision: Private(interview.interviewer_id, decision),
  })

  decision
}

// This also takes away one that has lapsed, even if its question is now the first.
export mutation withdraw(
  user: User,
  edit db: State,
  id: Text,
  question_id: Text,
  seen: Seen<Decision>,
) {
  claim if succeeds { db.rulings.row((id, question_id)) is none }
  claim db.rulings.differs_only_at((old db).rulings, (id, question_id))

  _ = access.interview(db, user, id, :rule)
  ruling = access.ruling(db, user, id, question_id) else return
  seen.check_unchanged(ruling.decision)
  db.rulings.remove((id, question_id))
}
