// A ruling is about two pairs: its question's own, and the one just before. The question's revision
// goes up whenever either changes or another comes before it, and never comes back down. So a
// ruling that names a revision is for just those words, and undoing a change doesn't revive it.
part proofs/revisions

import ./order
import ./rules
import ./state { State }

pub fn current(db: State, id: Str, question_id: Str) -> Int {
  db.revisions.get((id, question_id)) else 0
}

// With no `question_id`, as when the last question has no next, this does nothing.
pub fn raise(edit db: State, id: Str, question_id: Text?) {
  raised_id = question_id else return
  db.revisions.put((id, raised_id), current(db, id, raised_id) + 1)
}

// Returns the id of the question just after this one, or none if it's the last.
pub fn next_id(db: State, id: Str, question_id: Str) -> Text? {
  claim if rules.has_distinct_places(db) and db.questions.row((id, question_id)) is not none {
    order.is_placed(db, id, question_id, result)
  }

  position = try db.questions.get((id, question_id))?.position
  db.questions_in_order(id).first_where(row => row.1.position > position)?.0
}
