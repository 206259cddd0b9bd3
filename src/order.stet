// What it means to keep an interview's questions in order. These are only for claims.
import ../share/pairs { Pair }
import ./state { State }

pub spec fn is_before(db: State, id: Str, first: Str, second: Str) -> Bool {
  db.questions.row((id, first)) is some(a)
    and db.questions.row((id, second)) is some(b)
    and a.position < b.position
}

// Apart from this question, every question and answer is just as it was, and in the same place.
pub spec fn changes_only(before: State, after: State, id: Str, question_id: Str) -> Bool {
  every key: (Text, Text) { key == (id, question_id) or is_untouched(before, after, key) }
}

pub spec fn is_untouched(before: State, after: State, key: (Text, Text)) -> Bool {
  identical(after.questions.row(key), before.questions.row(key))
    and identical(after.answers.row(key), before.answers.row(key))
}

// Each pair is saved under its new id, in the order given and after all the questions that were
// there. Nothing else is added or changed.
pub spec fn is_appended(
  before: State,
  after: State,
  id: Str,
  said: [Pair],
  new_ids: [Text],
) -> Bool {
  new_ids.size == said.size
    and (every i, new_id in new_ids {
      before.questions.row((id, new_id)) is none
        and after.questions.row((id, new_id))?.text == said[i].question
        and after.saved_answer(id, new_id) == said[i].answer
        and (every earlier in 0..i { is_before(after, id, new_ids[earlier], new_id) })
        and every old_id: Text {
          before.questions.row((id, old_id)) is none or is_before(after, id, old_id, new_id)
        }
    })
    and every key: (Text, Text) {
      (key.0 == id and new_ids.has(key.1)) or is_untouched(before, after, key)
    }
}

// The questions other than `placed` are in the order that they were.
pub spec fn keeps_others(before: State, after: State, id: Str, placed: Str) -> Bool {
  every a: Text {
    every b: Text {
      if a != placed and b != placed and is_before(before, id, a, b) { is_before(after, id, a, b) }
    }
  }
}

// `placed` comes just before `next`, with nothing between, or is last if there's no `next`.
pub spec fn is_placed(db: State, id: Str, placed: Str, next: Text?) -> Bool {
  if next is some(next_id) {
    is_before(db, id, placed, next_id) and every other: Text {
      not (is_before(db, id, placed, other) and is_before(db, id, other, next_id))
    }
  } else {
    every other: Text {
      other == placed or db.questions.row((id, other)) is none or is_before(db, id, other, placed)
    }
  }
}

// No question is added, lost, reworded, relabeled or flagged, and only this interview's change
// places.
pub spec fn changes_only_places(before: State, after: State, id: Str) -> Bool {
  identical(after.answers, before.answers) and every key: (Text, Text) {
    after.questions.row(key)?.text == before.questions.row(key)?.text
      and after.questions.row(key)?.labels == before.questions.row(key)?.labels
      and after.questions.row(key)?.lost_instructor_label
        == before.questions.row(key)?.lost_instructor_label
      and (key.0 == id or identical(after.questions.row(key), before.questions.row(key)))
  }
}

// What a ruling on this question is about hasn't changed. It has the same words, and comes just
// after the same question, which has the same words too.
pub spec fn has_same_two_pairs(before: State, after: State, id: Str, question_id: Str) -> Bool {
  has_same_pair(before, after, id, question_id) and every other: Text {
    was_before = is_placed(before, id, other, question_id)
    is_placed(after, id, other, question_id) == was_before
      and (not was_before or has_same_pair(before, after, id, other))
  }
}

spec fn has_same_pair(before: State, after: State, id: Str, question_id: Str) -> Bool {
  after.questions.row((id, question_id))?.text == before.questions.row((id, question_id))?.text
    and after.saved_answer(id, question_id) == before.saved_answer(id, question_id)
}

// Each question that's still there keeps its revision if it keeps its two pairs, and only then.
pub spec fn keeps_track(before: State, after: State) -> Bool {
  every key: (Text, Text) {
    if before.questions.row(key) is not none and after.questions.row(key) is not none {
      ((after.revisions.row(key) else 0) == (before.revisions.row(key) else 0))
        == has_same_two_pairs(before, after, key.0, key.1)
    }
  }
}
