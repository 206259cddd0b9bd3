// Lemmas for transcript.stet. They say whose neighbor changes when a question is removed or
// reordered.
part of revisions

spec fn revision_of(db: State, key: (Text, Text)) -> Int { db.revisions.row(key) else 0 }

// Of the questions that are left, just these have another revision than they had.
pub spec fn raises_only(
  before: State,
  after: State,
  id: Str,
  a: Text?,
  b: Text?,
  c: Text?,
) -> Bool {
  every key: (Text, Text) {
    after.questions.row(key) is none
      or (revision_of(after, key) != revision_of(before, key))
        == (key.0 == id and (a == key.1 or b == key.1 or c == key.1))
  }
}

pub proof fn removal_is_tracked(before: State, after: State, id: Str, removed: Text, next: Text?) {
  require rules.has_distinct_places(before) and order.changes_only(before, after, id, removed)
  require before.questions.row((id, removed)) is not none
  require after.questions.row((id, removed)) is none
  require order.is_placed(before, id, removed, next)
  require raises_only(before, after, id, next, none, none)
  claim order.keeps_track(before, after)

  prove every key: (Text, Text) {
    if after.questions.row(key) is not none {
      order.has_same_two_pairs(before, after, key.0, key.1) == (key.0 != id or next != key.1)
    }
  } by {
    if after.questions.row(key) is not none {
      if key.0 == id and next == key.1 {
        prove not order.is_placed(after, id, removed, key.1)
      } else {
        prove not order.is_placed(before, key.0, removed, key.1) or key.0 != id
        prove every other: Text {
          if order.is_placed(before, key.0, other, key.1) {
            order.is_placed(after, key.0, other, key.1)
          }
        }

        prove every other: Text {
          if order.is_placed(after, key.0, other, key.1) {
            order.is_placed(before, key.0, other, key.1)
          }
        }
      }
    }
  }
}

// A question that a reordering leaves alone still has the one before it.
proof fn stays_behind(
  before: State,
  after: State,
  id: Str,
  placed: Text,
  from: Text?,
  to: Text?,
  first: Text,
  second: Text,
) {
  require is_reordering(before, after, id, placed, from, to)
  require order.is_placed(before, id, first, second)
  require from == to or (second != placed and from != second and to != second)
  claim order.is_placed(after, id, first, second)

  if first == placed {
    prove from == second
  } else if second == placed {
    prove order.is_before(after, id, first, second)
  } else {
    prove order.is_before(after, id, first, second)
    prove not (order.is_before(after, id, first, placed)
      and order.is_before(after, id, placed, second))
  }
}

// `placed` stood just before `from`, and now stands just before `to`. It reads the same backward.
pub spec fn is_reordering(
  before: State,
  after: State,
  id: Str,
  placed: Text,
  from: Text?,
  to: Text?,
) -> Bool {
  (every other: Text {
    rules.has_own_place(before, (id, other)) and rules.has_own_place(after, (id, other))
  })
    and (every other: Text {
      (before.questions.row((id, other)) is none) == (after.questions.row((id, other)) is none)
    })
    and before.questions.row((id, placed)) is not none
    and order.keeps_others(before, after, id, placed)
    and order.keeps_others(after, before, id, placed)
    and order.is_placed(before, id, placed, from)
    and order.is_placed(after, id, placed, to)
}

// A question that's put somewhere else has a new one before it.
proof fn placed_has_new_neighbor(
  before: State,
  after: State,
  id: Str,
  placed: Text,
  from: Text?,
  to: Text?,
) {
  require is_reordering(before, after, id, placed, from, to) and from != to
  claim any other: Text {
    order.is_placed(before, id, other, placed) != order.is_placed(after, id, other, placed)
  }

  if to is some(next) and order.is_before(before, id, next, placed) {
    has_neighbor(before, id, next, placed)
    prove every other: Text {
      if order.is_placed(before, id, other, placed) {
        not order.is_before(after, id, other, placed)
      }
    }
  } else if from is some(next) {
    prove order.is_before(after, id, next, placed)
    has_neighbor(after, id, next, placed)
    prove every other: Text {
      if order.is_placed(after, id, other, placed) {
        not order.is_before(before, id, other, placed)
      }
    }
  }
}

// If any question comes before this one, then one comes just before it.
proof fn has_neighbor(db: State, id: Str, earlier: Text, question_id: Text) {
  require order.is_before(db, id, earlier, question_id)
  claim any other: Text { order.is_placed(db, id, other, question_id) }
  decreases position_of(db, id, question_id) - position_of(db, id, earlier)

  prove every between: Text {
    if order.is_before(db, id, earlier, between) and order.is_before(db, id, between, question_id) {
      any other: Text { order.is_placed(db, id, other, question_id) }
    }
  } by {
    if order.is_before(db, id, earlier, between) and order.is_before(db, id, between, question_id) {
      has_neighbor(db, id, between, question_id)
    }
  }

  prove order.is_placed(db, id, earlier, question_id)
    or any other: Text { order.is_placed(db, id, other, question_id) }
}

spec fn position_of(db: State, id: Str, question_id: Str) -> Int {
  db.questions.row((id, question_id))?.position else 0
}

pub proof fn reordering_is_tracked(
  before: State,
  after: State,
  id: Str,
  placed: Text,
  from: Text?,
  to: Text?,
) {
  require is_reordering(before, after, id, placed, from, to)
    and order.changes_only_places(before, after, id)
  require if from == to {
    raises_only(before, after, id, none, none, none)
  } else {
    raises_only(before, after, id, placed, from, to)
  }

  claim order.keeps_track(before, after)

  prove every key: (Text, Text) {
    if after.questions.row(key) is not none {
      order.has_same_two_pairs(before, after, key.0, key.1)
        == (key.0 != id or from == to or (placed != key.1 and from != key.1 and to != key.1))
    }
  } by {
    if key.0 != id {
      prove every other: Text {
        order.is_placed(before, key.0, other, key.1) == order.is_placed(after, key.0, other, key.1)
      }
    } else if from == to or (placed != key.1 and from != key.1 and to != key.1) {
      prove every other: Text {
        order.is_placed(before, id, other, key.1) == order.is_placed(after, id, other, key.1)
      } by {
        if order.is_placed(before, id, other, key.1) {
          stays_behind(before, after, id, placed, from, to, other, key.1)
        }

        if order.is_placed(after, id, other, key.1) {
          stays_behind(after, before, id, placed, to, from, other, key.1)
        }
      }
    } else if placed == key.1 {
      placed_has_new_neighbor(before, after, id, placed, from, to)
    } else {
      prove order.is_placed(before, id, placed, key.1) != order.is_placed(after, id, placed, key.1)
    }
  }
}
