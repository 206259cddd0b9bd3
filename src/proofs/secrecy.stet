// Lemmas for secrecy.stet. Each says that a helper gives the same result in two states that look
// alike to the user.
part of secrecy

proof fn exchanges_agree(a: State, b: State, user: User, id: Str) {
  require look_alike(a, b, user)
  claim if transcript.exchanges_of(a, user, id) returns x
      and transcript.exchanges_of(b, user, id) returns y {
    identical(x, y)
  }
}

proof fn summaries_agree(a: State, b: State, user: User) {
  require look_alike(a, b, user)
  claim every id: Text {
    if interviews.summarize(a, user, id) returns x and interviews.summarize(b, user, id) returns y {
      identical(x, y)
    }
  }
}

proof fn same_ids(x: [Text], y: [Text]) {
  require access.is_ascending(x) and access.is_ascending(y)
  require every id: Text { x.has(id) == y.has(id) }
  claim identical(x, y)
}

proof fn class_lists_agree(a: State, b: State, user: User, class_id: Str) {
  require look_alike(a, b, user)
  claim if access.class_interview_ids(a, user, class_id) returns x
      and access.class_interview_ids(b, user, class_id) returns y {
    identical(x, y)
  }

  if access.class_interview_ids(a, user, class_id) returns x
      and access.class_interview_ids(b, user, class_id) returns y {
    same_ids(x, y)
  }
}

proof fn taught_lists_agree(a: State, b: State, user: User) {
  require look_alike(a, b, user)
  claim if access.taught_class_ids(a, user) returns x
      and access.taught_class_ids(b, user) returns y {
    identical(x, y)
  }

  if access.taught_class_ids(a, user) returns x and access.taught_class_ids(b, user) returns y {
    same_ids(x, y)
  }
}

proof fn own_lists_agree(a: State, b: State, user: User) {
  require look_alike(a, b, user)
  claim if access.own_interview_ids(a, user) returns x
      and access.own_interview_ids(b, user) returns y {
    identical(x, y)
  }

  if access.own_interview_ids(a, user) returns x and access.own_interview_ids(b, user) returns y {
    same_ids(x, y)
  }
}

pub proof fn own_counts_agree(a: State, b: State, user: User, class_id: Text) {
  require look_alike(a, b, user)
  claim a.interviews.count_by(it => it.class_and_interviewer, (class_id, user.id))
    == b.interviews.count_by(it => it.class_and_interviewer, (class_id, user.id))

  x = a.interviews.rows_with(it => it.class_and_interviewer, (class_id, user.id))
  y = b.interviews.rows_with(it => it.class_and_interviewer, (class_id, user.id))
  prove every id: Text { identical(x.get(id), y.get(id)) }
  prove x == y
  prove x.size() == y.size()
}

proof fn assigned_in_class_agree(a: State, b: State, user: User, class_id: Str, student_id: Str) {
  require look_alike(a, b, user)
  claim if access.assigned_in_class(a, class_id, student_id) returns x
      and access.assigned_in_class(b, class_id, student_id) returns y {
    identical(x, y)
  }

  if access.assigned_in_class(a, class_id, student_id) returns x
      and access.assigned_in_class(b, class_id, student_id) returns y {
    same_ids(x, y)
  }
}

proof fn assigned_lists_agree(a: State, b: State, user: User) {
  require look_alike(a, b, user)
  claim if access.assigned_interview_ids(a, user) returns x
      and access.assigned_interview_ids(b, user) returns y {
    identical(x, y)
  }

  prove every key: (Text, Text) {
    if access.assigned_in_class(a, key.0, key.1) returns x
        and access.assigned_in_class(b, key.0, key.1) returns y {
      identical(x, y)
    }
  } by {
    assigned_in_class_agree(a, b, user, key.0, key.1)
  }
}

proof fn waiting_counts_agree(a: State, b: State, user: User) {
  require look_alike(a, b, user)
  claim every class_id: Text {
    if classes.waiting_count(a, user, class_id) returns x
        and classes.waiting_count(b, user, class_id) returns y {
      x == y
    }
  } by {
    class_lists_agree(a, b, user, class_id)
    if access.class_interview_ids(a, user, class_id) returns ids {
      prove every id in ids {
        assignments.is_waiting(a, id) == assignments.is_waiting(b, id)
      }
    }
  }
}
