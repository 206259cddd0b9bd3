// An interview's questions and answers, which its interviewer types.
import calls { Edit, Seen }
import codec
import server/backend { After, Tx, User }
import server/private_rows { Private }
import ../share/blank_text { looks_blank }
import ../share/exchanges { Exchange }
import ../share/kinds { Labels }
import ../share/pairs { max_questions, Pair, question_limit }
import ../share/words
import ./access
import ./blanks
import ./order { is_appended }
import ./revisions
import ./rights
import ./rules
import ./state { Question, State }

// It has each question once and in order, with its labels, its ruling, its own answer and that
// one's length.
spec fn is_transcript(db: State, id: Str, exchanges: [Exchange]) -> Bool {
  rows = db.questions_in_order(id)
  exchanges.size == rows.size and every i, exchange in exchanges {
    exchange.id == rows[i].0
      and exchange.pair.question == rows[i].1.text
      and exchange.labels == rows[i].1.labels
      and exchange.lost_instructor_label == rows[i].1.lost_instructor_label
      and db.saved_answer(id, exchange.id) == exchange.pair.answer
      and exchange.words == words.count(exchange.pair.answer)
      and exchange.revision == (db.revisions.row((id, exchange.id)) else 0)
      and exchange.ruling == db.saved_ruling(id, exchange.id)
  }
}

pub fn exchanges_of(db: State, user: User, id: Str) -> List<Exchange> {
  claim succeeds == rights.may_read(db, user, id)
  claim if succeeds { is_transcript(db, id, result) }

  _ = access.interview(db, user, id, :read)
  db.questions_in_order(id).map(((question_id, question)) => {
    answer = access.answer(db, user, id, question_id)
    Exchange {
      id: question_id,
      words: words.count(answer),
      pair: Pair { question: question.text, answer },
      labels: question.labels,
      lost_instructor_label: question.lost_instructor_label,
      revision: revisions.current(db, id, question_id),
      ruling: access.ruling(db, user, id, question_id),
    }
  })
}

export query exchanges(user: User, db: State, id: Text) -> List<Exchange> {
  claim succeeds == rights.may_read(db, user, id)
  claim if succeeds { is_transcript(db, id, result) }

  exchanges_of(db, user, id)
}

export mutation add(_user: User, id: Text, pair: Pair) -> After<Addition, ()> {
  claim if succeeds {
    result.value.interview_id == id and result.value.said == [pair]
  }

  After(Addition { interview_id: id, said: [pair], new_ids: random_ids(1) })
}

export mutation add_several(_user: User, id: Text, said: List<Pair>) -> After<Addition, ()> {
  claim if succeeds {
    result.value.interview_id == id and result.value.said == said
  }

  After(Addition { interview_id: id, said, new_ids: random_ids(said.size) })
}

// A labeler is sent these ids. The store's own show when they were made, so the gaps between them
// would tell how long each answer took to type.
fn random_ids(count: Size) -> List<Text> { List.filled_by(count, _ => codec.hex(Random.bytes(16))) }

pub data Addition { interview_id: Text, said: List<Pair>, new_ids: List<Text> }
  where new_ids.size == said.size

pub Addition is backend.Change {
  fn save(self, user: User, edit db: State, edit _tx: Tx) {
    claim if succeeds { is_appended(old db, db, @interview_id, @said, @new_ids) }
    claim if succeeds and rules.has_distinct_places(old db) { order.keeps_track(old db, db) }
    claim if succeeds {
      every pair in @said { can_be_seen(pair) }
    }

    id = @interview_id
    _ = access.interview(db, user, id, :write)
    if db.questions.count_under(id) + @said.size > max_questions {
      fail calls.invalid("{question_limit}.")
    }

    blanks.check_pairs(@said)
    last = last_position(db, id)
    for index, pair in @said {
      invariant every i in 0..index {
        (old db).questions.row((id, @new_ids[i])) is none
          and db.questions.row((id, @new_ids[i])) is some(added)
          and added.position == last + 1 + i
          and added.text == @said[i].question
          and db.saved_answer(id, @new_ids[i]) == @said[i].answer
      }

      invariant every key: (Text, Text) {
        (key.0 == id and any i in 0..index { @new_ids[i] == key.1 })
          or order.is_untouched(old db, db, key)
      }

      db.questions.insert((id, @new_ids[index]), Question {
        position: last + 1 + index,
        text: pair.question,
      })

      db.answers.insert((id, @new_ids[index]), Private(user.id, pair.answer))
    }
  }
}

spec fn can_be_seen(pair: Pair) -> Bool {
  not looks_blank(pair.question) and not looks_blank(pair.answer)
}

fn last_position(db: State, id: Str) -> Int {
  claim every other: Text {
    if db.questions.row((id, other)) is some(question) { question.position <= result }
  }

  db.questions_in_order(id).last()?.1.position else 0
}

export mutation correct(
  user: User,
  edit db: State,
  id: Text,
  question_id: Text,
  change: Edit<Pair>,
) -> Pair {
  // What's saved is what was typed.
  claim if succeeds {
    any was: Pair { change.over(was) returns typed and typed == result }
  }

  claim if succeeds {
    db.questions.row((id, question_id))?.text == result.question
      and db.saved_answer(id, question_id) == result.answer
  }

  claim if succeeds { can_be_seen(result) }
  claim if succeeds and rules.has_distinct_places(old db) { order.keeps_track(old db, db) }
  claim order.changes_only(old db, db, id, question_id)
  claim db.questions.row((id, question_id))?.position
    == (old db).questions.row((id, question_id))?.position

  _ = access.interview(db, user, id, :write)
  saved = db.question(id, question_id)
  saved_pair = Pair { question: saved.text, answer: access.answer(db, user, id, question_id) }
  pair = change.over(saved_pair)
  blanks.check_pairs([pair])
  if pair != saved_pair {
    next_id = revisions.next_id(db, id, question_id)
    revisions.raise(edit db, id, question_id)
    revisions.raise(edit db, id, next_id)
  }

  if pair.question != saved.text {
    db.questions.put((id, question_id), Question {
      ..saved,
      text: pair.question,
      labels: Labels {},
      lost_instructor_label: saved.lost_instructor_label or saved.labels.instructor is not none,
    })
  }

  db.answers.put((id, question_id), Private(user.id, pair.answer))
  pair
}

export mutation remove(user: User, edit db: State, id: Text, question_id: Text, seen: Seen<Pair>) {
  claim if succeeds { db.questions.row((id, question_id)) is none }
  claim if succeeds and rules.has_distinct_places(old db) { order.keeps_track(old db, db) }
  claim order.changes_only(old db, db, id, question_id)

  _ = access.interview(db, user, id, :write)
  saved = db.questions.get((id, question_id)) else return
  seen.check_unchanged(Pair {
    question: saved.text,
    answer: access.answer(db, user, id, question_id),
  })

  next_id = revisions.next_id(db, id, question_id)
  revisions.raise(edit db, id, next_id)
  db.rulings.remove((id, question_id))
  db.revisions.remove((id, question_id))
  db.questions.remove((id, question_id))
  db.answers.remove((id, question_id))
  prove if rules.has_distinct_places(old db) { order.keeps_track(old db, db) } by {
    if rules.has_distinct_places(old db) {
      revisions.removal_is_tracked(old db, db, id, question_id, next_id)
    }
  }
}

// Reorders a question: puts it just before another, or last if `before_id` is none. This is only
// called `move` because that's the call's address. Everywhere else, it's an interview that moves.
export mutation move(user: User, edit db: State, id: Text, question_id: Text, before_id: Text?) {
  claim if succeeds { order.is_placed(db, id, question_id, before_id) }
  claim if succeeds { order.keeps_others(old db, db, id, question_id) }
  claim if succeeds and rules.has_distinct_places(old db) { order.keeps_track(old db, db) }
  claim order.changes_only_places(old db, db, id)
  claim identical(db.rulings, (old db).rulings)
  claim every key: (Text, Text) {
    identical(db.revisions.row(key), (old db).revisions.row(key))
      or (key.0 == id
        and db.questions.row(key) is not none
        and db.revisions.row(key) is some(raised)
        and raised > ((old db).revisions.row(key) else 0))
  }

  claim if succeeds {
    every other: Text { rules.has_own_place(db, (id, other)) }
  }

  _ = access.interview(db, user, id, :write)
  ids = db.questions_in_order(id).map(row => row.0)
  old_next_id = revisions.next_id(db, id, question_id)
  renumber(edit db, id, reordered(ids, question_id, before_id))

  // Just these three now follow something else, unless it was put back where it stood.
  if before_id != old_next_id {
    revisions.raise(edit db, id, question_id)
    revisions.raise(edit db, id, old_next_id)
    revisions.raise(edit db, id, before_id)
  }

  prove order.is_placed(db, id, question_id, before_id)
  prove order.keeps_others(old db, db, id, question_id)
  prove every other: Text { rules.has_own_place(db, (id, other)) }
  prove order.changes_only_places(old db, db, id)
  prove if rules.has_distinct_places(old db) { order.keeps_track(old db, db) } by {
    if rules.has_distinct_places(old db) {
      revisions.reordering_is_tracked(old db, db, id, question_id, old_next_id, before_id)
    }
  }
}

fn reordered(ids: [Text], question_id: Text, before_id: Text?) -> List<Text> {
  from = ids.find(question_id) else fail calls.invalid("That question has been removed.")
  var others: List<Text> = ids
  others.remove(from)
  place = if before_id is some(next) { others.find(next) } else { others.size }
  others.insert(
    place else fail calls.invalid("The questions have changed. Try again."),
    question_id,
  )
  others
}

fn renumber(edit db: State, id: Str, ids: [Text]) {
  proved require every j in 0..ids.size {
    every i in 0..j { ids[i] != ids[j] }
  }

  proved require every other: Text {
    (db.questions.row((id, other)) is not none) == ids.has(other)
  }

  claim every i, question_id in ids { db.questions.row((id, question_id))?.position == i + 1 }
  claim order.changes_only_places(old db, db, id)

  for index, next_id in ids {
    _ = db.questions.update((id, next_id), question => { question.position = index + 1 })
  }
}
