// An interview's questions and answers, which its interviewer types.
import calls { Edit, Seen }
import server/backend { Tx, User }
import server/private_rows { Private }
import ../share/exchanges { Exchange }
import ../share/kinds { Labels }
import ../share/pairs { max_questions, Pair }
import ../share/words
import ./access
import ./rules
import ./state { Question, State }

// It has each question once and in order, with its labels, its own answer and that one's length.
spec fn is_transcript(db: State, id: Str, exchanges: [Exchange]) -> Bool {
  rows = db.questions_in_order(id)
  exchanges.size == rows.size and every i, exchange in exchanges {
    exchange.id == rows[i].0
      and exchange.pair.question == rows[i].1.text
      and exchange.labels == rows[i].1.labels
      and db.saved_answer(id, exchange.id) == exchange.pair.answer
      and exchange.words == words.count(exchange.pair.answer)
  }
}

pub fn exchanges_of(db: State, user: User, id: Str) -> List<Exchange> {
  claim if succeeds { is_transcript(db, id, result) }

  _ = access.interview(db, user, id, :read)
  db.questions_in_order(id).map(((question_id, question)) => {
    answer = access.answer(db, user, id, question_id)
    Exchange {
      id: question_id,
      words: words.count(answer),
      pair: Pair { question: question.text, answer },
      labels: question.labels,
    }
  })
}

export query exchanges(user: User, db: State, id: Text) -> List<Exchange> {
  claim if succeeds { is_transcript(db, id, result) }

  exchanges_of(db, user, id)
}

export mutation add(user: User, edit db: State, edit tx: Tx, id: Text, pair: Pair) {
  append(edit db, edit tx, user, id, [pair])
}

export mutation add_several(user: User, edit db: State, edit tx: Tx, id: Text, said: List<Pair>) {
  append(edit db, edit tx, user, id, said)
}

fn append(edit db: State, edit tx: Tx, user: User, id: Str, said: [Pair]) {
  _ = access.interview(db, user, id, :write)
  if db.questions.count_under(id) + said.size > max_questions {
    fail calls.invalid("An interview can have up to {max_questions} questions.")
  }

  last = last_position(db, id)

  // Testing each id against this shows the prover that the loop touches no labeled question.
  original = copy db.questions
  for index, pair in said {
    invariant every other: Text {
      if db.questions.row((id, other)) is some(question) { question.position <= last + index }
    }

    invariant every key: (Text, Text) {
      if original.row(key) is not none or key.0 != id {
        identical(db.questions.row(key), original.row(key))
      } else {
        rules.has_own_place(db, key)
      }
    }

    question_id = tx.new_id()
    if original.has((id, question_id)) { panic("a new id is never in use") }
    db.questions.insert((id, question_id), Question {
      position: last + 1 + index,
      text: pair.question,
    })

    db.answers.insert((id, question_id), Private(user.id, pair.answer))
  }
}

fn last_position(db: State, id: Str) -> Int {
  claim every other: Text {
    if db.questions.row((id, other)) is some(question) { question.position <= result }
  }

  db.questions_in_order(id).last()?.1.position else 0
}

export mutation correct(
  user: User,
  edit db: State,
  id: Text,
  question_id: Text,
  change: Edit<Pair>,
) -> Pair {
  _ = access.interview(db, user, id, :write)
  saved = db.question(id, question_id)
  pair =
    change.over(Pair { question: saved.text, answer: access.answer(db, user, id, question_id) })
  labels = if pair.question == saved.text { saved.labels } else { Labels {} }
  db.questions.put((id, question_id), Question { ..saved, text: pair.question, labels })
  db.answers.put((id, question_id), Private(user.id, pair.answer))
  pair
}

export mutation remove(user: User, edit db: State, id: Text, question_id: Text, seen: Seen<Pair>) {
  _ = access.interview(db, user, id, :write)
  saved = db.questions.get((id, question_id)) else return
  seen.check_unchanged(Pair {
    question: saved.text,
    answer: access.answer(db, user, id, question_id),
  })

  db.questions.remove((id, question_id))
  db.answers.remove((id, question_id))
}

// Puts a question just before another, or last if `before_id` is none.
export mutation move(user: User, edit db: State, id: Text, question_id: Text, before_id: Text?) {
  _ = access.interview(db, user, id, :write)
  var order = db.questions_in_order(id).map(row => row.0)
  moved =
    order.remove(order.find(question_id) else fail calls.invalid("That question has been removed."))
  place = if before_id is some(next) { order.find(next) } else { order.size }
  order.insert(place else fail calls.invalid("The questions have changed. Try again."), moved)
  prove every j in 0..order.size {
    every i in 0..j { order[i] != order[j] }
  }

  prove every other: Text {
    (db.questions.row((id, other)) is not none) == order.has(other)
  }

  for index, next_id in order {
    invariant every i in 0..index { db.questions.row((id, order[i]))?.position == i + 1 }
    invariant every key: (Text, Text) {
      (db.questions.row(key) is none) == ((old db).questions.row(key) is none)
        and (key.0 == id or identical(db.questions.row(key), (old db).questions.row(key)))
    }

    _ = db.questions.update((id, next_id), question => { question.position = index + 1 })
  }
}
