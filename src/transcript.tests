import tasks
import server/scenarios { kill, start }
import ./account { signed_in }
import ./classes
import ./interviews { Outline }
import ./main { play }
import ./people
import ./workshop { instructor, new_interview, pair, questions_of, workshop }

with scenarios

test "answers are for the interviewer and the instructor, and not even the narrator or an admin" {
  play(() => {
    class = workshop()
    id = new_interview(class, [pair("Where?", "In Vilne.")])
    for reader in [copy class.ann.client, copy class.instructor.client] {
      expect reader.send(Server.transcript.exchanges(id))[0].pair.answer == "In Vilne."
    }

    for other in [copy class.cy.client, instructor("zalmen").client, signed_in("admin")] {
      expect other.send(Server.transcript.exchanges(id)) fails e and e.kind is :not_found
    }
  })
}

test "an instructor who is made a student again can't read the answers any more" {
  play(() => {
    class = workshop()
    id = new_interview(class, [pair("Where?", "In Vilne.")])
    signed_in("admin").send(Server.people.set_role(class.instructor.id, :student))
    expect class.instructor.client.send(Server.transcript.exchanges(id)) fails e
      and e.kind is :not_found
    expect class.instructor.client.send(Server.classes.taught()).is_empty()
  })
}

test "nobody but the interviewer adds, corrects, reorders or removes a question" {
  play(() => {
    class = workshop()
    (first, second) = (pair("Where?", "In Vilne."), pair("When?", "In 1938."))
    id = new_interview(class, [first])
    question_id = copy class.ann.client.send(Server.transcript.exchanges(id))[0].id
    for other in [copy class.instructor.client, copy class.cy.client] {
      expect other.send(Server.transcript.add(id, second)) fails _
      expect other.send(Server.transcript.add_several(id, [second])) fails _
      expect other.send(Server.transcript.move(id, question_id, none)) fails _
      expect other.send(Server.transcript.correct(id, question_id, Edit.of(first, second))) fails _
      expect other.send(Server.transcript.remove(id, question_id, Seen.of(first))) fails _
    }

    expect questions_of(class, id) == ["Where?"]
  })
}

test "a screen that's out of date removes neither a longer answer nor a longer interview" {
  play(() => {
    class = workshop()
    (ann, short, long) =
      (copy class.ann.client, pair("Where?", "Vilne."), pair("Where?", "Vilne, at first."))
    id = new_interview(class, [short])
    question_id = copy ann.send(Server.transcript.exchanges(id))[0].id
    _ = ann.send(Server.transcript.correct(id, question_id, Edit.of(short, long)))
    expect ann.send(Server.transcript.remove(id, question_id, Seen.of(short))) fails e
      and e.code == "changed_elsewhere"

    seen = Seen.of(Outline { id, title: "The kitchen", question_count: 1 })
    ann.send(Server.transcript.add(id, pair("When?", "In 1938.")))
    expect ann.send(Server.interviews.delete(seen)) fails e and e.code == "changed_elsewhere"
    ann.send(Server.interviews.delete(Seen.of(Outline { ..seen.value, question_count: 2 })))
    expect ann.send(Server.transcript.exchanges(id)) fails e and e.kind is :not_found
  })
}

test "a question is added once, even if it's sent again after the server is killed" {
  play(() => {
    class = workshop()
    id = new_interview(class)
    same_call = class.ann.client.with_header("idempotency-key", "k1")
    same_call.send(Server.transcript.add(id, pair("װוּ?", "אין װילנע.")))
    kill()
    start([])
    same_call.send(Server.transcript.add(id, pair("װוּ?", "אין װילנע.")))
    expect questions_of(class, id) == ["װוּ?"]
  })
}

test "a question is put before another or at the end, and a new one still comes last" {
  play(() => {
    class = workshop()
    id = new_interview(class, [pair("a", "1"), pair("b", "2"), pair("c", "3")])
    ann = copy class.ann.client
    ids = ann.send(Server.transcript.exchanges(id)).map(it => it.id)
    ann.send(Server.transcript.move(id, ids[2], ids[1]))
    expect questions_of(class, id) == ["a", "c", "b"]
    ann.send(Server.transcript.move(id, ids[0], none))
    ann.send(Server.transcript.remove(id, ids[2], Seen.of(pair("c", "3"))))
    expect ann.send(Server.transcript.move(id, ids[0], ids[2])) fails e and e.kind is :invalid
    ann.send(Server.transcript.add(id, pair("d", "4")))
    expect ann.send(Server.transcript.exchanges(id)).map(it => it.pair)
      == [pair("b", "2"), pair("a", "1"), pair("d", "4")]
  })
}

test "a paste, a reordering and a removal at once each take effect, and keep the rest in order" {
  play(() => {
    class = workshop()
    id = new_interview(class, [pair("a", "1"), pair("b", "2"), pair("c", "3"), pair("d", "4")])
    ann = copy class.ann.client
    ids = ann.send(Server.transcript.exchanges(id)).map(it => it.id)
    simulate(only: [], () => {
      _ = tasks.map_index(3, turn => match turn {
        0 => ann.send(Server.transcript.add_several(id, [pair("e", "5"), pair("f", "6")]))
        1 => ann.send(Server.transcript.move(id, ids[3], ids[0]))
        else => ann.send(Server.transcript.remove(id, ids[1], Seen.of(pair("b", "2"))))
      })
    })

    expect questions_of(class, id) == ["d", "a", "c", "e", "f"]
  })
}

test "a paste that would go past 300 questions adds none of them" {
  play(() => {
    class = workshop()
    (id, next) = (new_interview(class, List.filled(299, pair("a", "1"))), pair("b", "2"))
    expect class.ann.client.send(Server.transcript.add_several(id, [next, next])) fails e
      and e.message == "An interview can have up to 300 questions."
    class.ann.client.send(Server.transcript.add(id, next))
    expect questions_of(class, id).size == 300
  })
}

test "a paste is saved whole and once, even if the server crashes or its disk fails" {
  play(() => {
    class = workshop()
    id = new_interview(class)
    paste = Server.transcript.add_several(id, [pair("a", "1"), pair("b", "2")])
    same_call = class.ann.client.with_header("idempotency-key", "paste")
    _ = simulate(() => same_call.post_call(paste))
    same_call.send(paste)
    expect questions_of(class, id) == ["a", "b"]
  })
}
