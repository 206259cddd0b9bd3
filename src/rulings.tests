import tasks
import server/scenarios { kill, start }
import ../share/verdicts { Ruling, Verdict }
import ./account { signed_in }
import ./interviews { Outline }
import ./labeling
import ./main { play }
import ./people
import ./transcript
import ./workshop {
  fix_typo, instructor, kitchen, listed, overrule, pair, typed_in, workshop, Workshop,
}

with scenarios

const checking = Decision { verdict: :not_ended, comment: "Only checking a date" }

// Rivke rules that the kitchen's question 2 didn't end a story.
fn ruled_kitchen(class: Workshop) -> Text {
  id = kitchen(class)
  _ = class.instructor.client.send(
    workshop.rule(id, typed_in(class, id)[1], :not_ended, checking.comment)
  )
  id
}

fn rulings_in(class: Workshop, id: Str) -> List<Ruling> {
  typed_in(class, id).filter_map(it => it.ruling)
}

// These are what the class's figures are worked out from.
fn counting_verdicts(class: Workshop) -> List<Verdict> {
  listed(class).flat_map(it => it.measures).filter_map(it => it.ruled)
}

test "only the class's instructor rules or withdraws, and nobody rules on the first question" {
  play(() => {
    class = workshop()
    id = ruled_kitchen(class)
    typed = typed_in(class, id)
    others = [
      class.ann.client,
      class.bo.client,
      class.cy.client,
      instructor("zalmen").client,
      signed_in("admin"),
    ]
    for other in others {
      expect other.send(workshop.rule(id, typed[6], :ended)) fails e
        and e.kind is :forbidden | :not_found
      expect other.send(Server.rulings.withdraw(id, typed[1].id, Seen.of(checking))) fails e
        and e.kind is :forbidden | :not_found
    }

    expect class.instructor.client.send(workshop.rule(id, typed[0], :ended)) fails e
      and e.message == "The first question isn't after a story, so it can't be ruled on."
    kill()
    start([])
    expect rulings_in(class, id) == [Ruling { decision: checking, has_lapsed: false }]

    class.instructor.client.send(Server.rulings.withdraw(id, typed[1].id, Seen.of(checking)))
    expect rulings_in(class, id).is_empty()
  })
}

test "an instructor who is disabled or made a student again can't rule" {
  is_disabled = each(true, false)
  play(() => {
    class = workshop()
    (id, admin) = (kitchen(class), signed_in("admin"))
    admin.send(
      if is_disabled {
        Server.people.set_disabled(class.instructor.id, true)
      } else {
        Server.people.set_role(class.instructor.id, :student)
      }
    )
    expect class.instructor.client.send(workshop.rule(id, typed_in(class, id)[1], :ended)) fails _
    expect rulings_in(class, id).is_empty()
  })
}

test "a comment has up to 500 characters, in either alphabet" {
  play(() => {
    class = workshop()
    id = kitchen(class)
    question_id = copy typed_in(class, id)[1].id
    for (comment, status) in [
      ("a".repeat(501), 400),
      ("ש".repeat(501), 400),
      ("ש".repeat(500), 200),
    ] {
      change = `{"was":null,"now":{"verdict":"ended","comment":"` + comment + `"}}`
      body =
        "\{\"id\":\"{id}\",\"question_id\":\"{question_id}\",\"revision\":0,\"change\":{change}}"
      expect class.instructor.client.post("/_calls/rulings/rule", body).status() == status
    }
  })
}

table Meanwhile          | lapses: Bool {
  fix_answer_1           | true
  fix_answer_1_undone    | true
  reword_1               | true
  fix_answer_2           | true
  reword_2               | true
  put_5_between_and_back | true
  put_1_last             | true
  put_2_last             | true
  remove_1               | true
  relabel_2              | false
  save_2_unchanged       | false
  correct_3              | false
  add                    | false
  put_10_first           | false
  put_2_where_it_is      | false
  remove_3               | false
}

fn happen(class: Workshop, id: Str, meanwhile: Meanwhile) {
  (ann, typed) = (copy class.ann.client, typed_in(class, id))
  match meanwhile {
    :fix_answer_1 => _ = ann.send(fix_typo(id, typed[0]))
    :fix_answer_1_undone => {
      fixed = ann.send(fix_typo(id, typed[0]))
      _ = ann.send(Server.transcript.correct(id, typed[0].id, Edit.of(fixed, typed[0].pair)))
    }
    :reword_1 => _ = ann.send(fix_typo(id, typed[0], in_question: true))
    :fix_answer_2 => _ = ann.send(fix_typo(id, typed[1]))
    :reword_2 => _ = ann.send(fix_typo(id, typed[1], in_question: true))
    :put_5_between_and_back => {
      ann.send(Server.transcript.move(id, typed[4].id, typed[1].id))
      ann.send(Server.transcript.move(id, typed[4].id, typed[5].id))
    }
    :put_1_last => ann.send(Server.transcript.move(id, typed[0].id, none))
    :put_2_last => ann.send(Server.transcript.move(id, typed[1].id, none))
    :remove_1 => ann.send(Server.transcript.remove(id, typed[0].id, Seen.of(typed[0].pair)))
    :relabel_2 => {
      asked = class.bo.client.send(Server.labeling.sheet(id)).questions
      class.instructor.client.send(overrule(id, asked[1], :leading))
    }
    :save_2_unchanged => _ =
      ann.send(Server.transcript.correct(id, typed[1].id, Edit.of(typed[1].pair, typed[1].pair)))
    :correct_3 => _ = ann.send(fix_typo(id, typed[2]))
    :add => ann.send(Server.transcript.add(id, pair("And then?", "Nothing.")))
    :put_10_first => ann.send(Server.transcript.move(id, typed[9].id, typed[0].id))
    :put_2_where_it_is => ann.send(Server.transcript.move(id, typed[1].id, typed[2].id))
    :remove_3 => ann.send(Server.transcript.remove(id, typed[2].id, Seen.of(typed[2].pair)))
  }
}

test "a ruling lapses, and one that was begun is refused, just if its two pairs change or part" {
  set_time_limit(2m)
  meanwhile = each(Meanwhile.all)
  play(() => {
    class = workshop()
    id = ruled_kitchen(class)
    begun = workshop.rule(id, typed_in(class, id)[1], :ended)
    happen(class, id, meanwhile)
    expect rulings_in(class, id) == [Ruling { decision: checking, has_lapsed: meanwhile.lapses }]
    expect counting_verdicts(class).is_empty() == meanwhile.lapses

    expect (class.instructor.client.post_call(begun).status() == 200) == not meanwhile.lapses
    expect counting_verdicts(class) == if meanwhile.lapses { [] } else { [:ended] }
  })
}

test "a ruling and a correction at once never leave the ruling counting for the new words" {
  play(() => {
    class = workshop()
    id = kitchen(class)
    typed = typed_in(class, id)
    simulate(only: [], () => {
      _ = tasks.map_index(2, turn => match turn {
        0 => class.instructor.client.post_call(workshop.rule(id, typed[1], :not_ended)).status()
        else => class.ann.client.post_call(fix_typo(id, typed[0])).status()
      })
    })

    expect typed_in(class, id)[0].pair != typed[0].pair and counting_verdicts(class).is_empty()
  })
}

test "a screen that's out of date neither replaces nor withdraws a newer ruling" {
  play(() => {
    class = workshop()
    (id, rivke) = (ruled_kitchen(class), copy class.instructor.client)
    seen = copy typed_in(class, id)[1]
    _ = rivke.send(workshop.rule(id, seen, :not_ended, "She went on at once"))
    expect rivke.send(workshop.rule(id, seen, :ended, "Cut in")) fails _
    expect rivke.send(Server.rulings.withdraw(id, seen.id, Seen.of(checking))) fails _
    expect rulings_in(class, id).map(it => Text(it.decision.comment)) == ["She went on at once"]
  })
}

// The store's rules would refuse either change if it left a ruling behind.
test "a question or an interview that has been ruled on can be removed" {
  play(() => {
    class = workshop()
    (id, ann) = (ruled_kitchen(class), copy class.ann.client)
    typed = typed_in(class, id)
    _ = class.instructor.client.send(workshop.rule(id, typed[2], :ended))
    ann.send(Server.transcript.remove(id, typed[1].id, Seen.of(typed[1].pair)))
    expect rulings_in(class, id)
      == [Ruling { decision: Decision { verdict: :ended }, has_lapsed: true }]
    ann.send(Server.interviews.delete(Seen.of(Outline {
      id,
      title: "The kitchen",
      question_count: 9,
    })))

    expect ann.send(Server.interviews.mine()).is_empty()
  })
}
