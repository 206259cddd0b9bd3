import calls { Edit, Seen }
import tasks
import test_tabs { css }
import server/scenarios { becomes_true }
import ./account { signed_in }
import ./classes
import ./interviews
import ./labeling
import ./main { play }
import ./transcript
import ./workshop {
  add_di, details, fix_typo, handed_in, labelers, listed, new_interview, pair, remove_student,
  typed_in, workshop,
}

with scenarios

test "a student hands an interview in, and the instructor picks its labeler" with test_tabs {
  play(() => {
    class = workshop()
    tab = class.ann.client.open_tab("/interviews/{new_interview(class, [pair("Who?", "Me.")])}")
    expect tab.texts(css(".stage")) == ["Being typed"]
    tab.click("Hand in")

    desk = class.instructor.client.open_tab("/classes/{class.id}")
    expect desk.texts(css("tbody td"))
      == ["The kitchen", "ann", "Mar 1, 2027", "1", "0", "Needs a labeler", "Choose a labeler"]
    desk.click("Labeler of The kitchen")
    expect desk.texts(css("[role=menu] bdi")) == ["bo", "cy"]
    expect desk.texts(css("[role=menu] small")) == ["0 assigned", "knows the answers"]
    desk.click(css("[role=menu] bdi", text: "bo"))
    expect becomes_true(15s, () => tab.has_text(css(".progress"), "Labeler: bo"))
    desk.click("Students")
    expect desk.texts(css(".students small")) == [
      "1 interview · 0 assigned to label",
      "0 interviews · 1 assigned to label",
      "0 interviews · 0 assigned to label",
    ]
  })
}

test "an empty interview can't be handed in, and nobody hands in another's" {
  play(() => {
    class = workshop()
    expect class.ann.client.send(Server.assignments.hand_in(new_interview(class))) fails e
      and e.message == "Type at least one question first."
    id = new_interview(class, [pair("Who?", "Me.")])
    expect class.instructor.client.send(Server.assignments.hand_in(id)) fails e
      and e.kind is :forbidden
  })
}

test "only the instructor assigns, and only to a classmate of the interviewer" {
  play(() => {
    class = workshop()
    id = new_interview(class)
    to_bo = Server.assignments.assign(id, class.bo.id)
    expect class.ann.client.send(to_bo) fails e
      and e.message == "Only the instructor can assign a labeler."
    for other in [copy class.bo.client, signed_in("admin")] {
      expect other.send(to_bo) fails e and e.kind is :not_found
      expect other.send(Server.assignments.in_class(class.id)) fails e and e.kind is :not_found
    }

    expect class.instructor.client.send(Server.assignments.assign(id, class.ann.id)) fails e
      and e.message == "A student can't label their own interview."
    expect class.instructor.client.send(Server.assignments.assign(id, class.instructor.id)) fails e
      and e.message == "That student isn't in this class."
  })
}

test "removing a student frees the interviews that they were labeling" {
  play(() => {
    class = workshop()
    (rivke, first, second) =
      (copy class.instructor.client, new_interview(class), new_interview(class))
    rivke.send(Server.assignments.assign(first, class.bo.id))
    rivke.send(Server.assignments.assign(second, class.cy.id))
    remove_student(class, class.bo.id)
    expect listed(class).map(it => it.labeler else "") == ["cy", ""]
  })
}

test "sharing out gives everyone one to label, and leaves out a draft and a finished one"
    with test_tabs {
  play(() => {
    class = workshop()
    for student in [copy class.ann, copy class.bo, copy class.cy] { _ = handed_in(class, student) }
    _ = new_interview(class)
    finished = handed_in(class, class.ann)
    question = copy typed_in(class, finished)[0]
    class.instructor.client.send(
      Server.labeling.overrule(question.id, finished, Seen.of("Who?"), :open)
    )

    desk = class.instructor.client.open_tab("/")
    expect desk.texts(css(".class-card p, .class-card span"))
      == ["3 students", "5 interviews", "3 need a labeler"]
    desk.click("Spring workshop")
    expect desk.is_visible("3 interviews need a labeler.")
    desk.click("Share out")
    expect desk.is_visible("3 interviews have been given a labeler.")
      and not desk.is_visible("Share out")
    expect labelers(class) == ["bo", "cy", "ann", "", ""]
  })
}

test "the card, the stages and sharing out agree on which interviews need a labeler"
    with test_tabs {
  play(() => {
    class = workshop()
    (ann, rivke) = (copy class.ann.client, copy class.instructor.client)
    ids = List.filled_by(4, _ => handed_in(class, class.ann))
    typed = ids.map(id => typed_in(class, id)[0])
    ann.send(Server.transcript.remove(ids[1], typed[1].id, Seen.of(typed[1].pair)))
    for at in [2, 3] {
      rivke.send(Server.labeling.overrule(typed[at].id, ids[at], Seen.of("Who?"), :open))
    }

    _ = ann.send(fix_typo(ids[3], typed[3], in_question: true))

    desk = rivke.open_tab("/")
    expect desk.is_visible("2 need a labeler")
    desk.click("Spring workshop")
    expect desk.texts(css("td .stage")).reversed()
      == ["Needs a labeler", "Being typed", "Labeled", "Needs a labeler"]
    expect desk.is_visible("2 interviews need a labeler.")
    desk.click("Share out")
    expect labelers(class) == ["bo", "", "", "cy"]
  })
}

type Labeled = no_questions | none_yet | one | both

table expected_stage(is_handed_in: Bool, has_labeler: Bool, labeled: Labeled) -> Str {
  _    | _     | :both             => "Labeled"
  _    | true  | _                 => "Being labeled"
  true | false | :none_yet or :one => "Needs a labeler"
  _    | _     | _                 => "Being typed"
}

test "an interview is counted and shared out just when its stage says that it needs a labeler"
    with test_tabs {
  (is_handed_in, has_labeler, labeled) = (each(true, false), each(true, false), each(Labeled.all))
  play(() => {
    class = workshop()
    (ann, rivke) = (copy class.ann.client, copy class.instructor.client)
    id = new_interview(class, [pair("Who?", "Me."), pair("Who?", "You.")])
    if is_handed_in { ann.send(Server.assignments.hand_in(id)) }
    if has_labeler { rivke.send(Server.assignments.assign(id, class.bo.id)) }
    for at, typed in typed_in(class, id) {
      if labeled is :no_questions {
        ann.send(Server.transcript.remove(id, typed.id, Seen.of(typed.pair)))
      } else if labeled is :both or (labeled is :one and at == 0) {
        rivke.send(Server.labeling.overrule(typed.id, id, Seen.of("Who?"), :open))
      }
    }

    stage = expected_stage(is_handed_in, has_labeler, labeled)
    is_needed = stage == "Needs a labeler"
    desk = rivke.open_tab("/")
    expect desk.is_visible("1 needs a labeler") == is_needed
    desk.click("Spring workshop")
    expect desk.texts(css("td .stage")) == [stage] and desk.is_visible("Share out") == is_needed
    expect (rivke.send(Server.assignments.share_out(class.id)) == 1) == is_needed
  })
}

test "a student who was removed can finish an interview and hand it in, and it's shared out" {
  play(() => {
    class = workshop()
    id = new_interview(class)
    remove_student(class, class.ann.id)
    class.ann.client.send(Server.transcript.add(id, pair("Who?", "Me.")))
    class.ann.client.send(Server.assignments.hand_in(id))
    expect class.instructor.client.send(Server.assignments.share_out(class.id)) == 1
    expect labelers(class) == ["bo"]
  })
}

test "sharing out keeps the instructor's choices, counts them, and never picks the narrator" {
  play(() => {
    class = workshop()
    (rivke, share_out) = (copy class.instructor.client, Server.assignments.share_out(class.id))
    rivke.send(Server.assignments.assign(handed_in(class, class.ann), class.bo.id))
    _ = handed_in(class, class.ann)
    _ = handed_in(class, class.ann, class.bo.id)
    expect class.ann.client.send(share_out) fails e and e.kind is :not_found
    expect rivke.send(share_out) == 2 and labelers(class) == ["bo", "cy", "cy"]

    remove_student(class, class.cy.id)
    expect rivke.send(share_out) == 1 and labelers(class) == ["bo", "bo", ""]
  })
}

test "a student who is assigned and removed at the same moment doesn't end up a labeler" {
  play(() => {
    class = workshop()
    id = handed_in(class, class.ann, class.cy.id)
    simulate(only: [], () => {
      _ = tasks.map_index(3, turn => match turn {
        0 => class.instructor.client.post_call(Server.assignments.assign(id, class.bo.id))
        1 => class.instructor.client.post_call(Server.classes.remove_student(class.id, class.bo.id))
        else => class.instructor.client.post_call(Server.assignments.share_out(class.id))
      })
    })

    expect labelers(class) == [""]
  })
}

test "the instructor is warned when the labeler is later named as the narrator" with test_tabs {
  play(() => {
    class = workshop()
    (di, id) = (add_di(class), new_interview(class))
    class.instructor.client.send(Server.assignments.assign(id, di.id))
    renaming = Edit.of(details(class.cy.id), details(di.id))
    _ = class.ann.client.send(Server.interviews.update(id, renaming))

    desk = class.instructor.client.open_tab(each("/classes/{class.id}", "/interviews/{id}"))
    expect labelers(class) == ["di"] and desk.is_visible("knows the answers")
    desk.click("Labeler of The kitchen")
    desk.click(css("[role=menu] bdi", text: "bo"))
    expect labelers(class) == ["bo"] and not desk.is_visible("knows the answers")
  })
}

test "the warning shows just when the labeler is the narrator, whichever was chosen last"
    with test_tabs {
  (narrator, labeler, is_narrator_last) = (each(0..3), each(0..3), each(true, false))
  play(() => {
    class = workshop()
    (id, choices) = (new_interview(class), [none, some(class.bo.id), some(class.cy.id)])
    assign = Server.assignments.assign(id, choices[labeler])
    if is_narrator_last { class.instructor.client.send(assign) }
    renaming = Edit.of(details(class.cy.id), details(choices[narrator]))
    _ = class.ann.client.send(Server.interviews.update(id, renaming))
    if not is_narrator_last { class.instructor.client.send(assign) }

    for address in ["/classes/{class.id}", "/interviews/{id}"] {
      expect class.instructor.client.open_tab(address).is_visible("knows the answers")
        == (narrator == labeler and choices[labeler] is not none)
    }
  })
}
