// Moving an interview to another class.
import tasks
import test_tabs { css }
import server/scenarios { becomes_true, kill, start, wait }
import ./account { signed_in }
import ./assignments
import ./classes
import ./interviews { Summary }
import ./labeling
import ./main { play }
import ./people
import ./screens { endings, in_class_table, tallies }
import ./transcript
import ./workshop {
  another_class, details, fix_typo, instructor, kitchen, label, labelers, listed, move_to, overrule,
  pair, remove_student, rule, set_story_length, typed_in, workshop, Workshop, year, Year,
}
import ../share/pairs { AnswerText }

with scenarios, test_tabs

// Returns how many interviews the class lists, which its counts have to agree with, and its tally
// for yes-or-no.
fn figures(class: Workshop) -> (Int, Text?) {
  desk = class.instructor.client.open_tab("/")
  card = ".class-card:has(a[href='/classes/{class.id}'])"
  counted = desk.texts(css("{card} footer > :first-child"))
  desk.click(css("{card} a"))
  count = desk.count(css("td .stage"))
  expect counted == [count.with_noun("interview", "interviews")]
  students = class.instructor.client.send(Server.classes.overview(class.id)).students
  expect students.sum(it => it.interview_count) == count
  expect students.sum(it => it.assigned_count) == count
  desk.click("Findings")
  (count, tallies(desk).first_where(it => it.starts_with("Yes-or-no")))
}

test "an interview counts only in its new class, and moving it back leaves both as they were" {
  play(() => {
    Year { spring, summer, id, .. } = year()
    cy = copy spring.cy.client
    other = cy.send(Server.interviews.start(spring.id, details(none)))
    said = [pair("And then?", AnswerText("word ".repeat(90))), pair("Was it?", "Yes, it was so.")]
    cy.send(Server.transcript.add_several(other, said))
    spring.instructor.client.send(Server.assignments.assign(other, spring.bo.id))
    asked = spring.bo.client.send(Server.labeling.sheet(other)).questions
    spring.bo.client.send(label(other, asked[0], :open))
    spring.bo.client.send(label(other, asked[1], :yes_or_no))
    at_first = (listed(spring), listed(summer), typed_in(spring, id))
    expect figures(spring) == (2, "Yes-or-no ended 2 of 3")

    move_to(summer, id)
    expect figures(spring) == (1, "Yes-or-no ended 1 of 1")
    expect figures(summer) == (1, "Yes-or-no ended 1 of 2")

    move_to(spring, id)
    expect figures(spring) == (2, "Yes-or-no ended 2 of 3") and figures(summer) == (0, none)
    expect (listed(spring), listed(summer), typed_in(spring, id)) == at_first
  })
}

test "labeling carries on where it left off" {
  play(() => {
    Year { summer, id, .. } = year()
    tab = summer.bo.client.open_tab("/label/{id}")
    move_to(summer, id)
    expect becomes_true(15s, () => tab.is_visible("Summer workshop"))
    [sheet] = summer.bo.client.send(Server.labeling.assigned()) else panic("he has one sheet")
    expect sheet.questions.count(it => it.labels.classmate is not none) == 9
    summer.bo.client.send(label(id, sheet.questions[7], :yes_or_no))

    own = summer.ann.client.open_tab("/interviews/{id}?tab=findings")
    expect own.texts(css(".comparison .figure")) == ["50", "4", "16.5", "90"]
    expect tallies(own).has("Yes-or-no ended 2 of 3")
  })
}

test "a labeler who isn't in the new class loses the interview, and their labels stay" {
  play(() => {
    Year { spring, fall, id, .. } = year()
    (bo, typed) = (copy spring.bo.client, typed_in(spring, id))
    asked = bo.send(Server.labeling.sheet(id)).questions
    remove_student(fall, spring.bo.id)
    move_to(fall, id)
    expect labelers(fall) == [""] and typed_in(fall, id) == typed
    expect bo.send(Server.labeling.assigned()).is_empty()
    expect bo.send(Server.labeling.sheet(id)) fails e and e.kind is :not_found
    expect bo.send(label(id, asked[7], :open)) fails e and e.kind is :not_found
    expect fall.instructor.client.open_tab("/").is_visible("1 needs a labeler")
  })
}

// Otherwise a move would tell Ann that he's disabled.
test "a disabled labeler keeps the interview, and only leaving the new class takes it from him" {
  play(() => {
    Year { spring, fall, id, .. } = year()
    signed_in("admin").send(Server.people.set_disabled(spring.bo.id, true))
    move_to(fall, id)
    remove_student(spring, spring.bo.id)
    expect labelers(fall) == ["bo"]
    remove_student(fall, spring.bo.id)
    expect labelers(fall) == [""]
  })
}

test "the old instructor can do nothing more with it, not even save a ruling that she had begun" {
  play(() => {
    Year { spring, fall, id, .. } = year()
    (rivke, moyshe) = (copy spring.instructor.client, copy fall.instructor.client)
    (typed, asked) =
      (typed_in(spring, id), spring.bo.client.send(Server.labeling.sheet(id)).questions)
    desk = rivke.open_tab("/interviews/{id}")
    desk.click("Rule on question 2")
    desk.click("It ended a story")
    desk.set_network(:offline)
    move_to(fall, id)
    desk.click("Save")
    desk.set_network(:ok)
    wait(15s)
    expect desk.screen().contains("That interview isn't here.") and desk.count(css(".answer")) == 0

    expect rivke.send(rule(id, typed[1], :ended)) fails e and e.kind is :not_found
    expect rivke.send(Server.interviews.one(id)) fails e and e.kind is :not_found
    expect rivke.send(Server.transcript.exchanges(id)) fails e and e.kind is :not_found
    expect rivke.send(overrule(id, asked[1], :leading)) fails e and e.kind is :not_found
    expect rivke.send(Server.assignments.assign(id, spring.cy.id)) fails e and e.kind is :not_found
    expect moyshe.send(Server.transcript.exchanges(id)) == typed
    expect endings(moyshe.open_tab("/interviews/{id}")) == ["6"]
  })
}

test "labels, rulings and lapses outlast a move and a restart, and the new instructor changes them" {
  play(() => {
    Year { spring, fall, id, .. } = year()
    (rivke, moyshe) = (copy spring.instructor.client, copy fall.instructor.client)
    (typed, asked) =
      (typed_in(spring, id), spring.bo.client.send(Server.labeling.sheet(id)).questions)
    rivke.send(overrule(id, asked[1], :leading))
    _ = rivke.send(rule(id, typed[6], :ended, "Let her finish"))
    _ = rivke.send(rule(id, typed[9], :ended))
    _ = spring.ann.client.send(fix_typo(id, typed[9]))
    move_to(fall, id)
    kill()
    start([])

    expect typed_in(fall, id)[1].labels.kind() == :leading
    desk = moyshe.open_tab("/classes/{fall.id}")
    expect desk.texts(css("td .lapsed-count")) == ["1 ruling lapsed when the transcript changed"]
    desk.click("The kitchen")
    expect desk.is_visible("Let her finish") and endings(desk) == ["6", "7"]
    desk.click("Transcript")
    desk.click("Change the ruling on question 7")
    desk.click("Withdraw")
    expect endings(desk) == ["6"]
    moyshe.send(overrule(id, asked[1], none))
    expect typed_in(fall, id)[1].labels.kind() == :yes_or_no
  })
}

test "a flag moves too, and the table doesn't say that the new instructor gave the lost label" {
  play(() => {
    Year { spring, fall, id, .. } = year()
    asked = spring.bo.client.send(Server.labeling.sheet(id)).questions
    spring.instructor.client.send(overrule(id, asked[1], :leading))
    _ = spring.ann.client.send(fix_typo(id, typed_in(spring, id)[1], in_question: true))
    move_to(fall, id)
    expect in_class_table(fall, ".reworded")
      == ["1 question reworded since an instructor labeled it"]
  })
}

test "only the interviewer moves it, only into a class of hers, and only once" {
  play(() => {
    Year { spring, fall, id, .. } = year()
    winter = another_class(spring, spring.instructor, "Winter workshop", [spring.bo])
    at_first = listed(spring)
    others = [
      spring.bo.client,
      spring.cy.client,
      spring.instructor.client,
      fall.instructor.client,
      signed_in("admin"),
    ]
    for other in others {
      for class_id in [spring.id, fall.id] {
        expect other.send(Server.interviews.move(id, class_id)) fails e
          and e.kind is :forbidden | :not_found
      }
    }

    for class in [winter, Workshop { ..spring, id: "no such class" }] {
      expect move_to(class, id) fails e and e.message == "You aren't a student in that class."
    }

    move_to(spring, id)
    expect listed(spring) == at_first

    move_to(fall, id)
    once = listed(fall)
    move_to(fall, id)
    expect once.map(it => it.id) == [id] and listed(fall) == once and listed(spring).is_empty()
  })
}

test "an interview doesn't move to a class that its narrator teaches" {
  play(() => {
    Year { spring, id, .. } = year()
    signed_in("admin").send(Server.people.set_role(spring.cy.id, :instructor))
    cy = workshop.Person { ..spring.cy, client: signed_in("cy") }
    winter = another_class(spring, cy, "Winter workshop", [spring.ann])
    expect move_to(winter, id) fails e
      and e.message.starts_with("The person you interviewed teaches")
    expect cy.client.send(Server.transcript.exchanges(id)) fails e and e.kind is :not_found
  })
}

test "a move and a start at once can't both take a student's twentieth place in a class" {
  play(() => {
    Year { spring, fall, id, .. } = year()
    (ann, begin) = (copy fall.ann.client, Server.interviews.start(fall.id, details(none)))
    ids = List.filled_by(19, _ => ann.send(begin))
    spare = ann.send(Server.interviews.start(spring.id, details(none)))
    replies = simulate(only: [], () => {
      tasks.map_index(2, turn => match turn {
        0 => ann.post_call(Server.interviews.move(id, fall.id))
        else => ann.post_call(begin)
      })
    })

    expect replies.count(it => it.status() == 200) == 1 and replies.all(it => it.status() < 500)
    expect move_to(fall, spare) fails e
      and e.message == "You can have up to 20 interviews in a class."
    move_to(fall, ids[0])  // It's there already, so it needs no room.
    expect listed(fall).size == 20
  })
}

test "a labeler who is assigned or removed during a move is never left outside its class" {
  play(() => {
    Year { spring, fall, id, .. } = year()
    di = workshop.add_di(spring)
    replies = simulate(only: [], () => {
      tasks.map_index(3, turn => match turn {
        0 => spring.ann.client.post_call(Server.interviews.move(id, fall.id))
        1 => fall.instructor.client.post_call(Server.classes.remove_student(fall.id, spring.bo.id))
        else => spring.instructor.client.post_call(Server.assignments.assign(id, di.id))
      })
    })

    expect replies.map(it => it.status()) is [200, 200, 200 | 404]
    expect labelers(fall) == [""]
  })
}
