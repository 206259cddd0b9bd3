import calls { Edit, Seen }
import time
import server/access_test { Customer }
import server/request_search
import server/scenarios { anonymous, Reply, TestClient, wait }
import server/two_worlds
import ../share/pairs { AnswerText, QuestionText }
import ../share/verdicts { Comment, Decision }
import ./account { joined, signed_in }
import ./assignments
import ./classes
import ./interviews { Details, Outline }
import ./labeling
import ./main { play }
import ./people { invited }
import ./rulings
import ./state { Title }
import ./transcript
import ./workshop {
  another_class, assigned_interview, details, fix_typo, handed_in, instructor, label, new_interview,
  overrule, pair, Person, remove_student, rule, student, typed_in, workshop,
}

// This fails if one class can see or change what's another's, or use what's only for admins. It
// finds each export by itself.
test "each route keeps classes apart" with scenarios {
  set_time_limit(5m)
  access_test.run(play, set_up_class, [
    :shared("/_calls/account/join"),
    :shared("/_calls/reset/*"),
    :shared_input("/_calls/enrollment/join", "code"),  // A code works for whoever has it.
  ])
}

test "no request breaks a rule or panics" (seed: request_search.Seed) with scenarios {
  set_time_limit(10m)
  request_search.run(play, seed, set_up_class)
}

// The first test lets a `:shared` route send anything. This one plays a scene twice, changing only
// a secret, and fails if any route then sends an outsider something different.
test "only an admin can tell what a member's email address is" with scenarios {
  set_time_limit(5m)
  two_worlds.run(play, worlds => {
    (admin, (bo, _)) = (signed_in("admin"), invited("bo"))
    _ = worlds.secretly_either(
      owner: admin,
      outsiders: [bo, anonymous()],
      () => admin.post_call(Server.people.invite("Ann", "ann@example.com", :student)),
      () => admin.post_call(Server.people.invite("Ann", "amy@example.com", :student)),
    )
  })
}

// The labeler, the narrator, another instructor and an admin learn nothing of an answer, not even
// its length.
test "only the interviewer and the instructor can tell what was answered" with scenarios {
  set_time_limit(5m)
  two_worlds.run(play, worlds => {
    class = workshop()
    (ann, typed) = (copy class.ann.client, pair("Where?", "Somewhere."))
    (id, asked) = assigned_interview(class, [typed])
    (short, long) = (pair("Where?", "Vilne."), pair("Where?", "In Lodz, over my uncle's bakery."))
    outsiders = [class.bo.client, class.cy.client, instructor("zalmen").client, signed_in("admin")]
    _ = worlds.secretly_either(
      owner: ann,
      outsiders: outsiders,
      () => ann.post_call(Server.transcript.correct(id, asked[0].id, Edit.of(typed, short))),
      () => ann.post_call(Server.transcript.correct(id, asked[0].id, Edit.of(typed, long))),
    )

    // A right guess at an answer has to be refused in just the same way as a wrong one.
    for outsider in outsiders {
      _ = outsider.post_call(Server.transcript.correct(id, asked[0].id, Edit.of(short, typed)))
      _ = outsider.post_call(Server.transcript.remove(id, asked[0].id, Seen.of(short)))
    }
  })
}

test "only the interviewer and the instructor can tell that there's a ruling, lapsed or not"
    with scenarios {
  set_time_limit(5m)
  is_lapsed = each(false, true)
  two_worlds.run(play, worlds => {
    class = workshop()
    (id, _) = assigned_interview(class, [pair("Where?", "In Vilne."), pair("What year?", "1938.")])
    (rivke, typed) = (copy class.instructor.client, typed_in(class, id))
    decision = Decision { verdict: :not_ended, comment: "Only checking a date" }
    outsiders = [class.bo.client, class.cy.client, instructor("zalmen").client, signed_in("admin")]
    _ = worlds.secretly(owner: rivke, outsiders: outsiders, () => {
      reply = rivke.post_call(rule(id, typed[1], decision.verdict, decision.comment))
      if is_lapsed { _ = class.ann.client.send(fix_typo(id, typed[0])) }
      reply
    })

    for outsider in outsiders {
      _ = outsider.post_call(rule(id, typed[1], :ended))
      _ = outsider.post_call(Server.rulings.withdraw(id, typed[1].id, Seen.of(decision)))
    }
  })
}

// How long an answer took to type is a good guess at its length.
test "a labeler can't tell afterward which answer took longer to type" with scenarios {
  set_time_limit(5m)
  two_worlds.run(play, worlds => {
    class = workshop()
    (ann, id) = (copy class.ann.client, new_interview(class))
    _ = worlds.secretly_either(
      owner: ann,
      outsiders: [class.bo.client],
      () => type_slowly(ann, id, [200, 1]),
      () => type_slowly(ann, id, [1, 200]),
    )

    class.instructor.client.send(Server.assignments.assign(id, class.bo.id))
    expect class.bo.client.send(Server.labeling.sheet(id)).questions.size == 2
  })
}

fn type_slowly(interviewer: TestClient, id: Str, lengths: [Size]) -> Reply {
  for length in lengths {
    wait(3s * length)
    interviewer.send(Server.transcript.add(id, pair("Where?", AnswerText("word ".repeat(length)))))
  }

  interviewer.post_call(Server.assignments.hand_in(id))
}

test "a labeler can't tell an interview's title, narrator or date" with scenarios {
  set_time_limit(5m)
  two_worlds.run(play, worlds => {
    class = workshop()
    (id, asked) = assigned_interview(class, [pair("Where?", "Vilne.")])
    (ann, was) = (copy class.ann.client, details(class.cy.id))
    other = Details {
      title: "Her father's arrest",
      narrator_id: none,
      held_on: time.date(Moment.epoch()),
    }

    _ = worlds.secretly(
      owner: ann,
      outsiders: [class.bo.client],
      () => ann.post_call(Server.interviews.update(id, Edit.of(was, other))),
    )

    guess = pair("Where?", "Vilne.")
    _ = class.bo.client.post_call(Server.interviews.update(id, Edit.of(was, other)))
    _ = class.bo.client.post_call(Server.transcript.correct(id, asked[0].id, Edit.of(guess, guess)))
  })
}

// Signing in does tell whoever has that account's password.
test "a student can't tell that a classmate has been disabled" with scenarios {
  set_time_limit(5m)
  two_worlds.run(play, except: ["POST /_calls/account/sign_in"], worlds => {
    class = workshop()
    (admin, ann) = (signed_in("admin"), copy class.ann.client)
    (id, _) = assigned_interview(class, [pair("Where?", "Vilne.")])
    _ = worlds.secretly(
      owner: admin,
      outsiders: [ann, class.cy.client],
      () => admin.post_call(Server.people.set_disabled(class.bo.id, true)),
    )

    _ = ann.post_call(Server.assignments.assign(id, class.bo.id))
    _ = ann.post_call(Server.interviews.start(class.id, details(class.bo.id)))
  })
}

// The proofs leave out sharing out and removing a student, so here another instructor does both.
// Her class has Ann and Bo in it too.
test "running one class tells its instructor nothing of an interview in another" with scenarios {
  set_time_limit(5m)
  two_worlds.run(play, worlds => {
    class = workshop()
    (ann, was, typed) = (copy class.ann.client, details(class.cy.id), pair("Where?", "Vilne."))
    (id, asked) = assigned_interview(class, [typed])

    summer = another_class(class, instructor("dvoyre"), "Summer workshop", [class.ann, class.bo])
    dvoyre = copy summer.instructor.client
    _ = handed_in(summer, class.ann)

    other = Details { ..was, title: "Her father's arrest", narrator_id: class.bo.id }
    longer = pair("Where?", "In Lodz, over my uncle's bakery.")
    _ = worlds.secretly(owner: ann, outsiders: [dvoyre, class.bo.client, class.cy.client], () => {
      _ = ann.send(Server.interviews.update(id, Edit.of(was, other)))
      ann.send(Server.assignments.hand_in(id))
      ann.post_call(Server.transcript.correct(id, asked[0].id, Edit.of(typed, longer)))
    })

    class.bo.client.send(label(id, asked[0], :open))
    expect dvoyre.send(overrule(id, asked[0], :leading)) fails e and e.kind is :not_found
    expect dvoyre.send(rule(id, typed_in(class, id)[0], :ended)) fails e and e.kind is :not_found
    expect dvoyre.send(Server.assignments.share_out(summer.id)) == 1
    remove_student(summer, class.bo.id)
    expect class.bo.client.send(Server.labeling.assigned()).map(it => it.id) == [id]
  })
}

test "the old instructor can't tell what becomes of an interview that has moved" with scenarios {
  set_time_limit(5m)
  two_worlds.run(play, worlds => {
    class = workshop()
    fall = another_class(class, instructor("moyshe"), "Fall workshop", [class.ann, class.bo])
    (ann, typed) = (copy class.ann.client, pair("Where?", "Vilne."))
    (id, asked) = assigned_interview(class, [typed])
    ann.send(Server.interviews.move(id, fall.id))
    longer = pair("Where?", "In Lodz, over my uncle's bakery.")
    outsiders = [class.instructor.client, class.bo.client, class.cy.client]
    _ = worlds.secretly(
      owner: ann,
      outsiders: outsiders,
      () => ann.post_call(Server.transcript.correct(id, asked[0].id, Edit.of(typed, longer))),
    )

    for outsider in outsiders { _ = outsider.post_call(Server.interviews.move(id, class.id)) }
  })
}

// This is called for each of two classes, on one server. It makes the calls that the test couldn't
// make up by itself.
fn set_up_class(name: Str) -> Customer {
  teacher = instructor("teacher-{name}")
  class_id = teacher.client.send(Server.classes.start(Title("Class of {name}")))
  code = copy teacher.client.send(Server.classes.overview(class_id)).join_code
  (ann, bo, leaver) =
    (student(name, code), student("bo-{name}", code), student("left-{name}", code))
  ids = [0, 1, 2].map(_ => type_up(ann, class_id, bo.id, name))
  ann.client.send(Server.assignments.hand_in(ids[2]))
  _ = teacher.client.send(Server.assignments.share_out(class_id))
  teacher.client.send(Server.assignments.assign(ids[0], bo.id))
  teacher.client.send(Server.assignments.assign(ids[1], leaver.id))
  question = copy bo.client.send(Server.labeling.sheet(ids[0])).questions[0]
  bo.client.send(label(ids[0], question, :open))
  teacher.client.send(overrule(ids[0], question, none))
  _ = teacher.client.send(Server.classes.set_story_length(class_id, Edit.of(40, 30)))
  decision = Decision { verdict: :ended, comment: Comment("Comment for {name}") }
  for id in ids {
    second = copy ann.client.send(Server.transcript.exchanges(id))[1]
    _ = teacher.client.send(rule(id, second, decision.verdict, decision.comment))
    if id == ids[2] {
      teacher.client.send(Server.rulings.withdraw(id, second.id, Seen.of(decision)))
    }
  }

  ann.client.send(Server.interviews.delete(Seen.of(Outline {
    id: ids[2],
    title: "Interview by {name}",
    question_count: 2,
  })))

  ann.client.send(Server.interviews.move(ids[0], class_id))

  (signed_out, admin) = (joined("old-{name}"), signed_in("admin"))
  expect signed_out.post("/_calls/sign_out", "").status() == 204
  Customer {
    people: [ann.client, teacher.client, bo.client],
    staff: [copy admin],
    staff_only: ["/_calls/people/*"],
    refused: [(signed_out, "/_calls/account/my_name")],
    leavers: [(leaver.client, admin.new_call(Server.people.set_disabled(leaver.id, true)))],
  }
}

fn type_up(interviewer: Person, class_id: Str, narrator_id: Str, name: Str) -> Text {
  about = Details { ..details(narrator_id), title: Title("Interview by {name}") }
  id = interviewer.client.send(Server.interviews.start(class_id, about))
  said = pair(QuestionText("Question by {name}"), AnswerText("Answer for {name}"))
  interviewer.client.send(Server.transcript.add_several(id, [said, said]))
  typed = interviewer.client.send(Server.transcript.exchanges(id))
  _ = interviewer.client.send(Server.transcript.correct(id, typed[0].id, Edit.of(said, said)))
  interviewer.client.send(Server.transcript.move(id, typed[1].id, typed[0].id))
  id
}
