import server/access_test { Customer }
import server/scenarios { anonymous }
import server/two_worlds
import ../share/pairs { AnswerText, Pair, QuestionText }
import ./account { joined, signed_in }
import ./interviews { Details }
import ./main { play }
import ./people { invited }
import ./workshop { details, instructor, student }
import ./classes
import ./transcript

// This fails if one class can see or change what's another's, or use what's only for admins. It
// finds each export by itself.
test "each route keeps classes apart" with scenarios {
  set_time_limit(5m)
  access_test.run(play, set_up_users, [
    :shared("/_calls/account/join"),
    :shared("/_calls/reset/*"),
    :shared_input("/_calls/enrollment/join", "code"),  // A code works for whoever has it.
  ])
}

// The test above lets a `:shared` route send anything. This one plays a scene twice, changing only
// a secret, and fails if any route then sends an outsider something different.
test "only an admin can tell what a member's email address is" with scenarios {
  set_time_limit(5m)
  two_worlds.run(play, worlds => {
    (admin, (bo, _)) = (signed_in("admin"), invited("bo"))
    _ = worlds.secretly_either(
      owner: admin,
      outsiders: [bo, anonymous()],
      () => admin.post_call(Server.people.invite("Ann", "ann@example.com", :student)),
      () => admin.post_call(Server.people.invite("Ann", "amy@example.com", :student)),
    )
  })
}

// This is called for each of two classes, on one server. If the test can't make an export work, it
// prints a line to add here, and a release waits for that.
fn set_up_users(name: Str) -> Customer {
  teacher = instructor("teacher-{name}")
  class_id = teacher.client.send(Server.classes.start("Class of {name}"))
  code = copy teacher.client.send(Server.classes.overview(class_id)).join_code
  user = student(name, code)
  about = Details { ..details(none), title: "Interview by {name}" }
  id = user.client.send(Server.interviews.start(class_id, about))
  said = Pair {
    question: QuestionText("Question by {name}"),
    answer: AnswerText("Answer for {name}"),
  }

  user.client.send(Server.transcript.add(id, said))
  (signed_out, admin) = (joined("old-{name}"), signed_in("admin"))
  expect signed_out.post("/_calls/sign_out", "").status() == 204
  leaver = student("left-{name}", code)
  Customer {
    people: [teacher.client, user.client],
    staff: [copy admin],
    staff_only: ["/_calls/people/*"],
    refused: [(signed_out, "/_calls/account/my_name")],
    leavers: [(leaver.client, admin.new_call(Server.people.set_disabled(leaver.id, true)))],
  }
}
