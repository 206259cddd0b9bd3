// Students whose accounts an admin has disabled.
import calls { Seen }
import tasks
import test_tabs { css }
import server/scenarios { becomes_true }
import ./account { signed_in }
import ./assignments
import ./interviews { Outline }
import ./main { play }
import ./people
import ./workshop { add_di, handed_in, labelers, Person, workshop }

with scenarios

fn set_disabled(student: Person, is_disabled: Bool) {
  signed_in("admin").send(Server.people.set_disabled(student.id, is_disabled))
}

test "a disabled student is given nothing to label, and keeps what they had" with test_tabs {
  play(() => {
    class = workshop()
    (di, first) = (add_di(class), handed_in(class, class.ann, class.cy.id))
    set_disabled(class.bo, true)
    expect class.instructor.client.send(Server.assignments.assign(first, class.bo.id)) fails e
      and e.message == "That student's account is disabled."
    desk = class.instructor.client.open_tab("/classes/{class.id}")
    desk.click("Share out")
    expect labelers(class) == ["di"] and not desk.is_visible("disabled")

    set_disabled(di, true)
    expect becomes_true(15s, () => desk.texts(css("td .disabled")) == ["disabled"])
    _ = handed_in(class, class.ann, class.cy.id)
    desk.reload()
    desk.click("Share out")
    expect desk.is_visible("Sharing out found nobody, so choose a labeler yourself.")
    expect desk.texts(css(".stage")) == ["Needs a labeler", "Being labeled"]

    set_disabled(class.bo, false)
    desk.click("Share out")
    expect labelers(class) == ["di", "bo"]
  })
}

test "the instructor sees who is disabled, wherever they're listed, shown or offered"
    with test_tabs {
  play(() => {
    class = workshop()
    (_, id) = (add_di(class), handed_in(class, class.ann, class.cy.id))
    class.instructor.client.send(Server.assignments.assign(id, class.cy.id))
    for student in [copy class.bo, copy class.cy] { set_disabled(student, true) }
    for address in ["/classes/{class.id}", "/interviews/{id}"] {
      tab = class.instructor.client.open_tab(address)
      expect tab.is_visible("disabled") and tab.is_visible("knows the answers")
      tab.click("Labeler of The kitchen")
      expect tab.texts(css("[role=menuitemradio]:has(.disabled) bdi")) == ["bo", "cy"]
      tab.click(css("[role=menu] bdi", text: "bo"))
      expect tab.is_visible("That student's account is disabled.") and labelers(class) == ["cy"]
    }

    desk = class.instructor.client.open_tab("/classes/{class.id}?tab=students")
    expect desk.texts(css(".students li:has(.disabled) bdi")) == ["bo", "cy"]
  })
}

test "a student who is disabled while the instructor assigns keeps only what was accepted" {
  play(() => {
    class = workshop()
    (admin, id) = (signed_in("admin"), handed_in(class, class.ann, class.cy.id))
    replies = simulate(only: [], () => {
      tasks.map_index(2, turn => match turn {
        0 => class.instructor.client.post_call(Server.assignments.assign(id, class.bo.id))
        else => admin.post_call(Server.people.set_disabled(class.bo.id, true))
      })
    })

    expect replies[0].status() < 500 and replies[1].status() == 200
    expect labelers(class) == [if replies[0].status() == 200 { "bo" } else { "" }]
  })
}

test "a disabled student's own interview stays, and they can't delete it" {
  play(() => {
    class = workshop()
    outline = Outline { id: handed_in(class, class.bo), title: "The kitchen", question_count: 1 }
    set_disabled(class.bo, true)
    expect class.bo.client.send(Server.interviews.delete(Seen.of(outline))) fails e
      and e.kind is :signed_out
    expect class.instructor.client.send(Server.interviews.one(outline.id)).interviewer == "bo"
  })
}
