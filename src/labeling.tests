import calls { Edit }
import tasks
import server/scenarios
import ./account { signed_in }
import ./assignments
import ./interviews
import ./main { play }
import ./transcript
import ./workshop { assigned_interview, label, labels_of, overrule, pair, remove_student, workshop }

with scenarios

test "the instructor's label is kept beside the classmate's, until it's withdrawn" {
  play(() => {
    class = workshop()
    (id, asked) = assigned_interview(class, [pair("Was it hard?", "Yes.")])
    class.bo.client.send(label(id, asked[0], :open))
    class.instructor.client.send(overrule(id, asked[0], :leading))
    expect class.bo.client.send(label(id, asked[0], :yes_or_no)) fails e
      and e.message == "The instructor has already decided this question's label."
    expect labels_of(class, id) == [Labels { classmate: :open, instructor: :leading }]
    class.instructor.client.send(overrule(id, asked[0], none))
    expect labels_of(class, id) == [Labels { classmate: :open }]
  })
}

test "only the labeler labels, and only the instructor overrules" {
  play(() => {
    class = workshop()
    (id, asked) = assigned_interview(class, [pair("Was it hard?", "Yes.")])
    others = [copy class.ann.client, copy class.cy.client, signed_in("admin")]
    for other in others[..] + [copy class.instructor.client] {
      expect other.send(label(id, asked[0], :open)) fails _
    }

    for other in others[..] + [copy class.bo.client] {
      expect other.send(overrule(id, asked[0], :open)) fails _
    }

    expect labels_of(class, id) == [Labels {}]
  })
}

test "a labeler is refused the answers and the details" {
  play(() => {
    class = workshop()
    (id, _) = assigned_interview(class, [pair("Was it hard?", "Yes.")])
    expect class.bo.client.send(Server.transcript.exchanges(id)) fails e
      and e.message == "Only the interviewer and the instructor can read an interview."
    expect class.bo.client.send(Server.interviews.one(id)) fails e and e.kind is :forbidden
  })
}

test "a question's id doesn't tell a labeler when it was typed" {
  play(() => {
    class = workshop()
    (id, asked) = assigned_interview(class, [pair("Was it hard?", "Yes.")])

    // The store's ids begin with the time, and these two rows were made in the same second.
    expect asked[0].id.first_bytes(8) != id.first_bytes(8)
  })
}

test "a labeler who is replaced or removed loses the questions, and their labels stay" {
  play(() => {
    class = workshop()
    (id, asked) = assigned_interview(class, [pair("Was it hard?", "Yes.")])
    class.bo.client.send(label(id, asked[0], :open))
    if each(true, false) {
      class.instructor.client.send(Server.assignments.assign(id, class.cy.id))
    } else {
      remove_student(class, class.bo.id)
    }

    expect class.bo.client.send(Server.labeling.assigned()).is_empty()
    expect class.bo.client.send(Server.labeling.sheet(id)) fails e and e.kind is :not_found
    expect class.bo.client.send(label(id, asked[0], :leading)) fails e and e.kind is :not_found
    expect labels_of(class, id) == [Labels { classmate: :open }]
  })
}

test "rewording a question takes off its labels, but correcting its answer doesn't" {
  play(() => {
    class = workshop()
    (first, second, third) =
      (pair("Hard?", "Yes."), pair("Hard?", "Yes, very."), pair("How was it?", "Yes, very."))
    (id, asked) = assigned_interview(class, [first])
    class.bo.client.send(label(id, asked[0], :yes_or_no))
    class.instructor.client.send(overrule(id, asked[0], :leading))
    _ = class.ann.client.send(Server.transcript.correct(id, asked[0].id, Edit.of(first, second)))
    expect labels_of(class, id) == [Labels { classmate: :yes_or_no, instructor: :leading }]
    _ = class.ann.client.send(Server.transcript.correct(id, asked[0].id, Edit.of(second, third)))
    expect labels_of(class, id) == [Labels {}]
    expect class.bo.client.send(label(id, asked[0], :yes_or_no)) fails e
      and e.message == "That question has just been reworded. Read it again."
  })
}

test "when all three act on one question at once, no label lands on the new wording" {
  play(() => {
    class = workshop()
    (first, second) = (pair("Hard?", "Yes."), pair("How was it?", "Yes."))
    (id, asked) = assigned_interview(class, [first])
    simulate(only: [], () => {
      _ = tasks.map_index(3, turn => match turn {
        0 => class.bo.client.post_call(label(id, asked[0], :yes_or_no))
        1 => class.ann.client.post_call(
          Server.transcript.correct(id, asked[0].id, Edit.of(first, second))
        )
        else => class.instructor.client.post_call(overrule(id, asked[0], :leading))
      })
    })

    expect labels_of(class, id) == [Labels {}]
  })
}
