// Making rulings on the page, and reading them back.
import calls { Edit, Seen }
import test_tabs { BrowserTab, css }
import server/scenarios { kill, start, wait }
import ./main { play }
import ./screens { endings, in_class_table, tallies }
import ./transcript
import ./workshop {
  fix_typo, kitchen, labeled_interview, move_to, rule, set_story_length, typed_in, workshop,
  Workshop, year, Year,
}

with scenarios, test_tabs

const notice = "Changed since the instructor ruled on it"
const comment_field = "Comment (optional)"

fn notes(tab: BrowserTab) -> List<Text> {
  tab.click("Transcript")
  tab.texts(css(".exchange:has(.ruling) > .question-number, .exchange .ruling > *"))
}

// Rivke has filled in a ruling that question 2 didn't end a story, and hasn't saved it.
fn begin_ruling(class: Workshop, id: Str) -> BrowserTab {
  desk = class.instructor.client.open_tab("/interviews/{id}")
  desk.click("Rule on question 2")
  desk.click("It didn't end a story")
  desk.type(comment_field, "Only checking a date")
  desk
}

test "rulings win over the count, outlast a restart, and show with what they overturned" {
  play(() => {
    class = workshop()
    id = kitchen(class)
    desk = begin_ruling(class, id)
    expect desk.texts(css("dialog .question")) == ["Question 1?", "Question 2?"]
    desk.click("Save")
    expect not desk.is_visible("Rule on question 1")
    desk.click("Findings")
    desk.click("Question 7, Open: 45 words")
    desk.click("Rule on question 7")
    desk.click("It ended a story")
    desk.click("Save")
    expect desk.texts(css(".chosen .question")) == ["Question 6?", "Question 7?"]
    expect desk.count(css(".chosen .ruling")) == 1 and desk.count(css(".ending-list .ruling")) == 1
    kill()
    start([])

    tab = class.ann.client.open_tab("/interviews/{id}")
    expect endings(tab) == ["6", "7", "8"]
    expect tallies(tab) == [
      "Open ended 1 of 1",
      "Yes-or-no ended 0 of 2",
      "Leading ended 1 of 1",
      "Follow-up ended 0 of 1",
    ]
    expect tab.count(css("[aria-label*='on question']")) == 0
    expect notes(tab) == [
      "2",
      "The instructor ruled that this didn't end a story. By the word count, it did.",
      "Only checking a date",
      "7",
      "The instructor ruled that this ended a story. By the word count, it wasn't after one.",
    ]

    set_story_length(class, 500)
    tab.reload()
    expect endings(tab) == ["7"] and tallies(tab) == ["Open ended 1 of 1", "Yes-or-no ended 0 of 1"]
    expect notes(tab)[1] == "The instructor ruled that this didn't end a story."
    desk.visit("/classes/{class.id}?tab=findings")
    expect tallies(desk) == ["Open ended 1 of 1", "Yes-or-no ended 0 of 1"]
    expect desk.has_text(css(".ending-count"), "1 ending")
  })
}

test "a ruling needs a verdict and a comment that fits, and can be changed or withdrawn" {
  play(() => {
    class = workshop()
    desk = class.instructor.client.open_tab("/interviews/{kitchen(class)}")
    desk.click("Rule on question 10")
    desk.click("Save")
    expect desk.is_visible("Choose whether it ended a story.")
    desk.type(comment_field, "ש".repeat(501))
    desk.click("It ended a story")
    desk.click("Save")
    expect desk.is_visible("Enter a comment of up to 500 characters.")
    desk.type(comment_field, "איבערגעשלאָגן")
    desk.click("Save")
    expect notes(desk) == [
      "10",
      "The instructor ruled that this ended a story. By the word count, it didn't.",
      "איבערגעשלאָגן",
    ]
    expect desk.attribute(css(".comment"), "dir") == "rtl"

    desk.click("Change the ruling on question 10")
    expect desk.is_checked("It ended a story") and desk.value(comment_field) == "איבערגעשלאָגן"
    desk.click("It didn't end a story")
    desk.type(comment_field, "")
    desk.click("Save")
    expect notes(desk) == ["10", "The instructor ruled that this didn't end a story."]

    desk.click("Change the ruling on question 10")
    desk.click("Withdraw")
    expect notes(desk).is_empty() and desk.count(css("dialog[open]")) == 0
  })
}

test "a lapsed ruling keeps its comment under a notice, until the instructor rules again" {
  play(() => {
    class = workshop()
    id = kitchen(class)
    desk = begin_ruling(class, id)
    desk.click("Save")
    expect in_class_table(class, ".lapsed-count").is_empty()

    _ = class.ann.client.send(fix_typo(id, typed_in(class, id)[0]))
    tab = class.ann.client.open_tab("/interviews/{id}")
    expect endings(tab) == ["2", "6", "8"]
    expect notes(tab) == [
      "2",
      notice,
      "The ruling was that it didn't end a story, and no longer counts.",
      "Only checking a date",
    ]
    expect in_class_table(class, ".lapsed-count") == ["1 ruling lapsed when the transcript changed"]

    wait(15s)
    desk.click("Change the ruling on question 2")
    desk.click("Save")
    expect endings(desk) == ["6", "8"] and not notes(desk).has(notice)
    expect in_class_table(class, ".lapsed-count").is_empty()
  })
}

test "a ruling that was begun before a change is refused once, and its comment stays" {
  has_heard = each(true, false)
  is_undone = each(true, false)
  play(() => {
    class = workshop()
    id = kitchen(class)
    desk = begin_ruling(class, id)
    if not has_heard { desk.set_network(:offline) }
    first = copy typed_in(class, id)[0]
    fixed = class.ann.client.send(fix_typo(id, first))
    if is_undone {
      _ = class.ann.client.send(Server.transcript.correct(id, first.id, Edit.of(fixed, first.pair)))
    }

    wait(15s)
    desk.click("Save")
    desk.set_network(:ok)
    wait(15s)
    expect typed_in(class, id)[1].ruling is none
    expect desk.value(comment_field) == "Only checking a date"
    expect desk.texts(css("dialog .answer"))[0] == typed_in(class, id)[0].pair.answer
    expect desk.has_text(
      css("dialog[open]"),
      if has_heard { "changed since you opened it" } else { "changed since you began" },
    )

    desk.click("Save")
    expect endings(desk) == ["6", "8"] and notes(desk).has("Only checking a date")
  })
}

test "a typed comment outlasts the removal of either question" {
  removed = each(0, 1)
  was_ruled = each(true, false)
  play(() => {
    class = workshop()
    id = kitchen(class)
    typed = typed_in(class, id)
    if was_ruled {
      _ = class.instructor.client.send(rule(id, typed[1], :ended, "Cut in"))
    }

    desk = class.instructor.client.open_tab("/interviews/{id}")
    desk.click(css(".exchange:nth-child(2) .tools button"))
    desk.type(comment_field, "Only checking a date")
    class.ann.client.send(
      Server.transcript.remove(id, typed[removed].id, Seen.of(typed[removed].pair))
    )
    wait(15s)
    expect desk.is_disabled("Save") and desk.value(comment_field) == "Only checking a date"
    expect desk.is_visible(
      if removed == 0 {
        "This is now the first question, so it can't be ruled on."
      } else {
        "That question has been removed."
      }
    )
  })
}

test "a lapsed ruling on what is now the first question can be withdrawn" {
  play(() => {
    class = workshop()
    id = kitchen(class)
    typed = typed_in(class, id)
    _ = class.instructor.client.send(rule(id, typed[1], :ended))
    class.ann.client.send(Server.transcript.remove(id, typed[0].id, Seen.of(typed[0].pair)))
    desk = class.instructor.client.open_tab("/interviews/{id}")
    expect endings(desk) == ["5", "7"] and notes(desk).has(notice)
    desk.click("Change the ruling on question 1")
    desk.click("Withdraw")
    expect notes(desk).is_empty() and in_class_table(class, ".lapsed-count").is_empty()
  })
}

test "a ruling counts as a story having been told, so the findings don't say that there was none" {
  play(() => {
    class = workshop()
    id = labeled_interview(class, [(:open, 39), (:leading, 1)])
    _ = class.instructor.client.send(rule(id, typed_in(class, id)[1], :not_ended))
    tab = class.ann.client.open_tab("/interviews/{id}")
    expect endings(tab).is_empty() and tallies(tab) == ["Leading ended 0 of 1"]
    expect tab.is_visible("There was at least one story, and no question ended one.")
  })
}

test "a labeler's open screen is sent nothing when a ruling is made or lapses" {
  play(() => {
    class = workshop()
    id = kitchen(class)
    tab = class.bo.client.open_tab("/label/{id}")
    wait(2s)
    (received, typed) = (tab.received_text(), typed_in(class, id))
    _ = class.instructor.client.send(rule(id, typed[1], :not_ended, "Only checking a date"))
    wait(2s)
    _ = class.ann.client.send(fix_typo(id, typed[0]))
    wait(2s)
    expect tab.received_text() == received
  })
}

test "the form says who will read a comment if the interview is moved, and just they do" {
  play(() => {
    Year { spring, fall, id, .. } = year()
    desk = begin_ruling(spring, id)
    expect desk.texts(css(".ruling-form label + small")) == [
      "Up to 500 characters. The interviewer sees it, and the labeler doesn't. "
        + "If the interview is moved to another class, the comment goes with it to that class's instructor.",
    ]
    desk.type(comment_field, "Let her finish")
    desk.click("Save")

    move_to(fall, id)
    readers = [spring.ann, spring.bo, spring.cy, spring.instructor, fall.instructor].filter(
      person => {
        // This one has been sent nothing yet.
        tab = person.client.open_tab("/", browser: person.id)
        for screen in ["interviews", "label"] { tab.visit("/{screen}/{id}") }
        tab.received_text().contains("Let her finish")
      }
    )

    expect readers.map(it => it.id) == [spring.ann.id, fall.instructor.id]
    expect fall.instructor.client.open_tab("/interviews/{id}")
      .has_text(css(".ruling"), "Let her finish")
  })
}

test "the guide says that rulings and comments go with an interview that's moved" {
  play(() => {
    tab = workshop().ann.client.open_tab("/guide")
    expect tab.has_text(
      css("main"),
      "if you move the interview to another class, its instructor does",
    )
  })
}
