// These read back the endings and the tallies, wherever they're shown.
import calls { Seen }
import test_tabs { BrowserTab, css }
import server/scenarios { becomes_true, wait }
import ./account { joined }
import ./labeling
import ./main { play }
import ./screens { endings, tallies }
import ./transcript
import ./workshop {
  another_class, kitchen, labeled_interview, new_interview, overrule, pair, set_story_length,
  typed_in, workshop, Workshop,
}
import ../share/pairs { AnswerText }

with scenarios, test_tabs

test "the findings list each ending, tally each kind, and follow an overruling" {
  play(() => {
    class = workshop()
    id = kitchen(class)
    tab = class.ann.client.open_tab("/interviews/{id}")
    expect endings(tab) == ["2", "6", "8"]
    expect tab.texts(css(".ending-list .kind-name")) == ["Yes-or-no", "Leading", "Unlabeled"]
    expect tab.texts(css(".ending-list .speech")) == ["Question 2?", "Question 6?", "Question 8?"]
    expect tab.texts(css(".ending-list .lengths"))
      == ["80 words, then 2", "120 words, then 30", "45 words, then 4"]
    expect tab.is_visible("Question 2, Yes-or-no: 2 words, ended the story")
    expect tallies(tab)
      == ["Yes-or-no ended 1 of 2", "Leading ended 1 of 1", "Follow-up ended 0 of 1"]
    expect tab.is_visible("1 unlabeled question that follows a story is left out.")

    tab.click(css(".ending-list li:last-child button"))
    expect tab.texts(css(".chosen .question")) == ["Question 7?", "Question 8?"]
    expect tab.texts(css(".chosen .length")) == ["45 words", "4 words"]

    asked = class.bo.client.send(Server.labeling.sheet(id)).questions
    class.instructor.client.send(overrule(id, asked[1], :leading))
    overruled: List<Text> = [
      "Yes-or-no ended 0 of 1",
      "Leading ended 2 of 2",
      "Follow-up ended 0 of 1",
    ]
    expect becomes_true(15s, () => tallies(tab) == overruled)
    expect endings(tab) == ["2", "6", "8"]
  })
}

test "the findings follow the class's story length, and the medians and the run don't" {
  play(() => {
    class = workshop()
    tab = class.ann.client.open_tab("/interviews/{kitchen(class)}?tab=findings")
    others = tab.texts(css(".figure, .verdict"))
    expect tab.has_text(css(".story-rule"), "at least 40 words")

    set_story_length(class, 30)
    expect becomes_true(15s, () => tab.has_text(css(".story-rule"), "at least 30 words"))
    expect endings(tab) == ["2", "8"]
    expect tallies(tab) == [
      "Open ended 0 of 1",
      "Yes-or-no ended 1 of 2",
      "Leading ended 0 of 1",
      "Follow-up ended 0 of 1",
    ]

    set_story_length(class, 100)
    tab.reload()
    expect endings(tab) == ["6"] and tallies(tab) == ["Leading ended 1 of 1"]
    expect tab.count(css(".tallies .footnote")) == 0
    expect tab.texts(css(".figure, .verdict")) == others
  })
}

test "with no ending, the findings say whether that's for lack of stories" {
  play(() => {
    class = workshop()
    tab = class.ann.client.open_tab(
      "/interviews/{labeled_interview(class, [(:open, 39), (:open, 1)])}"
    )
    expect endings(tab).is_empty() and tallies(tab).is_empty()
    expect tab.is_visible("No answer reached 40 words, so there was no story to end.")

    for (first, second) in [(Size(3), Size(100)), (40, 11)] {
      tab.visit("/interviews/{labeled_interview(class, [(:open, first), (:open, second)])}")
      expect endings(tab).is_empty()
      expect tab.is_visible("There was at least one story, and no question ended one.")
    }
  })
}

test "a silence ends a story, though nobody has labeled its question" {
  play(() => {
    class = workshop()
    said = [
      pair("And then?", AnswerText("word ".repeat(100))),
      pair("Were you afraid?", "[silence]"),
    ]
    tab = class.instructor.client.open_tab("/interviews/{new_interview(class, said)}")
    expect endings(tab) == ["2"] and tallies(tab).is_empty()
    expect tab.texts(css(".ending-list .lengths")) == ["100 words, then 0"]
  })
}

// If the interviews were joined end to end, a first question would follow a story of 70 or 90
// words.
test "tallies are pooled, with each interview judged alone and by its own class's story length" {
  play(() => {
    class = workshop()
    _ = labeled_interview(class, [(:yes_or_no, 3), (:open, 90), (:yes_or_no, 4), (:open, 90)])
    students = [class.ann, class.bo, class.cy]
    other = another_class(class, class.instructor, "Summer workshop", students)
    set_story_length(other, 20)
    for held_in in [class, other] {
      _ = labeled_interview(held_in, [(:yes_or_no, 2), (:open, 24), (:yes_or_no, 6), (:open, 70)])
    }

    desk = class.instructor.client.open_tab("/classes/{class.id}?tab=findings")
    expect tallies(desk) == ["Yes-or-no ended 1 of 1"]
    expect desk.texts(css(".ending-count span:last-child")) == ["0 endings", "1 ending"]

    tab = class.ann.client.open_tab("/")
    expect tallies(tab) == ["Yes-or-no ended 2 of 2"]
    expect tab.texts(css(".ending-count span:last-child")) == ["1 ending", "0 endings", "1 ending"]
    expect class.bo.client.open_tab("/").count(css(".tallies, .ending-count")) == 0
  })
}

test "the guide explains endings, and its example has one" {
  play(() => {
    tab = joined("di").open_tab("/guide")
    expect tab.has_text(css(".story-guide"), "A story is an answer of at least 40 words")
    expect tab.texts(css(".ending-list .question-number")) == ["9"]
    expect tallies(tab) == ["Leading ended 1 of 1", "Follow-up ended 0 of 1"]
    tab.click(css(".ending-list button"))
    expect tab.texts(css(".chosen .question"))
      == ["What did he bring?", "Those were happy times, weren't they?"]
  })
}

test "findings that are open follow the questions as they're removed, down to none" {
  play(() => {
    class = workshop()
    id = kitchen(class)
    typed = typed_in(class, id)
    desk = class.instructor.client.open_tab("/interviews/{id}?tab=findings")
    desk.click(css(".ending-list li:first-child button"))
    for (at, left) in [
      (0, "5 7"), (7, "5"), (5, ""), (4, ""), (3, ""), (2, ""), (1, ""), (9, ""), (8, ""), (6, ""),
    ] {
      class.ann.client.send(Server.transcript.remove(id, typed[at].id, Seen.of(typed[at].pair)))
      wait(15s)
      expect endings(desk).join(" ") == left
    }

    expect desk.is_visible("The findings appear once the first question has been typed.")
  })
}
