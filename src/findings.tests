// These read back each chart and figure, and compare it with one that was worked out by hand.
import test_tabs { css, open_tab }
import server/scenarios { becomes_true }
import ./account { joined }
import ./main { play }
import ./workshop {
  assigned_interview, label, labeled_interview, new_interview, overrule, pair, workshop, Workshop,
}
import ./labeling

with scenarios, test_tabs

// The open answers' median is 20, though their mean is 25. The yes-or-no ones' is halfway from 1 to
// 4. The longest answer is unlabeled, and comes just before the longest run.
fn sample(class: Workshop) -> Text {
  labeled_interview(class, [
    (:open, 45), (:follow_up, 30), (none, 80), (:yes_or_no, 4), (:open, 10), (:yes_or_no, 1),
    (:follow_up, 12), (:open, 20),
  ])
}

test "the chart has each answer's length and kind, to scale and in order" {
  play(() => {
    class = workshop()
    tab = class.ann.client.open_tab("/interviews/{sample(class)}")
    tab.click("Findings")
    expect tab.texts(css(".column b")) == ["45", "30", "80", "4", "10", "1", "12", "20"]
    expect tab.texts(css(".column .kind-mark")).join("") == "OF?YOYFO"
    expect tab.texts(css(".axis span")) == ["0", "20", "40", "60", "80"]

    bars = tab.bounding_boxes(css(".column .bar"))
    full = tab.bounding_box(css(".axis")).height
    for (at, share) in [(1, 0.375), (2, 1.0), (7, 0.25)] {
      expect (bars[at].height - share * full).abs() < 1.0
    }

    band = tab.bounding_box(css(".run-band"))
    expect bars.map(bar => bar.overlaps(band))
      == [false, false, false, true, true, true, false, false]

    expect tab.texts(css(".chosen .length")) == ["80 words, the longest"]
    tab.click("Question 6, Yes-or-no: 1 word")
    expect tab.texts(css(".chosen .speech")) == ["Question 6?", "word"]
  })
}

test "the figures are medians, and leave the unlabeled question out" {
  play(() => {
    class = workshop()
    tab = class.ann.client.open_tab("/interviews/{sample(class)}?tab=findings")
    expect tab.texts(css(".comparison .figure")) == ["20", "2.5", "–", "21"]
    expect tab.texts(css(".spread")) == [
      "3 questions, 10 to 45 words",
      "2 questions, 1 to 4 words",
      "No questions",
      "2 questions, 12 to 30 words",
    ]
    expect tab.has_text(css(".comparison"), "1 unlabeled question is left out.")
    expect tab.texts(css(".verdict")) == [
      "Answers were typically longest after follow-up questions, and shortest after yes-or-no ones.",
      "3 questions in a row, from 4 to 6.",
    ]
    expect tab.texts(css(".longest-run .speech")) == ["Question 4?", "Question 5?", "Question 6?"]
    expect tab.is_visible("1 question isn't labeled yet, so there may be a longer run.")

    bars = tab.bounding_boxes(css(".track .bar"))
    expect (bars[1].width - bars[2].width * 2.5 / 21.0).abs() < 1.0
  })
}

test "an overruling changes the figures and the run on a screen that's open" {
  play(() => {
    class = workshop()
    id = sample(class)
    tab = class.ann.client.open_tab("/interviews/{id}?tab=findings")
    asked = class.bo.client.send(Server.labeling.sheet(id)).questions
    class.instructor.client.send(overrule(id, asked[6], :leading))
    expect becomes_true(15s, () => tab.is_visible("5 questions in a row, from 4 to 8."))
    expect tab.texts(css(".comparison .figure")) == ["20", "2.5", "12", "30"]
  })
}

test "with no questions or no labels, the findings say what they're waiting for" {
  play(() => {
    class = workshop()
    tab = class.ann.client.open_tab("/interviews/{new_interview(class)}")
    tab.type("Question 1", "Half typed")
    tab.click("Findings")
    expect tab.is_visible("The findings appear once the first question has been typed.")
    tab.click("Transcript")
    expect tab.value("Question 1") == "Half typed"

    tab.visit("/interviews/{labeled_interview(class, [(none, 5), (none, 9)])}?tab=findings")
    expect tab.texts(css(".comparison .figure")) == ["–", "–", "–", "–"]
    expect tab.is_visible("This can be found once the questions are labeled.")
    expect tab.count(css(".run-band")) == 0
  })
}

test "an interview of nothing but silences has a chart and figures of 0" {
  play(() => {
    class = workshop()
    (id, asked) = assigned_interview(class, [pair("Why?", "[silence]"), pair("So?", "[silence]")])
    class.bo.client.send(label(id, asked[0], :open))
    class.bo.client.send(label(id, asked[1], :yes_or_no))
    tab = class.ann.client.open_tab("/interviews/{id}?tab=findings")
    expect tab.texts(css(".axis span")) == ["0", "1"]
    expect tab.texts(css(".comparison .figure")) == ["0", "0", "–", "–"]
    expect tab.is_visible("No kind of question drew longer answers than another.")
    expect tab.is_visible("2 questions in a row, from 1 to 2.")
    expect tab.is_visible("No answer reached 40 words, so there was no story to end.")
  })
}

// The two interviews' own open figures are 20 and 3, so a median of medians would be 11.5.
test "the answers of several interviews are pooled, for their interviewer and for the class" {
  play(() => {
    class = workshop()
    _ = sample(class)
    _ = labeled_interview(class, [(:open, 2), (:open, 4), (:follow_up, 21), (:leading, 7)])
    tab = class.ann.client.open_tab("/")
    expect tab.texts(css(".comparison .figure")) == ["10", "2.5", "7", "21"]
    expect tab.texts(css(".interview-card footer span"))
      == ["Labeled", "4 questions", "Being labeled", "8 questions"]
    skyline = tab.bounding_boxes(css(".interview-card:first-child .bar"))
    expect skyline.map(bar => (21.0 * bar.height / skyline[2].height).round())
      == [2.0, 4.0, 21.0, 7.0]
    expect class.bo.client.open_tab("/").count(css(".comparison, .skyline")) == 0

    desk = class.instructor.client.open_tab("/classes/{class.id}")
    expect desk.texts(css("tbody tr:last-child td"))[3..5] == ["8", "7"]
    desk.click("Findings")
    expect desk.texts(css(".comparison .figure")) == ["10", "2.5", "7", "21"]
    expect desk.texts(css(".run-size"))
      == ["Longest run without a follow-up: 2", "Longest run without a follow-up: 3 so far"]
  })
}

test "a visitor can try the example's chart, and the guide has its findings" {
  play(() => {
    visitor = open_tab("/", browser: "visitor")
    visitor.click("Question 5, Leading: 3 words")
    expect visitor.is_visible("I suppose so.")

    tab = joined("di").open_tab("/")
    tab.click("Guide")
    expect tab.is_visible("5 questions in a row, from 3 to 7.")
  })
}
