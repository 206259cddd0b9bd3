// Labeling and overruling, through the page.
import calls { Edit, Seen }
import test_tabs { BrowserTab, css }
import server/scenarios { becomes_true, wait }
import ../share/kinds { Kind, Labels }
import ../share/pairs { Pair }
import ./labeling
import ./main { play }
import ./transcript
import ./workshop { assigned_interview, label, labels_of, overrule, pair, questions_of, workshop }

with scenarios, test_tabs

fn said() -> List<Pair> {
  [
    pair("What was it like?", "Herring and rye."),
    pair("Warm?", "Always."),
    pair("Why?", "The oven."),
  ]
}

test "a labeler labels by pointer, and their page is never sent more than the questions" {
  play(() => {
    class = workshop()
    (id, _) = assigned_interview(class, said())
    tab = class.bo.client.open_tab("/")
    expect tab.texts(css(".sheet-card [role=status]")) == ["0 of 3 labeled"]
    tab.click("A classmate's questions")
    expect tab.texts(css(".to-label .speech")) == ["What was it like?", "Warm?", "Why?"]
    tab.click("Question 1: Open")
    tab.click("Question 3: Leading")
    tab.click("Question 3: Follow-up")
    expect tab.is_visible("2 of 3 labeled")
    tab.click("Question 1: Open")
    expect labels_of(class, id).map(it => it.classmate) == [none, none, some(:follow_up)]

    received = tab.received_text()
    expect received.contains("Warm?")
    for secret in ["Herring", "Always", "The kitchen"] { expect not received.contains(secret) }
  })
}

test "the keys start at the first unlabeled question, and pass over one that's decided" {
  play(() => {
    class = workshop()
    (id, asked) = assigned_interview(class, said() + [pair("And then?", "Nothing.")])
    class.bo.client.send(label(id, asked[0], :open))
    class.instructor.client.send(overrule(id, asked[2], :open))
    tab = class.bo.client.open_tab("/label/{id}")
    for key in ["2", "3", "4"] { tab.press(key) }
    expect tab.is_visible("4 of 4 labeled") and tab.is_visible("Decided by the instructor")
    expect labels_of(class, id) == [
      Labels { classmate: :open },
      Labels { classmate: :yes_or_no },
      Labels { instructor: :open },
      Labels { classmate: :follow_up },
    ]
  })
}

test "a label shows at once, and goes back if it can't be saved" {
  play(() => {
    class = workshop()
    tab = class.bo.client.open_tab("/label/{assigned_interview(class, said()).0}")
    tab.set_network(:offline)
    tab.click("Question 2: Leading")
    expect tab.attribute("Question 2: Leading", "aria-pressed") == "true"
    wait(1m)
    expect tab.attribute("Question 2: Leading", "aria-pressed") == "false"
    expect tab.has_text(css("body"), "The server can't be reached")
  })
}

test "a label that's overtaken by a rewording is refused, and the labeler is told why" {
  play(() => {
    class = workshop()
    (id, asked) = assigned_interview(class, said())
    tab = class.bo.client.open_tab("/label/{id}")
    tab.set_network(:late_request(2s))
    tab.click("Question 2: Yes-or-no")
    rewording = Edit.of(said()[1], pair("How warm was it?", "Always."))
    _ = class.ann.client.send(Server.transcript.correct(id, asked[1].id, rewording))
    wait(5s)
    expect tab.is_visible("That question has just been reworded. Read it again.")
    expect labels_of(class, id)[1] == Labels {}
  })
}

test "the instructor overrules, confirms and withdraws, and the interviewer sees each" {
  play(() => {
    class = workshop()
    (id, asked) = assigned_interview(class, said())
    for at in 0..2 { class.bo.client.send(label(id, asked[at], :open)) }
    desk = class.instructor.client.open_tab("/interviews/{id}")
    expect desk.texts(css(".stage")) == ["Being labeled"]
    for number, kind in ["Open", "Yes-or-no", "Follow-up"] {
      desk.click("Label of question {number + 1}")
      desk.click(css("[role=menu] .kind-name", text: kind))
    }

    tab = class.ann.client.open_tab("/interviews/{id}")
    expect tab.texts(css(".exchange .kind-name")) == ["Open", "Yes-or-no", "Follow-up"]
    expect tab.texts(css(".label-history"))
      == ["Confirmed by the instructor", "Overruled, from Open", "Labeled by the instructor"]
    expect tab.texts(css(".stage")) == ["Labeled"] and not tab.is_visible("Label of question 1")

    desk.click("Label of question 2")
    desk.click("Leave it to the labeler")
    expect desk.texts(css(".exchange .kind-name")) == ["Open", "Open", "Follow-up"]
  })
}

test "the interviewer is warned before a rewording removes a label" {
  play(() => {
    class = workshop()
    (id, asked) = assigned_interview(class, said())
    class.bo.client.send(label(id, asked[0], :open))
    tab = class.ann.client.open_tab("/interviews/{id}")
    tab.click("Correct question 1")
    tab.type("Corrected answer", "Herring.")
    expect tab.count(css(".pair-editor .warning")) == 0
    tab.type("Corrected question", "Was it good?")
    expect tab.has_text(css(".pair-editor .warning"), "removes its label")
  })
}

test "a key doesn't relabel the first question when the one that it was meant for is removed" {
  play(() => {
    class = workshop()
    (id, asked) = assigned_interview(class, said())
    tab = class.bo.client.open_tab("/label/{id}")
    tab.press("1")
    class.ann.client.send(Server.transcript.remove(id, asked[1].id, Seen.of(said()[1])))
    expect becomes_true(15s, () => not tab.is_visible("Warm?"))
    tab.press("2")
    expect labels_of(class, id) == [Labels { classmate: :open }, Labels {}]
    expect tab.is_visible("That question has been removed.")
    tab.press("4")
    expect labels_of(class, id) == [Labels { classmate: :open }, Labels { classmate: :follow_up }]
  })
}

test "a key is stopped once if its question was just reworded, as a button is" {
  play(() => {
    class = workshop()
    (id, asked) = assigned_interview(class, said())
    tab = class.bo.client.open_tab("/label/{id}")
    rewording = Edit.of(said()[0], pair("Was it good?", "Herring and rye."))
    _ = class.ann.client.send(Server.transcript.correct(id, asked[0].id, rewording))
    expect becomes_true(15s, () => tab.is_visible("Was it good?"))
    tab.press("1")
    expect labels_of(class, id)[0] == Labels {}
    expect tab.is_visible("That question has just been reworded. Read it again.")
    tab.press("2")
    expect labels_of(class, id) == [Labels { classmate: :yes_or_no }, Labels {}, Labels {}]
  })
}

type Meddling = remove | reword | put_last | answer_again

test "whatever the interviewer does meanwhile, a key labels only the wording that it was on" {
  (meddling, changed, aimed) = (each(Meddling.all), each(0..3), each(0, 1))
  set_time_limit(2m)
  play(() => {
    class = workshop()
    (id, asked) = assigned_interview(class, said())
    tab = class.bo.client.open_tab("/label/{id}")
    for _ in 0..aimed { tab.press("down") }

    (ann, question_id, was) = (copy class.ann.client, copy asked[changed].id, copy said()[changed])
    _ = match meddling {
      :remove => ann.post_call(Server.transcript.remove(id, question_id, Seen.of(was)))
      :reword => ann.post_call(Server.transcript.correct(id, question_id, Edit.of(was, Pair {
        ..was,
        question: "Else?",
      })))
      :put_last => ann.post_call(Server.transcript.move(id, question_id, none))
      :answer_again => ann.post_call(Server.transcript.correct(id, question_id, Edit.of(was, Pair {
        ..was,
        answer: "Else.",
      })))
    }

    now_asked = questions_of(class, id)
    expect becomes_true(15s, () => tab.texts(css(".to-label .speech")) == now_asked)
    tab.press("3")
    labeled =
      class.bo.client.send(Server.labeling.sheet(id)).questions.filter(it => it.labels != Labels {})
    expect labeled.map(it => it.text) == now_asked.filter(it => it == asked[aimed].text)
  })
}

fn hold(tab: BrowserTab, key: Str, repeats: Int) {
  tab.key_down(key)
  for _ in 0..repeats { tab.key_repeat(key) }
  tab.key_up(key)
}

fn aimed_number(tab: BrowserTab) -> List<Text> {
  tab.texts(css(".to-label [aria-current] .question-number"))
}

test "a labeling key that's held down labels one question, and an arrow still repeats" {
  play(() => {
    class = workshop()
    (id, asked) = assigned_interview(class, said() + [pair("And then?", "Nothing.")])
    for at, kind in [Kind.open, :leading, :follow_up, :open] {
      class.bo.client.send(label(id, asked[at], kind))
    }

    tab = class.bo.client.open_tab("/label/{id}")
    hold(tab, "2", 7)
    expect labels_of(class, id).filter_map(it => it.classmate)
      == [:yes_or_no, :leading, :follow_up, :open]
    expect aimed_number(tab) == ["2"]

    for _ in 0..2 { tab.press("2") }
    expect labels_of(class, id).filter_map(it => it.classmate)
      == [:yes_or_no, :yes_or_no, :yes_or_no, :open]
    expect aimed_number(tab) == ["4"]
    hold(tab, "up", 2)
    expect aimed_number(tab) == ["1"]
  })
}

table Key | pressed: Str {
  one     | "1"
  two     | "2"
  three   | "3"
  four    | "4"
  up      | "up"
  down    | "down"
  tab     | "tab"
  enter   | "enter"
  space   | "space"
}

type Repeats = Int where 0 <= it <= 4
type Presses = List<(Key, Repeats)> where 1 <= it.size <= 6

test "one press of any key changes at most one label, however long it's held" (
  is_instructor: Bool,
  presses: Presses,
) {
  set_time_limit(2m)
  play(() => {
    class = workshop()
    (id, asked) = assigned_interview(class, said() + said())
    for at in 2..asked.size { class.bo.client.send(label(id, asked[at], Kind.all[at % 4])) }
    tab = if is_instructor {
      class.instructor.client.open_tab("/interviews/{id}")
    } else {
      class.bo.client.open_tab("/label/{id}")
    }

    tab.focus(if is_instructor { "Label of question 1" } else { "Question 1: Open" })
    for (key, repeats) in presses {
      was = labels_of(class, id)
      hold(tab, key.pressed, repeats)
      now = labels_of(class, id)
      expect List.filled_by(was.size, at => now[at] != was[at]).count(it => it) <= 1
    }
  })
}

test "a held key that's stopped by a change doesn't go on to label a question" {
  is_removed = each(true, false)
  play(() => {
    class = workshop()
    (id, asked) = assigned_interview(class, said())
    tab = class.bo.client.open_tab("/label/{id}")
    if is_removed {
      class.ann.client.send(Server.transcript.remove(id, asked[0].id, Seen.of(said()[0])))
    } else {
      rewording = Edit.of(said()[0], pair("Was it good?", "Herring and rye."))
      _ = class.ann.client.send(Server.transcript.correct(id, asked[0].id, rewording))
    }

    expect becomes_true(15s, () => not tab.is_visible("What was it like?"))
    hold(tab, "2", 1)
    expect labels_of(class, id).all(it => it == Labels {})
  })
}
