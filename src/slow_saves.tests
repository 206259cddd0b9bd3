// Typing on while a pair is still being saved.
import test_tabs { BrowserTab, css }
import server/scenarios { wait }
import ./main { play }
import ./workshop { assigned_interview, new_interview, questions_of, workshop, Workshop }

with scenarios, test_tabs

const add = "Add to the transcript"

// Ann has typed her first pair, and hasn't added it yet.
fn first_pair(class: Workshop, id: Str) -> BrowserTab {
  tab = class.ann.client.open_tab("/interviews/{id}")
  tab.type("Question 1", "Where?")
  tab.type("Answer", "In Vilne.")
  tab
}

// Unlike `type`, this sends its keys to wherever the caret is.
fn keys(tab: BrowserTab, text: Str) {
  for c in text.chars {
    tab.press(if c == ' ' { "space" } else if c == '\n' { "enter" } else { "{c}" })
  }
}

fn notices(tab: BrowserTab) -> Text { tab.texts(css("#notices")).join(" ") }

test "words that are typed in Answer during a save stay there, whenever the save ends" {
  (during, after) = each((" We hid there.", ""), (" We h", "id there."), ("", " We hid there."))
  play(() => {
    class = workshop()
    (id, _) = assigned_interview(class, [])
    tab = first_pair(class, id)
    tab.set_network(:late_reply(800ms))
    tab.click(add)
    tab.click("Answer")
    keys(tab, during)
    wait(1s)
    keys(tab, after)
    expect tab.value("Question 2") == "" and tab.value("Answer") == " We hid there."
    expect tab.texts(css(".exchange :is(.speech, .length)")) == ["Where?", "In Vilne.", "2 words"]

    tab.type("Question 2", "Why?")
    tab.type("Answer", "We were afraid.")
    tab.click(add)
    expect class.bo.client.open_tab("/label/{id}").texts(css(".to-label .speech"))
      == ["Where?", "Why?"]
  })
}

test "a save that ends in the middle of the next answer leaves the caret there" {
  play(() => {
    class = workshop()
    tab = first_pair(class, new_interview(class))
    tab.set_network(:late_reply(800ms))
    tab.click(add)
    keys(tab, "Why?\nBeca")
    wait(1s)
    keys(tab, "use we were afraid.")
    expect tab.value("Question 2") == "" and tab.value("Answer") == "Because we were afraid."
    expect notices(tab).contains("didn't take what you typed: “Why?”")
  })
}

test "a question that was finished during a save doesn't follow the caret into Answer" {
  play(() => {
    class = workshop()
    tab = first_pair(class, new_interview(class))
    tab.set_network(:late_reply(800ms))
    tab.click(add)
    keys(tab, "Why?\n")
    wait(1s)
    keys(tab, "Because we were afraid.")
    expect tab.value("Question 2") == "" and tab.value("Answer") == "Because we were afraid."
    expect notices(tab).contains("didn't take what you typed: “Why?”")
  })
}

test "a question that's left by Tab during a save is quoted back, and its answer stays" {
  play(() => {
    class = workshop()
    tab = first_pair(class, new_interview(class))
    tab.set_network(each(:late_request(800ms), :late_reply(800ms)))
    tab.click(add)
    keys(tab, "Why?")
    tab.press("tab")
    keys(tab, "So.")
    wait(2s)
    expect tab.texts(css(".exchange .speech")) == ["Where?", "In Vilne."]
    expect tab.value("Question 2") == "" and tab.value("Answer") == "So."
    expect notices(tab).contains("didn't take what you typed: “Why?”")
  })
}

test "a pair that can't be saved stays in its fields, and what was typed since is quoted" {
  play(() => {
    class = workshop()
    id = new_interview(class)
    tab = first_pair(class, id)
    tab.set_network(:offline)
    tab.click(add)
    keys(tab, "Why?\nBecause we were afraid.")
    wait(1m)
    expect tab.has_text(css(".composer"), "The server can't be reached")
    expect tab.value("Question 1") == "Where?" and tab.value("Answer") == "In Vilne."
    expect notices(tab).contains("“Why?”") and notices(tab).contains("“Because we were afraid.”")
    expect questions_of(class, id).is_empty()
  })
}

type Press = click | double_click | enter | held_enter | space

fn press_add(tab: BrowserTab, press: Press) {
  match press {
    :click => {
      // `click` would wait until the form isn't busy.
      tab.hover(add)
      tab.pointer_down()
      tab.pointer_up()
    }
    :double_click => tab.double_click(add)
    :enter => tab.press_in(add, "enter")
    :space => tab.press_in(add, "space")
    :held_enter => {
      tab.focus(add)
      tab.key_down("enter")
      for _ in 0..3 { tab.key_repeat("enter") }
      tab.key_up("enter")
    }
  }
}

test "when nothing is typed during a save, the caret is in the next question" {
  press = each(Press.all)
  play(() => {
    class = workshop()
    tab = first_pair(class, new_interview(class))
    tab.set_network(:late_reply(800ms))
    press_add(tab, press)
    wait(1s)
    expect tab.is_focused("Question 2")
    expect tab.value("Question 2") == "" and tab.value("Answer") == ""
  })
}

test "the next question is still in sight once a long answer has been added above it" {
  play(() => {
    class = workshop()
    tab = first_pair(class, new_interview(class))
    tab.resize(1_280, 1_600)
    tab.paste("Answer", "We hid.\n".repeat(60))
    tab.click(add)
    field = tab.bounding_box("Question 2")
    expect 0.0 <= field.y < 1_600.0 - field.height / 2.0
  })
}

test "a pair that's refused for its blank answer leaves the caret in Answer" {
  blank = each(" ", "\u{200f}")  // The page refuses the first, and the server the second.
  play(() => {
    class = workshop()
    tab = first_pair(class, new_interview(class))
    tab.type("Answer", blank)
    tab.click(add)
    expect tab.is_focused("Answer")
  })
}

// ## Whatever is typed, whenever the save ends

table Field | selector: Str   | keys_selector: Str {
  question  | "#question-new" | "label + .keys"
  answer    | "#answer-new"   | ".answer-hint + .keys"
}

// A word is typed at the caret, for the field that the student last went to.
type Step = word | finish_question | click(Field) | paste(Field) | yiddish_key(Field)
type Steps = List<Step> where it.size <= 4

// After each press of Add she goes on to the next question, whether or not the form took it.
data Round { press: Press, steps: Steps }
type Rounds = List<Round> where 1 <= it.size <= 2

type Trouble = late_request | late_reply | lost_reply | outage

// What the student has typed, and for which field. Each word is a letter of its own, to trace it
// by.
data Typist { field: Field = :question, typed: List<(Field, Text)> = [] }

const letters = ["ג", "ד", "ה", "ז", "ח", "ט", "ל", "מ", "נ", "ס", "ע", "צ", "ק"]

fn Typist.follow(edit self, tab: BrowserTab, step: Step) {
  wait(10ms)  // The page tells what came after a press by the clock, which a step doesn't move.
  letter = letters[@typed.size]
  if step is :click(field) | :paste(field) | :yiddish_key(field) { @field = field }
  match step {
    :word => {
      keys(tab, "{letter} ")
      @typed.push((@field, letter))
    }
    :finish_question => if @field is :question {
      tab.press("enter")
      @field = :answer
    }
    :click(field) => tab.click(css(field.selector))
    :paste(field) => {
      tab.paste(css(field.selector), letter)
      @typed.push((field, letter))
    }
    :yiddish_key(field) => {
      tab.click(css("{field.keys_selector} button", text: letter))
      @typed.push((field, letter))
    }
  }
}

test "whatever is typed lands in the field that it was typed for, or is quoted back" (
  during: Rounds,
  trouble: Trouble,
  after: Steps,
) {
  set_time_limit(2m)
  play(() => {
    class = workshop()
    id = new_interview(class)
    tab = first_pair(class, id)
    tab.click("Yiddish letters")
    tab.set_network(match trouble {
      :late_request => :late_request(1900ms)
      :late_reply => :late_reply(1900ms)
      :lost_reply => :lost_reply(1)
      :outage => :offline
    })

    var typist = Typist {}
    for round in during {
      press_add(tab, round.press)
      typist.field = :question
      for step in round.steps { typist.follow(tab, step) }
    }

    wait(40s)
    for step in after + [Step.word] { typist.follow(tab, step) }

    for (meant, letter) in typist.typed {
      holding = Field.all.filter(it => tab.value(css(it.selector)).contains(letter))
      expect holding == [meant] or (holding.is_empty() and notices(tab).contains(letter))
    }

    expect questions_of(class, id) == if trouble is :outage { [] } else { ["Where?"] }
  })
}
