// Typing on while a pair is still being saved.
import test_tabs { BrowserTab, css }
import server/scenarios { wait }
import ./main { play }
import ./workshop { assigned_interview, new_interview, questions_of, workshop, Workshop }

with scenarios, test_tabs

const add = "Add to the transcript"

// Ann has typed her first pair, and hasn't added it yet.
fn first_pair(class: Workshop, id: Str) -> BrowserTab {
  tab = class.ann.client.open_tab("/interviews/{id}")
  tab.type("Question 1", "Where?")
  tab.type("Answer", "In Vilne.")
  tab
}

// Unlike `type`, this sends its keys to wherever the caret is.
fn keys(tab: BrowserTab, text: Str) {
  for c in text.chars {
    tab.press(if c == ' ' { "space" } else if c == '\n' { "enter" } else { "{c}" })
  }
}

fn notices(tab: BrowserTab) -> Text { tab.texts(css("#notices")).join(" ") }

test "words that are typed in Answer during a save stay there, whenever the save ends" {
  (during, after) = each((" We hid there.", ""), (" We h", "id there."), ("", " We hid there."))
  play(() => {
    class = workshop()
    (id, _) = assigned_interview(class, [])
    tab = first_pair(class, id)
    tab.set_network(:late_reply(800ms))
    tab.click(add)
    tab.click("Answer")
    keys(tab, during)
    wait(1s)
    keys(tab, after)
    expect tab.value("Question 2") == "" and tab.value("Answer") == " We hid there."
    expect tab.texts(css(".exchange :is(.speech, .length)")) == ["Where?", "In Vilne.", "2 words"]

    tab.type("Question 2", "Why?")
    tab.type("Answer", "We were afraid.")
    tab.click(add)
    expect class.bo.client.open_tab("/label/{id}").texts(css(".to-label .speech"))
      == ["Where?", "Why?"]
  })
}

test "a save that ends in the middle of the next answer leaves the caret there" {
  play(() => {
    class = workshop()
    tab = first_pair(class, new_interview(class))
    tab.set_network(:late_reply(800ms))
    tab.click(add)
    keys(tab, "Why?\nBeca")
    wait(1s)
    keys(tab, "use we were afraid.")
    expect tab.value("Question 2") == "" and tab.value("Answer") == "Because we were afraid."
    expect notices(tab).contains("didn't take what you typed: “Why?”")
  })
}

test "a pair that can't be saved stays in its fields, and what was typed since is quoted" {
  play(() => {
    class = workshop()
    id = new_interview(class)
    tab = first_pair(class, id)
    tab.set_network(:offline)
    tab.click(add)
    keys(tab, "Why?\nBecause we were afraid.")
    wait(1m)
    expect tab.has_text(css(".composer"), "The server can't be reached")
    expect tab.value("Question 1") == "Where?" and tab.value("Answer") == "In Vilne."
    expect notices(tab).contains("“Why?”") and notices(tab).contains("“Because we were afraid.”")
    expect questions_of(class, id).is_empty()
  })
}

type Press = click | double_click | enter | held_enter | space

fn press_add(tab: BrowserTab, press: Press) {
  match press {
    :click => {
      // `click` would wait until the form isn't busy.
      tab.hover(add)
      tab.pointer_down()
      tab.pointer_up()
    }
    :double_click => tab.double_click(add)
    :enter => tab.press_in(add, "enter")
    :space => tab.press_in(add, "space")
    :held_enter => {
      tab.focus(add)
      tab.key_down("enter")
      for _ in 0..3 { tab.key_repeat("enter") }
      tab.key_up("enter")
    }
  }
}

test "when nothing is typed during a save, the caret is in the next question" {
  press = each(Press.all)
  play(() => {
    class = workshop()
    tab = first_pair(class, new_interview(class))
    tab.set_network(:late_reply(800ms))
    press_add(tab, press)
    wait(1s)
    expect tab.is_focused("Question 2")
    expect tab.value("Question 2") == "" and tab.value("Answer") == ""
  })
}

test "a pair that's refused for its blank answer leaves the caret in Answer" {
  blank = each(" ", "\u{200f}")  // The page refuses the first, and the server the second.
  play(() => {
    class = workshop()
    tab = first_pair(class, new_interview(class))
    tab.type("Answer", blank)
    tab.click(add)
    expect tab.is_focused("Answer")
  })
}
