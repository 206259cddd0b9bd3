// Typing up an interview, through the page.
import test_tabs { css }
import server/scenarios { wait }
import ./main { play }
import ./workshop { assigned_interview, new_interview, pair, questions_of, workshop }

with scenarios, test_tabs

test "a student types in both languages, and each answer's words are counted" {
  play(() => {
    class = workshop()
    tab = class.ann.client.open_tab("/interviews/{new_interview(class)}")
    tab.type("Question 1", "Where did you grow up?")
    tab.type("Answer", "In the Bronx. [laughs]")
    expect tab.texts(css(".composer output")) == ["3 words"]
    tab.click("Add to the transcript")
    expect tab.is_focused("Question 2") and tab.value("Answer") == ""

    tab.type("Question 2", "האָסטו ליב געהאַט די שול?")
    tab.type("Answer", "יאָ.")
    tab.click("Add to the transcript")
    expect tab.texts(css(".exchange .length")) == ["3 words", "1 word"]
    expect tab.texts(css(".exchange [lang=yi][dir=rtl]")) == ["האָסטו ליב געהאַט די שול?", "יאָ."]
  })
}

test "a blank answer is explained, and a question can be corrected and removed" {
  play(() => {
    class = workshop()
    id = new_interview(class, [pair("Were?", "In Vilne."), pair("When?", "In 1938.")])
    tab = class.ann.client.open_tab("/interviews/{id}")
    tab.click("Correct question 1")
    tab.type("Corrected question", "Where?")
    tab.type("Corrected answer", " ")
    tab.click("Save")
    expect tab.has_text(css(".pair-editor"), "If there was none, type [silence].")
    tab.type("Corrected answer", "[silence]")
    tab.click("Save")
    expect tab.texts(css(".exchange .length")) == ["0 words", "2 words"]

    tab.click("Remove question 2")
    tab.click(css("dialog button", text: "Remove"))
    expect questions_of(class, id) == ["Where?"]
  })
}

test "the instructor reads the transcript, and is offered no way to change it" {
  play(() => {
    class = workshop()
    id = new_interview(class, [pair("Where?", "In Vilne.")])
    desk = class.instructor.client.open_tab("/interviews/{id}")
    expect desk.texts(css(".exchange .speech")) == ["Where?", "In Vilne."]
    expect desk.count(css(".composer, .tools")) == 0
  })
}

test "a question is added once, whatever the network does" {
  play(() => {
    class = workshop()
    id = new_interview(class)
    tab = class.ann.client.open_tab("/interviews/{id}")
    tab.type("Question 1", "Where?")
    tab.type("Answer", "In Vilne.")
    tab.set_network(each(:lost_request(1), :lost_reply(1), :repeat(5s)))
    tab.click("Add to the transcript")
    wait(45s)
    expect questions_of(class, id) == ["Where?"] and tab.value("Answer") == ""
  })
}

test "a correction doesn't silently overwrite one from another device" {
  play(() => {
    class = workshop()
    (ann, id) = (copy class.ann.client, new_interview(class, [pair("Where?", "In Vilne.")]))
    (laptop, phone) =
      (ann.open_tab("/interviews/{id}"), ann.open_tab("/interviews/{id}", browser: "phone"))
    laptop.click("Correct question 1")
    phone.click("Correct question 1")
    laptop.type("Corrected question", "Where was it?")
    phone.type("Corrected question", "Where then?")
    laptop.click("Save")
    phone.click("Save")
    expect phone.is_visible("Keep mine") and questions_of(class, id) == ["Where was it?"]
  })
}

test "a pasted transcript is checked as it's typed, added at the end and reordered" {
  play(() => {
    class = workshop()
    tab = class.ann.client.open_tab("/interviews/{new_interview(class, [pair("Who?", "Me.")])}")
    tab.click("Paste a transcript")
    tab.type("Transcript", "Q: Where?\nA: In Vilne.\nQ: When?")
    expect tab.is_visible("Line 3 has a question with no answer.") and tab.is_disabled("Add them")
    tab.type("Transcript", "Q: Where?\nA: In Vilne.\nQ: When?\nA: Before the war.")
    expect tab.is_visible("2 questions found")
    tab.click("Add them")
    expect tab.texts(css(".exchange .question")) == ["Who?", "Where?", "When?"]

    tab.click("Reorder")
    tab.focus(css("dialog li:first-child button"))
    for key in ["space", "down", "space"] { tab.press(key) }
    tab.click("Done")
    expect tab.texts(css(".exchange .answer")) == ["In Vilne.", "Me.", "Before the war."]
  })
}

test "a paste with notes in its marks gives the labeler only the questions" {
  play(() => {
    class = workshop()
    (id, _) = assigned_interview(class, [])
    tab = class.ann.client.open_tab("/interviews/{id}")
    tab.click("Paste a transcript")
    tab.type("Transcript", "Q: Where?\nA [sighs]: In Vilne.\nQ [laughs]: When?\nA: In 1938.")
    tab.click("Add them")
    expect tab.texts(css(".exchange .length")) == ["2 words", "2 words"]
    expect class.bo.client.open_tab("/label/{id}").texts(css(".to-label .speech"))
      == ["Where?", "[laughs] When?"]
  })
}

test "the Yiddish letters are typed at the caret, in the field that they stand under" {
  play(() => {
    class = workshop()
    id = new_interview(class)
    tab = class.ann.client.open_tab("/interviews/{id}")
    tab.click("Yiddish letters")
    for letter in ["נ", "ו"] { tab.click(css("label + .keys button", text: letter)) }
    tab.type("Answer", "י")
    tab.click(css(".answer-hint + .keys button", text: "אָ"))
    tab.click("Add to the transcript")
    expect tab.texts(css(".exchange .speech")) == ["נו", "יאָ"]
  })
}

test "a half-typed question and answer are still in their fields on coming back" {
  play(() => {
    class = workshop()
    tab = class.ann.client.open_tab("/interviews/{new_interview(class)}")
    typed = [("Question 1", "Where?"), ("Answer", "In Vilne, at")]
    for at in each([0, 1], [1, 0]) { tab.type(typed[at].0, typed[at].1) }
    if each(true, false) {
      tab.reload()
    } else {
      tab.click("Home")
      tab.back()
    }

    expect typed.all(((field, text)) => tab.value(field) == text)
  })
}

test "someone with only a keyboard can type a Yiddish letter into each field" {
  fields = ["Question 2", "Answer", "Corrected question", "Corrected answer"]
  field = each(fields)
  play(() => {
    class = workshop()
    tab = class.ann.client.open_tab("/interviews/{new_interview(class, [pair("Who?", "Me.")])}")
    tab.click("Yiddish letters")
    tab.click("Correct question 1")
    tab.focus(field)
    for _ in 0..3 {
      if tab.count(css(".keys button:focus")) == 0 { tab.press("tab") }
    }

    tab.press("enter")
    expect fields.filter(it => tab.value(it).contains("א")) == [field]
  })
}
