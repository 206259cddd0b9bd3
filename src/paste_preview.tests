// What a paste shows before it's added.
import test_tabs { css }
import server/scenarios
import ./main { play }
import ./workshop { new_interview, pair, questions_of, workshop }

with scenarios, test_tabs

test "an answer that's left in a question is shown there, with a word on who will read it" {
  play(() => {
    class = workshop()
    tab = class.ann.client.open_tab("/interviews/{new_interview(class)}")
    tab.click("Paste a transcript")
    tab.type("Transcript", "Q: Where? Cy: In Vilne.\nA: Yes.")
    expect tab.texts(css(".preview .question")) == ["Where? Cy: In Vilne."]
    expect tab.has_text(css("dialog"), "The labeler will read the questions")
  })
}

test "the preview shows lines that have swelled an answer, and follows as they're mended" {
  play(() => {
    class = workshop()
    id = new_interview(class, [pair("Who?", "Me."), pair("Why?", "Because.")])
    tab = class.ann.client.open_tab("/interviews/{id}")
    tab.click("Paste a transcript")
    tab.type("Transcript", "Q: Where?\nA: In Vilne.\nQ. When?\nA. In 1938.")
    expect tab.texts(css(".preview .question-number")) == ["3"]
    expect tab.texts(css(".preview .length")) == ["7 words"]

    tab.type("Transcript", "Q: Where?\nA: In Vilne.\nQ: When?\nA: In 1938.")
    expect tab.texts(css(".preview .question-number")) == ["3", "4"]
    expect tab.texts(css(".preview .speech")) == ["Where?", "In Vilne.", "When?", "In 1938."]
    expect tab.texts(css(".preview .length")) == ["2 words", "2 words"]
    expect questions_of(class, id) == ["Who?", "Why?"]

    tab.click("Add them")
    expect questions_of(class, id) == ["Who?", "Why?", "Where?", "When?"]
  })
}
