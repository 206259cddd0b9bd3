// Questions and answers in which nothing can be seen.
import test_tabs { css }
import server/scenarios
import ./main { play }
import ./workshop { new_interview, pair, questions_of, workshop }

with scenarios

test "an answer or a question with only an invisible mark is refused as blank" with test_tabs {
  play(() => {
    class = workshop()
    id = new_interview(class)
    tab = class.ann.client.open_tab("/interviews/{id}")
    tab.type("Question 1", "Where?")
    tab.type("Answer", "\u{200f}")
    tab.click("Add to the transcript")
    expect questions_of(class, id).is_empty()
    expect tab.texts(css(".field-error"))
      == ["Enter an answer of up to 20,000 characters. If there was none, type [silence]."]
    expect tab.attribute("Answer", "aria-invalid") == "true"

    tab.type("Answer", "\u{200f}יאָ")
    tab.click("Add to the transcript")
    expect tab.texts(css(".exchange .length")) == ["1 word"]

    tab.click("Correct question 1")
    tab.type("Corrected question", each("\u{200b}", "\u{200f}"))
    tab.click("Save")
    expect questions_of(class, id) == ["Where?"]
    expect tab.texts(css(".field-error")) == ["Enter a question of up to 1,000 characters."]
    expect tab.attribute("Corrected question", "aria-invalid") == "true"
  })
}
