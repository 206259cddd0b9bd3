// What a paste shows before it's added.
import test_tabs { css }
import server/scenarios { becomes_true }
import ./main { play }
import ./transcript
import ./workshop { new_interview, pair, questions_of, workshop }

with scenarios, test_tabs

test "an answer that's left in a question is shown there, with a word on who will read it" {
  play(() => {
    class = workshop()
    tab = class.ann.client.open_tab("/interviews/{new_interview(class)}")
    tab.click("Paste a transcript")
    question = "{"Where? ".repeat(each(1, 140))}Cy: In Vilne."
    tab.paste("Transcript", "Q: {question}\nA: Yes.")
    expect tab.texts(css(".preview .question")) == [question]
    expect tab.has_text(css("dialog"), "The labeler will read the questions")
  })
}

test "the preview shows lines that have swelled an answer, and follows as they're mended" {
  play(() => {
    class = workshop()
    id = new_interview(class, [pair("Who?", "Me."), pair("Why?", "Because.")])
    tab = class.ann.client.open_tab("/interviews/{id}")
    tab.click("Paste a transcript")
    tab.type("Transcript", "Q: Where?\nA: In Vilne.\nQ. When?\nA. In 1938.")
    expect tab.texts(css(".preview .question-number")) == ["3"]
    expect tab.texts(css(".preview .length")) == ["7 words"]

    tab.type("Transcript", "Q: Where?\nA: In Vilne.\nQ: When?\nA: In 1938.")
    expect tab.texts(css(".preview .question-number")) == ["3", "4"]
    expect tab.texts(css(".preview .speech")) == ["Where?", "In Vilne.", "When?", "In 1938."]
    expect tab.texts(css(".preview .length")) == ["2 words", "2 words"]
    expect questions_of(class, id) == ["Who?", "Why?"]

    tab.click("Add them")
    expect questions_of(class, id) == ["Who?", "Why?", "Where?", "When?"]
  })
}

// Each is one turn of an interview as someone might type it, and not all are understood.
table Typed | text: Str {
  plain     | "Q: Where?\nA: In Vilne."
  yiddish   | "\u{200f}פֿ: ווען?\nע (לאַכט): נעכטן בײַ נאַכט"
  long      | "Q: Why?\nA: Well.\n\n  It rained. [sighs]"
  named     | "Q: Who? Cy: My aunt.\nA: Yes."
  dotted    | "Q. When?\nA. In 1938."
  unasked   | "A: Nobody."
}

// A longer preview draws only the pairs that are near the screen.
type Typing = List<Typed> where it.size <= 4

test "whatever is pasted and then edited, just what the preview showed is added" (
  at_first: Typing,
  in_the_end: Typing,
) {
  set_time_limit(5m)
  play(() => {
    class = workshop()
    id = new_interview(class, [pair("Who?", "Me.")])
    tab = class.ann.client.open_tab("/interviews/{id}")
    parts = [".question-number", ".question", ".answer", ".length"]
    saved = parts.map(part => tab.texts(css(".transcript {part}")))
    tab.click("Paste a transcript")
    for typing in [at_first, in_the_end] {
      tab.type("Transcript", "")
      tab.paste("Transcript", typing.map(it => it.text).join("\n"))
    }

    shown = parts.map(part => tab.texts(css(".preview {part}")))
    expect questions_of(class, id) == ["Who?"]
    tab.click(if tab.is_disabled("Add them") { "Cancel" } else { "Add them" })
    for at, part in parts {
      expect tab.texts(css(".transcript {part}")) == saved[at] + shown[at]
    }
  })
}

test "the preview follows what's added on another device, up to the 300th question" {
  play(() => {
    class = workshop()
    id = new_interview(class, List.filled(297, pair("Who?", "Me.")))
    tab = class.ann.client.open_tab("/interviews/{id}")
    tab.click("Paste a transcript")
    tab.type("Transcript", "Q: Where?\nA: In Vilne.\nQ: When?\nA: In 1938.")
    class.ann.client.send(Server.transcript.add(id, pair("Why?", "Because.")))
    expect becomes_true(15s, () => tab.texts(css(".preview .question-number")) == ["299", "300"])

    class.ann.client.send(Server.transcript.add(id, pair("How?", "By train.")))
    problem = "An interview can have up to 300 questions, and these would make 301."
    expect becomes_true(15s, () => tab.is_visible(problem))
    expect tab.count(css(".preview li")) == 0 and tab.is_disabled("Add them")
  })
}

test "a paste that the server would find too large shows no pairs, and one just smaller is added" {
  set_time_limit(2m)
  play(() => {
    class = workshop()
    id = new_interview(class)
    tab = class.ann.client.open_tab("/interviews/{id}")
    tab.click("Paste a transcript")

    // A control character is sent as six bytes. With an answer of 10,394 letters after these, the
    // request has just 2,000,000.
    most = "Q: ?\nA: ש{"\u{1}".repeat(19_500)}\n".repeat(17)
    tab.paste("Transcript", "{most}Q: ?\nA: {"a".repeat(10_395)}")
    expect tab.is_visible("That's over 2 MB, so paste it in parts.")
    expect tab.count(css(".preview li")) == 0 and tab.is_disabled("Add them")

    tab.press("backspace")
    tab.click("Add them")
    expect questions_of(class, id).size == 18
  })
}

test "300 pairs fit on a phone, and the preview keeps its place while a mark is mended" {
  set_time_limit(2m)
  play(() => {
    class = workshop()
    tab = class.ann.client.open_tab("/interviews/{new_interview(class)}")
    tab.resize(390, 720)
    tab.click("Paste a transcript")
    tab.paste("Transcript", "פֿ: ווען?\nע: נעכטן\n".repeat(299))
    tab.scroll_by(css(".preview"), 0.0, 100_000.0)
    last = css(".preview .question-number", text: "299")
    place = tab.bounding_box(last).y

    tab.paste("Transcript", "Q: When?\n")
    expect tab.count(css(".preview li")) == 0
    tab.paste("Transcript", "A: In 1938.")
    expect (tab.bounding_box(last).y - place).abs() < 1.0  // A box scrolls by whole pixels.
    expect tab.texts(css(".preview li[dir=ltr] .question-number")) == ["300"]
    button = tab.bounding_box("Add them")
    expect place < button.y and button.y + button.height <= 720.0
  })
}
