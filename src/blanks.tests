// Questions and answers in which nothing can be seen.
import calls { Edit }
import test_tabs { css }
import server/scenarios
import ../share/pairs { AnswerText, QuestionText }
import ./main { play }
import ./transcript
import ./workshop { new_interview, pair, questions_of, workshop }

with scenarios

test "an answer or a question with only an invisible mark is refused as blank" with test_tabs {
  play(() => {
    class = workshop()
    id = new_interview(class)
    tab = class.ann.client.open_tab("/interviews/{id}")
    tab.type("Question 1", "Where?")
    tab.type("Answer", "\u{200f}")
    tab.click("Add to the transcript")
    expect questions_of(class, id).is_empty()
    expect tab.texts(css(".field-error"))
      == ["Enter an answer of up to 20,000 characters. If there was none, type [silence]."]
    expect tab.attribute("Answer", "aria-invalid") == "true"

    tab.type("Answer", "\u{200f}יאָ")
    tab.click("Add to the transcript")
    expect tab.texts(css(".exchange .length")) == ["1 word"]

    tab.click("Correct question 1")
    tab.type("Corrected question", each("\u{200b}", "\u{200f}"))
    tab.click("Save")
    expect questions_of(class, id) == ["Where?"]
    expect tab.texts(css(".field-error")) == ["Enter a question of up to 1,000 characters."]
    expect tab.attribute("Corrected question", "aria-invalid") == "true"
  })
}

table Piece      | text: Str  | is_seen: Bool {
  right_to_left  | "\u{200f}" | false
  embedding      | "\u{202b}" | false
  isolate        | "\u{2067}" | false
  soft_hyphen    | "\u{ad}"   | false
  zero_width     | "\u{200b}" | false
  no_break_space | "\u{a0}"   | false
  line           | "\n"       | false
  letter         | "ש"        | true
  dots           | "…"        | true
}

type Pieces = List<Piece> where it.size <= 4

test "however a text is saved, it's accepted just if some of it can be seen" (pieces: Pieces) {
  set_time_limit(2m)
  text = "\u{200e}{pieces.map(it => it.text).join("")}"
  play(() => {
    class = workshop()
    (ann, good) = (copy class.ann.client, pair("Where?", "In Vilne."))
    for typed in [pair(QuestionText(text), "In Vilne."), pair("Where?", AnswerText(text))] {
      id = new_interview(class, [good])
      question_id = copy ann.send(Server.transcript.exchanges(id))[0].id
      _ = ann.post_call(Server.transcript.correct(id, question_id, Edit.of(good, typed)))
      _ = ann.post_call(Server.transcript.add(id, typed))
      _ = ann.post_call(Server.transcript.add_several(id, [good, typed]))
      saved = ann.send(Server.transcript.exchanges(id)).map(it => it.pair)
      expect if pieces.any(it => it.is_seen) {
        saved == [typed, typed, good, typed]
      } else {
        saved == [good]
      }
    }
  })
}
