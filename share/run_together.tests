// These go through `read`, since what matters is whether the paste is refused.
import ./marks { Mark, Note, Remark, Trimming, Word }
import ./pasting { problem_with, read, spoken }

test "an answer on its question's own line is refused" {
  gap = each(" A: ", "A: ", "\tA1: ", " A [sighs]: ", " ענטפֿער: ", "\u{b}", "\u{2028}", "\r")
  expect problem_with("Q: Where?{gap}In Vilne. Q: When?\nA: In 1938.")
    == "Line 1 seems to have an answer in its question."
}

test "an answer inside a question is refused, whichever form its mark takes" {
  line = each(
    "Where? A (sighs): In Vilne.",
    "Where? Answer 3: In Vilne.",
    "Where? [A]: In Vilne.",
    "Where? answer: In Vilne.",
    "Tell me!A: In Vilne.",
    "You lived—A: In Vilne.",
    "You hid [A: In Vilne] until when?",
    "Where? Cy: In Vilne. Q: When?",
  )
  expect problem_with("Q: {line}\nA: In 1938.") == "Line 1 seems to have an answer in its question."
}

test "a mark that's understood at the start of a line is noticed inside a question" {
  note = Note { remarks: [each(Remark.word, :minutes, :time)], is_round: each(false, true) }
  plain = Mark { before: [], word: each(Word.all), trimming: each(Trimming.all), after: [] }
  mark = each(plain, Mark { ..plain, before: [note] }, Mark { ..plain, after: [note] })
  expect read("Q: Where?\n{mark.answers()}In Vilne.")[0].answer.ends_with("In Vilne.")

  question = each("Where?", "Where? ", "Tell me!", "You lived—", "And…\t", "\"Home?\"", "וווּ? ")
  expect problem_with("Q: {question}{mark.answers()}In Vilne.\nA: In 1938.")
    == "Line 1 seems to have an answer in its question."

  // The next question's mark gives away an answer that has no mark of its own.
  expect problem_with("Q: Where? In Vilne. {mark.asks()}When?\nA: In 1938.")
    == "Line 1 seems to have an answer in its question."
}

test "an answer's mark is noticed inside a question, whatever notes it has" (mark: Mark) {
  expect problem_with("Q: Where? {mark.answers()}In Vilne.\nA: In 1938.")
    == "Line 1 seems to have an answer in its question."
}

test "a mark is noticed though it touches the word before, or its note's brackets don't match" {
  expect problem_with("Q: {each("Tell me where[A]:", "Where? A (sighs]:")} In Vilne.\nA: In 1938.")
    == "Line 1 seems to have an answer in its question."
}

test "an answer may have both marks in a note that isn't wrapped" {
  expect read("Q: Where?\nA: Here. [Q: inaudible. A: no]").size == 1
}

test "a question and its answer aren't counted as part of the answer before them" {
  rest = each(
    " Q: When? A: In 1938.",
    "\u{2028}Q: When?\u{2028}A: In 1938.",
    "\n0:05 Q [laughs]: When?\n0:09 A [sighs]: In 1938.",
  )
  expect problem_with("Q: Where?\nA: In Vilne.{rest}")
    == "Line 2 seems to have another question in its answer."
}

table Break      | text: Str {
  line           | "\n"
  paragraph      | "\r\n\r\n"
  space          | " "
  tab            | "\t"
  word_processor | "\u{b}"
  separator      | "\u{2028}"
}

data Exchanged { asked: Mark, after_question: Break, answered: Mark, after_answer: Break }
type Exchanges = List<Exchanged> where it.size <= 3

test "however its lines are broken, a transcript is read exactly or refused" (turns: Exchanges) {
  typed = turns.map(it => {
    "{it.asked.asks()}Where?{it.after_question.text}{it.answered.answers()}Here.{it.after_answer.text}"
  })

  found = read(typed.join("")) catch _ {
    expect turns.any(
      it => not (it.after_question.text.has('\n') and it.after_answer.text.has('\n'))
    )
    return
  }

  expect found.map(it => (spoken(it.question), spoken(it.answer)))
    == turns.map(_ => (Text("Where?"), Text("Here.")))
}

test "stray brackets don't swallow the pairs after them" {
  expect read("Q: Where?\nA: In [Vilne.\nQ: When?\nA: In 1938 [laughs].").size == 2
  expect problem_with("Q: Where?\nA: In [Vilne.\nQ: When?\nA: In 1938].")
    == "Line 2 seems to have another question in its answer."
}
