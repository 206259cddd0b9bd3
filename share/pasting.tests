fn problem_with(text: Str) -> Text {
  _ = read(text) catch problem { return problem.message }
  "none"
}

test "questions and answers are read in both languages, and an answer may have paragraphs" {
  text =
    "\nQ: Where?\r\nA: In Vilne.\r\n\r\nShe said: stay.\n\n\u{200f}פֿ: ווען?\nענטפֿער : אין 1938\n"
  expect read(text) == [
    Pair { question: "Where?", answer: "In Vilne.\n\nShe said: stay." },
    Pair { question: "ווען?", answer: "אין 1938" },
  ]
  expect read(" \n").is_empty()
}

test "numbered questions are read, and so is a פֿ that's one character" {
  expect read("Q1: Where?\nA1: Here.\n2. \u{fb4e}: ווען?\n2. ע: נעכטן").size == 2
}

test "nothing is dropped silently" {
  expect problem_with("My interview\nQ: Where?\nA: Here.") == "Line 1 should begin with Q: or פֿ:."
  expect problem_with("A: Here.") == "Line 1 has an answer with no question."
  expect problem_with("Q: Where?\nA: Here.\nA: There.") == "Line 3 has an answer with no question."
  expect problem_with("Q: Where?\nQ: When?\nA: Then.") == "Line 1 has a question with no answer."
  expect problem_with("Q: Where?\nA: Here.\nQ: When?") == "Line 3 has a question with no answer."
  expect problem_with("Q: Where?\nA:").starts_with("Line 2 needs an answer")
  expect problem_with("Q: {"x".repeat(1_001)}\nA: Yes.").starts_with("Line 1 needs a question")
}

test "any text is read or refused" (text: Text) { _ = problem_with(text) }
