// Walking through a paste's turns. A test that needs a generated mark takes marks.tests' Mark.
import ./brackets { plainly_without_notes }
import ./marks { Mark, Word }
import ./words

pub fn problem_with(text: Str) -> Text {
  _ = read(text) catch problem { return problem.message }
  "none"
}

// What was spoken, without the notes.
pub fn spoken(text: Str) -> Text { unicode.words(plainly_without_notes(text)).join(" ") }

test "questions and answers are read in both languages, and an answer may have paragraphs" {
  text =
    "\nQ: Where?\r\nA: In Vilne.\r\n\r\nShe said: stay.\n\n\u{200f}פֿ: ווען?\nענטפֿער : אין 1938\n"
  expect read(text) == [
    Pair { question: "Where?", answer: "In Vilne.\n\nShe said: stay." },
    Pair { question: "ווען?", answer: "אין 1938" },
  ]
  expect read(" \n").is_empty()
}

test "nothing is dropped silently" {
  expect problem_with("My interview\nQ: Where?\nA: Here.") == "Line 1 should begin with Q: or פֿ:."
  expect problem_with("A: Here.") == "Line 1 has an answer with no question."
  expect problem_with("Q: Where?\nA: Here.\nA: There.") == "Line 3 has an answer with no question."
  expect problem_with("Q: Where?\nQ: When?\nA: Then.") == "Line 1 has a question with no answer."
  expect problem_with("Q: Where?\nA: Here.\nQ: When?") == "Line 3 has a question with no answer."
  expect problem_with("Q: Where?\nA:").starts_with("Line 2 needs an answer")
  expect problem_with("Q: {"x".repeat(1_001)}\nA: Yes.").starts_with("Line 1 needs a question")
}

test "a question has up to 1,000 characters and an answer 20,000, with its mark's notes" {
  too_long = "Line 2 needs an answer of up to 20,000 characters, or [silence]."
  (opening, room) = each(("Q: {"x".repeat(1_000)}\nA: ", 20_000), ("Q: Who?\nA [sighs]: ", 19_992))
  expect read(opening + "x".repeat(room))[0].answer.size == 20_000
  expect problem_with(opening + "x".repeat(room + 1)) == too_long
}

// README.md lists these among its limits.
test "two sound pastes are refused" {
  expect problem_with("Q: You moved to L.A.: why?\nA: Work.")
    == "Line 1 seems to have an answer in its question."
  expect problem_with("Q [0:05]:\nWhere?\nA: Here.")
    == "Line 2 should begin with A: or ע:, or be joined to its question's line."
}

test "any text is read or refused" (text: Text) { _ = problem_with(text) }

test "a question may stand under its mark, and have a colon in it" {
  expect read("Q:\n\nWhere?\n\nA:\nIn Vilne.") == [Pair { question: "Where?", answer: "In Vilne." }]
  question = each(
    "I'd like an honest answer: why?",
    "One more question: why?",
    "נאָך אַ פֿראַגע: פֿאַר וואָס?",
    "Tell me: was it 5:30?",
    "Was it a 10:30 train?",
    "Was it plan A?",
  )
  expect read("Q: {question}\nA: Yes.")[0].question == question
}

test "an answer whose mark isn't understood is refused, and not added to the question" {
  answer = each("Cy: In Vilne.", "A. In Vilne.", "A, sighing: In Vilne.", "In Vilne.")
  expect problem_with("Q: Where?\n{answer}\nA: In 1938.")
    == "Line 2 should begin with A: or ע:, or be joined to its question's line."
}

// Ways of showing who is speaking that `read` isn't meant to understand.
table Unknown | asks: Str | answers: Str {
  named       | "Ann: "   | "Cy: "
  dotted      | "Q. "     | "A. "
  unmarked    | ""        | ""
}

// How a turn begins. A mark stands beside what was said, or on a line above it.
type Lead = beside(Mark) | above(Word) | unknown(Unknown)

fn Lead.asks_and_answers(self) -> (Text, Text) {
  match self {
    :beside(mark) => (mark.asks(), mark.answers())
    :above(word) => ("{word.asks}:\n", "{word.answers}:\n\n")
    :unknown(way) => (way.asks, way.answers)
  }
}

type Leads = List<(Lead, Lead)> where 1 <= it.size <= 4

test "however the speakers are marked, no answer ends up in a question" (leads: Leads) {
  typed = leads.map(((asked, answered)) => {
    "{asked.asks_and_answers().0}Where?\n{answered.asks_and_answers().1}In Vilne.\n"
  })

  is_understood = not leads.any(it => it.0 is :unknown(_) or it.1 is :unknown(_))
  found = read(typed.join("")) catch _ {
    expect not is_understood
    return
  }

  expect found.all(it => not it.question.contains("Vilne"))
  if is_understood {
    expect found.size == leads.size
    expect found.all(it => it.question.ends_with("Where?") and it.answer.ends_with("In Vilne."))
  }
}

test "an answer with only an invisible character in it is blank" {
  expect problem_with("פֿ: ווען?\nע: \u{200f}").starts_with("Line 2 needs an answer")
}

type Line = asks | answers | bare_question_mark | bare_answer_mark | unmarked | blank
type Lines = List<Line> where it.size <= 6

table typed_as(line: Line) -> Str {
  :asks               => "פֿ: ווען?"
  :answers            => "ע: נעכטן"
  :bare_question_mark => "פֿ: "
  :bare_answer_mark   => "ע:"
  :unmarked           => "און דערנאָך"
  :blank              => ""
}

test "what can't be seen doesn't decide whether a paste is accepted" (lines: Lines) {
  unseen = each("\u{200f}", "\u{feff}", "\u{202b} \u{202c}")
  expect problem_with(lines.map(it => "{unseen}{typed_as(it)}{unseen}").join("\n"))
    == problem_with(lines.map(it => "{typed_as(it)}").join("\n"))
}

// ## Marks in a note

test "a note that begins like a mark starts no question or answer" {
  expect problem_with("Q: Where?\n[A: no answer, she is crying]").starts_with("Line 2 should begin")

  found = read("Q: Where?\nA: In Vilne.\n[A: she is crying]")
  expect found == [Pair { question: "Where?", answer: "In Vilne.\n[A: she is crying]" }]
  expect words.count(found[0].answer) == 2

  expect problem_with("Q: Where?\nA: In Vilne.\n[Q: inaudible]\nA: Yes.")
    == "Line 4 has an answer with no question."
  expect read("[Q]: Where?\n[A]: Yes.") == [Pair { question: "Where?", answer: "Yes." }]
}

// A note in square brackets with a mark in it. It may be wrapped before the mark or after it.
data Aside { opening: Opening, mark: Mark, is_question: Bool, is_wrapped: Bool }
type Asides = List<Aside> where it.size <= 3

table Opening | text: Str {
  at_once     | "["
  numbered    | "3. ["
  timed       | "[0:05] ["
  nested      | "[[?] "
  line_before | "[on the tape\n"
}

fn Aside.text(self) -> Text {
  mark = if @is_question { @mark.asks() } else { @mark.answers() }
  "{@opening.text}{mark}she is{if @is_wrapped { "\n" } else { " " }}crying]"
}

test "a line that's a note goes on with the answer above it, whatever mark is in the note" (
  turns: List<(Mark, Mark, Asides)>,
) {
  answers = turns.map(turn => "In Vilne.{turn.2.map(it => "\n{it.text()}").join("")}")
  typed = List.filled_by(turns.size, at => {
    "{turns[at].0.asks()}Where?\n{turns[at].1.answers()}{answers[at]}\n"
  })

  found = read(typed.join(""))
  expect found.size == turns.size
  for at, pair in found {
    expect spoken(pair.question) == "Where?" and pair.answer.ends_with(answers[at])
    expect words.count(pair.answer) == 2 + turns[at].2.count(it => it.opening is :numbered)
  }
}

test "a line that's a note is never taken for a question or its answer" (aside: Aside) {
  expect problem_with("{aside.text()}\nA: Yes.").starts_with("Line 1 should begin")
  expect problem_with("Q: Where?\n{aside.text()}").starts_with("Line 2 should begin")
  expect problem_with("Q:\n{aside.text()}\nA: Yes.") != "none"
}

test "a line whose mark is in a wrapped note isn't taken for the question under a bare mark" {
  expect problem_with("Q:\n[A: she is\ncrying]\nA: Yes.").starts_with("Line 2 should begin")
}

test "round brackets around a turn may come before a wrapped note, but not inside one" {
  expect read("Q: Who?\n(A: So) [she\nsighs]")[0].answer == "So) [she\nsighs]"
  expect problem_with("Q: Who?\n[(A: So)\nshe sighs]").starts_with("Line 2 should begin")
}

// ## Nothing is lost

// These are put together in any order, so that brackets are often unpaired, crossed or wrapped.
table Scrap    | text: Str {
  word         | "so"
  year         | "1932"
  numbering    | "7"
  query        | "?"
  colon        | ":"
  line_break   | "\n"
  open_square  | "["
  close_square | "]"
  open_round   | "("
  close_round  | ")"
  note         | "[ 12 ]"
}

type Scraps = List<Scrap> where it.size <= 3
data Scrawl { before: Scraps, after: Scraps, said: Scraps }
type Scrawls = List<(Scrawl, Scrawl)> where 1 <= it.size <= 2

fn Scrawl.around(self, speaker: Str) -> Text {
  parts = [@before, @after, @said].map(scraps => scraps.map(it => it.text).join(" "))
  "{parts[0]} {speaker} {parts[1]} : so {parts[2]}\n"
}

// Each word, year and closed note among these tokens. A speaker in brackets may be just a mark.
fn worth_keeping(tokens: [Str]) -> List<Text> {
  var found = List<Text>(), opened = List<Int>()
  for at, token in tokens {
    if token is "so" | "1932" { found.push(token) }
    if token == "[" { opened.push(at) }
    if token == "]" and opened.pop() is some(start) {
      note = tokens[start + 1..at]
      if note.has(":") or not note.any(it => it is "Q" | "A") { found.push("[{note.join("")}]") }
    }
  }

  found
}

test "a paste that's accepted loses no word, no number but its numbering, and no note" (
  turns: Scrawls,
) {
  typed = turns.map(((asked, answered)) => asked.around("Q") + answered.around("A")).join("")
  found = read(typed) catch _ { return }
  saved = unicode.words(found.map(it => "{it.question} {it.answer}").join(" ")).join("")
  kept = worth_keeping(unicode.words(typed))
  for part in kept {
    expect saved.split_text(part).list().size > kept.count(it => it == part)
  }
}
