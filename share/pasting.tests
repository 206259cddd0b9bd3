import ./brackets { plainly_without_notes }
import ./words

fn problem_with(text: Str) -> Text {
  _ = read(text) catch problem { return problem.message }
  "none"
}

test "questions and answers are read in both languages, and an answer may have paragraphs" {
  text =
    "\nQ: Where?\r\nA: In Vilne.\r\n\r\nShe said: stay.\n\n\u{200f}פֿ: ווען?\nענטפֿער : אין 1938\n"
  expect read(text) == [
    Pair { question: "Where?", answer: "In Vilne.\n\nShe said: stay." },
    Pair { question: "ווען?", answer: "אין 1938" },
  ]
  expect read(" \n").is_empty()
}

test "numbered questions are read, and so is a פֿ that's one character" {
  expect read("Q1: Where?\nA1: Here.\n2. \u{fb4e}: ווען?\n2. ע: נעכטן").size == 2
}

test "nothing is dropped silently" {
  expect problem_with("My interview\nQ: Where?\nA: Here.") == "Line 1 should begin with Q: or פֿ:."
  expect problem_with("A: Here.") == "Line 1 has an answer with no question."
  expect problem_with("Q: Where?\nA: Here.\nA: There.") == "Line 3 has an answer with no question."
  expect problem_with("Q: Where?\nQ: When?\nA: Then.") == "Line 1 has a question with no answer."
  expect problem_with("Q: Where?\nA: Here.\nQ: When?") == "Line 3 has a question with no answer."
  expect problem_with("Q: Where?\nA:").starts_with("Line 2 needs an answer")
  expect problem_with("Q: {"x".repeat(1_001)}\nA: Yes.").starts_with("Line 1 needs a question")
}

test "a question has up to 1,000 characters and an answer 20,000, with its mark's notes" {
  too_long = "Line 2 needs an answer of up to 20,000 characters, or [silence]."
  (opening, room) = each(("Q: {"x".repeat(1_000)}\nA: ", 20_000), ("Q: Who?\nA [sighs]: ", 19_992))
  expect read(opening + "x".repeat(room))[0].answer.size == 20_000
  expect problem_with(opening + "x".repeat(room + 1)) == too_long
}

// README.md lists these among its limits.
test "two sound pastes are refused" {
  expect problem_with("Q: You moved to L.A.: why?\nA: Work.")
    == "Line 1 seems to have an answer in its question."
  expect problem_with("Q [0:05]:\nWhere?\nA: Here.")
    == "Line 2 should begin with A: or ע:, or be joined to its question's line."
}

test "any text is read or refused" (text: Text) { _ = problem_with(text) }

test "a note in a mark doesn't put the answer in the question" {
  expect read("Q: Where?\nA [sighs]: In Vilne.\nQ [laughs]: When?\nA: In 1938.") == [
    Pair { question: "Where?", answer: "[sighs] In Vilne." },
    Pair { question: "[laughs] When?", answer: "In 1938." },
  ]
  expect read("[0:05] פֿ: ווען?\nע (לאַכט): נעכטן")
    == [Pair { question: "[0:05] ווען?", answer: "[לאַכט] נעכטן" }]
}

test "a question may stand under its mark, and have a colon in it" {
  expect read("Q:\n\nWhere?\n\nA:\nIn Vilne.") == [Pair { question: "Where?", answer: "In Vilne." }]
  question = each(
    "I'd like an honest answer: why?",
    "One more question: why?",
    "נאָך אַ פֿראַגע: פֿאַר וואָס?",
    "Tell me: was it 5:30?",
    "Was it a 10:30 train?",
    "Was it plan A?",
  )
  expect read("Q: {question}\nA: Yes.")[0].question == question
}

test "an answer whose mark isn't understood is refused, and not added to the question" {
  answer = each("Cy: In Vilne.", "A. In Vilne.", "A, sighing: In Vilne.", "In Vilne.")
  expect problem_with("Q: Where?\n{answer}\nA: In 1938.")
    == "Line 2 should begin with A: or ע:, or be joined to its question's line."
}

test "an answer on its question's own line is refused" {
  gap = each(" A: ", "A: ", "\tA1: ", " A [sighs]: ", " ענטפֿער: ", "\u{b}", "\u{2028}", "\r")
  expect problem_with("Q: Where?{gap}In Vilne. Q: When?\nA: In 1938.")
    == "Line 1 seems to have an answer in its question."
}

// Ways of showing who is speaking that `read` isn't meant to understand.
table Unknown | asks: Str | answers: Str {
  named       | "Ann: "   | "Cy: "
  dotted      | "Q. "     | "A. "
  unmarked    | ""        | ""
}

// How a turn begins. A mark stands beside what was said, or on a line above it.
type Lead = beside(Mark) | above(Word) | unknown(Unknown)

fn Lead.asks_and_answers(self) -> (Text, Text) {
  match self {
    :beside(mark) => (mark.asks(), mark.answers())
    :above(word) => ("{word.asks}:\n", "{word.answers}:\n\n")
    :unknown(way) => (way.asks, way.answers)
  }
}

type Leads = List<(Lead, Lead)> where 1 <= it.size <= 4

test "however the speakers are marked, no answer ends up in a question" (leads: Leads) {
  typed = leads.map(((asked, answered)) => {
    "{asked.asks_and_answers().0}Where?\n{answered.asks_and_answers().1}In Vilne.\n"
  })

  is_understood = not leads.any(it => it.0 is :unknown(_) or it.1 is :unknown(_))
  found = read(typed.join("")) catch _ {
    expect not is_understood
    return
  }

  expect found.all(it => not it.question.contains("Vilne"))
  if is_understood {
    expect found.size == leads.size
    expect found.all(it => it.question.ends_with("Where?") and it.answer.ends_with("In Vilne."))
  }
}

test "an answer inside a question is refused, whichever form its mark takes" {
  line = each(
    "Where? A (sighs): In Vilne.",
    "Where? Answer 3: In Vilne.",
    "Where? [A]: In Vilne.",
    "Where? answer: In Vilne.",
    "Tell me!A: In Vilne.",
    "You lived—A: In Vilne.",
    "You hid [A: In Vilne] until when?",
    "Where? Cy: In Vilne. Q: When?",
  )
  expect problem_with("Q: {line}\nA: In 1938.") == "Line 1 seems to have an answer in its question."
}

// ## Marks that are built from their parts

// A test that needs a mark which `read` understands takes one of these. To have them all try a new
// form of mark, add it to Word, Trimming or Remark.
data Mark { before: Notes, word: Word, trimming: Trimming, after: Notes }

table Word        | asks: Str  | answers: Str {
  letter          | "Q"        | "A"
  small_letter    | "q"        | "a"
  spelled         | "Question" | "Answer"
  small_spelled   | "question" | "answer"
  yiddish_letter  | "פֿ"        | "ע"
  yiddish_spelled | "פֿראַגע"    | "ענטפֿער"
}

// W stands for the word.
table Trimming     | pattern: Str {
  bare             | "W"
  number           | "W 3"
  number_first     | "3. W"
  bracketed        | "[W]"
  bracketed_number | "[W 3]"
  direction        | "\u{200f}W\u{200e} "
}

// What a note may have in it. A colon may follow anything, so that it looks like the end of a mark.
table Remark | text: Str {
  word       | "sighs"
  yiddish    | "לאַכט"
  query      | "?"
  number     | "7"
  year       | "1932"
  time       | "00:01:25"
  minutes    | "0:09"
  short_time | "0:9"
  decimal    | "12.05"
  colon      | "tape:"
  nested     | "[unclear]"
  aside      | "(?)"
}

data Note { remarks: List<Remark>, is_round: Bool } where 1 <= remarks.size <= 3
type Notes = List<Note> where it.size <= 2

fn Note.text(self) -> Text { @remarks.map(it => it.text).join(" ") }

fn Note.typed(self) -> Text {
  if @is_round { "({@text()})" } else { "[{@text()}]" }
}

fn Mark.asks(self) -> Text { @around(@word.asks) }
fn Mark.answers(self) -> Text { @around(@word.answers) }

fn Mark.around(self, word: Str) -> Text {
  speaker = @trimming.pattern.replace("W", word)
  "{(@before.map(it => it.typed()) + [speaker] + @after.map(it => it.typed())).join(" ")}: "
}

// What should be saved of it.
fn Mark.kept(self) -> Text { (@before + @after).map(it => "[{it.text()}] ").join("") }

test "a mark that's understood at the start of a line is noticed inside a question" {
  note = Note { remarks: [each(Remark.word, :minutes, :time)], is_round: each(false, true) }
  plain = Mark { before: [], word: each(Word.all), trimming: each(Trimming.all), after: [] }
  mark = each(plain, Mark { ..plain, before: [note] }, Mark { ..plain, after: [note] })
  expect read("Q: Where?\n{mark.answers()}In Vilne.")[0].answer.ends_with("In Vilne.")

  question = each("Where?", "Where? ", "Tell me!", "You lived—", "And…\t", "\"Home?\"", "וווּ? ")
  expect problem_with("Q: {question}{mark.answers()}In Vilne.\nA: In 1938.")
    == "Line 1 seems to have an answer in its question."

  // The next question's mark gives away an answer that has no mark of its own.
  expect problem_with("Q: Where? In Vilne. {mark.asks()}When?\nA: In 1938.")
    == "Line 1 seems to have an answer in its question."
}

test "a time after a mark is kept as a note, and isn't counted as a word" {
  expect read("Q [0:05]: Where?\nA (00:01:09): Here.")
    == [Pair { question: "[0:05] Where?", answer: "[00:01:09] Here." }]
}

table Story | text: Str {
  place     | "In Vilne."
  year      | "1938, I think."
  hour      | "At 10:30: no later."
  listed    | "Plan A: stay. Plan B: leave."
  quoted    | "She said: stay."
  yiddish   | "אין ווילנע [לאַכט] אַוודאי"
}

// What was spoken, without the notes.
fn spoken(text: Str) -> Text { unicode.words(plainly_without_notes(text)).join(" ") }

test "no part of a mark is left in what was said, and nothing that was said is lost" (
  turns: List<(Mark, Mark, Story)>,
) {
  typed = turns.map(((asked, answered, story)) => {
    "{asked.asks()}Where?\n{answered.answers()}{story.text}\n"
  })

  expect read(typed.join("")).map(it => (spoken(it.question), spoken(it.answer)))
    == turns.map(turn => (Text("Where?"), spoken(turn.2.text)))
}

test "a question and its answer aren't counted as part of the answer before them" {
  rest = each(
    " Q: When? A: In 1938.",
    "\u{2028}Q: When?\u{2028}A: In 1938.",
    "\n0:05 Q [laughs]: When?\n0:09 A [sighs]: In 1938.",
  )
  expect problem_with("Q: Where?\nA: In Vilne.{rest}")
    == "Line 2 seems to have another question in its answer."
}

table Break      | text: Str {
  line           | "\n"
  paragraph      | "\r\n\r\n"
  space          | " "
  tab            | "\t"
  word_processor | "\u{b}"
  separator      | "\u{2028}"
}

data Exchanged { asked: Mark, after_question: Break, answered: Mark, after_answer: Break }
type Exchanges = List<Exchanged> where it.size <= 3

test "however its lines are broken, a transcript is read exactly or refused" (turns: Exchanges) {
  typed = turns.map(it => {
    "{it.asked.asks()}Where?{it.after_question.text}{it.answered.answers()}Here.{it.after_answer.text}"
  })

  found = read(typed.join("")) catch _ {
    expect turns.any(
      it => not (it.after_question.text.has('\n') and it.after_answer.text.has('\n'))
    )
    return
  }

  expect found.map(it => (spoken(it.question), spoken(it.answer)))
    == turns.map(_ => (Text("Where?"), Text("Here.")))
}

test "an answer with only an invisible mark in it is blank" {
  expect problem_with("פֿ: ווען?\nע: \u{200f}").starts_with("Line 2 needs an answer")
}

type Line = asks | answers | bare_question_mark | bare_answer_mark | unmarked | blank
type Lines = List<Line> where it.size <= 6

table typed_as(line: Line) -> Str {
  :asks               => "פֿ: ווען?"
  :answers            => "ע: נעכטן"
  :bare_question_mark => "פֿ: "
  :bare_answer_mark   => "ע:"
  :unmarked           => "און דערנאָך"
  :blank              => ""
}

test "what can't be seen doesn't decide whether a paste is accepted" (lines: Lines) {
  unseen = each("\u{200f}", "\u{feff}", "\u{202b} \u{202c}")
  expect problem_with(lines.map(it => "{unseen}{typed_as(it)}{unseen}").join("\n"))
    == problem_with(lines.map(it => "{typed_as(it)}").join("\n"))
}

// ## Numbers in a mark

const not_numbering =
  "has a number in its mark that isn't from 1 to 300. If it was spoken, start a new line after it."

test "a year that stands before a mark gets the paste refused, and numbering is dropped" {
  born = "Q: When were you born?\nA: In the winter of\n"
  expect problem_with("{born}{each(1932, 301)}. Q: Where?\nA: In Vilne.")
    == "Line 3 {not_numbering}"
  expect read("{born}1932.\nQ: Where?\nA: In Vilne.").map(it => words.count(it.answer)) == [5, 2]
  expect read("Q1: When?\nA1: Then.\n300. Q: Where?\nA: In Vilne.") == [
    Pair { question: "When?", answer: "Then." },
    Pair { question: "Where?", answer: "In Vilne." },
  ]
}

// Only the first three write a whole number.
type Numeral = digits | padded | arabic_digits | thousands | decimal | range | and_a_half

fn Numeral.is_whole(self) -> Bool { self is :digits | :padded | :arabic_digits }

fn Numeral.of(self, number: Int) -> Text {
  match self {
    :digits => "{number}"
    :padded => number.zero_pad(4)
    :arabic_digits => "{number}".bytes.map(it => "{Char(0x660 + Int(it - '0'))}").join("")
    :thousands => "{number},200"
    :decimal => "{number}.05"
    :range => "{number}–12"
    :and_a_half => "{number}½"
  }
}

// Each is a mark, with W for its word and N for its number.
table Numbered   | pattern: Str {
  before         | "N. W:"
  in_parenthesis | "N) W:"
  after          | "W N:"
  attached       | "WN:"
  second         | "7. W #N:"
  beside_note    | "N W [sighs]:"
  bracketed      | "[W N]:"
}

test "a number in a mark is dropped if it's from 1 to 300, and any other gets the paste refused" (
  drawn: Size,
  numeral: Numeral,
  numbered: Numbered,
  word: Word,
) {
  number = each(drawn, 0, 1, 300, 301)
  pattern = numbered.pattern.replace("N", numeral.of(number))
  (asks, answers) = (word.asks, word.answers)
  (text, line_number) = each(
    ("Q: When?\nA: In\n{pattern.replace("W", asks)} Where?\nA: Here.", 3),
    ("Q: When?\nA: In\nQ: Where?\n{pattern.replace("W", answers)} Here.", 4),
  )

  if numeral.is_whole() and 1 <= number <= 300 {
    expect read(text).map(it => "{spoken(it.question)} {spoken(it.answer)}")
      == ["When? In", "Where? Here."]
  } else {
    expect problem_with(text) == "Line {line_number} {not_numbering}"
  }
}

// ## Notes in a mark

test "a mark's notes are kept at the start of the answer, and aren't counted" {
  (line, saved) = each(
    ("[00:01:25] A (sighs): So.", "[00:01:25] [sighs] So."),
    ("A [?]: Me.", "[?] Me."),
    ("A [12.05]: So.", "[12.05] So."),
    ("A [0:9]: So.", "[0:9] So."),
    ("A [0:09]: So.", "[0:09] So."),
    ("A [speaks Polish [unclear]]: Yes.", "[speaks Polish [unclear]] Yes."),
  )
  expect read("Q: Who?\n{line}").map(it => Text(it.answer)) == [saved]
  expect words.count(saved) == 1
}

test "a mark with a time and a note begins a new pair" {
  expect read("Q: Where?\nA: Here.\n[0:05] Q [laughs]: When?\n[0:09] A [sighs]: In 1938.")[1]
    == Pair { question: "[0:05] [laughs] When?", answer: "[0:09] [sighs] In 1938." }
}

test "a number in round brackets is a note, and a note alone is an answer" {
  found = read("(1) Q: Where?\nA: In Vilne.\n2) Q: Why?\nA [sighs]:")
  expect found == [
    Pair { question: "[1] Where?", answer: "In Vilne." },
    Pair { question: "Why?", answer: "[sighs]" },
  ]
  expect found.map(it => words.count(it.answer)) == [2, 0]
}

test "a mark's round brackets may hold square ones, but can't reach across one" {
  (line, saved, length) = each(
    ("A (speaks [Polish]): So (yes).", "[speaks [Polish]] So (yes).", 2),
    ("A [sighs (long]: So.", "[sighs (long] So.", 1),
  )
  expect read("Q: Who?\n{line}").map(it => Text(it.answer)) == [saved]
  expect words.count(saved) == length

  expect problem_with("Q: Who?\n{each("A (sighs [long): So.", "A (sighs [long) pause]: So.")}")
    == "Line 2 should begin with A: or ע:, or be joined to its question's line."
}

test "round brackets, or a square one that's never closed, don't hide a mark" {
  (line, saved) = each(("(A: So.)", "So.)"), ("[A: So.", "So."), ("1) A: So (yes).", "So (yes)."))
  expect read("Q: Who?\n{line}").map(it => Text(it.answer)) == [saved]
}

test "every note in a mark is kept whole and in order, in square brackets, before what was said" (
  asked: Mark,
  answered: Mark,
  story: Story,
) {
  found = read("{asked.asks()}Where?\n{answered.answers()}{story.text}")
  expect found.map(it => (Text(it.question), Text(it.answer)))
    == [("{asked.kept()}Where?", "{answered.kept()}{story.text}")]
  expect words.count(found[0].answer) == words.count(story.text)
}

test "an answer's mark is noticed inside a question, whatever notes it has" (mark: Mark) {
  expect problem_with("Q: Where? {mark.answers()}In Vilne.\nA: In 1938.")
    == "Line 1 seems to have an answer in its question."
}

// ## Marks in a note

test "a note that begins like a mark starts no question or answer" {
  expect problem_with("Q: Where?\n[A: no answer, she is crying]").starts_with("Line 2 should begin")

  found = read("Q: Where?\nA: In Vilne.\n[A: she is crying]")
  expect found == [Pair { question: "Where?", answer: "In Vilne.\n[A: she is crying]" }]
  expect words.count(found[0].answer) == 2

  expect problem_with("Q: Where?\nA: In Vilne.\n[Q: inaudible]\nA: Yes.")
    == "Line 4 has an answer with no question."
  expect read("[Q]: Where?\n[A]: Yes.") == [Pair { question: "Where?", answer: "Yes." }]
}

// A note in square brackets with a mark in it. It may be wrapped before the mark or after it.
data Aside { opening: Opening, mark: Mark, is_question: Bool, is_wrapped: Bool }
type Asides = List<Aside> where it.size <= 3

table Opening | text: Str {
  at_once     | "["
  numbered    | "3. ["
  timed       | "[0:05] ["
  nested      | "[[?] "
  line_before | "[on the tape\n"
}

fn Aside.text(self) -> Text {
  mark = if @is_question { @mark.asks() } else { @mark.answers() }
  "{@opening.text}{mark}she is{if @is_wrapped { "\n" } else { " " }}crying]"
}

test "a line that's a note goes on with the answer above it, whatever mark is in the note" (
  turns: List<(Mark, Mark, Asides)>,
) {
  answers = turns.map(turn => "In Vilne.{turn.2.map(it => "\n{it.text()}").join("")}")
  typed = List.filled_by(turns.size, at => {
    "{turns[at].0.asks()}Where?\n{turns[at].1.answers()}{answers[at]}\n"
  })

  found = read(typed.join(""))
  expect found.size == turns.size
  for at, pair in found {
    expect spoken(pair.question) == "Where?" and pair.answer.ends_with(answers[at])
    expect words.count(pair.answer) == 2 + turns[at].2.count(it => it.opening is :numbered)
  }
}

test "a line that's a note is never taken for a question or its answer" (aside: Aside) {
  expect problem_with("{aside.text()}\nA: Yes.").starts_with("Line 1 should begin")
  expect problem_with("Q: Where?\n{aside.text()}").starts_with("Line 2 should begin")
  expect problem_with("Q:\n{aside.text()}\nA: Yes.") != "none"
}

test "round brackets around a turn may come before a wrapped note, but not inside one" {
  expect read("Q: Who?\n(A: So) [she\nsighs]")[0].answer == "So) [she\nsighs]"
  expect problem_with("Q: Who?\n[(A: So)\nshe sighs]").starts_with("Line 2 should begin")
}

test "stray brackets don't swallow the pairs after them" {
  expect read("Q: Where?\nA: In [Vilne.\nQ: When?\nA: In 1938 [laughs].").size == 2
  expect problem_with("Q: Where?\nA: In [Vilne.\nQ: When?\nA: In 1938].")
    == "Line 2 seems to have another question in its answer."
}

// ## Nothing is lost

// These are put together in any order, so that brackets are often unpaired, crossed or wrapped.
table Scrap    | text: Str {
  word         | "so"
  year         | "1932"
  numbering    | "7"
  query        | "?"
  colon        | ":"
  line_break   | "\n"
  open_square  | "["
  close_square | "]"
  open_round   | "("
  close_round  | ")"
  note         | "[ 12 ]"
}

type Scraps = List<Scrap> where it.size <= 3
data Scrawl { before: Scraps, after: Scraps, said: Scraps }
type Scrawls = List<(Scrawl, Scrawl)> where 1 <= it.size <= 2

fn Scrawl.around(self, speaker: Str) -> Text {
  parts = [@before, @after, @said].map(scraps => scraps.map(it => it.text).join(" "))
  "{parts[0]} {speaker} {parts[1]} : so {parts[2]}\n"
}

// Each word, year and closed note among these tokens. A speaker in brackets may be just a mark.
fn worth_keeping(tokens: [Str]) -> List<Text> {
  var found = List<Text>(), opened = List<Int>()
  for at, token in tokens {
    if token is "so" | "1932" { found.push(token) }
    if token == "[" { opened.push(at) }
    if token == "]" and opened.pop() is some(start) {
      note = tokens[start + 1..at]
      if note.has(":") or not note.any(it => it is "Q" | "A") { found.push("[{note.join("")}]") }
    }
  }

  found
}

test "a paste that's accepted loses no word, no number but its numbering, and no note" (
  turns: Scrawls,
) {
  typed = turns.map(((asked, answered)) => asked.around("Q") + answered.around("A")).join("")
  found = read(typed) catch _ { return }
  saved = unicode.words(found.map(it => "{it.question} {it.answer}").join(" ")).join("")
  kept = worth_keeping(unicode.words(typed))
  for part in kept {
    expect saved.split_text(part).list().size > kept.count(it => it == part)
  }
}
