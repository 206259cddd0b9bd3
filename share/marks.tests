// These go through `read`, since what matters is what's saved of a marked line.
import ./pairs { Pair }
import ./pasting { problem_with, read, spoken }
import ./words

// ## Marks that are built from their parts

// A test that needs a mark which `read` understands takes one of these. To have them all try a new
// form of mark, add it to Word, Trimming or Remark.
pub data Mark { before: Notes, word: Word, trimming: Trimming, after: Notes }

pub table Word    | asks: Str  | answers: Str {
  letter          | "Q"        | "A"
  small_letter    | "q"        | "a"
  spelled         | "Question" | "Answer"
  small_spelled   | "question" | "answer"
  yiddish_letter  | "פֿ"        | "ע"
  yiddish_spelled | "פֿראַגע"    | "ענטפֿער"
}

// W stands for the word.
pub table Trimming | pattern: Str {
  bare             | "W"
  number           | "W 3"
  number_first     | "3. W"
  bracketed        | "[W]"
  bracketed_number | "[W 3]"
  direction        | "\u{200f}W\u{200e} "
}

// What a note may have in it. A colon may follow anything, so that it looks like the end of a mark.
pub table Remark | text: Str {
  word           | "sighs"
  yiddish        | "לאַכט"
  query          | "?"
  number         | "7"
  year           | "1932"
  time           | "00:01:25"
  minutes        | "0:09"
  short_time     | "0:9"
  decimal        | "12.05"
  colon          | "tape:"
  nested         | "[unclear]"
  aside          | "(?)"
}

pub data Note { remarks: List<Remark>, is_round: Bool } where 1 <= remarks.size <= 3
pub type Notes = List<Note> where it.size <= 2

fn Note.text(self) -> Text { @remarks.map(it => it.text).join(" ") }

fn Note.typed(self) -> Text {
  if @is_round { "({@text()})" } else { "[{@text()}]" }
}

pub fn Mark.asks(self) -> Text { @around(@word.asks) }
pub fn Mark.answers(self) -> Text { @around(@word.answers) }

fn Mark.around(self, word: Str) -> Text {
  speaker = @trimming.pattern.replace("W", word)
  "{(@before.map(it => it.typed()) + [speaker] + @after.map(it => it.typed())).join(" ")}: "
}

// What should be saved of it.
fn Mark.kept(self) -> Text { (@before + @after).map(it => "[{it.text()}] ").join("") }

table Story | text: Str {
  place     | "In Vilne."
  year      | "1938, I think."
  hour      | "At 10:30: no later."
  listed    | "Plan A: stay. Plan B: leave."
  quoted    | "She said: stay."
  yiddish   | "אין ווילנע [לאַכט] אַוודאי"
}

test "no part of a mark is left in what was said, and nothing that was said is lost" (
  turns: List<(Mark, Mark, Story)>,
) {
  typed = turns.map(((asked, answered, story)) => {
    "{asked.asks()}Where?\n{answered.answers()}{story.text}\n"
  })

  expect read(typed.join("")).map(it => (spoken(it.question), spoken(it.answer)))
    == turns.map(turn => (Text("Where?"), spoken(turn.2.text)))
}

// ## Numbers in a mark

test "numbered questions are read, and so is a פֿ that's one character" {
  expect read("Q1: Where?\nA1: Here.\n2. \u{fb4e}: ווען?\n2. ע: נעכטן").size == 2
}

const not_numbering =
  "has a number in its mark that isn't from 1 to 300. If it was spoken, start a new line after it."

test "a year that stands before a mark gets the paste refused, and numbering is dropped" {
  born = "Q: When were you born?\nA: In the winter of\n"
  expect problem_with("{born}{each(1932, 301)}. Q: Where?\nA: In Vilne.")
    == "Line 3 {not_numbering}"
  expect read("{born}1932.\nQ: Where?\nA: In Vilne.").map(it => words.count(it.answer)) == [5, 2]
  expect read("Q1: When?\nA1: Then.\n300. Q: Where?\nA: In Vilne.") == [
    Pair { question: "When?", answer: "Then." },
    Pair { question: "Where?", answer: "In Vilne." },
  ]
}

// Only the first three write a whole number.
type Numeral = digits | padded | arabic_digits | thousands | decimal | range | and_a_half

fn Numeral.is_whole(self) -> Bool { self is :digits | :padded | :arabic_digits }

fn Numeral.of(self, number: Int) -> Text {
  match self {
    :digits => "{number}"
    :padded => number.zero_pad(4)
    :arabic_digits => "{number}".bytes.map(it => "{Char(0x660 + Int(it - '0'))}").join("")
    :thousands => "{number},200"
    :decimal => "{number}.05"
    :range => "{number}–12"
    :and_a_half => "{number}½"
  }
}

// Each is a mark, with W for its word and N for its number.
table Numbered   | pattern: Str {
  before         | "N. W:"
  in_parenthesis | "N) W:"
  after          | "W N:"
  attached       | "WN:"
  second         | "7. W #N:"
  beside_note    | "N W [sighs]:"
  bracketed      | "[W N]:"
}

test "a number in a mark is dropped if it's from 1 to 300, and any other gets the paste refused" (
  drawn: Size,
  numeral: Numeral,
  numbered: Numbered,
  word: Word,
) {
  number = each(drawn, 0, 1, 300, 301)
  pattern = numbered.pattern.replace("N", numeral.of(number))
  (asks, answers) = (word.asks, word.answers)
  (text, line_number) = each(
    ("Q: When?\nA: In\n{pattern.replace("W", asks)} Where?\nA: Here.", 3),
    ("Q: When?\nA: In\nQ: Where?\n{pattern.replace("W", answers)} Here.", 4),
  )

  if numeral.is_whole() and 1 <= number <= 300 {
    expect read(text).map(it => "{spoken(it.question)} {spoken(it.answer)}")
      == ["When? In", "Where? Here."]
  } else {
    expect problem_with(text) == "Line {line_number} {not_numbering}"
  }
}

// ## Notes in a mark

test "a note in a mark doesn't put the answer in the question" {
  expect read("Q: Where?\nA [sighs]: In Vilne.\nQ [laughs]: When?\nA: In 1938.") == [
    Pair { question: "Where?", answer: "[sighs] In Vilne." },
    Pair { question: "[laughs] When?", answer: "In 1938." },
  ]
  expect read("[0:05] פֿ: ווען?\nע (לאַכט): נעכטן")
    == [Pair { question: "[0:05] ווען?", answer: "[לאַכט] נעכטן" }]
}

test "a time after a mark is kept as a note, and isn't counted as a word" {
  expect read("Q [0:05]: Where?\nA (00:01:09): Here.")
    == [Pair { question: "[0:05] Where?", answer: "[00:01:09] Here." }]
}

test "a mark's notes are kept at the start of the answer, and aren't counted" {
  (line, saved) = each(
    ("[00:01:25] A (sighs): So.", "[00:01:25] [sighs] So."),
    ("A [?]: Me.", "[?] Me."),
    ("A [12.05]: So.", "[12.05] So."),
    ("A [0:9]: So.", "[0:9] So."),
    ("A [0:09]: So.", "[0:09] So."),
    ("A [speaks Polish [unclear]]: Yes.", "[speaks Polish [unclear]] Yes."),
  )
  expect read("Q: Who?\n{line}").map(it => Text(it.answer)) == [saved]
  expect words.count(saved) == 1
}

test "a mark with a time and a note begins a new pair" {
  expect read("Q: Where?\nA: Here.\n[0:05] Q [laughs]: When?\n[0:09] A [sighs]: In 1938.")[1]
    == Pair { question: "[0:05] [laughs] When?", answer: "[0:09] [sighs] In 1938." }
}

test "of two speakers in brackets, the last is the mark and the other is a note" {
  expect read("Q: Who?\n[Q] [A]: Me.")[0].answer == "[Q] Me."
}

test "a number in round brackets is a note, and a note alone is an answer" {
  found = read("(1) Q: Where?\nA: In Vilne.\n2) Q: Why?\nA [sighs]:")
  expect found == [
    Pair { question: "[1] Where?", answer: "In Vilne." },
    Pair { question: "Why?", answer: "[sighs]" },
  ]
  expect found.map(it => words.count(it.answer)) == [2, 0]
}

test "a mark's round brackets may hold square ones, but can't reach across one" {
  (line, saved, length) = each(
    ("A (speaks [Polish]): So (yes).", "[speaks [Polish]] So (yes).", 2),
    ("A [sighs (long]: So.", "[sighs (long] So.", 1),
  )
  expect read("Q: Who?\n{line}").map(it => Text(it.answer)) == [saved]
  expect words.count(saved) == length

  expect problem_with("Q: Who?\n{each("A (sighs [long): So.", "A (sighs [long) pause]: So.")}")
    == "Line 2 should begin with A: or ע:, or be joined to its question's line."
}

test "round brackets, or a square one that's never closed, don't hide a mark" {
  (line, saved) = each(("(A: So.)", "So.)"), ("[A: So.", "So."), ("1) A: So (yes).", "So (yes)."))
  expect read("Q: Who?\n{line}").map(it => Text(it.answer)) == [saved]
}

test "every note in a mark is kept whole and in order, in square brackets, before what was said" (
  asked: Mark,
  answered: Mark,
  story: Story,
) {
  found = read("{asked.asks()}Where?\n{answered.answers()}{story.text}")
  expect found.map(it => (Text(it.question), Text(it.answer)))
    == [("{asked.kept()}Where?", "{answered.kept()}{story.text}")]
  expect words.count(found[0].answer) == words.count(story.text)
}
