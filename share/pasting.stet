// Reading a transcript that was typed somewhere else. Each question starts a line with "Q:" and
// each answer with "A:", or in Yiddish with "פֿ:" and "ע:". An answer runs on until the next mark.
// A question doesn't, since an answer whose mark wasn't understood would then become part of it,
// and the labeler would read it.
import unicode
import ./brackets { before_wrapped_notes, Piece, pieces_of, without_notes }
import ./marks { is_bracketed_speaker, is_in_time, letters_of, mark_of, Speaker, speaker_for }
import ./pairs { AnswerText, is_blank, max_questions, Pair, QuestionText }

// What's wrong, for the person who pasted it.
pub data Problem { message: Text }

// What one speaker said before the other took over.
data Turn { speaker: Speaker, line_number: Int, text: Text }

const stray_number = "has a number in its mark that isn't from 1 to {max_questions}. "
  + "If it was spoken, start a new line after it"

pub fn read(text: Str) -> List<Pair> {
  // Each question is the text of a single line that was marked as a question, and no more.
  claim if succeeds {
    every pair in result {
      any at in 0..text.lines().size {
        asked_on(text.lines(), at) is some(asked) and pair.question == unicode.trim(asked)
      }
    }
  }

  turns = read_turns(text.lines())
  var found = List<Pair>()
  for at in 0..turns.size by 2 { found.push(pair_of(turns[at], turns.get(at + 1))) }
  found
}

// A question follows its mark on the same line, or else on the next one that isn't blank.
spec fn asked_on(lines: [Str], at: Int) -> Str? {
  require 0 <= at < lines.size

  if mark_of(lines[at]) is some(marked) {
    return if marked.speaker is :interviewer { marked.said } else { none }
  }

  if any start in 0..at { awaits_question(lines, start, at) } { lines[at] } else { none }
}

// The line at `start` has only a question's mark, and those from there to `end` are blank.
spec fn awaits_question(lines: [Str], start: Int, end: Int) -> Bool {
  0 <= start < end <= lines.size
    and mark_of(lines[start]) is some(marked)
    and marked.speaker is :interviewer
    and is_blank(marked.said)
    and every at in start + 1..end { is_blank(lines[at]) }
}

fn read_turns(lines: [Str]) -> List<Turn> {
  claim if succeeds {
    every turn in result {
      if turn.speaker is :interviewer {
        any at in 0..lines.size { asked_on(lines, at) == turn.text }
      }
    }
  }

  openings = before_wrapped_notes(lines)
  var turns = List<Turn>()
  for index, line in lines {
    // Each question so far came from one line. Only an answer's text is ever added to.
    invariant every turn in turns {
      if turn.speaker is :interviewer {
        any at in 0..index { asked_on(lines, at) == turn.text }
      }
    }

    invariant if turns.last() is some(last)
        and last.speaker is :interviewer
        and is_blank(last.text) {
      awaits_question(lines, last.line_number - 1, index)
    }

    // A mark that's inside a wrapped note isn't one, though its line alone doesn't show that.
    mark = mark_of(line)
    if mark is some(marked) and marked.colon_at < openings[index].size {
      if marked.has_stray_number { fail problem_at(index + 1, stray_number) }
      turns.push(Turn { speaker: marked.speaker, line_number: index + 1, text: marked.said })
    } else if turns.last()?.speaker == :narrator {
      turns[turns.size - 1].text.add("\n{line}")
    } else if is_blank(line) {
      continue
    } else if turns.is_empty() {
      fail problem_at(index + 1, "should begin with Q: or פֿ:")
    } else if is_blank(turns[turns.size - 1].text) and mark is none {
      turns[turns.size - 1].text = line
    } else {
      fail problem_at(index + 1, "should begin with A: or ע:, or be joined to its question's line")
    }
  }

  turns
}

fn trimmed(text: Str) -> Str {
  if is_blank(text) { "" } else { unicode.trim(text) }
}

// Lines are often run together when they're copied, as in "Where? A: In Vilne." This returns whose
// marks stand anywhere in a text. A mark may be inside a note, or have a note inside it.
fn marks_in(text: Str) -> List<Speaker> {
  if not text.has(':') { return [] }
  bared = pieces_of(text)
    .map(it => if is_bracketed_speaker(it) { " {it.inside()} " } else { "{it.text}" })
  spoken = without_notes(bared.join(""), :any_two)
  marks_at_colons(text) + marks_at_colons(spoken)
}

fn marks_at_colons(text: Str) -> List<Speaker> {
  var found = List<Speaker>(), start = 0
  for at, byte in text.bytes {
    if byte != ':' or is_in_time(text, at) { continue }
    if mark_at_end(text[start..at]) is some(speaker) { found.push(speaker) }
    start = at + 1
  }

  found
}

fn mark_at_end(text: Str) -> Speaker? {
  (up_to_letter, _) = unicode.split_suffix_where(text, c => not unicode.is_letter(c))
  (before, word) = unicode.split_suffix_where(up_to_letter, is_in_word)

  // A plain word is let through in mid-sentence, as in "I'd like an honest answer: why?"
  (_, previous) = unicode.split_suffix_where(unicode.trim(before), c => is_in_word(c) or c == ',')
  if letters_of(word) is "answer" | "question" | "פראגע" and not previous.is_empty() { return none }
  speaker_for(word)
}

fn is_in_word(c: Char) -> Bool { unicode.is_letter(c) or unicode.mark_category(c) is not none }

// The labeler reads a question's notes too, so a mark in one of those counts.
fn has_mark_in(question: Str) -> Bool {
  notes = pieces_of(question).filter(it => it.is_note)
  not marks_in(question).is_empty() or notes.any(it => not marks_in(it.inside()).is_empty())
}

// A mark that's in square brackets, colon and all, is part of that note. But a wrapped note with
// both marks is likelier to be two stray brackets, which would swallow the pairs between them.
fn has_pair_in(answer: Str) -> Bool {
  counted = pieces_of(answer).filter(piece => {
    hides_marks = piece.is_note and piece.text.starts_with("[") and piece.text.has(':')
    not hides_marks or (piece.text.has('\n') and has_both_marks(piece.text))
  })

  has_both_marks(counted.map(it => it.text).join(""))
}

// It takes both, since a narrator may well say something that looks like one.
fn has_both_marks(text: Str) -> Bool {
  marks = marks_in(text)
  marks.has(:interviewer) and marks.has(:narrator)
}

// Word processors have line breaks of their own, which `lines` doesn't split at.
fn has_line_break(text: Str) -> Bool {
  ["\r", "\u{b}", "\u{c}", "\u{85}", "\u{2028}", "\u{2029}"].any(it => text.contains(it))
}

fn pair_of(asked: Turn, next: Turn?) -> Pair {
  if asked.speaker is :narrator {
    fail problem_at(asked.line_number, "has an answer with no question")
  }

  if next is not some(answered) or answered.speaker is :interviewer {
    fail problem_at(asked.line_number, "has a question with no answer")
  }

  question = QuestionText.of(trimmed(asked.text))
    else fail problem_at(asked.line_number, "needs a question of up to 1,000 characters")
  if has_mark_in(question) or has_line_break(question) {
    fail problem_at(asked.line_number, "seems to have an answer in its question")
  }

  answer = AnswerText.of(trimmed(answered.text)) else fail problem_at(
    answered.line_number,
    "needs an answer of up to 20,000 characters, or [silence]",
  )

  if has_pair_in(answer) {
    fail problem_at(answered.line_number, "seems to have another question in its answer")
  }

  Pair { question, answer }
}

fn problem_at(line_number: Int, reason: Str) -> Problem {
  Problem { message: "Line {line_number} {reason}." }
}
