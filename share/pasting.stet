// Reading a transcript that was typed somewhere else, by walking through its turns. marks.stet
// reads the mark that begins each, and run_together.stet notices one that has run into the last.
// An answer runs on until the next mark. A question doesn't, since an answer whose mark wasn't
// understood would then become part of it, and the labeler would read it.
import unicode
import ./blank_text { looks_blank }
import ./brackets { before_wrapped_notes }
import ./marks { mark_of, Speaker }
import ./pairs { AnswerText, max_questions, Pair, QuestionText }
import ./run_together { answer_holds_another_pair, question_holds_another_turn }

// What's wrong, for the person who pasted it.
pub data Problem { message: Text }

// What one speaker said before the other took over.
data Turn { speaker: Speaker, line_number: Int, text: Text }

const stray_number = "has a number in its mark that isn't from 1 to {max_questions}. "
  + "If it was spoken, start a new line after it"

pub fn read(text: Str) -> List<Pair> {
  // Each question is the text of a single line that was marked as a question, and no more.
  claim if succeeds {
    every pair in result {
      any at in 0..text.lines().size {
        asked_on(text.lines(), at) is some(asked) and pair.question == unicode.trim(asked)
      }
    }
  }

  turns = read_turns(text.lines())
  var found = List<Pair>()
  for at in 0..turns.size by 2 { found.push(pair_of(turns[at], turns.get(at + 1))) }
  found
}

// A question follows its mark on the same line, or else on the next one that isn't blank.
spec fn asked_on(lines: [Str], at: Int) -> Str? {
  require 0 <= at < lines.size

  if mark_of(lines[at]) is some(marked) {
    return if marked.speaker is :interviewer { marked.said } else { none }
  }

  if any start in 0..at { awaits_question(lines, start, at) } { lines[at] } else { none }
}

// The line at `start` has only a question's mark, and those from there to `end` are blank.
spec fn awaits_question(lines: [Str], start: Int, end: Int) -> Bool {
  0 <= start < end <= lines.size
    and mark_of(lines[start]) is some(marked)
    and marked.speaker is :interviewer
    and looks_blank(marked.said)
    and every at in start + 1..end { looks_blank(lines[at]) }
}

fn read_turns(lines: [Str]) -> List<Turn> {
  claim if succeeds {
    every turn in result {
      if turn.speaker is :interviewer {
        any at in 0..lines.size { asked_on(lines, at) == turn.text }
      }
    }
  }

  openings = before_wrapped_notes(lines)
  var turns = List<Turn>()
  for index, line in lines {
    // Each question so far came from one line. Only an answer's text is ever added to.
    invariant every turn in turns {
      if turn.speaker is :interviewer {
        any at in 0..index { asked_on(lines, at) == turn.text }
      }
    }

    invariant if turns.last() is some(last)
        and last.speaker is :interviewer
        and looks_blank(last.text) {
      awaits_question(lines, last.line_number - 1, index)
    }

    // A mark that's inside a wrapped note isn't one, though its line alone doesn't show that.
    mark = mark_of(line)
    if mark is some(marked) and marked.colon_at < openings[index].size {
      if marked.has_stray_number { fail problem_at(index + 1, stray_number) }
      turns.push(Turn { speaker: marked.speaker, line_number: index + 1, text: marked.said })
    } else if turns.last()?.speaker == :narrator {
      turns[turns.size - 1].text.add("\n{line}")
    } else if looks_blank(line) {
      continue
    } else if turns.is_empty() {
      fail problem_at(index + 1, "should begin with Q: or פֿ:")
    } else if looks_blank(turns[turns.size - 1].text) and mark is none {
      turns[turns.size - 1].text = line
    } else {
      fail problem_at(index + 1, "should begin with A: or ע:, or be joined to its question's line")
    }
  }

  turns
}

fn pair_of(asked: Turn, next: Turn?) -> Pair {
  if asked.speaker is :narrator {
    fail problem_at(asked.line_number, "has an answer with no question")
  }

  if next is not some(answered) or answered.speaker is :interviewer {
    fail problem_at(asked.line_number, "has a question with no answer")
  }

  question = QuestionText.of(trimmed(asked.text))
    else fail problem_at(asked.line_number, "needs a question of up to 1,000 characters")
  if question_holds_another_turn(question) {
    fail problem_at(asked.line_number, "seems to have an answer in its question")
  }

  answer = AnswerText.of(trimmed(answered.text)) else fail problem_at(
    answered.line_number,
    "needs an answer of up to 20,000 characters, or [silence]",
  )

  if answer_holds_another_pair(answer) {
    fail problem_at(answered.line_number, "seems to have another question in its answer")
  }

  Pair { question, answer }
}

fn trimmed(text: Str) -> Str {
  if looks_blank(text) { "" } else { unicode.trim(text) }
}

fn problem_at(line_number: Int, reason: Str) -> Problem {
  Problem { message: "Line {line_number} {reason}." }
}
