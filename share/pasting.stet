// Reading a transcript that was typed somewhere else. Each question starts a line with "Q:" and
// each answer with "A:", or in Yiddish with "פֿ:" and "ע:". Any other line continues the one before.
import unicode
import ./pairs { AnswerText, Pair, QuestionText }

// What's wrong, for the person who pasted it.
pub data Problem { message: Text }

type Speaker = interviewer | narrator

// What one speaker said before the other took over.
data Turn { speaker: Speaker, line_number: Int, text: Text }

pub fn read(text: Str) -> List<Pair> {
  turns = read_turns(text)
  var found = List<Pair>()
  for at in 0..turns.size by 2 { found.push(pair_of(turns[at], turns.get(at + 1))) }
  found
}

fn read_turns(text: Str) -> List<Turn> {
  var turns = List<Turn>()
  for index, line in text.lines() {
    (prefix, rest) = line.cut(':')
    if rest is some(said) and speaker_for(prefix) is some(speaker) {
      turns.push(Turn { speaker, line_number: index + 1, text: said })
    } else if not turns.is_empty() {
      turns[turns.size - 1].text.add("\n{line}")
    } else if not unicode.trim(line).is_empty() {
      fail problem_at(index + 1, "should begin with Q: or פֿ:")
    }
  }

  turns
}

// Points and invisible marks are passed over, since each keyboard types them in its own way.
fn speaker_for(prefix: Str) -> Speaker? {
  var letters = ""
  for c in unicode.nfd(prefix).chars {
    if unicode.is_letter(c) { letters.push_char(unicode.lower_char(c)) }
  }

  match letters {
    "q" | "question" | "פ" | "פראגע" => :interviewer
    "a" | "answer" | "ע" | "ענטפער" => :narrator
    else => none
  }
}

fn pair_of(asked: Turn, next: Turn?) -> Pair {
  if asked.speaker is :narrator {
    fail problem_at(asked.line_number, "has an answer with no question")
  }

  if next is not some(answered) or answered.speaker is :interviewer {
    fail problem_at(asked.line_number, "has a question with no answer")
  }

  question = QuestionText.of(unicode.trim(asked.text))
    else fail problem_at(asked.line_number, "needs a question of up to 1,000 characters")
  answer = AnswerText.of(unicode.trim(answered.text)) else fail problem_at(
    answered.line_number,
    "needs an answer of up to 20,000 characters, or [silence]",
  )
  Pair { question, answer }
}

fn problem_at(line_number: Int, reason: Str) -> Problem {
  Problem { message: "Line {line_number} {reason}." }
}
