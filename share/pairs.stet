// A question with its answer, as they're typed.

pub const max_questions = 300

// How the refusal of any more begins, from the server or in a paste's preview.
pub const question_limit = "An interview can have up to {max_questions} questions"

pub type QuestionText = Text
  where not it.is_blank() and it.char_count() <= 1_000,
    "Enter a question of up to 1,000 characters."

// A blank would count as a story that ended, when it may only not have been typed yet.
pub type AnswerText = Text
  where not it.is_blank() and it.char_count() <= 20_000,
    "Enter an answer of up to 20,000 characters. If there was none, type [silence]."

pub data Pair { question: QuestionText, answer: AnswerText }
