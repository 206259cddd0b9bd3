// Refusing a text in which nothing can be seen. Its type lets that through, as blank_text.stet
// explains, so each call that saves one asks here.
import calls
import json { Json }
import ../share/blank_text { looks_blank }
import ../share/pairs { AnswerText, Pair, QuestionText }
import ./state { Title, UserName }

const title_message = message_of<Title>()
pub const name_message = message_of<UserName>()
const question_message = message_of<QuestionText>()
const answer_message = message_of<AnswerText>()

// What a form says of an empty field of this type. A `where` can't take its message from a
// constant, so the constants get theirs from the types, by having each refuse an empty text.
fn message_of<T: Json + Owned>() -> Text {
  _ = json.decode<T>(`""`) catch refusal { return "{refusal.reason}" }
  panic("each of these types refuses an empty text")
}

// A form that edits just one text has no `field` to name.
pub fn check_title(title: Str, field: Str? = none) { check(title, title_message, field) }
pub fn check_name(name: Str, field: Str? = none) { check(name, name_message, field) }

pub fn check_pairs(said: [Pair]) {
  for pair in said { check(pair.question, question_message, "question") }
  for pair in said { check(pair.answer, answer_message, "answer") }
}

fn check(text: Str, message: Str, field: Str?) {
  if looks_blank(text) { fail calls.invalid(message, field: field) }
}
