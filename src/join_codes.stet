// The codes that students join a class with, such as K7QM-2X9D-HT4B.

// Letters that are easily taken for digits are left out, since a code is copied from a blackboard.
const alphabet = "ABCDEFGHJKMNPQRSTUVWXYZ23456789"
const length = 12

pub fn random() -> Text {
  var code = ""
  for _ in 0..length { code.push_char(Char(alphabet[Random.below(alphabet.size)])) }
  tidy(code)
}

// Returns a code as it's saved, however its case, spaces and hyphens were typed.
pub fn tidy(typed: Str) -> Text {
  var code = "", count = 0
  for c in typed.upper_ascii().chars {
    if c is not ('A'..='Z' | '0'..='9') { continue }
    if count > 0 and count % 4 == 0 { code.push('-') }
    code.push_char(c)
    count += 1
  }

  code
}

expect tidy(" k7qm 2x9d–HT4B\n") == "K7QM-2X9D-HT4B"
