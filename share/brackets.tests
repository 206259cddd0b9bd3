// A plain model of `without_notes`, which pairs up the square brackets by itself. The tests of
// pasting use it too, so that they don't share a mistake with the code that they check.
pub fn plainly_without_notes(text: Str) -> Text {
  var spoken = "", note_starts = List<Size>()
  for c in text.chars {
    if c == '[' {
      spoken.push(' ')
      note_starts.push(spoken.size)
    } else if c == ']' and note_starts.pop() is some(start) {
      spoken.truncate(start)
    } else {
      spoken.push_char(c)
    }
  }

  spoken
}

table Part     | text: Str {
  letter       | "ש"
  open_square  | "["
  close_square | "]"
  open_round   | "("
  close_round  | ")"
}

test "notes are taken out as a plain model does, however the brackets are mixed" (
  parts: List<Part>,
) {
  text = parts.map(it => it.text).join("")
  expect without_notes(text) == plainly_without_notes(text)

  squared = text.replace("(", "[").replace(")", "]")
  expect without_notes(text, :any_two).replace(")", "]") == plainly_without_notes(squared)
  expect pieces_of(text).map(it => it.text).join("") == text
}

test "round brackets make a note, unless they'd reach across a square one" {
  notes = pieces_of("(a [b]) [c (d] e) (f [g) h]").filter(it => it.is_note)
  expect notes.map(it => it.inside()) == ["a [b]", "c (d", "g) h"]
}

test "a line is cut where a wrapped note begins, and is empty if it begins inside one" {
  expect before_wrapped_notes(["a [b] [c [d", "e]", "", "f] g [h", "i]", "j (k", "l) [m", "n"])
    == ["a [b] ", "", "", "", "", "j (k", "l) [m", "n"]
}
