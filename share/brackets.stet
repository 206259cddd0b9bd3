// Finding a transcriber's notes, which stand in brackets. A bracket that's never closed is a slip,
// and mustn't hide the rest of a story, so it makes no note.

// Which brackets pair up.
pub type Pairing =
  | square   // Round ones are ordinary text.
  | matched  // Round ones pair up too, but can't reach across a square one.
  | any_two  // Either kind closes either, as in "(sighs]".

// A note with its brackets, or else what stands between notes.
pub data Piece { text: Str, is_note: Bool }

pub fn Piece.inside(self) -> Str {
  if @is_note { @text[1..@text.size - 1] } else { @text }
}

// The pieces make up the whole text. The notes are in square or round brackets.
pub fn pieces_of(text: Str) -> List<Piece> {
  var pieces = List<Piece>(), done = 0
  for note in outer_notes(text, :matched) {
    pieces.push(Piece { text: text[done..note.start], is_note: false })
    pieces.push(Piece { text: text[note.start..note.end], is_note: true })
    done = note.end
  }

  pieces.push(Piece { text: text[done..], is_note: false })
  pieces
}

// Each note becomes a space, and so does each bracket that would have opened one.
pub fn without_notes(text: Str, pairing: Pairing = :square) -> Text {
  var spoken = "", done = 0
  spoken.reserve(text.size)
  for note in outer_notes(text, pairing) {
    spoken.add(text[done..note.start])
    spoken.push(' ')
    done = note.end
  }

  spoken.add(text[done..])
  if pairing is not :square { spoken = spoken.replace("(", " ") }
  if spoken.has('[') { spoken.replace("[", " ") } else { spoken }
}

// A note in square brackets may be wrapped over several lines. This gives the part of each line
// that comes before any such note, which is empty if the line begins inside one.
pub fn before_wrapped_notes(lines: [Str]) -> List<Str> {
  text = lines.join("\n")
  wrapped = outer_notes(text, :square).filter(note => text[note.start..note.end].has('\n'))
  var parts = List<Str>(), line_start = 0, passed = 0
  for line in lines {
    if wrapped.get(passed) is some(note) and note.end <= line_start { passed += 1 }
    note_start = wrapped.get(passed)?.start else text.size
    parts.push(line[..(note_start - line_start).clamp(0, line.size)])
    line_start += line.size + 1
  }

  parts
}

data Span { start: Int, end: Int }

const openers = ascii_set("[(")

// A note inside another stays part of that one.
fn outer_notes(text: Str, pairing: Pairing) -> List<Span> {
  first = text.bytes.find_in(openers) else return []
  var notes = List<Span>(), squares = List<Int>(), rounds = List<Int>()
  for at in first..text.size {
    opened = match taken_for(text[at], pairing) {
      '[' => {
        squares.push(at)
        continue
      }
      '(' => {
        rounds.push(at)
        continue
      }
      ']' => squares.pop()
      ')' if rounds.last() is some(round) and round > (squares.last() else -1) => rounds.pop()
      else => continue
    }

    start = opened else continue
    while rounds.last() is some(round) and round > start { _ = rounds.pop() }
    while notes.last() is some(note) and note.start > start { _ = notes.pop() }
    notes.push(Span { start, end: at + 1 })
  }

  notes
}

table taken_for(byte: u8, pairing: Pairing) -> u8 {
  '(' or ')' | :square  => ' '
  '('        | :any_two => '['
  ')'        | :any_two => ']'
  _          | _        => byte
}
