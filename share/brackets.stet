// Finding the brackets of a pasted transcript that belong together. One that's never closed is a
// slip, and is taken for ordinary text.

// A note with its square or round brackets, or else what stands between notes.
pub data Piece { text: Str, is_note: Bool }

pub fn Piece.inside(self) -> Str {
  if @is_note { @text[1..@text.size - 1] } else { @text }
}

// The pieces make up the whole text. A note inside another stays part of that one.
pub fn pieces_of(text: Str) -> List<Piece> {
  var pieces = List<Piece>(), done = 0
  for (start, end) in outer_notes(text) {
    pieces.push(Piece { text: text[done..start], is_note: false })
    pieces.push(Piece { text: text[start..end], is_note: true })
    done = end
  }

  pieces.push(Piece { text: text[done..], is_note: false })
  pieces
}

// Square brackets pair up as they do when words are counted, so round ones can't reach across them.
fn outer_notes(text: Str) -> List<(Int, Int)> {
  var notes = List<(Int, Int)>(), squares = List<Int>(), rounds = List<Int>()
  for at, byte in text.bytes {
    opened = match byte {
      '[' => {
        squares.push(at)
        continue
      }
      '(' => {
        rounds.push(at)
        continue
      }
      ']' => squares.pop()
      ')' if rounds.last() is some(round) and round > (squares.last() else -1) => rounds.pop()
      else => continue
    }

    start = opened else continue
    while rounds.last() is some(round) and round > start { _ = rounds.pop() }
    while notes.last() is some(note) and note.0 > start { _ = notes.pop() }
    notes.push((start, at + 1))
  }

  notes
}

// A note in square brackets may be wrapped over several lines. This gives the part of each line
// that comes before any such note, which is empty if the line begins inside one.
pub fn before_wrapped_notes(lines: [Str]) -> List<Str> {
  var opened = List<(Int, Int)>(), wrapped = List<(Int, Int)?>.filled(lines.size, none)
  for index, line in lines {
    for at, byte in line.bytes {
      if byte == '[' { opened.push((index, at)) }
      if byte == ']' and opened.pop() is some((first_line, start)) and first_line < index {
        wrapped[first_line] = (start, index)
      }
    }
  }

  var parts = List<Str>(), inside_until = -1
  for index, line in lines {
    (start, last_line) = wrapped[index] else (line.size, -1)
    parts.push(if index <= inside_until { "" } else { line[..start] })
    inside_until = max(inside_until, last_line)
  }

  parts
}
