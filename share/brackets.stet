// Finding the brackets of a pasted transcript that belong together. One that's never closed is a
// slip, and is taken for ordinary text.

// A note with its square or round brackets, or else what stands between notes.
pub data Piece { text: Str, is_note: Bool }

pub fn Piece.inside(self) -> Str { if @is_note { @text[1..@text.size - 1] } else { @text } }

// The pieces make up the whole text. A note inside another stays part of that one.
pub fn pieces_of(text: Str) -> List<Piece> {
  var pieces = List<Piece>(), done = 0
  for (start, end) in outer_notes(text) {
    pieces.push(Piece { text: text[done..start], is_note: false })
    pieces.push(Piece { text: text[start..end], is_note: true })
    done = end
  }

  pieces.push(Piece { text: text[done..], is_note: false })
  pieces
}

// Square brackets pair up as they do when words are counted, so round ones can't reach across them.
fn outer_notes(text: Str) -> List<(Int, Int)> {
  var notes = List<(Int, Int)>(), squares = List<Int>(), rounds = List<Int>()
  for at, byte in text.bytes {
    opened = match byte {
      '[' => { squares.push(at); continue }
      '(' => { rounds.push(at); continue }
      ']' => squares.pop()
      ')' if rounds.last() is some(round) and round > (squares.last() else -1) => rounds.pop()
      else => continue
    }

    start = opened else continue
    while rounds.last() is some(round) and round > start { _ = rounds.pop() }
    while notes.last() is some(note) and note.0 > start { _ = notes.pop() }
    notes.push((start, at + 1))
  }

  notes
}
