// Counting the words in an answer, in Yiddish or English. The page counts as someone types, and the
// server counts for the figures, so both use this.
import unicode
import ./brackets { without_notes }

// A word stands between spaces or long dashes, and has a letter or a digit in it. Two or more
// hyphens are a long dash. A transcriber's note in square brackets wasn't spoken, so it isn't
// counted.
pub fn count(text: Str) -> Size {
  pieces = unicode.words(without_dashes(without_notes(text)))
  pieces.count(has_letter_or_digit)
}

// The Yiddish hyphen and the typesetter's two are taken for the keyboard's.
fn without_dashes(text: Str) -> Text {
  plain = text.replace("־", "-").replace("\u{2010}", "-").replace("\u{2011}", "-")
  plain.replace("--", " ").replace("—", " ")
}

fn has_letter_or_digit(piece: Str) -> Bool {
  for c in piece.chars {
    if unicode.is_letter(c) or unicode.is_digit(c) { return true }
  }

  false
}

// Whether most of the letters are Hebrew ones. A Yiddish sentence may well begin with an English
// name, so the first letter isn't enough to go by.
pub fn is_yiddish(text: Str) -> Bool {
  var lead = 0
  for c in without_notes(text).chars {
    if unicode.is_letter(c) {
      lead += if is_hebrew(c) { 1 } else { -1 }
    }
  }

  lead > 0
}

fn is_hebrew(c: Char) -> Bool { c is '\u{590}'..='\u{5ff}' | '\u{fb1d}'..='\u{fb4f}' }
