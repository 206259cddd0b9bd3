// Reading the mark at the start of one pasted line, which says who is speaking: "Q:" or "A:", or in
// Yiddish "פֿ:" or "ע:". It may be spelled out, numbered, or have a transcriber's notes in it.
import unicode
import ./brackets { Piece, pieces_of }
import ./pairs { max_questions }

pub type Speaker = interviewer | narrator

// A line that begins with a speaker's mark, and what follows the mark.
pub data Marked {
  speaker: Speaker,
  said: Text,
  has_stray_number: Bool,
  colon_at: Int,  // the first colon that ends a mark, on any reading of the line
}

// The first reading that has a mark is the one that counts.
pub fn mark_of(line: Str) -> Marked? {
  if not line.has(':') { return none }
  found = readings_of(line).filter_map(it => read_mark(it))
  Marked { ..try found.first(), colon_at: try found.map(it => it.colon_at).min() }
}

// A round bracket before a line's first letter may open a note, as in "(0:09) A: So.", or stand
// around the whole turn, as in "(A: So.)". So such a line is read with it, and then without.
fn readings_of(line: Str) -> List<Text> {
  (lead, _) = unicode.split_prefix_where(line, c => not unicode.is_letter(c))
  at = lead.find('(') else return [line]
  [line, "{line[..at]} {line[at + 1..]}"]
}

// A transcriber's notes may stand in a mark, as in "A [sighs]:". They're kept with what was said.
fn read_mark(line: Str) -> Marked? {
  (mark, said) = try cut_at_mark(line)
  pieces = with_speaker_bared(pieces_of(mark))
  speaker = try speaker_among(pieces)
  notes = pieces.filter(it => it.is_note).map(it => "[{it.inside()}] ").join("")
  Marked {
    speaker,
    said: if notes.is_empty() { said } else { notes + unicode.trim(said) },
    has_stray_number: has_stray_number(outside_notes(pieces)),
    colon_at: mark.size,
  }
}

// Cuts a line at its first colon that isn't in a note, unless that one is in a time.
fn cut_at_mark(line: Str) -> (Str, Str)? {
  var start = 0
  for piece in pieces_of(line) {
    if not piece.is_note and piece.text.find(':') is some(offset) {
      at = start + offset
      return if is_in_time(line, at) { none } else { (line[..at], line[at + 1..]) }
    }

    start += piece.text.size
  }

  none
}

// The speaker may be in brackets too, as in "[Q]:", and those don't make a note.
fn with_speaker_bared(mark: [Piece]) -> List<Piece> {
  if not letters_of(outside_notes(mark)).is_empty() { return mark }
  at = mark.find_last_where(is_bracketed_speaker) else return mark
  mark[..at] + pieces_of(mark[at].inside()) + mark[at + 1..]
}

pub fn is_bracketed_speaker(piece: Piece) -> Bool {
  piece.is_note and speaker_among(pieces_of(piece.inside())) is not none
}

fn speaker_among(pieces: [Piece]) -> Speaker? {
  bare = outside_notes(pieces)
  if bare.has(':') { none } else { speaker_for(bare) }
}

fn outside_notes(pieces: [Piece]) -> Text {
  pieces.filter(it => not it.is_note).map(it => it.text).join(" ")
}

// Whether the colon at `at` is that of a time, such as 0:05.
pub fn is_in_time(text: Str, at: Int) -> Bool {
  (_, hours) = unicode.split_suffix_where(text[..at], unicode.is_digit)
  (minutes, _) = unicode.split_prefix_where(text[at + 1..], unicode.is_digit)
  not hours.is_empty() and minutes.size == 2
}

// A mark's numbering is dropped, so a number that can't be a question's may have been spoken.
// Digits that are joined by punctuation, as in 1,200, are one number.
fn has_stray_number(mark: Str) -> Bool {
  plain = unicode.nfkd(mark)  // This spells ² and ½ with digits.
  unicode.split_where(plain, c => unicode.is_letter(c) or c.is_space()).any(part => {
    number = unicode.trim_where(part, c => not unicode.is_digit(c))
    not number.is_empty() and not is_numbering(number)
  })
}

fn is_numbering(number: Str) -> Bool {
  var value = 0
  for c in number.chars {
    digit = unicode.digit_value(c) else return false
    value = value * 10 + digit
    if value > max_questions { return false }
  }

  value >= 1
}

pub fn speaker_for(prefix: Str) -> Speaker? {
  match unicode.lower(letters_of(prefix)) {
    "q" | "question" | "פ" | "פראגע" => :interviewer
    "a" | "answer" | "ע" | "ענטפער" => :narrator
    else => none
  }
}

// Points and invisible characters are passed over, since each keyboard types them in its own way.
pub fn letters_of(text: Str) -> Text {
  var letters = ""
  for c in unicode.nfd(text).chars {
    if unicode.is_letter(c) { letters.push_char(c) }
  }

  letters
}
