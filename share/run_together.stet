// Noticing pasted lines that were run together when they were copied, as in "Where? A: In Vilne."
// These look for a mark anywhere in what was said, and not just at the start of a line.
import unicode
import ./brackets { pieces_of, without_notes }
import ./marks { is_bracketed_speaker, is_in_time, letters_of, Speaker, speaker_for }

// Either mark is enough. The labeler reads a question's notes too, so one in those counts.
pub fn question_holds_another_turn(question: Str) -> Bool {
  notes = pieces_of(question).filter(it => it.is_note)
  not speakers_marked_in(question).is_empty()
    or notes.any(it => not speakers_marked_in(it.inside()).is_empty())
    or has_line_break(question)
}

// It takes both marks, since a narrator may well say something that looks like one.
//
// A mark that's in square brackets, colon and all, is part of that note. But a wrapped note with
// both marks is likelier to be two stray brackets, which would swallow the pairs between them.
pub fn answer_holds_another_pair(answer: Str) -> Bool {
  if not answer.has(':') { return false }
  counted = pieces_of(answer).filter(piece => {
    hides_marks = piece.is_note and piece.text.starts_with("[") and piece.text.has(':')
    not hides_marks or (piece.text.has('\n') and marks_both_speakers(piece.text))
  })

  marks_both_speakers(counted.map(it => it.text).join(""))
}

// Word processors have line breaks of their own, which `lines` doesn't split at.
fn has_line_break(text: Str) -> Bool {
  ["\r", "\u{b}", "\u{c}", "\u{85}", "\u{2028}", "\u{2029}"].any(it => text.contains(it))
}

fn marks_both_speakers(text: Str) -> Bool {
  speakers = speakers_marked_in(text)
  speakers.has(:interviewer) and speakers.has(:narrator)
}

// A mark may be inside a note, or have one inside it, so this looks with the notes and without.
fn speakers_marked_in(text: Str) -> List<Speaker> {
  if not text.has(':') { return [] }
  spoken = without_notes(with_speakers_unbracketed(text), :any_two)
  speakers_at_colons(text) + speakers_at_colons(spoken)
}

// The Q of "[Q]:" mustn't be taken out with the notes.
fn with_speakers_unbracketed(text: Str) -> Text {
  var bared = ""
  for piece in pieces_of(text) {
    if is_bracketed_speaker(piece) {
      bared.add(" {piece.inside()} ")
    } else {
      bared.add(piece.text)
    }
  }

  bared
}

fn speakers_at_colons(text: Str) -> List<Speaker> {
  var found = List<Speaker>(), start = 0
  for at, byte in text.bytes {
    if byte != ':' or is_in_time(text, at) { continue }
    if speaker_at_end(text[start..at]) is some(speaker) { found.push(speaker) }
    start = at + 1
  }

  found
}

fn speaker_at_end(text: Str) -> Speaker? {
  (up_to_letter, _) = unicode.split_suffix_where(text, c => not unicode.is_letter(c))
  (before, word) = unicode.split_suffix_where(up_to_letter, is_in_word)

  // A plain word is let through in mid-sentence, as in "I'd like an honest answer: why?"
  (_, previous) = unicode.split_suffix_where(unicode.trim(before), c => is_in_word(c) or c == ',')
  if letters_of(word) is "answer" | "question" | "פראגע" and not previous.is_empty() { return none }
  speaker_for(word)
}

fn is_in_word(c: Char) -> Bool { unicode.is_letter(c) or unicode.mark_category(c) is not none }
