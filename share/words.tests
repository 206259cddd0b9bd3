test "English words" {
  expect count("") == 0
  expect count("  We left\tin 1951.\n\nIt rained.  ") == 6
  expect count("It's a well-known story") == 4
  expect count("Well—I don't know - maybe … no") == 6
}

test "Yiddish words, with their points, hyphens and apostrophes" {
  expect count("מײַן באָבע האָט געבאַקן חלה") == 5
  expect count("ס׳איז געווען אַ בית־מדרש") == 4
  expect count("כ'האָב געוווינט אין Brooklyn") == 4
  expect count("יאָ ־ ניין") == 2
}

test "two or more hyphens part words, and one doesn't" {
  expect count("We left--all of us--in May") == 7
  expect count(each("no---never", "yes -- no")) == 2
  expect count(each("well-known", "no...never", "בית־מדרש")) == 1
}

test "the invisible characters that come with pasted text aren't words" {
  expect count("\u{200f} יאָ \u{200e}") == 1
  expect count("ten\u{a0}years") == 2
}

test "a transcriber's notes aren't counted" {
  expect count("[long silence]") == 0
  expect count("Yes. [laughs] Twice.[לאַכט]Really.") == 3
  expect count("She said [and then we left") == 6
  expect count("a stray] bracket") == 3
}

test "a note inside a note doesn't make the outer one count" {
  expect count("[speaks Polish [unclear] for a while] Yes") == 1
}

type Word = english | yiddish | hyphenated | number
type Gap = space | line | dash | note | comma

table spelling(word: Word) -> Str {
  :english    => "bread"
  :yiddish    => "פֿײַער"
  :hyphenated => "בית־דין"
  :number     => "1948"
}

test "words are counted once each, whatever stands between them" (parts: List<(Word, Gap)>) {
  var text = ""
  for (word, gap) in parts {
    text.add(spelling(word))
    text.add(match gap {
      :space => " "
      :line => "\r\n"
      :dash => "—"
      :note => " [a sigh] "
      :comma => " , "
    })
  }

  expect count(text) == parts.size
}

table Hyphen   | text: Str {
  keyboard     | "-"
  maqaf        | "־"
  typeset      | "\u{2010}"
  non_breaking | "\u{2011}"
}

test "any run of hyphens but a single one counts as a long dash does" (
  parts: List<(Word, List<Hyphen>)>,
) {
  var text = "", expected = 1
  for (word, hyphens) in parts {
    text.add(spelling(word) + hyphens.map(it => it.text).join(""))
    if hyphens.size >= 2 { expected += 1 }
  }

  expect count("{text}end") == expected
}

type Piece = said(Word) | noted(List<Piece>)

fn typed(pieces: [Piece]) -> Text {
  pieces
    .map(piece => match piece {
      :said(word) => Text(spelling(word))
      :noted(inside) => "[{typed(inside)}]"
    })
    .join(" ")
}

test "only the words outside every note count, even after a bracket that's never closed" (
  pieces: List<Piece>,
) {
  slip = each("", "[")
  expect count(slip + typed(pieces)) == pieces.count(piece => piece is :said(_))
}

test "a text's language goes by most of its letters" {
  expect is_yiddish("Bronx איז געווען אונדזער היים")
  expect is_yiddish("יאָ. [a very long pause]")
  expect not is_yiddish("חלה is what she called the bread")
  expect not is_yiddish("1948")
}
