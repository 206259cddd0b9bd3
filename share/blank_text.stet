// What counts as blank, in a question, an answer, a title, a name or a comment.
import unicode

// Whether nothing in a text can be seen. Yiddish that's copied from a word processor has invisible
// direction characters, even on empty lines. Stet's own `text.is_blank()` takes those for writing.
// The saved types use that looser test, so that a blank which an earlier release saved still loads.
pub fn looks_blank(text: Str) -> Bool {
  unicode.words(text).all(word => unicode.trim_where(word, unicode.is_default_ignorable).is_empty())
}

expect looks_blank(" \u{200f}") and not " \u{200f}".is_blank()
