// Text that someone spoke, which runs from the right if it's Yiddish.
import ../../share/blank_text { looks_blank }
import ../../share/words

pub view Speech(text: Str, ...p) {
  live is_yiddish = words.is_yiddish(text)

  <p
    class="speech"
    lang={if @is_yiddish { "yi" } else { "en" }}
    dir={if @is_yiddish { "rtl" } else { "ltr" }}
    ...
  >
    {text}
  </p>
}

// A long answer shows only its first lines, or with `shows_end` its last, until it's asked for.
pub view FoldedAnswer(text: Str, number: Int, shows_end: Bool) {
  var is_open = false
  live is_long = text.char_count() > 500 or text.lines().size > 5
  live is_folded = @is_long and not @is_open
  live action = if @is_open { "Fold" } else { "Show all of" }

  if @is_folded and shows_end {
    <div class="answer folded-to-end"><Speech text={without_blank_end(text)}/></div>
  } else {
    <Speech class="answer" class.folded={@is_folded} text={text}/>
  }
  if @is_long {
    <button
      type="button"
      class="link unfold"
      aria-expanded={@is_open}
      on.click={@is_open = not @is_open}
    >
      "{@action} answer {number}"
    </button>
  }
}

// Blank lines after the last words would push those out of sight.
fn without_blank_end(text: Str) -> Text {
  lines = text.lines()
  last = lines.find_last_where(line => not looks_blank(line)) else return ""
  lines[..last + 1].join("\n")
}

pub fn word_count(count: Int) -> Text { count.with_noun("word", "words") }
