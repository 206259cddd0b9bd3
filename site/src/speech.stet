// Text that someone spoke, which runs from the right if it's Yiddish.
import ../../share/words

pub view Speech(text: Str, ...p) {
  live is_yiddish = words.is_yiddish(text)

  <p
    class="speech"
    lang={if @is_yiddish { "yi" } else { "en" }}
    dir={if @is_yiddish { "rtl" } else { "ltr" }}
    ...
  >
    {text}
  </p>
}

// A long answer shows only its first lines until it's asked for.
pub view FoldedAnswer(text: Str, number: Int) {
  var is_open = false
  live is_long = text.char_count() > 500 or text.lines().size > 5
  live action = if @is_open { "Fold" } else { "Show all of" }

  <Speech class="answer" class.folded={@is_long and not @is_open} text={text}/>
  if @is_long {
    <button
      type="button"
      class="link unfold"
      aria-expanded={@is_open}
      on.click={@is_open = not @is_open}
    >
      "{@action} answer {number}"
    </button>
  }
}

pub fn word_count(count: Int) -> Text { count.with_noun("word", "words") }
