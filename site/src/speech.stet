// Text that someone spoke, which runs from the right if it's Yiddish.
import ../../share/words

pub view Speech(text: Str, ...p) {
  live is_yiddish = words.is_yiddish(text)

  <p
    class="speech"
    lang={if @is_yiddish { "yi" } else { "en" }}
    dir={if @is_yiddish { "rtl" } else { "ltr" }}
    ...
  >
    {text}
  </p>
}

pub fn word_count(count: Int) -> Text { count.with_noun("word", "words") }
