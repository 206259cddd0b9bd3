// The alef-beys on screen, for students whose keyboard lacks it or its pointed letters.
import browser
import icons { Icon }
import ./busy_forms { BusyButton }

const letters: List<Text> = [
  "א", "אַ", "אָ", "ב", "בֿ", "ג", "ד", "ה", "ו", "וּ", "ז", "ח", "ט", "י", "יִ", "ײַ", "כּ", "כ", "ך",
  "ל", "מ", "ם", "נ", "ן", "ס", "ע", "פּ", "פֿ", "ף", "צ", "ץ", "ק", "ר", "ש", "שׂ", "תּ", "ת", "־",
]

// This is shared, so that the keys stay open from one form to the next.
var is_open = false

pub view YiddishKeysButton() {
  <div>
    <button
      type="button"
      class="ghost small"
      aria-expanded={@is_open}
      on.click={@is_open = not @is_open}
    >
      <Icon name={icons.keyboard}/>
      "Yiddish letters"
    </button>
  </div>
}

// Each field has its own keys just after it, so that Tab reaches them without passing another.
pub view YiddishKeys(field_id: Str, field_label: Str) {
  if @is_open {
    <div class="keys" role="group" aria-label="Alef-beys for {field_label}" lang="yi" dir="rtl">
      for letter in letters {
        <BusyButton
          type="button"
          field_id={field_id}
          on.mousedown.prevent={}
          on.click={type_into(field_id, letter)}
          on.dropped_press={type_into(field_id, letter)}
        >
          {letter}
        </BusyButton>
      }
    </div>
  }
}

// The browser's own command puts the letter at the caret, and lets Undo take it out again.
fn type_into(field_id: Str, letter: Str) {
  field = document.get_element_by_id(field_id) else return
  field.focus()
  _ = document.exec_command(:insert_text, letter)
}
