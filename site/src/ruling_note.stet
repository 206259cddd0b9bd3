// A ruling and its comment, beside their question.
import ../../share/blank_text { looks_blank }
import ../../share/verdicts { Ruling, Verdict }
import ./speech { Speech }

table did(verdict: Verdict) -> Str {
  :ended     => "ended a story"
  :not_ended => "didn't end a story"
}

table overturned(ruled: Verdict, counted: Verdict?) -> Str {
  :ended     | none             => " By the word count, it wasn't after one."
  :ended     | some(:not_ended) => " By the word count, it didn't."
  :not_ended | some(:ended)     => " By the word count, it did."
  _          | _                => ""
}

pub view RulingNote(ruling: Ruling?, counted: Verdict?) {
  shown = ruling else return
  verdict = shown.decision.verdict

  <div class="ruling" class.lapsed={shown.has_lapsed}>
    if shown.has_lapsed {
      <strong class="warning">"Changed since the instructor ruled on it"</strong>
      <p class="muted">"The ruling was that it {did(verdict)}, and no longer counts."</p>
    } else {
      <p>"The instructor ruled that this {did(verdict)}.{overturned(verdict, counted)}"</p>
    }
    if not looks_blank(shown.decision.comment) {
      <Speech class="comment" text={shown.decision.comment}/>
    }
  </div>
}
