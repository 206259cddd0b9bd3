// Where the instructor makes, changes or withdraws a ruling.
import calls
import editing { Draft }
import icons { Icon }
import widgets/dialog
import ../../share/exchanges { Exchange }
import ../../share/verdicts { Decision }
import ../../src/rulings
import ./speech { FoldedAnswer, Speech }
import ./yiddish_keys { YiddishKeys, YiddishKeysButton }

// The first question only has one so that a lapsed ruling can be withdrawn.
pub view RuleButton(exchange: Exchange, number: Int, on.rule: Text) {
  live action = if exchange.ruling is none { "Rule" } else { "Change the ruling" }

  if number > 1 or exchange.ruling is not none {
    <div class="tools">
      <button
        class="ghost small"
        aria-label="{@action} on question {number}"
        data-tip="Say whether this question ended a story"
        on.click={on.rule(exchange.id)}
      >
        <Icon name={icons.gavel}/>{@action}
      </button>
    </div>
  }
}

// The screen draws this, and not the question's row, so that the comment outlasts that row.
pub view RulingDialog(interview_id: Str, exchanges: [Exchange], question_id: Str, on.close) {
  live at = exchanges.find_where(it => it.id == question_id)
  live exchange = exchanges.first_where(it => it.id == question_id)
  live saved = @exchange?.ruling?.decision
  live revision = calls.deciding_on(@exchange?.revision else 0)
  var draft = Draft.of(@saved)

  <dialog.AlertDialog class="roomy" aria-label="Did it end a story?" on.close={on.close()}>
    <form
      class="ruling-form"
      edits={edit @draft}
      key={question_id}
      on.submit={
        await Server.rulings.rule(interview_id, question_id, @revision.seen, form)
        on.close()
      }
    >
      <h2>"Did it end a story?"</h2>
      if @at is some(last) {
        for index, shown in exchanges if last - 1 <= index <= last {
          <RuledPair exchange={shown} number={index + 1} is_earlier={index < last}/>
        }
        if last == 0 {
          <p class="alert warning">"This is now the first question, so it can't be ruled on."</p>
        }
      } else {
        <p class="alert warning">"That question has been removed."</p>
      }
      <fieldset>
        <legend>"Your ruling"</legend>
        <label>
          <input type="radio" value="ended" checked={edit @draft.verdict}/>"It ended a story"
        </label>
        <label>
          <input type="radio" value="not_ended" checked={edit @draft.verdict}/>
          "It didn't end a story"
        </label>
      </fieldset>
      <div>
        <label>
          "Comment (optional)"
          <textarea id="comment" class="speech" dir="auto" value={edit @draft.comment}></textarea>
        </label>
        <small class="muted">
          "Up to 500 characters. The interviewer sees it, and the labeler doesn't. "
          "If the interview is moved to another class, the comment goes with it to that class's instructor."
        </small>
        <YiddishKeys field_id="comment" field_label="Comment"/>
      </div>
      <YiddishKeysButton/>
      <footer>
        <button class="primary" disabled={@at is none | some(0)}>"Save"</button>
        <button type="button" on.click={on.close()}>"Cancel"</button>
        if @saved is some(decision) {
          <WithdrawButton
            interview_id={interview_id}
            question_id={question_id}
            decision={decision}
            on.done={on.close()}
          />
        }
      </footer>
    </form>
  </dialog.AlertDialog>
}

view RuledPair(exchange: Exchange, number: Int, is_earlier: Bool) {
  <div class="said">
    <small class="muted">"Question {number} · {speech.word_count(exchange.words)}"</small>
    <Speech class="question" text={exchange.pair.question}/>
    <FoldedAnswer text={exchange.pair.answer} number={number} shows_end={is_earlier}/>
  </div>
}

view WithdrawButton(interview_id: Str, question_id: Str, decision: Decision, on.done) {
  live shown = calls.deciding_on(decision)

  <button
    type="button"
    class="danger"
    on.click={
      await Server.rulings.withdraw(interview_id, question_id, @shown.seen)
      await on.done()
    }
  >
    "Withdraw"
  </button>
}
