// The forms that add a question and its answer, and correct them.
import editing { Draft }
import icons { Icon }
import ../../share/pairs { Pair }
import ../../share/words
import ../../share/exchanges { Exchange }
import ./busy_forms { BusyButton, is_busy }
import ./layout { FormButtons }
import ./speech
import ./yiddish_keys { YiddishKeys, YiddishKeysButton }
import ../../src/transcript

pub view NewPairForm(interview_id: Str, number: Int) {
  var draft = Draft<Pair>.blank()

  // The caret moves at the press, since by the end of a slow save it may be in the next answer.
  fn add(pair: Pair) {
    Window.focus("question-new")
    await Server.transcript.add(interview_id, pair)
  }

  // The new pair pushes the form down.
  fn keep_caret_in_sight() {
    for (id, has_focus) in Window.find(".composer textarea", "id") {
      if has_focus { Window.scroll_into_view(id) }
    }
  }

  <form
    class="card composer"
    aria-label="Add question {number}"
    edits={edit @draft}
    key={interview_id}
    on.submit={
      await add(form)
      form.reset()
      keep_caret_in_sight()
    }
  >
    <PairFields
      id="new"
      question_label="Question {number}"
      answer_label="Answer"
      draft={edit @draft}
    />
    <footer>
      <BusyButton
        class="primary"
        field_id="question-new"
        on.dropped_press={Window.focus("question-new")}
      >
        "Add to the transcript"
      </BusyButton>
      <small class="privacy muted">
        <Icon name={icons.lock}/>"Only you and your instructor see the answers."
      </small>
    </footer>
  </form>
}

pub view PairEditor(interview_id: Str, exchange: Exchange, on.close) {
  var draft = Draft.of(exchange.pair)

  <form
    class="pair-editor"
    edits={edit @draft}
    key={exchange.id}
    on.submit={
      await Server.transcript.correct(interview_id, exchange.id, form)
      on.close()
    }
  >
    <PairFields
      id={exchange.id}
      question_label="Corrected question"
      answer_label="Corrected answer"
      draft={edit @draft}
      has_focus
    />
    if exchange.labels.kind() is not none and @draft.question.text() != exchange.pair.question {
      <p class="alert warning">
        "Rewording this question removes its label, so it will need labeling again."
      </p>
    }
    <FormButtons accept="Save" on.cancel={on.close()}/>
  </form>
}

view PairFields(
  id: Str,
  question_label: Str,
  answer_label: Str,
  edit draft: Draft<Pair>,
  has_focus: Bool = false,
) {
  fn go_to_answer(enter: KeyEvent) {
    // A busy form has to get the Enter, or the keys that it holds would follow the caret to Answer.
    if enter.repeat or not is_busy("question-{id}") { enter.prevent_default() }

    // An Enter that repeats is still down from sending the last pair.
    if not enter.repeat { Window.focus("answer-{id}") }
  }

  <div>
    <label>
      {question_label}
      <textarea
        id="question-{id}"
        class="speech question"
        dir="auto"
        value={edit @draft.question}
        required
        autofocus={has_focus}
        on.keydown.enter={go_to_answer(event)}
      ></textarea>
    </label>
    <YiddishKeys field_id="question-{id}" field_label={question_label}/>
  </div>
  <div>
    <label>
      {answer_label}
      <textarea
        id="answer-{id}"
        class="speech answer"
        dir="auto"
        value={edit @draft.answer}
        required
      ></textarea>
    </label>
    <small class="answer-hint muted">
      <output>{speech.word_count(words.count(@draft.answer.text()))}</output>
      <span>"Notes in square brackets, such as [laughs], aren't counted."</span>
    </small>
    <YiddishKeys field_id="answer-{id}" field_label={answer_label}/>
  </div>
  <YiddishKeysButton/>
}
