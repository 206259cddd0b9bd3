// The forms that add a question and its answer, and correct them.
import editing { Draft }
import icons { Icon }
import ../../share/pairs { Pair }
import ../../share/words
import ../../share/exchanges { Exchange }
import ./layout { FormButtons }
import ./speech
import ./yiddish_keys { YiddishKeys, YiddishKeysButton }
import ../../src/transcript

pub view NewPairForm(interview_id: Str, number: Int) {
  var draft = Draft<Pair>.blank()

  <form
    class="card composer"
    aria-label="Add question {number}"
    edits={edit @draft}
    key={interview_id}
    on.submit={
      await Server.transcript.add(interview_id, form)
      form.reset()
      Window.focus("question-new")
    }
  >
    <PairFields
      id="new"
      question_label="Question {number}"
      answer_label="Answer"
      draft={edit @draft}
    />
    <footer>
      <button class="primary">"Add to the transcript"</button>
      <small class="privacy muted">
        <Icon name={icons.lock}/>"Only you and your instructor see the answers."
      </small>
    </footer>
  </form>
}

pub view PairEditor(interview_id: Str, exchange: Exchange, on.close) {
  var draft = Draft.of(exchange.pair)

  <form
    class="pair-editor"
    edits={edit @draft}
    key={exchange.id}
    on.submit={
      await Server.transcript.correct(interview_id, exchange.id, form)
      on.close()
    }
  >
    <PairFields
      id={exchange.id}
      question_label="Corrected question"
      answer_label="Corrected answer"
      draft={edit @draft}
      has_focus
    />
    if exchange.labels.kind() is not none and @draft.question.text() != exchange.pair.question {
      <p class="alert warning">
        "Rewording this question removes its label, so it will need labeling again."
      </p>
    }
    <FormButtons accept="Save" on.cancel={on.close()}/>
  </form>
}

view PairFields(
  id: Str,
  question_label: Str,
  answer_label: Str,
  edit draft: Draft<Pair>,
  has_focus: Bool = false,
) {
  <div>
    <label>
      {question_label}
      <textarea
        id="question-{id}"
        class="speech question"
        dir="auto"
        value={edit @draft.question}
        required
        autofocus={has_focus}
        on.keydown.enter.prevent={Window.focus("answer-{id}")}
      ></textarea>
    </label>
    <YiddishKeys field_id="question-{id}" field_label={question_label}/>
  </div>
  <div>
    <label>
      {answer_label}
      <textarea
        id="answer-{id}"
        class="speech answer"
        dir="auto"
        value={edit @draft.answer}
        required
      ></textarea>
    </label>
    <small class="answer-hint muted">
      <output>{speech.word_count(words.count(@draft.answer.text()))}</output>
      <span>"Notes in square brackets, such as [laughs], aren't counted."</span>
    </small>
    <YiddishKeys field_id="answer-{id}" field_label={answer_label}/>
  </div>
  <YiddishKeysButton/>
}
