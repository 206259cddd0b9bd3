// Where a classmate labels an interview's questions, without seeing its answers.
import calls { Seen }
import icons { Icon }
import widgets/shortcuts { Command }
import widgets/toasts
import ../../share/kinds { Kind }
import ../../src/labeling { AskedQuestion }
import ./kind_views { color_class, KindGuide, KindMark, KindName }
import ./layout { Shell }
import ./speech { Speech }

type Shortcut = choose(Kind) | next | previous

const commands: List<Command<Shortcut>> = [
  Command { id: Shortcut.choose(:open), label: "Open", keys: "1" },
  Command { id: Shortcut.choose(:yes_or_no), label: "Yes-or-no", keys: "2" },
  Command { id: Shortcut.choose(:leading), label: "Leading", keys: "3" },
  Command { id: Shortcut.choose(:follow_up), label: "Follow-up", keys: "4" },
  Command { id: Shortcut.next, label: "Next", keys: "down" },
  Command { id: Shortcut.previous, label: "Previous", keys: "up" },
]

view LabelingScreen(id: Text) at "/label/{id}" in Shell {
  live sheet = await Server.labeling.sheet(id)

  // The keys act on this question. It's kept as it was when they came to it, since the interviewer
  // may reorder, reword or remove it meanwhile.
  var aimed_at: AskedQuestion? = @sheet.questions.get(first_to_label(@sheet.questions))
  live current = @sheet.questions.find_where(it => it.id == @aimed_at?.id)
  var listener = shortcuts.Listener()

  // Someone who comes back to finish shouldn't have their keys act on a question out of sight.
  task resume {
    if @current is some(index) and index > 0 { Window.focus("question-{index}") }
  }

  fn go_to(index: Int) {
    question = @sheet.questions.get(index) else return
    Window.focus("question-{index}")
    @aimed_at = question
  }

  fn run(shortcut: Shortcut) {
    index = @current else {
      if @aimed_at is not none { toasts.show("That question has been removed.") }
      go_to(first_to_label(@sheet.questions))
      return
    }

    match shortcut {
      :next => go_to(index + 1)
      :previous => go_to(index - 1)
      :choose(kind) => choose(index, kind)
    }
  }

  fn choose(index: Int, kind: Kind) {
    question = copy @sheet.questions[index]
    if question.text != @aimed_at?.text {
      toasts.show("That question has just been reworded. Read it again.")
      go_to(index)
      return
    }

    if question.labels.instructor is none {
      // allow(unchecked-edit): The test above stops a key once, as `deciding_on` does a button.
      Server.labeling.label(question.id, id, Seen.of(question.text), kind)
    }

    go_to(index + 1)
  }

  <div
    class="labeling"
    on.keydown={
      shortcut = @listener.press(event, commands) else return

      // A label's key moves on to the next question, so each repeat would label another.
      if event.repeat and shortcut is :choose(_) { return }
      run(shortcut)
    }
  >
    <title>"Label the questions"</title>
    <header>
      <h1>"Label the questions"</h1>
      <p class="muted">
        "From a classmate's interview in " <bdi>{@sheet.class_title}</bdi>
        ". The answers are hidden, so that each question is judged by how it was asked."
      </p>
    </header>
    <div>
      <LabelingProgress class="pinned" questions={@sheet.questions}/>
      <ol class="to-label">
        for index, question in @sheet.questions {
          <li
            id="question-{index}"
            tabindex="-1"
            aria-current={if index == @current { "step" }}
            on.focusin={@aimed_at = question}
          >
            <span class="question-number">{index + 1}</span>
            <Speech text={question.text}/>
            <KindChoice interview_id={id} question={question} number={index + 1}/>
          </li>
        }
      </ol>
    </div>
    <aside class="card stack" aria-label="The four kinds">
      <shortcuts.Sheet class="wide-only" commands={commands}/>
      <KindGuide/>
    </aside>
  </div>
}

fn first_to_label(questions: [AskedQuestion]) -> Int {
  questions.find_where(it => it.labels.kind() is none) else 0
}

// A label isn't awaited, so the choice shows at once. It goes back if the server refuses it.
view KindChoice(interview_id: Str, question: AskedQuestion, number: Int) {
  live pending = Server.labeling.label.pending_for(question.id)
  live chosen = if @pending is some(call) { call.kind } else { question.labels.classmate }
  live decision = calls.deciding_on(question.text)

  // Pressing the chosen kind again takes the label off.
  fn choose(kind: Kind) {
    Server.labeling.label(
      question.id,
      interview_id,
      @decision.seen,
      if @chosen == kind { none } else { kind },
    )
  }

  if question.labels.instructor is some(decided) {
    <p class="decided">
      <KindName kind={decided}/><span class="muted">"Decided by the instructor"</span>
    </p>
  } else {
    <div class="kind-choice" role="group" aria-label="Kind of question {number}">
      for kind in Kind.all {
        <button
          class="small {color_class(kind)}"
          aria-label="Question {number}: {kind.title()}"
          aria-pressed={@chosen == kind}
          on.click={choose(kind)}
        >
          <KindMark kind={kind}/>
          {kind.title()}
        </button>
      }
    </div>
  }
}

pub view LabelingProgress(questions: [AskedQuestion], ...div) {
  live done = questions.count(it => it.labels.kind() is not none)

  <div class="labeling-progress" ...>
    if questions.is_empty() {
      <p class="muted">"No questions have been typed yet."</p>
    } else {
      <progress aria-label="Labeled" value={@done} max={questions.size}></progress>
      <p role="status" class.success={@done == questions.size}>
        if @done == questions.size { <Icon name={icons.circle_check}/> }
        "{@done} of {questions.size} labeled"
      </p>
    }
  </div>
}
