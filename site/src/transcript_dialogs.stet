// The dialogs that work on a whole transcript: pasting one in, and putting it in order.
import json { Json }
import extra/sortable { Sortable }
import widgets/dialog
import ../../share/pairs { max_questions, Pair }
import ../../share/pasting
import ../../share/exchanges { Exchange }
import ../../share/words
import ./speech { Speech }
import ../../src/transcript

// A paste that's refused has a problem and no pairs.
data Reading { found: List<Pair> = [], problem: Text? = none }

// What `add_several` is sent. The server takes no request of more than `max_request_size` bytes.
data Request { id: Text, said: List<Pair> }

Request is Json

const max_request_size = 2_000_000

fn try_reading(text: Str, interview_id: Str, saved_count: Int) -> Reading {
  found = pasting.read(text) catch problem { return Reading { problem: problem.message } }
  total = saved_count + found.size
  if total > max_questions {
    return Reading {
      problem: "An interview can have up to {max_questions} questions, and these would make {total}.",
    }
  }

  if json.encode(Request { id: interview_id, said: found }).size > max_request_size {
    return Reading { problem: "That's over 2 MB, so paste it in parts." }
  }

  Reading { found }
}

pub view PasteDialog(interview_id: Str, saved_count: Int, on.close) {
  var text = ""
  var scrolled = ScrollEvent {}
  live reading = try_reading(@text, interview_id, saved_count)

  <dialog.AlertDialog class="paste" aria-label="Paste a transcript" on.close={on.close()}>
    <form
      on.submit={
        await Server.transcript.add_several(interview_id, @reading.found)
        on.close()
      }
    >
      <h2>"Paste a transcript"</h2>
      <div class="stack">
        <p class="muted">
          "Begin each question with Q: and each answer with A:, or in Yiddish with "
          <bdi>"פֿ:"</bdi> " and " <bdi>"ע:"</bdi> ". Keep each question on one line. "
          "They're added after what's already typed."
        </p>
        <textarea
          class="speech pasted"
          aria-label="Transcript"
          placeholder="Q: Where did you grow up?\nA: In the Bronx, over my uncle's bakery."
          value={edit @text}
          autofocus
        ></textarea>
      </div>
      <div class="stack">
        <p role="status" class.danger={@reading.problem is not none}>
          {@reading.problem else "{@reading.found.size.with_noun("question", "questions")} found"}
        </p>
        if not @reading.found.is_empty() {
          <Preview said={@reading.found} first_number={saved_count + 1} scrolled={edit @scrolled}/>
        }
      </div>
      <footer>
        <button class="primary" disabled={@reading.found.is_empty()}>"Add them"</button>
        <button type="button" on.click={on.close()}>"Cancel"</button>
      </footer>
    </form>
  </dialog.AlertDialog>
}

// A mark that isn't understood can't be told from speech, so only the student can catch one.
view Preview(said: [Pair], first_number: Int, edit scrolled: ScrollEvent) {
  // A text is often refused halfway through an edit, and the student mustn't lose their place.
  task resume {
    Window.scroll_to_row("preview", @scrolled.top_row_key, @scrolled.top_row_offset)
  }

  <p class="muted">
    "The labeler will read the questions, which are in bold, so check that none has an answer in it."
  </p>
  <ol
    id="preview"
    class="preview"
    aria-label="What will be added"
    tabindex="0"
    on.scroll={@scrolled = event}
  >
    for index, pair in said key index row_height 110 {
      <PreviewedPair pair={pair} number={first_number + index}/>
    }
  </ol>
}

view PreviewedPair(pair: Pair, number: Int) {
  <li dir={if words.is_yiddish(pair.question) { "rtl" } else { "ltr" }}>
    <span class="question-number">{number}</span>
    <div class="said">
      <Speech class="question" text={pair.question}/>
      <Speech class="answer" text={pair.answer}/>
      <small class="length muted"><bdi>{speech.word_count(words.count(pair.answer))}</bdi></small>
    </div>
  </li>
}

pub view ReorderDialog(interview_id: Str, exchanges: [Exchange], on.close) {
  live shown = with_pending_moves(exchanges)

  // A row stays where it's dropped while its move is being saved.
  fn with_pending_moves(saved: [Exchange]) -> List<Exchange> {
    var rows: List<Exchange> = saved
    for call in Server.transcript.move.pending {
      from = rows.find_where(row => row.id == call.args.question_id) else continue
      moved = rows.remove(from)
      rows.insert(rows.find_where(row => row.id == call.args.before_id) else rows.size, moved)
    }

    rows
  }

  <dialog.Dialog class="roomy stack" aria-label="Reorder the questions" on.close={on.close()}>
    <h2>"Reorder the questions"</h2>
    <p class="muted">"Drag a question to its place. Its answer goes with it."</p>
    <Sortable
      items={@shown}
      id={exchange => exchange.id}
      name={exchange => Text(exchange.pair.question)}
      label="Questions"
      on.move={Server.transcript.move(interview_id, value.id, value.before)}
    >
      view row(exchange) { <Speech class="reordered" text={exchange.pair.question}/> }
    </Sortable>
    <footer><button class="primary" on.click={on.close()}>"Done"</button></footer>
  </dialog.Dialog>
}
