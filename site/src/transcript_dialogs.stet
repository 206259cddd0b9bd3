// The dialogs that work on a whole transcript: pasting one in, and putting it in order.
import extra/sortable { Sortable }
import widgets/dialog
import ../../share/pairs { Pair }
import ../../share/pasting
import ../../share/exchanges { Exchange }
import ./speech { Speech }
import ../../src/transcript

data Reading { found: List<Pair> = [], problem: Text? = none }

fn try_reading(text: Str) -> Reading {
  Reading {
    found: pasting.read(text) catch problem { return Reading { problem: problem.message } },
  }
}

pub view PasteDialog(interview_id: Str, on.close) {
  var text = ""
  live reading = try_reading(@text)

  <dialog.AlertDialog class="roomy" aria-label="Paste a transcript" on.close={on.close()}>
    <form
      on.submit={
        await Server.transcript.add_several(interview_id, @reading.found)
        on.close()
      }
    >
      <h2>"Paste a transcript"</h2>
      <p class="muted">
        "Begin each question with Q: and each answer with A:, or in Yiddish with "
        <bdi>"פֿ:"</bdi> " and " <bdi>"ע:"</bdi> ". Keep each question on one line. "
        "They're added after what's already typed."
      </p>
      <textarea
        class="speech pasted"
        aria-label="Transcript"
        placeholder="Q: Where did you grow up?\nA: In the Bronx, over my uncle's bakery."
        value={edit @text}
        autofocus
      ></textarea>
      <p role="status" class.danger={@reading.problem is not none}>
        {@reading.problem else "{@reading.found.size.with_noun("question", "questions")} found"}
      </p>
      <footer>
        <button class="primary" disabled={@reading.found.is_empty()}>"Add them"</button>
        <button type="button" on.click={on.close()}>"Cancel"</button>
      </footer>
    </form>
  </dialog.AlertDialog>
}

pub view ReorderDialog(interview_id: Str, exchanges: [Exchange], on.close) {
  live shown = with_pending_moves(exchanges)

  // A row stays where it's dropped while its move is being saved.
  fn with_pending_moves(saved: [Exchange]) -> List<Exchange> {
    var rows: List<Exchange> = saved
    for call in Server.transcript.move.pending {
      from = rows.find_where(row => row.id == call.args.question_id) else continue
      moved = rows.remove(from)
      rows.insert(rows.find_where(row => row.id == call.args.before_id) else rows.size, moved)
    }

    rows
  }

  <dialog.Dialog class="roomy stack" aria-label="Reorder the questions" on.close={on.close()}>
    <h2>"Reorder the questions"</h2>
    <p class="muted">"Drag a question to its place. Its answer goes with it."</p>
    <Sortable
      items={@shown}
      id={exchange => exchange.id}
      name={exchange => Text(exchange.pair.question)}
      label="Questions"
      on.move={Server.transcript.move(interview_id, value.id, value.before)}
    >
      view row(exchange) { <Speech class="reordered" text={exchange.pair.question}/> }
    </Sortable>
    <footer><button class="primary" on.click={on.close()}>"Done"</button></footer>
  </dialog.Dialog>
}
