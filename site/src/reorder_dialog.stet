// Where the interviewer puts an interview's questions in order.
import extra/sortable { Sortable }
import widgets/dialog
import ../../share/exchanges { Exchange }
import ../../src/transcript
import ./speech { Speech }

pub view ReorderDialog(interview_id: Str, exchanges: [Exchange], on.close) {
  live shown = with_pending_order(exchanges)

  // A row stays where it's dropped while its new place is being saved.
  fn with_pending_order(saved: [Exchange]) -> List<Exchange> {
    var rows: List<Exchange> = saved
    for call in Server.transcript.move.pending {
      from = rows.find_where(row => row.id == call.args.question_id) else continue
      dropped = rows.remove(from)
      rows.insert(rows.find_where(row => row.id == call.args.before_id) else rows.size, dropped)
    }

    rows
  }

  <dialog.Dialog class="roomy stack" aria-label="Reorder the questions" on.close={on.close()}>
    <h2>"Reorder the questions"</h2>
    <p class="muted">"Drag a question to its place. Its answer goes with it."</p>
    <Sortable
      items={@shown}
      id={exchange => exchange.id}
      name={exchange => Text(exchange.pair.question)}
      label="Questions"
      on.move={Server.transcript.move(interview_id, value.id, value.before)}
    >
      view row(exchange) { <Speech class="reordered" text={exchange.pair.question}/> }
    </Sortable>
    <footer><button class="primary" on.click={on.close()}>"Done"</button></footer>
  </dialog.Dialog>
}
