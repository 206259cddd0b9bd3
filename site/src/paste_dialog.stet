// Where the interviewer pastes in a transcript, and sees what it will add.
import widgets/dialog
import ../../share/pairs { Pair }
import ../../share/paste_limits
import ../../share/pasting
import ../../share/words
import ../../src/transcript
import ./speech { Speech }

// A paste that's refused has a problem and no pairs.
data Reading { found: List<Pair> = [], problem: Text? = none }

fn try_reading(text: Str, interview_id: Str, saved_count: Int) -> Reading {
  {
    found = pasting.read(text)
    paste_limits.check(found, interview_id, saved_count)
    Reading { found }
  } catch problem {
    Reading { problem: problem.message }
  }
}

pub view PasteDialog(interview_id: Str, saved_count: Int, on.close) {
  var text = ""
  var scrolled = ScrollEvent {}
  live reading = try_reading(@text, interview_id, saved_count)

  <dialog.AlertDialog class="paste" aria-label="Paste a transcript" on.close={on.close()}>
    <form
      on.submit={
        await Server.transcript.add_several(interview_id, @reading.found)
        on.close()
      }
    >
      <h2>"Paste a transcript"</h2>
      <div class="stack">
        <p class="muted">
          "Begin each question with Q: and each answer with A:, or in Yiddish with "
          <bdi>"פֿ:"</bdi> " and " <bdi>"ע:"</bdi> ". Keep each question on one line. "
          "They're added after what's already typed."
        </p>
        <textarea
          class="speech pasted"
          aria-label="Transcript"
          placeholder="Q: Where did you grow up?\nA: In the Bronx, over my uncle's bakery."
          value={edit @text}
          autofocus
        ></textarea>
      </div>
      <div class="stack">
        <p role="status" class.danger={@reading.problem is not none}>
          {@reading.problem else "{@reading.found.size.with_noun("question", "questions")} found"}
        </p>
        if not @reading.found.is_empty() {
          <Preview said={@reading.found} first_number={saved_count + 1} scrolled={edit @scrolled}/>
        }
      </div>
      <footer>
        <button class="primary" disabled={@reading.found.is_empty()}>"Add them"</button>
        <button type="button" on.click={on.close()}>"Cancel"</button>
      </footer>
    </form>
  </dialog.AlertDialog>
}

// A mark that isn't understood can't be told from speech, so only the student can catch one.
view Preview(said: [Pair], first_number: Int, edit scrolled: ScrollEvent) {
  // A text is often refused halfway through an edit, and the student mustn't lose their place.
  task resume {
    Window.scroll_to_row("preview", @scrolled.top_row_key, @scrolled.top_row_offset)
  }

  <p class="muted">
    "The labeler will read the questions, which are in bold, so check that none has an answer in it."
  </p>
  <ol
    id="preview"
    class="preview"
    aria-label="What will be added"
    tabindex="0"
    on.scroll={@scrolled = event}
  >
    for index, pair in said key index row_height 110 {
      <PreviewedPair pair={pair} number={first_number + index}/>
    }
  </ol>
}

view PreviewedPair(pair: Pair, number: Int) {
  <li dir={if words.is_yiddish(pair.question) { "rtl" } else { "ltr" }}>
    <span class="question-number">{number}</span>
    <div class="said">
      <Speech class="question" text={pair.question}/>
      <Speech class="answer" text={pair.answer}/>
      <small class="length muted"><bdi>{speech.word_count(words.count(pair.answer))}</bdi></small>
    </div>
  </li>
}
