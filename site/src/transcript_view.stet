// An interview's questions and answers, in the order that they were asked.
import calls
import icons { Icon }
import widgets/dialog
import ../../src/interviews { Summary }
import ../../share/exchanges { Exchange, measures_of }
import ../../share/stories { Judgment }
import ./exchange_label { ExchangeLabel }
import ./pair_forms { NewPairForm, PairEditor }
import ./paste_dialog { PasteDialog }
import ./reorder_dialog { ReorderDialog }
import ./ruling_dialog { RuleButton }
import ./ruling_note { RulingNote }
import ./speech { Speech }
import ./story_views { EndingName }
import ../../src/transcript

pub view Transcript(interview: Summary, exchanges: [Exchange], on.rule: Text) {
  live judgments = stories.judge(measures_of(exchanges), interview.story_length)

  if interview.is_mine {
    <Toolbar interview_id={interview.id} exchanges={exchanges}/>
  }
  <div class="transcript" tabindex="-1">
    if exchanges.is_empty() and not interview.is_mine {
      <p class="empty">"Nothing has been typed up yet."</p>
    }
    for index, exchange in exchanges {
      // allow(old-index): The number is only shown. Every call goes by the exchange's id.
      <ExchangeRow
        interview={interview}
        exchange={exchange}
        number={index + 1}
        judgment={@judgments[index]}
        on.rule={on.rule(value)}
      />
    }
  </div>
  if interview.is_mine {
    <NewPairForm interview_id={interview.id} number={exchanges.size + 1}/>
  }
}

view Toolbar(interview_id: Str, exchanges: [Exchange]) {
  var is_pasting = false
  var is_reordering = false

  <div class="row transcript-toolbar">
    <button class="ghost" on.click={@is_pasting = true}>
      <Icon name={icons.clipboard_paste}/>"Paste a transcript"
    </button>
    if exchanges.size > 1 {
      <button class="ghost" on.click={@is_reordering = true}>
        <Icon name={icons.arrow_up_down}/>"Reorder"
      </button>
    }
  </div>
  if @is_pasting {
    <PasteDialog
      interview_id={interview_id}
      saved_count={exchanges.size}
      on.close={@is_pasting = false}
    />
  }
  if @is_reordering {
    <ReorderDialog
      interview_id={interview_id}
      exchanges={exchanges}
      on.close={@is_reordering = false}
    />
  }
}

view ExchangeRow(
  interview: Summary,
  exchange: Exchange,
  number: Int,
  judgment: Judgment,
  on.rule: Text,
) {
  var is_editing = false

  <article class="exchange" aria-label="Exchange {number}" tabindex="-1">
    <span class="question-number">{number}</span>
    if @is_editing {
      <PairEditor interview_id={interview.id} exchange={exchange} on.close={@is_editing = false}/>
    } else {
      <ExchangeBody
        interview={interview}
        exchange={exchange}
        number={number}
        judgment={judgment}
        on.rule={on.rule(value)}
        on.edit={@is_editing = true}
      />
    }
  </article>
}

view ExchangeBody(
  interview: Summary,
  exchange: Exchange,
  number: Int,
  judgment: Judgment,
  on.rule: Text,
  on.edit,
) {
  live decision = calls.deciding_on(exchange.pair)

  fn remove() {
    is_sure = await dialog.confirm(
      "Remove question {number} and its answer?",
      accept: "Remove",
      is_destructive: true,
    )
    if is_sure {
      await Server.transcript.remove(interview.id, exchange.id, @decision.seen)
    }
  }

  <div class="said">
    <Speech class="question" text={exchange.pair.question}/>
    <Speech class="answer" text={exchange.pair.answer}/>
    <RulingNote ruling={exchange.ruling} counted={judgment.counted}/>
  </div>
  <div class="margin">
    <ExchangeLabel interview={interview} exchange={exchange} number={number}/>
    <span class="length muted">{speech.word_count(exchange.words)}</span>
    if judgment.is_ending() { <EndingName/> }
    if interview.is_mine {
      <div class="tools">
        <button
          class="ghost icon small"
          aria-label="Correct question {number}"
          data-tip="Correct"
          on.click={on.edit()}
        >
          <Icon name={icons.pencil}/>
        </button>
        <button
          class="ghost icon small"
          aria-label="Remove question {number}"
          data-tip="Remove"
          on.click={await remove()}
        >
          <Icon name={icons.trash_2}/>
        </button>
      </div>
    } else {
      <RuleButton exchange={exchange} number={number} on.rule={on.rule(value)}/>
    }
  </div>
}
