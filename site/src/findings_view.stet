// What one interview shows, for its interviewer and the instructor.
import ../../share/findings { Run }
import ../../share/exchanges { Exchange, measures_of }
import ../../share/stories { Judgment, StoryLength }
import ./endings_report { EndingsReport }
import ./kind_comparison { KindComparison }
import ./kind_views { KindMark, KindName }
import ./length_chart { LengthChart }
import ./ruling_dialog { RuleButton }
import ./ruling_note { RulingNote }
import ./speech { FoldedAnswer, Speech }
import ./story_views { EndingName }

pub view Findings(
  exchanges: [Exchange],
  story_length: StoryLength,
  may_rule: Bool = false,
  on.rule: Text,
) {
  live measures = measures_of(exchanges)
  live judgments = stories.judge(@measures, story_length)
  live run = findings.longest_run(@measures)

  // Until a bar is chosen, the longest answer is shown.
  var chosen_id = ""
  live longest = @measures.map(it => it.words).max()
  live chosen = exchanges.find_where(it => it.id == @chosen_id)
    else (exchanges.find_where(it => it.words == @longest) else 0)

  fn show_ending(index: Int) {
    @chosen_id = exchanges.get(index)?.id else ""
    Window.scroll_to("plot-window")
    Window.focus("bar-{index}")
  }

  if not exchanges.is_empty() {
    <div class="findings">
      <section class="card through">
        <hgroup>
          <h2>"Words in each answer"</h2>
          <p>"From the first question to the last. Choose a bar to read what was said."</p>
        </hgroup>
        <LengthChart
          measures={@measures}
          judgments={@judgments}
          run={@run}
          chosen={@chosen}
          on.choose={@chosen_id = exchanges.get(value)?.id else ""}
        />
        // An ending or a ruling is read together with the pair before it.
        has_two = @judgments[@chosen].is_ending() or @measures[@chosen].ruled is not none
        first = if has_two { @chosen - 1 } else { @chosen }
        <div class="chosen-pairs" aria-live="polite">
          for index, exchange in exchanges if first <= index <= @chosen {
            <ChosenExchange
              exchange={exchange}
              number={index + 1}
              is_earlier={index < @chosen}
              is_longest={exchange.words == @longest}
              judgment={@judgments[index]}
            >
              if may_rule and index == @chosen {
                <RuleButton exchange={exchange} number={index + 1} on.rule={on.rule(value)}/>
              }
            </ChosenExchange>
          }
        </div>
      </section>
      <section class="card endings">
        <EndingsReport
          exchanges={exchanges}
          judgments={@judgments}
          story_length={story_length}
          on.choose={show_ending(value)}
        />
      </section>
      <section class="card">
        <h2>"The kinds compared"</h2>
        <KindComparison measures={@measures}/>
      </section>
      <section class="card longest-run">
        <h2>"Longest run without a follow-up"</h2>
        <RunReport exchanges={exchanges} run={@run}/>
      </section>
    </div>
  } else {
    <p class="empty">"The findings appear once the first question has been typed."</p>
  }
}

view ChosenExchange(
  exchange: Exchange,
  number: Int,
  is_earlier: Bool,
  is_longest: Bool,
  judgment: Judgment,
  children: view(),
) {
  <div class="chosen">
    <div class="margin">
      <span class="muted">"Question {number}"</span>
      <KindName kind={exchange.labels.kind()}/>
      <span class="length muted">
        {speech.word_count(exchange.words)}
        if is_longest { ", the longest" }
      </span>
      if judgment.is_ending() { <EndingName/> }
      children()
    </div>
    <div class="said">
      <Speech class="question" text={exchange.pair.question}/>
      <FoldedAnswer text={exchange.pair.answer} number={number} shows_end={is_earlier}/>
      <RulingNote ruling={exchange.ruling} counted={judgment.counted}/>
    </div>
  </div>
}

view RunReport(exchanges: [Exchange], run: Run?) {
  live unlabeled = exchanges.count(it => it.labels.kind() is none)

  if run is some(found) {
    <p class="verdict">{describe(found)}</p>
    <ol>
      for index, exchange in exchanges if found.has(index) {
        <li>
          <span class="question-number">{index + 1}</span>
          <KindMark kind={exchange.labels.kind()}/>
          <Speech text={exchange.pair.question}/>
          <small class="muted">{speech.word_count(exchange.words)}</small>
        </li>
      }
    </ol>
  } else if @unlabeled == exchanges.size {
    <p class="verdict">"This can be found once the questions are labeled."</p>
  } else {
    <p class="verdict">"There's none, since every labeled question is a follow-up."</p>
  }
  if 0 < @unlabeled < exchanges.size {
    <p class="footnote muted">
      "{@unlabeled.with_noun("question isn't", "questions aren't")} labeled yet, so there may be a longer run."
    </p>
  }
}

fn describe(run: Run) -> Text {
  if run.size() == 1 { return "Just one question, number {run.end}." }
  "{run.size()} questions in a row, from {run.start + 1} to {run.end}."
}
