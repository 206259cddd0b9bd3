// The chart of each answer's length through an interview.
import ../../share/findings { Measure, Run }
import ../../share/kinds { Kind }
import ../../share/stories { Judgment }
import ./chart_overview { ChartOverview }
import ./chart_scale { percent }
import ./kind_views
import ./kind_views { color_class, KindMark, KindName }
import ./speech
import ./story_views { EndingMark, EndingName }

// This many bars are fitted to any screen. More keep their width, and may have to scroll.
const most_fitted_bars = 10

// Returns the numbers on the axis: 0, and up to five round steps, of which the last reaches `most`.
fn ticks_for(most: Int) -> List<Int> {
  var power = 1
  while 25 * power < most { power *= 10 }
  step = [power, 2 * power].first_where(it => 5 * it >= most) else (5 * power)
  List.filled_by(max(1, most.ceil_div(step)) + 1, i => i * step)
}

expect ticks_for(0) == [0, 1]
expect ticks_for(25) == [0, 5, 10, 15, 20, 25]
expect ticks_for(26) == [0, 10, 20, 30]
expect ticks_for(61) == [0, 20, 40, 60, 80]

pub view LengthChart(
  measures: [Measure],
  judgments: [Judgment],
  run: Run?,
  chosen: Int,
  on.choose: Int,
) {
  live ticks = ticks_for(measures.map(it => it.words).max() else 0)
  live top = @ticks.last() else 1

  <figure class="length-chart" class.long={measures.size > most_fitted_bars}>
    if measures.size > most_fitted_bars {
      <ChartOverview
        measures={measures}
        judgments={judgments}
        chosen={chosen}
        on.choose={on.choose(value)}
      />
    }
    <div class="axis" aria-hidden="true">
      for tick in @ticks {
        <span style.bottom="{percent(tick, @top)}%">{tick.with_commas()}</span>
      }
    </div>
    <div id="plot-window" class="plot-window">
      <div class="plot">
        <div class="backdrop" aria-hidden="true">
          if run is some(found) { <RunBand run={found} count={measures.size}/> }
          for tick in @ticks { <i style.bottom="{percent(tick, @top)}%"></i> }
        </div>
        for index, measure in measures key index {
          <Column
            id="bar-{index}"
            number={index + 1}
            measure={measure}
            is_ending={judgments[index].is_ending()}
            top={@top}
            aria-pressed={index == chosen}
            on.click={on.choose(index)}
          />
        }
      </div>
    </div>
    <figcaption>
      for kind in Kind.all { <KindName kind={kind}/> }
      if measures.any(it => it.kind is none) { <KindName kind={none}/> }
      if judgments.any(it => it.is_ending()) { <EndingName/> }
      if run is not none {
        <span class="kind"><i class="run-swatch"></i>"Longest run without a follow-up"</span>
      }
    </figcaption>
  </figure>
}

view RunBand(run: Run, count: Int) {
  <div
    class="run-band"
    style.left="{percent(run.start, count)}%"
    style.width="{percent(run.size(), count)}%"
  ></div>
}

view Column(number: Int, measure: Measure, is_ending: Bool, top: Int, ...button) {
  live ending = if is_ending { ", ended the story" } else { "" }
  live description = "Question {number}, {kind_views.title(measure.kind)}: {speech.word_count(measure.words)}{@ending}"

  <button
    class="plain column {color_class(measure.kind)}"
    aria-label={@description}
    data-tip={@description}
    ...
  >
    <span class="bar-room">
      <span class="bar" style.height="{percent(measure.words, top)}%">
        if is_ending { <EndingMark/> }
        <b>{measure.words}</b>
      </span>
    </span>
    <KindMark kind={measure.kind}/>
    <small>{number}</small>
  </button>
}

// A small picture of the same chart, for a card.
pub view Skyline(measures: [Measure]) {
  live top = measures.map(it => it.words).max() else 0

  <div class="skyline" aria-hidden="true">
    for index, measure in measures key index {
      <span
        class="bar {color_class(measure.kind)}"
        style.height="{percent(measure.words, @top)}%"
      ></span>
    }
  </div>
}
