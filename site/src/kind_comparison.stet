// The four kinds of question side by side, for one interview or for several together.
import ../../share/findings { Measure, Median }
import ../../share/kinds { Kind }
import ./chart_scale { percent }
import ./kind_views { color_class, KindName }

data Figure { kind: Kind, median: Median }

pub view KindComparison(measures: [Measure]) {
  live figures = Kind.all.filter_map(kind => {
    Figure { kind, median: try findings.figure_for(measures, kind) }
  })

  live top = @figures.map(it => it.median.doubled()).max() else 0
  live unlabeled = measures.count(it => it.kind is none)

  <div class="comparison">
    <p class="verdict">{verdict(@figures)}</p>
    <ul>
      for kind in Kind.all { <KindRow kind={kind} measures={measures} top={@top}/> }
    </ul>
    <p class="footnote muted">
      "Each figure is the median number of words in that kind's answers."
      if @unlabeled > 0 {
        " {@unlabeled.with_noun("unlabeled question is", "unlabeled questions are")} left out."
      }
    </p>
  </div>
}

view KindRow(kind: Kind, measures: [Measure], top: Int) {
  live lengths = findings.lengths_for(measures, kind)

  <li class={color_class(kind)}>
    <KindName kind={kind}/>
    if findings.figure_for(measures, kind) is some(median) {
      <span class="track">
        <span class="bar" style.width="{percent(median.doubled(), top)}%"></span>
      </span>
      <strong class="figure">{median.text()}</strong>
      <small class="spread muted">{spread(@lengths)}</small>
    } else {
      <span class="track"></span>
      <span class="figure muted">"–"</span>
      <small class="spread muted">"No questions"</small>
    }
  </li>
}

fn spread(lengths: [Size]) -> Text {
  (least, most) = (lengths.min() else 0, lengths.max() else 0)
  count = lengths.size.with_noun("question", "questions")
  if least == most {
    count
  } else {
    "{count}, {least.with_commas()} to {most.with_commas()} words"
  }
}

fn verdict(figures: [Figure]) -> Text {
  if figures.size < 2 {
    return "The kinds can be compared once two of them have been labeled."
  }

  medians = figures.map(it => it.median.doubled())
  (least, most) = (medians.min() else 0, medians.max() else 0)
  if least == most {
    return "No kind of question drew longer answers than another."
  }

  "Answers were typically longest after {kinds_at(figures, most)} questions, and shortest after {kinds_at(figures, least)} ones."
}

// Names every kind that has this median, since they may tie.
fn kinds_at(figures: [Figure], doubled: Int) -> Text {
  tied = figures.filter(it => it.median.doubled() == doubled)
  tied.map(it => it.kind.title().lower_ascii()).join(" and ")
}

test "a tie names each kind, or says that there's no difference" {
  figure = Figure { kind: :open, median: Median { low: 4, high: 6 } }
  same = Figure { kind: :follow_up, median: Median { low: 5, high: 5 } }
  shorter = Figure { kind: :leading, median: Median { low: 4, high: 5 } }
  expect verdict([figure, same]) == "No kind of question drew longer answers than another."
  expect verdict([figure, shorter, same])
    == "Answers were typically longest after open and follow-up questions, and shortest after leading ones."
}
