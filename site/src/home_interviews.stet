// A student's own interviews, on the first screen.
import icons { Icon }
import locale
import ../../src/enrollment { JoinedClass }
import ../../src/interviews { Summary }
import ./interview_forms { NewInterviewDialog }
import ./kind_comparison { KindComparison }
import ./length_chart { Skyline }
import ./stage { StageBadge }
import ./story_views { EndingCount, PooledTallies }

pub view MyInterviews(mine: [Summary], joined: [JoinedClass]) {
  var is_starting = false

  <section>
    <header>
      <h2>"Your interviews"</h2>
      if not joined.is_empty() {
        <button class="primary" on.click={@is_starting = true}>
          <Icon name={icons.plus}/>
          "New interview"
        </button>
      }
    </header>
    if mine.is_empty() {
      <p class="empty">
        "Interview a classmate, and then type up each question and its answer here."
      </p>
    }
    <ul class="cards">
      for interview in mine { <InterviewCard interview={interview}/> }
    </ul>
    if @is_starting {
      <NewInterviewDialog joined={joined} on.close={@is_starting = false}/>
    }
  </section>
}

// With just one labeled interview, this would only repeat that interview's own findings.
pub view MyFigures(mine: [Summary]) {
  if mine.count(interview => interview.measures.any(it => it.kind is not none)) > 1 {
    <section>
      <h2>"Across your interviews"</h2>
      <div class="card"><KindComparison measures={mine.flat_map(it => it.measures)}/></div>
      <div class="card"><PooledTallies interviews={mine}/></div>
    </section>
  }
}

view InterviewCard(interview: Summary) {
  <li class="card interview-card">
    <h3><a href="/interviews/{interview.id}"><bdi>{interview.details.title}</bdi></a></h3>
    <p class="muted">
      if interview.narrator is some(narrator) { "With " <bdi>{narrator}</bdi> " · " }
      {locale.date(interview.details.held_on)}
    </p>
    <EndingCount interview={interview}/>
    <Skyline measures={interview.measures}/>
    <footer>
      <StageBadge interview={interview}/>
      <span class="muted">{interview.measures.size.with_noun("question", "questions")}</span>
    </footer>
  </li>
}
