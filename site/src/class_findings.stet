// What a whole class's interviews show, for its instructor.
import ../../share/findings { Measure }
import ../../src/interviews { Summary }
import ./kind_comparison { KindComparison }
import ./length_chart { Skyline }
import ./story_views { EndingCount, PooledTallies }

pub view ClassFindings(interviews: [Summary]) {
  <div class="stack class-findings">
    <section class="card stack">
      <h2>"The kinds compared, across the class"</h2>
      <KindComparison measures={interviews.flat_map(it => it.measures)}/>
    </section>
    <section class="card stack">
      <h2>"Where stories ended, across the class"</h2>
      <PooledTallies interviews={interviews}/>
    </section>
    <ul class="cards">
      for interview in interviews if not interview.measures.is_empty() {
        <li class="card">
          <h3>
            <a href="/interviews/{interview.id}?tab=findings">
              <bdi>{interview.details.title}</bdi>
            </a>
          </h3>
          <p class="muted"><bdi>{interview.interviewer}</bdi></p>
          <EndingCount interview={interview}/>
          <Skyline measures={interview.measures}/>
          <footer class="run-size muted">{describe_run(interview.measures)}</footer>
        </li>
      }
    </ul>
  </div>
}

fn describe_run(measures: [Measure]) -> Text {
  if measures.all(it => it.kind is none) { return "Not labeled yet" }
  size = findings.longest_run(measures)?.size() else 0
  so_far = if measures.any(it => it.kind is none) { " so far" } else { "" }
  "Longest run without a follow-up: {size}{so_far}"
}
