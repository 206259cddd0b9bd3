// How the questions that ended a story are shown and tallied.
import ../../share/kinds { Kind }
import ../../share/stories { Judgment }
import ../../src/interviews { Summary }
import ./kind_views { KindName }

// It's a shape, so that nobody has to go by color.
pub view EndingMark(...span) {<span class="ending-mark" aria-hidden="true" ...>"▼"</span>}

pub view EndingName() {
  <span class="kind ending"><EndingMark/><span>"Ended the story"</span></span>
}

pub view EndingCount(interview: Summary) {
  live count = judgments_of(interview).count(it => it.is_ending())

  <p class="ending-count"><EndingMark/><span>{@count.with_noun("ending", "endings")}</span></p>
}

// Each interview is judged by itself, and by its own class's story length.
pub view PooledTallies(interviews: [Summary]) {
  <Tallies judgments={interviews.flat_map(judgments_of)}/>
}

fn judgments_of(interview: Summary) -> List<Judgment> {
  stories.judge(interview.measures, interview.story_length)
}

pub view Tallies(judgments: [Judgment]) {
  live asked = judgments.filter(it => it.verdict is not none)
  live unlabeled = @asked.count(it => it.kind is none)

  <div class="tallies">
    <h3>"Questions asked after a story"</h3>
    if @asked.is_empty() { <p class="muted">"There are none."</p> }
    <ul>
      for kind in Kind.all {
        tally = stories.tally_for(judgments, kind) else continue
        <li>
          <KindName kind={kind}/>
          <span class="tally">
            "ended {tally.ended.with_commas()} of {tally.asked.with_commas()}"
          </span>
        </li>
      }
    </ul>
    if @unlabeled > 0 {
      <p class="footnote muted">
        "{@unlabeled.with_noun("unlabeled question that follows a story is", "unlabeled questions that follow a story are")} left out."
      </p>
    }
  </div>
}
