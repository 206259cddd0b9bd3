// How the questions that ended a story are marked and tallied.
import ../../share/kinds { Kind }
import ../../share/stories { Judgment }
import ./kind_views { KindName }

// It's a shape, so that nobody has to go by color.
pub view EndingMark(...span) { <span class="ending-mark" aria-hidden="true" ...>"▼"</span> }

pub view EndingName() { <span class="kind ending"><EndingMark/><span>"Ended the story"</span></span> }

// This is for one interview, or for several that were each judged by themselves.
pub view Tallies(judgments: [Judgment]) {
  live asked = judgments.filter(it => it.verdict is not none)
  live unlabeled = @asked.count(it => it.kind is none)

  <div class="tallies">
    <h3>"Questions asked after a story"</h3>
    if @asked.is_empty() { <p class="muted">"There are none."</p> }
    <ul>
      for kind in Kind.all {
        tally = stories.tally_for(judgments, kind) else continue
        <li>
          <KindName kind={kind}/>
          <span class="tally">"ended {tally.ended.with_commas()} of {tally.asked.with_commas()}"</span>
        </li>
      }
    </ul>
    if @unlabeled > 0 {
      <p class="footnote muted">
        "{@unlabeled.with_noun("unlabeled question that follows a story is", "unlabeled questions that follow a story are")} left out."
      </p>
    }
  </div>
}
