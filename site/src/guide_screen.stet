// What the four kinds are, who sees what, and the findings of an example.
import ../../share/stories { usual_story_length }
import ./example
import ./findings_view { Findings }
import ./kind_views { KindGuide }
import ./layout { Shell }

view GuideScreen() at "/guide" in Shell {
  <title>"Guide"</title>
  <header><h1>"How it works"</h1></header>
  <ol class="steps">
    <li>
      <h3>"Type it up"</h3>
      <p>
        "Interview a classmate, and type each question and answer in Yiddish or English. Only you and your instructor see the answers."
      </p>
    </li>
    <li>
      <h3>"A classmate labels it"</h3>
      <p>
        "When you hand it in, your instructor picks a labeler, who sees only the questions. The instructor can overrule any label."
      </p>
    </li>
    <li>
      <h3>"See what opened the story"</h3>
      <p>
        "Each kind's figure is the median number of words in its answers, so that one long story doesn't decide it."
      </p>
    </li>
  </ol>
  <section>
    <h2>"The four kinds of question"</h2>
    <KindGuide/>
  </section>
  <section>
    <h2>"The findings of a made-up interview"</h2>
    <Findings exchanges={example.exchanges()} story_length={usual_story_length}/>
  </section>
}
