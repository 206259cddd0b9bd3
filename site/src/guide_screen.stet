// What the four kinds are, who sees what, and the findings of an example.
import ../../share/stories { usual_story_length }
import ./example
import ./findings_view { Findings }
import ./kind_views { KindGuide }
import ./layout { Shell }
import ./story_views { EndingMark }

view GuideScreen() at "/guide" in Shell {
  <title>"Guide"</title>
  <header><h1>"How it works"</h1></header>
  <ol class="steps">
    <li>
      <h3>"Type it up"</h3>
      <p>
        "Interview a classmate, and type each question and answer in Yiddish or English. Only you and your instructor see the answers."
      </p>
    </li>
    <li>
      <h3>"A classmate labels it"</h3>
      <p>
        "When you hand it in, your instructor picks a labeler, who sees only the questions. The instructor can overrule any label."
      </p>
    </li>
    <li>
      <h3>"See what opened the story"</h3>
      <p>
        "Each kind's figure is the median number of words in its answers, so that one long story doesn't decide it."
      </p>
    </li>
  </ol>
  <section>
    <h2>"The four kinds of question"</h2>
    <KindGuide/>
  </section>
  <section class="story-guide">
    <h2>"Where stories end"</h2>
    <p>
      "A story is an answer of at least {usual_story_length} words, unless your instructor sets another length. The next question ended it if its own answer isn't a story, and has at most a quarter as many words. Each ending is marked "
      <EndingMark/>
      " on the chart and in the transcript."
    </p>
    <p>
      "Each kind has a tally. “Ended 2 of 3” means that you asked three such questions right after a story, and two of them ended it."
    </p>
    <p>
      "Counting can't tell a quick “What year?” from an interruption, so your instructor can rule that a question did or didn't end a story, and add a comment. Your labeler never sees those, but if you move the interview to another class, its instructor does. A ruling lapses if you change that question or the one before, or either answer, or move them apart. Counting then decides again, and the comment stays."
    </p>
  </section>
  <section>
    <h2>"The findings of a made-up interview"</h2>
    <Findings exchanges={example.exchanges()} story_length={usual_story_length}/>
  </section>
}
