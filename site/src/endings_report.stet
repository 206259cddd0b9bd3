// The part of an interview's findings that lists where its stories ended.
import ../../share/exchanges { Exchange }
import ../../share/stories { Judgment }
import ./kind_views { KindName }
import ./ruling_note { RulingNote }
import ./speech { Speech }
import ./story_views { Tallies }

pub view EndingsReport(
  exchanges: [Exchange],
  judgments: [Judgment],
  story_length: Int,
  on.choose: Int,
) {
  live count = judgments.count(it => it.is_ending())

  <hgroup>
    <h2>"Where stories ended"</h2>
    <p class="story-rule">
      "A story is an answer of at least {story_length} words. The next question ended it if its own answer isn't a story, and has at most a quarter as many words. The instructor can rule otherwise."
    </p>
  </hgroup>
  <div class="ending-list">
    <p class="ending-summary">
      if @count > 0 {
        "{@count.with_noun("question", "questions")} ended a story. Choose one to read both answers."
      } else if exchanges.any(it => it.words >= story_length)
          or judgments.any(it => it.verdict is not none) {
        "There was at least one story, and no question ended one."
      } else {
        "No answer reached {story_length} words, so there was no story to end."
      }
    </p>
    <ol>
      for index, exchange in exchanges if judgments[index].is_ending() {
        <li>
          <button class="plain" on.click={on.choose(index)}>
            <span class="question-number">{index + 1}</span>
            <KindName kind={exchange.labels.kind()}/>
            <small class="lengths muted">
              "{speech.word_count(exchanges[index - 1].words)}, then {exchange.words.with_commas()}"
            </small>
            <Speech text={exchange.pair.question}/>
          </button>
          <RulingNote ruling={exchange.ruling} counted={judgments[index].counted}/>
        </li>
      }
    </ol>
  </div>
  <Tallies judgments={judgments}/>
}
