// Which questions ended a story, and how often each kind did.
import ./findings { Measure }
import ./kinds { Kind }
import ./verdicts { Verdict }

// The fewest words that make an answer a story. Each class has its own.
pub type StoryLength = Int where 10 <= it <= 500, "Enter a whole number from 10 to 500."

pub const usual_story_length: StoryLength = 40

// One question's kind, if it's labeled, and its verdict, if it was asked after a story. `counted`
// is what the verdict would be with no ruling.
pub data Judgment { kind: Kind?, verdict: Verdict?, counted: Verdict? }

// ## One interview's endings

// Goes by the lengths of the answer before a question and of its own.
fn counted_verdict(before: Size, own: Size, story_length: StoryLength) -> Verdict? {
  claim (result is not none) == (before >= story_length)
  claim (result == some(Verdict.ended))
    == (before >= story_length and own < story_length and 4 * own <= before)

  if before < story_length { return none }
  if own < story_length and own <= before / 4 { :ended } else { :not_ended }
}

// `measures` has to be a single interview's, or one's last answer would lead into the next.
pub fn judge(measures: [Measure], story_length: StoryLength) -> List<Judgment> {
  claim result.size == measures.size
  claim every i, judged in result {
    judged.kind == measures[i].kind
      and (judged.verdict is not none) == is_after_story(measures, i, story_length)
      and (judged.verdict == some(Verdict.ended)) == is_ending(measures, i, story_length)
  }

  // What a ruling is shown to have overturned is the count's own verdict.
  claim every i, judged in result {
    if i > 0 {
      judged.counted == counted_verdict(measures[i - 1].words, measures[i].words, story_length)
    }
  }

  // Nobody is blamed for their first question, or for one that the instructor has cleared. Only the
  // instructor can blame them for one that drew a story or a longer answer.
  claim every i, judged in result {
    if judged.verdict == some(Verdict.ended) {
      i > 0
        and if measures[i].ruled is some(ruled) {
          ruled is :ended
        } else {
          measures[i].words < story_length and measures[i].words < measures[i - 1].words
        }
    }
  }

  List.filled_by(measures.size, i => {
    Measure { kind, words, ruled } = measures[i]
    if i == 0 { return Judgment { kind, verdict: none, counted: none } }
    counted = counted_verdict(measures[i - 1].words, words, story_length)
    Judgment { kind, verdict: if ruled is none { counted } else { ruled }, counted }
  })
}

spec fn is_after_story(measures: [Measure], i: Int, story_length: Int) -> Bool {
  0 < i < measures.size and (measures[i].ruled is not none or measures[i - 1].words >= story_length)
}

spec fn is_ending(measures: [Measure], i: Int, story_length: Int) -> Bool {
  is_after_story(measures, i, story_length)
    and if measures[i].ruled is some(ruled) {
      ruled is :ended
    } else {
      measures[i].words < story_length and 4 * measures[i].words <= measures[i - 1].words
    }
}

pub fn Judgment.is_ending(self) -> Bool { @verdict is some(:ended) }

// ## Each kind's tally

// Of the questions that were asked after a story, how many ended it.
pub data Tally { ended: Size, asked: Size }

// Returns none if no question of this kind was asked after a story.
pub fn tally_for(judgments: [Judgment], kind: Kind) -> Tally? {
  claim (result is none)
    == not judgments.any(it => it.kind == some(kind) and it.verdict is not none)
  claim if result is some(tally) {
    tally.asked == judgments.count(it => it.kind == some(kind) and it.verdict is not none)
      and tally.ended == judgments.count(it => it.kind == some(kind) and it.verdict is some(:ended))
  }

  // Nobody is shown "ended 0 of 0" or "ended 3 of 2".
  claim if result is some(tally) { 0 < tally.asked and tally.ended <= tally.asked }

  asked = judgments.count(it => it.kind == kind and it.verdict is not none)
  if asked == 0 { return none }
  Tally { ended: judgments.count(it => it.kind == kind and it.is_ending()), asked }
}
