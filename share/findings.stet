// What an interview shows: how the kinds of question compare, and where follow-ups were missing.
import ./kinds { Kind }
import ./verdicts { Verdict }

// One question's kind, if it's labeled, and the number of words in its answer. `ruled` is the
// verdict of a ruling that hasn't lapsed.
pub data Measure { kind: Kind?, words: Size, ruled: Verdict? = none }

// ## Each kind's figure

// The median is halfway between these two. They're the same answer if there's an odd number.
pub data Median { low: Size, high: Size }

// The bars are drawn to this, and the kinds are ranked by it.
pub fn Median.doubled(self) -> Int {
  claim result - 2 * @low == 2 * @high - result

  @low + @high
}

pub fn Median.text(self) -> Text {
  // What's shown is as far above the lower middle as it's below the upper one.
  claim any whole: Size {
    (result == decimal_with_commas(whole) and whole - @low == @high - whole)
      or (result == decimal_with_commas(whole) + ".5" and whole - @low == @high - whole - 1)
  }

  whole = (@doubled() / 2).with_commas()
  if @doubled() % 2 == 0 { whole } else { "{whole}.5" }
}

pub fn lengths_for(measures: [Measure], kind: Kind) -> List<Size> {
  claim result == measures.filter(it => it.kind == some(kind)).map(it => it.words)

  measures.filter(it => it.kind == kind).map(it => it.words)
}

// Returns none if no question is of this kind.
pub fn figure_for(measures: [Measure], kind: Kind) -> Median? {
  claim (result is none) == not measures.any(it => it.kind == kind)
  claim if result is some(figure) {
    is_median(figure, measures.filter(it => it.kind == some(kind)).map(it => it.words))
  }

  // No kind is credited with a length that none of its own answers had.
  claim if result is some(figure) {
    figure.low <= figure.high
      and (any it in measures { it.kind == some(kind) and it.words == figure.low })
      and (any it in measures { it.kind == some(kind) and it.words == figure.high })
  }

  median(lengths_for(measures, kind))
}

// Fewer than half of the lengths are below the lower middle, and at least half are no greater than
// it. The upper middle is its mirror image. Just one pair of numbers fits that.
spec fn is_median(figure: Median, lengths: [Size]) -> Bool {
  2 * lengths.count(n => n < figure.low) < lengths.size
    and 2 * lengths.count(n => n <= figure.low) >= lengths.size
    and 2 * lengths.count(n => n > figure.high) < lengths.size
    and 2 * lengths.count(n => n >= figure.high) >= lengths.size
}

fn median(lengths: [Size]) -> Median? {
  claim (result is none) == lengths.is_empty()
  claim if result is some(figure) { is_median(figure, lengths) }
  claim if result is some(figure) {
    figure.low <= figure.high and lengths.has(figure.low) and lengths.has(figure.high)
  }

  if lengths.is_empty() { return none }
  in_order = lengths.sorted()
  Median { low: in_order[(lengths.size - 1) / 2], high: in_order[lengths.size / 2] }
}

// ## The longest run without a follow-up

// The questions from `start` up to but not including `end`, counting from 0.
pub data Run { start: Size, end: Size } where start < end

pub fn Run.size(self) -> Size { @end - @start }
pub fn Run.has(self, index: Int) -> Bool { @start <= index < @end }

// An unlabeled question may yet turn out to be a follow-up, so it ends a run too.
spec fn is_run(measures: [Measure], start: Int, end: Int) -> Bool {
  0 <= start < end <= measures.size
    and every i in start..end { measures[i].kind is some(:open | :yes_or_no | :leading) }
}

// Every run among the first `count` questions is shorter than `best`, or as long and no earlier.
spec fn is_unbeaten(best: Run?, measures: [Measure], count: Int) -> Bool {
  every start in 0..count {
    every end in 0..=count {
      if is_run(measures, start, end) {
        best is some(run)
          and (end - start < run.end - run.start
            or (end - start == run.end - run.start and run.start <= start))
      }
    }
  }
}

// Returns the first of the longest runs, or none if there's no run at all.
pub fn longest_run(measures: [Measure]) -> Run? {
  claim if result is some(run) { is_run(measures, run.start, run.end) }
  claim is_unbeaten(result, measures, measures.size)

  // Nobody is told that they missed a follow-up in a stretch where they asked one.
  claim every i in 0..measures.size {
    if measures[i].kind == some(Kind.follow_up) and result is some(run) {
      i < run.start or i >= run.end
    }
  }

  var longest: Run? = none, start: Size = 0
  for index, measure in measures {
    invariant start <= index and (start == index or is_run(measures, start, index))
    invariant start == 0 or measures[start - 1].kind is none | some(:follow_up)

    // What's been found is a run,
    invariant if longest is some(run) { is_run(measures, run.start, run.end) and run.end <= index }

    // and none so far is better.
    invariant is_unbeaten(longest, measures, index)

    if measure.kind is none | some(:follow_up) {
      start = index + 1
    } else if index + 1 - start > (longest?.size() else 0) {
      longest = Run { start, end: index + 1 }
    }
  }

  longest
}
