// Each word is a question, as in "O80": its kind's letter, or ? for none, and its answer's length.
fn interview(text: Str) -> List<Measure> {
  text.words().list().map(word => Measure {
    kind: Kind.all.first_where(kind => kind.name[0] == word.lower_ascii()[0]),
    words: Size(word[1..].to_int() else panic("it's a number")),
  })
}

const kitchen = "O80 Y2 L3 F60 F120 L30 O45 ?4 O50 Y13"

fn verdicts(text: Str) -> List<Verdict?> { judge(interview(text), 40).map(it => it.verdict) }

fn endings(text: Str, story_length: StoryLength) -> List<Int> {
  var numbers = List<Int>()
  for index, judged in judge(interview(text), story_length) {
    if judged.is_ending() { numbers.push(index + 1) }
  }

  numbers
}

// They're in the order open, yes-or-no, leading and follow-up.
fn tallies(text: Str, story_length: StoryLength) -> List<Text> {
  judgments = judge(interview(text), story_length)
  Kind.all.map(kind => tally_for(judgments, kind).map(it => "{it.ended} of {it.asked}") else "-")
}

test "a story ends at an answer that isn't one, and has at most a quarter as many words" {
  expect verdicts(each("O40 O10", "O200 O39", "O100 O0", "O43 O10")) == [none, :ended]
  expect verdicts(each("O40 O11", "O200 O40", "O43 O11")) == [none, :not_ended]
  expect verdicts(each("O39 O1", "O3 O100")) == [none, none]
  expect verdicts("O100 O2 O1") == [none, :ended, none]
  expect verdicts("O100") == [none] and verdicts("").is_empty()
}

test "the endings and the tallies follow the story length" {
  expect endings(kitchen, 40) == [2, 6, 8]
  expect tallies(kitchen, 40) == ["-", "1 of 2", "1 of 1", "0 of 1"]
  expect endings(kitchen, 30) == [2, 8]
  expect tallies(kitchen, 30) == ["0 of 1", "1 of 2", "0 of 1", "0 of 1"]
  expect endings(kitchen, 100) == [6]
  expect tallies(kitchen, 100) == ["-", "-", "1 of 1", "-"]
}

test "a ruling wins whatever the lengths, but the first question is never after a story" {
  verdict = each(Verdict.all)
  measures = interview("O3 O100 O1 O2").map(it => Measure { ..it, ruled: verdict })
  expect judge(measures, 40).map(it => it.verdict) == [none, verdict, verdict, verdict]
}
