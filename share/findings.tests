fn figure_of(lengths: [Size]) -> Text? {
  figure_for(lengths.map(words => Measure { kind: :open, words }), :open)?.text()
}

test "a figure is the median, and not the mean" {
  expect figure_of([]) is none
  expect figure_of([0]) == "0"
  expect figure_of([900, 2, 10]) == "10"
  expect figure_of([100, 9, 2, 20]) == "14.5"
  expect figure_of([0, 1]) == "0.5"
  expect figure_of([7, 7, 7, 1]) == "7"
  expect figure_of([1_000, 1_001]) == "1,000.5"
}

test "unlabeled questions and other kinds are left out of a figure" {
  measures = [
    Measure { kind: none, words: 500 },
    Measure { kind: :open, words: 40 },
    Measure { kind: :leading, words: 3 },
  ]
  expect Kind.all.map(kind => figure_for(measures, kind)?.text() else "-") == ["40", "-", "3", "-"]
}

// Each letter is a question's kind, and "?" is one with no label.
fn run_in(letters: Str) -> Run? {
  longest_run(letters.bytes.map(letter => Measure {
    kind: Kind.all.first_where(kind => kind.name[0] == letter),
    words: 1,
  }))
}

test "the longest run may be at the start, in the middle or at the end" {
  expect run_in("oylfo") == Run { start: 0, end: 3 }
  expect run_in("ofyyfo") == Run { start: 2, end: 4 }
  expect run_in("offyly") == Run { start: 3, end: 6 }
  expect run_in("ooo") == Run { start: 0, end: 3 }
}

test "the earlier of two equal runs is shown, and an unlabeled question ends a run" {
  expect run_in("oyfly") == Run { start: 0, end: 2 }
  expect run_in("o?yy???") == Run { start: 2, end: 4 }
  expect run_in(each("", "???", "ff", "f?f")) is none
}
