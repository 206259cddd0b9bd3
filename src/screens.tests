// Helpers that read a screen back, for the scenes of more than one file.
import test_tabs { BrowserTab, css }
import ./workshop { Workshop }

// Returns the numbers in the list, which the chart and the transcript have to agree with.
pub fn endings(tab: BrowserTab) -> List<Text> {
  tab.click("Transcript")
  numbers = tab.texts(css(".exchange:has(.ending) > .question-number"))
  tab.click("Findings")
  expect tab.texts(css(".column:has(.ending-mark) small")) == numbers
  expect tab.texts(css(".ending-list .question-number")) == numbers
  numbers
}

pub fn tallies(tab: BrowserTab) -> List<Text> {
  tab.texts(css(".tallies li :is(.kind-name, .tally)")).chunks(2).list().map(row => row.join(" "))
}

// What the instructor sees of this selector, in the class's table of interviews.
pub fn in_class_table(class: Workshop, selector: Str) -> List<Text> {
  class.instructor.client.open_tab("/classes/{class.id}").texts(css("td {selector}"))
}
