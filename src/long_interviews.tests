// The findings of an interview that's too long for the screen.
import calls { Edit }
import test_tabs { BoundingBox, BrowserTab, css }
import server/scenarios { wait }
import ../share/pairs { AnswerText, QuestionText }
import ./main { play }
import ./transcript
import ./workshop { kitchen, new_interview, pair, typed_in, workshop }

with scenarios, test_tabs

// Every answer has 5 words, except that the one numbered `story` has 600.
fn findings_of(count: Size, story: Int, width: Int) -> BrowserTab {
  class = workshop()
  said = List.filled_by(count, i => {
    words = if i + 1 == story { 600 } else { 5 }
    pair(QuestionText("Question {i + 1}?"), AnswerText("word ".repeat(words).trim()))
  })

  tab = class.ann.client.open_tab("/")
  tab.resize(width, 800)
  tab.visit("/interviews/{new_interview(class, said)}?tab=findings")
  wait(1s)
  tab
}

fn is_across(inner: BoundingBox, outer: BoundingBox) -> Bool {
  outer.x - 1.0 <= inner.x and inner.x + inner.width <= outer.x + outer.width + 1.0
}

// The app's own bars take up the top and the bottom of a phone's window.
fn is_on_screen(tab: BrowserTab, selector: Str) -> Bool {
  box = tab.bounding_box(css(selector))
  box.y >= 45.0 and box.y + box.height <= 745.0
}

fn shows_chosen_bar(tab: BrowserTab) -> Bool {
  wait(1s)
  is_across(
    tab.bounding_box(css(".column[aria-pressed=true]")),
    tab.bounding_box(css(".plot-window")),
  )
}

test "a phone shows all 300 answers and the ending, and choosing that brings its bar into view" {
  set_time_limit(2m)
  play(() => {
    tab = findings_of(300, story: 289, width: 390)
    whole = tab.bounding_box(css(".whole"))
    expect whole.x >= 0.0 and whole.x + whole.width <= 390.0
    expect not tab.overflows_horizontally(css("html"))
    bars = tab.bounding_boxes(css(".whole .bar"))
    expect bars.size == 300 and bars.all(bar => is_across(bar, whole) and bar.width >= 1.0)
    expect bars.find_where(bar => bar.height > 40.0) == 288
    [mark] = tab.bounding_boxes(css(".whole .ending-mark")) else panic("there's one ending")
    expect (mark.x + mark.width / 2.0 - bars[289].x).abs() < 1.0
    expect shows_chosen_bar(tab)

    tab.type("Chosen question", "20")
    expect shows_chosen_bar(tab) and tab.texts(css(".chosen .question")) == ["Question 20?"]
    expect is_across(bars[19], tab.bounding_box(css(".in-view")))

    expect tab.texts(css(".ending-list .question-number")) == ["290"]
    tab.click(css(".ending-list button"))
    expect shows_chosen_bar(tab) and is_on_screen(tab, ".column[aria-pressed=true]")
    expect tab.texts(css(".column[aria-pressed=true] small")) == ["290"]
    expect tab.texts(css(".chosen .question")) == ["Question 289?", "Question 290?"]

    expect is_on_screen(tab, ".chosen-pairs") and tab.count(css(".unfold")) == 1
    tab.click("Show all of answer 289")
    expect tab.bounding_box(css(".chosen:first-child .answer")).height > 1_000.0
    tab.click("Fold answer 289")
    expect tab.bounding_box(css(".chosen:first-child .answer")).height < 100.0
  })
}

test "the overview is only shown while the chart is too long, and the chosen bar stays in view" {
  set_time_limit(2m)
  play(() => {
    tab = findings_of(30, story: 28, width: 1280)
    expect not tab.is_visible(css(".overview"))
    tab.resize(390, 800)
    expect shows_chosen_bar(tab) and tab.is_visible(css(".overview"))

    tab.point_at(css(".whole"), 1.0, 30.0)
    tab.pointer_down()
    tab.pointer_up()
    expect shows_chosen_bar(tab) and tab.texts(css(".chosen .question")) == ["Question 1?"]
  })
}

test "an answer of many characters or many lines is folded each time that it's chosen" {
  play(() => {
    class = workshop()
    answers: List<Text> = ["ש".repeat(501), "ש".repeat(500), "a\nb\nc\nd\ne\nf"]
    id = new_interview(class, answers.map(it => pair("Nu?", AnswerText(it))))
    tab = class.ann.client.open_tab("/interviews/{id}?tab=findings")
    tab.click("Show all of answer 3")
    expect tab.count(css(".folded")) == 0
    for (index, folded) in [(0, 1), (1, 0), (2, 1)] {
      tab.click(css("#bar-{index}"))
      expect tab.count(css(".folded")) == folded and tab.count(css(".unfold")) == folded
    }
  })
}

// Rivke has the kitchen's findings on her phone, with this as its answer 5.
fn kitchen_with(story: Str) -> BrowserTab {
  class = workshop()
  id = kitchen(class)
  fifth = copy typed_in(class, id)[4]
  change = Edit.of(fifth.pair, pair(fifth.pair.question, AnswerText(story)))
  _ = class.ann.client.send(Server.transcript.correct(id, fifth.id, change))
  desk = class.instructor.client.open_tab("/")
  desk.resize(390, 800)
  desk.visit("/interviews/{id}?tab=findings")
  desk
}

// The text ends with these words, and is cut off at its top and not at its bottom.
fn shows_last_words(tab: BrowserTab, within: Str, words: Str) -> Bool {
  wait(1s)
  selector = "{within} .folded-to-end"
  (window, whole) = (tab.bounding_box(css(selector)), tab.bounding_box(css("{selector} p")))
  tab.texts(css(selector))[0].ends_with(words)
    and is_on_screen(tab, selector)
    and is_across(whole, window)
    and whole.y < window.y - 100.0
    and (whole.y + whole.height - window.y - window.height).abs() < 1.0
}

test "the earlier of two answers is folded to its last words, and one by itself to its opening" {
  set_time_limit(2m)
  (word, last_words) = each(("word ", "and then the door opened"), ("באבע ", "און דעמאָלט"))
  blank_lines = each("", "\n\n\u{200f}\n \n\n")
  play(() => {
    desk = kitchen_with("{word.repeat(120)}{last_words}{blank_lines}")
    desk.click(css(".ending-list li:nth-child(2) button"))
    expect shows_last_words(desk, ".chosen:first-child", last_words)

    desk.click(css(".chosen .tools button"))
    expect desk.texts(css("dialog .question")) == ["Question 5?", "Question 6?"]
    expect shows_last_words(desk, "dialog", last_words)
    desk.click("Cancel")

    desk.click(css("#bar-4"))
    expect desk.count(css(".chosen .folded")) == 1 and desk.count(css(".folded-to-end")) == 0
    desk.click(css(".chosen .tools button"))
    expect desk.count(css("dialog .folded")) == 1 and desk.count(css(".folded-to-end")) == 0
  })
}
