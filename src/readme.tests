// The example under "Trying it" in README.md. If this has to change, so does that.
import test_tabs { BrowserTab, css, open_tab }
import server/scenarios
import ./account { join_by_form, sign_in_by_form }
import ./main { play }

with scenarios, test_tabs

const pasted = """
  Q: What was Friday like at home?
  A: My mother was up before dawn, and by noon the whole street smelled of bread. We children scrubbed the floor, polished the candlesticks and ran to the baker with the cholent pot, and my father came home early with a guest.
  Q: Was the guest a relative?
  A: No.
  Q: Those were happy times, weren't they?
  A: I suppose so. [sighs]
  Q: Who was the guest, then?
  A: A student from the yeshiva, who had nowhere else to eat.
  Q: How did the evening end?
  A: We sang until the candles went out.
  """

fn new_student(name: Str, code: Str) -> BrowserTab {
  tab = open_tab("/", browser: name)
  join_by_form(tab, name)
  tab.type("Class code", code)
  tab.click("Join the class")
  tab
}

test "the README's example goes from a new class to the figures that it shows" {
  set_time_limit(2m)
  play(() => {
    desk = open_tab("/")
    sign_in_by_form(desk, "admin", "a-password")
    desk.click("Start a class")
    desk.type("Name of the class", "Spring workshop")
    desk.click("Start")
    code = copy desk.texts(css(".join-code code"))[0]
    (ann, bo) = (new_student("Ann", code), new_student("Bo", code))

    ann.click("New interview")
    ann.type("Title", "Fridays")
    ann.type("Who did you interview?", "Someone outside the class")
    ann.click("Start typing")
    ann.click("Paste a transcript")
    ann.paste("Transcript", pasted)
    expect ann.is_visible("5 questions found")
    ann.click("Add them")
    ann.click("Hand in")

    desk.reload()
    desk.click("Share out")

    bo.reload()
    bo.click("A classmate's questions")
    for at, kind in ["Open", "Yes-or-no", "Leading", "Follow-up", "Open"] {
      bo.click("Question {at + 1}: {kind}")
    }

    ann.visit("/")
    ann.click("Fridays")
    ann.click("Findings")
    expect ann.texts(css(".column b")) == ["41", "1", "3", "11", "7"]
    expect ann.texts(css(".comparison .figure")) == ["24", "1", "3", "11"]
    expect ann.is_visible("3 questions in a row, from 1 to 3.")
    expect ann.texts(css(".ending-list :is(.question-number, .lengths)"))
      == ["2", "41 words, then 1"]
  })
}
