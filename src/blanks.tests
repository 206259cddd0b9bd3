// Questions, answers, titles and names in which nothing can be seen.
import calls { Edit }
import test_tabs { css }
import server/scenarios { anonymous }
import ../share/pairs { AnswerText, QuestionText }
import ./account { signed_in }
import ./classes
import ./interviews { Details }
import ./main { play }
import ./people
import ./transcript
import ./workshop { details, new_interview, pair, questions_of, workshop }

with scenarios

test "an answer or a question with only an invisible character is refused as blank" with test_tabs {
  play(() => {
    class = workshop()
    id = new_interview(class)
    tab = class.ann.client.open_tab("/interviews/{id}")
    tab.type("Question 1", "Where?")
    tab.type("Answer", "\u{200f}")
    tab.click("Add to the transcript")
    expect questions_of(class, id).is_empty()
    expect tab.texts(css(".field-error"))
      == ["Enter an answer of up to 20,000 characters. If there was none, type [silence]."]
    expect tab.attribute("Answer", "aria-invalid") == "true"

    tab.type("Answer", "\u{200f}יאָ")
    tab.click("Add to the transcript")
    expect tab.texts(css(".exchange .length")) == ["1 word"]

    tab.click("Correct question 1")
    tab.type("Corrected question", each("\u{200b}", "\u{200f}"))
    tab.click("Save")
    expect questions_of(class, id) == ["Where?"]
    expect tab.texts(css(".field-error")) == ["Enter a question of up to 1,000 characters."]
    expect tab.attribute("Corrected question", "aria-invalid") == "true"
  })
}

table Piece      | text: Str  | is_seen: Bool {
  right_to_left  | "\u{200f}" | false
  embedding      | "\u{202b}" | false
  isolate        | "\u{2067}" | false
  soft_hyphen    | "\u{ad}"   | false
  zero_width     | "\u{200b}" | false
  no_break_space | "\u{a0}"   | false
  line           | "\n"       | false
  letter         | "ש"        | true
  dots           | "…"        | true
}

type Pieces = List<Piece> where it.size <= 4

test "however a text is saved, it's accepted just if some of it can be seen" (pieces: Pieces) {
  set_time_limit(2m)
  text = "\u{200e}{pieces.map(it => it.text).join("")}"
  play(() => {
    class = workshop()
    (ann, good) = (copy class.ann.client, pair("Where?", "In Vilne."))
    for typed in [pair(QuestionText(text), "In Vilne."), pair("Where?", AnswerText(text))] {
      id = new_interview(class, [good])
      question_id = copy ann.send(Server.transcript.exchanges(id))[0].id
      _ = ann.post_call(Server.transcript.correct(id, question_id, Edit.of(good, typed)))
      _ = ann.post_call(Server.transcript.add(id, typed))
      _ = ann.post_call(Server.transcript.add_several(id, [good, typed]))
      saved = ann.send(Server.transcript.exchanges(id)).map(it => it.pair)
      expect if pieces.any(it => it.is_seen) {
        saved == [typed, typed, good, typed]
      } else {
        saved == [good]
      }
    }
  })
}

test "however a title or a name is saved, it's refused if none of it can be seen" {
  play(() => {
    class = workshop()
    (ann, rivke) = (copy class.ann.client, copy class.instructor.client)
    (id, was) = (new_interview(class), details(class.cy.id))
    blank = Details { ..was, title: "\u{200f}" }
    no_title = "Enter a title of up to 120 characters."
    expect ann.send(Server.interviews.start(class.id, blank)) fails e and e.message == no_title
    expect ann.send(Server.interviews.update(id, Edit.of(was, blank))) fails e
      and e.message == no_title
    expect rivke.send(Server.classes.start("\u{200f}")) fails e and e.message == no_title
    renaming = Server.classes.rename(class.id, Edit.of("Spring workshop", "\u{200f} \u{200b}"))
    expect rivke.send(renaming) fails e and e.message == no_title

    no_name = "Enter a name of up to 100 characters."
    expect ann.send(Server.account.rename(Edit.of("ann", "\u{200f}"))) fails e
      and e.message == no_name
    joining = Server.account.join("\u{200f}", "di@example.com", "a-long-password", none)
    expect anonymous().send(joining) fails e and e.message == no_name
    inviting = Server.people.invite("\u{200f}", "di@example.com", :student)
    expect signed_in("admin").send(inviting) fails e and e.message == no_name

    expect ann.send(Server.account.rename(Edit.of("ann", "\u{200f}חנה"))) == "\u{200f}חנה"
  })
}

test "a form says why its blank title or name was refused" with test_tabs {
  play(() => {
    class = workshop()
    tab = class.ann.client.open_tab("/")
    tab.click("New interview")
    tab.type("Title", "\u{200f}")
    tab.type("Who did you interview?", "cy")
    tab.click("Start typing")
    expect tab.texts(css(".field-error")) == ["Enter a title of up to 120 characters."]
    tab.type("Title", "\u{200f}די קיך")
    tab.click("Start typing")
    expect tab.texts(css(".byline")).size == 1

    tab.visit("/account")
    tab.type("Your name, as your class sees it", "\u{200f}")
    tab.click("Save name")
    expect tab.is_visible("Enter a name of up to 100 characters.")

    desk = class.instructor.client.open_tab("/classes/{class.id}")
    desk.click("Rename")
    desk.type("Name of the class", "\u{200f}")
    desk.click("Save")
    expect desk.is_visible("Enter a title of up to 120 characters.")
  })
}
