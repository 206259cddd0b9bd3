// The flag on a question that has lost the instructor's label.
import calls { Edit }
import test_tabs { css }
import server/scenarios { kill, start }
import ../share/kinds { Labels }
import ../share/pairs { Pair }
import ./main { play }
import ./screens { in_class_table }
import ./transcript
import ./workshop { assigned_interview, label, labels_of, overrule, pair, workshop, Workshop }

with scenarios, test_tabs

const flag = "Reworded since the instructor labeled it"

fn correct(class: Workshop, id: Str, question_id: Str, was: Pair, now: Pair) {
  _ = class.ann.client.send(Server.transcript.correct(id, question_id, Edit.of(was, now)))
}

// Returns the flagged questions, which Ann and Rivke have to agree on.
fn flagged(class: Workshop, id: Str) -> List<Text> {
  shown = [copy class.ann, copy class.instructor].map(reader => {
    tab = reader.client.open_tab("/interviews/{id}")
    expect tab.texts(css(".reworded")).all(it => it == flag)
    tab.texts(css(".exchange:has(.reworded) .question"))
  })

  expect shown[0] == shown[1]
  shown[0]
}

test "a question that loses the instructor's label is flagged until the instructor labels it" {
  play(() => {
    class = workshop()
    (first, second) = (pair("Where?", "In Vilne."), pair("When?", "In 1938."))
    (id, asked) = assigned_interview(class, [first, second])
    for question in asked { class.bo.client.send(label(id, question, :open)) }
    class.instructor.client.send(overrule(id, asked[0], :leading))
    expect in_class_table(class, ".reworded").is_empty()

    correct(class, id, asked[0].id, first, pair("Where ?", "In Vilne."))
    correct(class, id, asked[0].id, pair("Where ?", "In Vilne."), first)
    correct(class, id, asked[1].id, second, pair("What year?", "In 1938."))
    expect labels_of(class, id) == [Labels {}, Labels {}]
    expect flagged(class, id) == ["Where?"]
      and in_class_table(class, ".reworded")
        == ["1 question reworded since an instructor labeled it"]

    class.bo.client.send(label(id, asked[0], :open))
    class.ann.client.send(Server.transcript.move(id, asked[0].id, none))
    kill()
    start([])
    expect flagged(class, id) == ["Where?"]
    expect not class.bo.client.open_tab("/label/{id}").has_text(css("body"), flag)
    desk = class.instructor.client.open_tab("/interviews/{id}")
    expect desk.texts(css(".exchange .kind-name")) == ["Unlabeled", "Open"]

    desk.click("Label of question 2")
    desk.click(css("[role=menu] .kind-name", text: "Open"))
    expect flagged(class, id).is_empty() and in_class_table(class, ".reworded").is_empty()
  })
}
