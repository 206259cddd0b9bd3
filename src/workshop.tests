// The class that most scenes begin with.
import calls { Edit, ExportCall, Seen }
import time
import server/scenarios { TestClient }
import ../share/exchanges { Exchange }
import ../share/kinds { Kind, Labels }
import ../share/pairs { AnswerText, Pair, QuestionText }
import ../share/stories { StoryLength }
import ../share/verdicts { Comment, Decision, Verdict }
import ./assignments
import ./classes
import ./enrollment
import ./interviews { Details }
import ./labeling { AskedQuestion }
import ./people { invited }
import ./rulings
import ./state { Title }
import ./transcript

pub data Person { client: TestClient, id: Text }

pub data Workshop { id: Text, instructor: Person, ann: Person, bo: Person, cy: Person }

// Rivke teaches Ann, Bo and Cy.
pub fn workshop() -> Workshop {
  rivke = instructor("rivke")
  id = rivke.client.send(Server.classes.start("Spring workshop"))
  code = copy rivke.client.send(Server.classes.overview(id)).join_code
  Workshop {
    id,
    instructor: rivke,
    ann: student("ann", code),
    bo: student("bo", code),
    cy: student("cy", code),
  }
}

pub fn instructor(name: Str) -> Person {
  (client, id) = invited(name, :instructor)
  Person { client, id }
}

pub fn student(name: Str, join_code: Str) -> Person {
  (client, id) = invited(name)
  client.send(Server.enrollment.join(join_code))
  Person { client, id }
}

// For a scene that needs a fourth student.
pub fn add_di(class: Workshop) -> Person {
  student("di", class.instructor.client.send(Server.classes.overview(class.id)).join_code)
}

// Starts a class that these students join too.
pub fn another_class(
  class: Workshop,
  teacher: Person,
  title: Title,
  students: [Person],
) -> Workshop {
  id = teacher.client.send(Server.classes.start(title))
  code = copy teacher.client.send(Server.classes.overview(id)).join_code
  for member in students { member.client.send(Server.enrollment.join(code)) }
  Workshop { ..class, id, instructor: teacher }
}

pub fn details(narrator_id: Text?) -> Details {
  Details { title: "The kitchen", narrator_id, held_on: time.date(Clock.now()) }
}

// Ann types up her interview with Cy.
pub fn new_interview(class: Workshop, said: [Pair] = []) -> Text {
  id = class.ann.client.send(Server.interviews.start(class.id, details(class.cy.id)))
  class.ann.client.send(Server.transcript.add_several(id, said))
  id
}

pub fn pair(question: QuestionText, answer: AnswerText) -> Pair { Pair { question, answer } }

pub fn questions_of(class: Workshop, id: Str) -> List<Text> {
  class.ann.client.send(Server.transcript.exchanges(id)).map(it => Text(it.pair.question))
}

// Ann types up an interview, and the instructor has Bo label it. Returns its id and its questions.
pub fn assigned_interview(class: Workshop, said: [Pair]) -> (Text, List<AskedQuestion>) {
  id = new_interview(class, said)
  class.instructor.client.send(Server.assignments.assign(id, class.bo.id))
  (id, class.bo.client.send(Server.labeling.sheet(id)).questions)
}

pub fn label(id: Str, question: AskedQuestion, kind: Kind?) -> ExportCall<()> {
  Server.labeling.label(question.id, id, Seen.of(question.text), kind)
}

pub fn overrule(id: Str, question: AskedQuestion, kind: Kind?) -> ExportCall<()> {
  Server.labeling.overrule(question.id, id, Seen.of(question.text), kind)
}

pub fn labels_of(class: Workshop, id: Str) -> List<Labels> {
  class.ann.client.send(Server.transcript.exchanges(id)).map(it => it.labels)
}

// Ann types up answers of these lengths, and Bo gives their questions these labels.
pub fn labeled_interview(class: Workshop, rows: [(Kind?, Size)]) -> Text {
  said = List.filled_by(rows.size, i => {
    pair(QuestionText("Question {i + 1}?"), AnswerText("word ".repeat(rows[i].1).trim()))
  })

  (id, asked) = assigned_interview(class, said)
  for i, question in asked { class.bo.client.send(label(id, question, rows[i].0)) }
  id
}

// Its endings are questions 2, 6 and 8.
pub fn kitchen(class: Workshop) -> Text {
  labeled_interview(class, [
    (:open, 80), (:yes_or_no, 2), (:leading, 3), (:follow_up, 60), (:follow_up, 120),
    (:leading, 30), (:open, 45), (none, 4), (:open, 50), (:yes_or_no, 13),
  ])
}

pub fn set_story_length(class: Workshop, length: StoryLength) {
  was = class.instructor.client.send(Server.classes.overview(class.id)).story_length
  _ = class.instructor.client.send(Server.classes.set_story_length(class.id, Edit.of(was, length)))
}

pub fn typed_in(class: Workshop, id: Str) -> List<Exchange> {
  class.ann.client.send(Server.transcript.exchanges(id))
}

pub fn rule(
  id: Str,
  seen: Exchange,
  verdict: Verdict,
  comment: Comment = "",
) -> ExportCall<Decision?> {
  change = Edit<Decision?>.of(seen.ruling?.decision, Decision { verdict, comment })
  Server.rulings.rule(id, seen.id, Seen.of(seen.revision), change)
}

// Ann changes a question or its answer, in a way that leaves its length as it was.
pub fn fix_typo(id: Str, seen: Exchange, in_question: Bool = false) -> ExportCall<Pair> {
  Pair { question, answer } = seen.pair
  fixed = if in_question {
    pair(QuestionText("{question}?"), answer)
  } else {
    pair(question, AnswerText("{answer}."))
  }

  Server.transcript.correct(id, seen.id, Edit.of(seen.pair, fixed))
}

pub fn handed_in(class: Workshop, interviewer: Person, narrator_id: Text? = none) -> Text {
  id = interviewer.client.send(Server.interviews.start(class.id, details(narrator_id)))
  interviewer.client.send(Server.transcript.add(id, pair("Who?", "Me.")))
  interviewer.client.send(Server.assignments.hand_in(id))
  id
}

// Gives the oldest interview's first.
pub fn labelers(class: Workshop) -> List<Text> {
  class.instructor.client.send(Server.assignments.in_class(class.id))
    .reversed()
    .map(it => it.labeler else "")
}
