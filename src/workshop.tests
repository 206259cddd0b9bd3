// The class that most scenes begin with, and the steps that they share. Helpers that read a screen
// are in screens.tests, and those that sign someone in are in account.tests and people.tests.
import calls { Edit, ExportCall, Seen }
import time
import server/scenarios { TestClient }
import ../share/exchanges { Exchange }
import ../share/kinds { Kind, Labels }
import ../share/pairs { AnswerText, Pair, QuestionText }
import ../share/stories { StoryLength }
import ../share/verdicts { Comment, Decision, Verdict }
import ./assignments
import ./classes
import ./enrollment
import ./interviews { Details, Summary }
import ./labeling { AskedQuestion }
import ./people { invited }
import ./rulings
import ./state { Title }
import ./transcript

// ## Classes

pub data Person { client: TestClient, id: Text }
pub data Workshop { id: Text, instructor: Person, ann: Person, bo: Person, cy: Person }

// Rivke teaches Ann, Bo and Cy.
pub fn workshop() -> Workshop {
  rivke = instructor("rivke")
  id = rivke.client.send(Server.classes.start("Spring workshop"))
  code = copy rivke.client.send(Server.classes.overview(id)).join_code
  Workshop {
    id,
    instructor: rivke,
    ann: student("ann", code),
    bo: student("bo", code),
    cy: student("cy", code),
  }
}

pub fn instructor(name: Str) -> Person {
  (client, id) = invited(name, :instructor)
  Person { client, id }
}

pub fn student(name: Str, code: Str) -> Person {
  (client, id) = invited(name)
  client.send(Server.enrollment.join(code))
  Person { client, id }
}

pub fn join_code(class: Workshop) -> Text {
  class.instructor.client.send(Server.classes.overview(class.id)).join_code
}

// For a scene that needs a fourth student.
pub fn add_di(class: Workshop) -> Person { student("di", join_code(class)) }

pub fn remove_student(class: Workshop, student_id: Str) {
  class.instructor.client.send(Server.classes.remove_student(class.id, student_id))
}

pub fn set_story_length(class: Workshop, length: StoryLength) {
  was = class.instructor.client.send(Server.classes.overview(class.id)).story_length
  _ = class.instructor.client.send(Server.classes.set_story_length(class.id, Edit.of(was, length)))
}

// Starts a class that these students join too.
pub fn another_class(
  class: Workshop,
  teacher: Person,
  title: Title,
  students: [Person],
) -> Workshop {
  id = teacher.client.send(Server.classes.start(title))
  other = Workshop { ..class, id, instructor: teacher }
  code = join_code(other)
  for member in students { member.client.send(Server.enrollment.join(code)) }
  other
}

// Rivke teaches Spring and Summer, and Moyshe teaches Fall. Ann, Bo and Cy are in all three. `id`
// is the kitchen's, which is handed in to Spring.
pub data Year { spring: Workshop, summer: Workshop, fall: Workshop, id: Text }

pub fn year() -> Year {
  spring = workshop()
  students = [spring.ann, spring.bo, spring.cy]
  summer = another_class(spring, spring.instructor, "Summer workshop", students)
  fall = another_class(spring, instructor("moyshe"), "Fall workshop", students)
  set_story_length(summer, 30)
  set_story_length(fall, 100)
  id = kitchen(spring)
  spring.ann.client.send(Server.assignments.hand_in(id))
  Year { spring, summer, fall, id }
}

// ## Interviews

pub fn details(narrator_id: Text?) -> Details {
  Details { title: "The kitchen", narrator_id, held_on: time.date(Clock.now()) }
}

pub fn pair(question: QuestionText, answer: AnswerText) -> Pair { Pair { question, answer } }

// Ann types up her interview with Cy.
pub fn new_interview(class: Workshop, said: [Pair] = []) -> Text {
  id = class.ann.client.send(Server.interviews.start(class.id, details(class.cy.id)))
  class.ann.client.send(Server.transcript.add_several(id, said))
  id
}

pub fn handed_in(class: Workshop, interviewer: Person, narrator_id: Text? = none) -> Text {
  id = interviewer.client.send(Server.interviews.start(class.id, details(narrator_id)))
  interviewer.client.send(Server.transcript.add(id, pair("Who?", "Me.")))
  interviewer.client.send(Server.assignments.hand_in(id))
  id
}

// Ann types up an interview, and the instructor has Bo label it. Returns its id and its questions.
pub fn assigned_interview(class: Workshop, said: [Pair]) -> (Text, List<AskedQuestion>) {
  id = new_interview(class, said)
  class.instructor.client.send(Server.assignments.assign(id, class.bo.id))
  (id, class.bo.client.send(Server.labeling.sheet(id)).questions)
}

// Ann types up answers of these lengths, and Bo gives their questions these labels.
pub fn labeled_interview(class: Workshop, rows: [(Kind?, Size)]) -> Text {
  said = List.filled_by(rows.size, i => {
    pair(QuestionText("Question {i + 1}?"), AnswerText("word ".repeat(rows[i].1).trim()))
  })

  (id, asked) = assigned_interview(class, said)
  for i, question in asked { class.bo.client.send(label(id, question, rows[i].0)) }
  id
}

// Its endings are questions 2, 6 and 8.
pub fn kitchen(class: Workshop) -> Text {
  labeled_interview(class, [
    (:open, 80), (:yes_or_no, 2), (:leading, 3), (:follow_up, 60), (:follow_up, 120),
    (:leading, 30), (:open, 45), (none, 4), (:open, 50), (:yes_or_no, 13),
  ])
}

pub fn move_to(class: Workshop, id: Str) {
  class.ann.client.send(Server.interviews.move(id, class.id))
}

// ## Calls for a scene to send

pub fn label(id: Str, question: AskedQuestion, kind: Kind?) -> ExportCall<()> {
  Server.labeling.label(question.id, id, Seen.of(question.text), kind)
}

pub fn overrule(id: Str, question: AskedQuestion, kind: Kind?) -> ExportCall<()> {
  Server.labeling.overrule(question.id, id, Seen.of(question.text), kind)
}

pub fn rule(
  id: Str,
  seen: Exchange,
  verdict: Verdict,
  comment: Comment = "",
) -> ExportCall<Decision?> {
  change = Edit<Decision?>.of(seen.ruling?.decision, Decision { verdict, comment })
  Server.rulings.rule(id, seen.id, Seen.of(seen.revision), change)
}

// Ann changes a question or its answer, in a way that leaves its length as it was.
pub fn fix_typo(id: Str, seen: Exchange, in_question: Bool = false) -> ExportCall<Pair> {
  Pair { question, answer } = seen.pair
  fixed = if in_question {
    pair(QuestionText("{question}?"), answer)
  } else {
    pair(question, AnswerText("{answer}."))
  }

  Server.transcript.correct(id, seen.id, Edit.of(seen.pair, fixed))
}

// ## What the server has

pub fn typed_in(class: Workshop, id: Str) -> List<Exchange> {
  class.ann.client.send(Server.transcript.exchanges(id))
}

pub fn questions_of(class: Workshop, id: Str) -> List<Text> {
  typed_in(class, id).map(it => Text(it.pair.question))
}

pub fn labels_of(class: Workshop, id: Str) -> List<Labels> {
  typed_in(class, id).map(it => it.labels)
}

// Gives the newest interview first.
pub fn listed(class: Workshop) -> List<Summary> {
  class.instructor.client.send(Server.assignments.in_class(class.id))
}

// Gives the oldest interview's first.
pub fn labelers(class: Workshop) -> List<Text> {
  listed(class).reversed().map(it => it.labeler else "")
}
