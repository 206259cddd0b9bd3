// Generated steps are taken both on the server and on a plain list that follows NOTES.md, and the
// two are compared after each. This shows that what's allowed works, which no rule can.
import calls { Edit, ExportCall, Seen }
import server/scenarios { kill, start, TestClient }
import ../share/kinds { Kind, Labels }
import ../share/pairs { AnswerText, Pair, QuestionText }
import ../share/stories { StoryLength }
import ../share/verdicts { Comment, Decision, Ruling, Verdict }
import ./assignments
import ./classes
import ./interviews
import ./labeling
import ./main { play }
import ./rulings
import ./transcript
import ./workshop {
  another_class, assigned_interview, instructor, listed, pair, Person, typed_in, workshop, Workshop,
}

type Who = ann | bo | cy | rivke | moyshe
type Term = spring | fall
type Place = Int where 0 <= it <= 4
type Length = Int where 0 <= it <= 60
type Threshold = Int where 10 <= it <= 50

type Action =
  | paste(Length, Length)
  | reorder(Place, Place?)
  | remove(Place)
  | reword(Place)
  | answer_again(Place, Length)
  | label(Place, Kind?)
  | overrule(Place, Kind?)
  | rule(Place, Verdict)
  | withdraw(Place)
  | set_story_length(Threshold)
  | swap_labeler
  | move_to(Term)
  | restart

// With no `by`, it's taken by whoever may.
data Step { action: Action, by: Who? }
type Steps = List<Step> where it.size <= 12

data Row {
  id: Text,
  question: Text,
  words: Size,
  classmate: Kind? = none,
  instructor: Kind? = none,
  is_flagged: Bool = false,
  ruling: Ruling? = none,
}

data Model {
  rows: List<Row>,
  labeler: Who?,
  term: Term = :spring,
  story_length: StoryLength = 40,
  other_story_length: StoryLength = 20,  // of the class that it isn't in
}

// Rivke teaches all three students in Spring, and Moyshe teaches Ann and Bo in Fall.
data Classes { spring: Workshop, fall: Workshop }

// Returns the class that the interview should be in, and then the other.
fn Classes.as_of(self, model: Model) -> (Workshop, Workshop) {
  if model.term is :spring { (@spring, @fall) } else { (@fall, @spring) }
}

test "an interview agrees with a plain list, whoever does what to it" (steps: Steps)
    with scenarios {
  set_time_limit(5m)
  play(() => {
    class = workshop()
    fall = another_class(class, instructor("moyshe"), "Fall workshop", [class.ann, class.bo])
    workshop.set_story_length(fall, 20)
    both = Classes { spring: class, fall }
    var model = Model { rows: [new_row("a", 43), new_row("b", 0), new_row("c", 7)], labeler: :bo }
    (id, _) = assigned_interview(class, model.rows.map(pair_of))
    compare(both, id, edit model)

    // This gives every later step a ruling that it might make lapse.
    take_step(both, id, edit model, Step { action: :rule(2, :ended), by: none }, "At first")
    for number, step in steps {
      (was, revisions) = (copy model, revisions_of(class, id))
      take_step(both, id, edit model, step, "Question {number}")
      for at, row in copy model.rows {
        if row.ruling is some(ruling) and two_pairs(was, row.id) != two_pairs(model, row.id) {
          model.rows[at].ruling = Ruling { ..ruling, has_lapsed: true }
        }
      }

      compare(both, id, edit model)
      for question_id, revision in revisions_of(class, id) {
        old_revision = revisions.get(question_id) else continue
        is_same = two_pairs(was, question_id) == two_pairs(model, question_id)
        expect if is_same { revision == old_revision } else { revision > old_revision }
      }
    }
  })
}

// `wording` is a question that hasn't been used yet.
fn take_step(both: Classes, id: Str, edit model: Model, step: Step, wording: Str) {
  (class, _) = both.as_of(model)
  teacher: Who = if model.term is :spring { :rivke } else { :moyshe }
  entitled: Who = match step.action {
    :label(_, _) => model.labeler else :cy
    :overrule(_, _) | :rule(_, _) | :withdraw(_) | :set_story_length(_) | :swap_labeler => teacher
    else => :ann
  }

  who = step.by else entitled
  (client, may) = (copy person(both, who).client, who == entitled)
  match step.action {
    :paste(first, second) => {
      added = [new_row(wording, first), new_row("{wording} again", second)]
      sent = Server.transcript.add_several(id, added.map(pair_of))
      if is_accepted(client, sent, may) { model.rows.extend(added) }
    }
    :reorder(from, to) => {
      row = copy model.rows.get(from) else return
      next_id: Text? = if to is some(at) { model.rows.get(at)?.id } else { none }
      sent = Server.transcript.move(id, row.id, next_id)
      if is_accepted(client, sent, may and next_id != row.id) {
        model.rows.remove(from)
        model.rows.insert(model.rows.find_where(it => it.id == next_id) else model.rows.size, row)
      }
    }
    :remove(at) => {
      row = copy model.rows.get(at) else return
      sent = Server.transcript.remove(id, row.id, Seen.of(pair_of(row)))
      if is_accepted(client, sent, may) { model.rows.remove(at) }
    }
    :reword(at) => {
      row = copy model.rows.get(at) else return
      is_flagged = row.is_flagged or row.instructor is not none
      reworded = Row {
        id: row.id,
        question: wording,
        words: row.words,
        is_flagged,
        ruling: row.ruling,
      }

      if is_accepted(client, correction(id, row, reworded), may) { model.rows[at] = reworded }
    }
    :answer_again(at, words) => {
      row = copy model.rows.get(at) else return
      if is_accepted(client, correction(id, row, Row { ..row, words }), may) {
        model.rows[at].words = words
      }
    }
    :label(at, kind) => {
      row = copy model.rows.get(at) else return
      sent = Server.labeling.label(row.id, id, Seen.of(row.question), kind)
      if is_accepted(client, sent, who == model.labeler and row.instructor is none) {
        model.rows[at].classmate = kind
      }
    }
    :overrule(at, kind) => {
      row = copy model.rows.get(at) else return
      sent = Server.labeling.overrule(row.id, id, Seen.of(row.question), kind)
      if is_accepted(client, sent, may) {
        model.rows[at] = Row {
          ..row,
          instructor: kind,
          is_flagged: row.is_flagged and kind is none,
        }
      }
    }
    :rule(at, verdict) => {
      seen = copy typed_in(class, id).get(at) else return
      decision = Decision { verdict, comment: Comment(wording) }
      if is_accepted(client, workshop.rule(id, seen, verdict, decision.comment), may and at > 0) {
        model.rows[at].ruling = Ruling { decision, has_lapsed: false }
      }
    }
    :withdraw(at) => {
      row = copy model.rows.get(at) else return
      seen = row.ruling?.decision else Decision { verdict: :ended }
      if is_accepted(client, Server.rulings.withdraw(id, row.id, Seen.of(seen)), may) {
        model.rows[at].ruling = none
      }
    }
    :set_story_length(length) => {
      sent = Server.classes.set_story_length(class.id, Edit.of(model.story_length, length))
      if is_accepted(client, sent, may) { model.story_length = length }
    }
    :swap_labeler => {
      other: Who = if model.labeler is some(:bo) { :cy } else { :bo }
      sent = Server.assignments.assign(id, person(both, other).id)
      is_classmate = other is :bo or model.term is :spring
      if is_accepted(client, sent, may and is_classmate) { model.labeler = other }
    }
    :move_to(term) => {
      sent = Server.interviews.move(id, if term is :spring { both.spring.id } else { both.fall.id })
      if is_accepted(client, sent, may) and term != model.term {
        model = Model {
          rows: model.rows,
          labeler: if model.labeler is some(:cy) { none } else { model.labeler },
          term,
          story_length: model.other_story_length,
          other_story_length: model.story_length,
        }
      }
    }
    :restart => {
      kill()
      start([])
    }
  }
}

fn is_accepted<T: Owned>(client: TestClient, call: ExportCall<T>, is_allowed: Bool) -> Bool {
  status = client.post_call(call).status()
  expect if is_allowed { status == 200 } else { 400 <= status < 500 }
  is_allowed
}

// Compares what each of the five is sent, and gives the model's new rows their ids.
fn compare(both: Classes, id: Str, edit model: Model) {
  (class, other) = both.as_of(model)
  expect listed(other).is_empty()
  expect other.instructor.client.send(Server.transcript.exchanges(id)) fails e
    and e.kind is :not_found

  exchanges = typed_in(class, id)
  expect exchanges.map(it => it.pair) == model.rows.map(pair_of)
  for at, exchange in exchanges {
    if model.rows[at].id.is_empty() { model.rows[at].id = exchange.id }
  }

  asked = model.rows.map(
    row => (row.id, row.question, Labels { classmate: row.classmate, instructor: row.instructor })
  )
  expect exchanges.map(it => (it.id, Text(it.pair.question), it.labels)) == asked
  expect exchanges.map(it => it.lost_instructor_label) == model.rows.map(row => row.is_flagged)
  for who in [Who.bo, :cy] {
    sheets = person(both, who).client.send(Server.labeling.assigned())
    seen = sheets.map(sheet => sheet.questions.map(it => (it.id, it.text, it.labels)))
    expect if who == model.labeler { seen == [asked] } else { seen.is_empty() }
  }

  measures = model.rows.map(
    row => (if row.instructor is none { row.classmate } else { row.instructor }, row.words)
  )
  summary = copy listed(class)[0]
  expect summary.measures.map(it => (it.kind, it.words)) == measures
  expect summary.reworded_count == model.rows.count(row => row.is_flagged)

  expect exchanges.map(it => it.ruling) == model.rows.map(row => row.ruling)
  expect summary.lapsed_count == model.rows.count(row => row.ruling?.has_lapsed == true)
  expect stories.judge(summary.measures, summary.story_length).map(it => it.verdict)
    == List.filled_by(model.rows.size, at => verdict_at(model, at))
}

fn verdict_at(model: Model, at: Int) -> Verdict? {
  if model.rows[at].ruling is some(ruling) and not ruling.has_lapsed {
    return ruling.decision.verdict
  }

  if at == 0 or model.rows[at - 1].words < model.story_length { return none }
  is_story = model.rows[at].words >= model.story_length
  if is_story or F64(model.rows[at].words) > F64(model.rows[at - 1].words) / 4.0 {
    :not_ended
  } else {
    :ended
  }
}

// What a ruling on this question would be about: its pair, and the one just before.
fn two_pairs(model: Model, question_id: Str) -> List<(Text, Pair)> {
  at = model.rows.find_where(it => it.id == question_id) else return []
  model.rows[max(0, at - 1)..at + 1].map(row => (row.id, pair_of(row)))
}

fn revisions_of(class: Workshop, id: Str) -> Map<Text, Int> {
  Map.of(typed_in(class, id), it => (it.id, it.revision))
}

fn new_row(question: Str, words: Size) -> Row { Row { id: "", question, words } }

fn pair_of(row: Row) -> Pair {
  pair(QuestionText(row.question), AnswerText("[to {row.question}]{" word".repeat(row.words)}"))
}

fn correction(id: Str, was: Row, now: Row) -> ExportCall<Pair> {
  Server.transcript.correct(id, was.id, Edit.of(pair_of(was), pair_of(now)))
}

fn person(both: Classes, who: Who) -> Person {
  match who {
    :ann => both.spring.ann
    :bo => both.spring.bo
    :cy => both.spring.cy
    :rivke => both.spring.instructor
    :moyshe => both.fall.instructor
  }
}
