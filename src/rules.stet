// Who may make which change to the saved rows. `State.rules` asks these of every change, so they
// don't share any code with access.stet, whose mistakes they're there to stop.
import server/members { Members }
import ../share/blank_text { looks_blank }
import ../share/kinds { Labels }
import ./roles { Role }
import ./state { Interview, State }

// One transaction, and who made it.
pub data Change { before: read State, after: read State, user_id: Text, rank: Int }

pub fn Change.keeps_classes(self) -> Bool {
  @after.classes.all_changes(@before.classes, (_, old_class, new_class) => {
    @rank >= Role.instructor.rank()
      and new_class?.instructor_id == @user_id
      and (old_class is none or old_class?.instructor_id == @user_id)
  })
}

pub fn Change.keeps_enrollments(self) -> Bool {
  @after.enrollments.all_changes(@before.enrollments, ((class_id, student_id), _, enrollment) => {
    if enrollment is none { return @is_by_instructor(class_id) }
    student_id == @user_id
      and @before.classes.get(class_id) is some(class)
      and class.instructor_id != student_id
  })
}

pub fn Change.keeps_interviews(self) -> Bool {
  @after.interviews.all_changes(
    @before.interviews,
    (_, old_row, new_row) => match (old_row, new_row) {
      (none, some(added)) =>
        added.interviewer_id == @user_id and @before.enrollments.has((added.class_id, @user_id))
      (some(was), some(edited)) => edited.interviewer_id == was.interviewer_id
        and (was.interviewer_id == @user_id or is_same_but_for_class_and_labeler(was, edited))
      (some(removed), none) => removed.interviewer_id == @user_id
      (none, none) => true
    },
  )
}

// The labeler comes along if they're a student of the new class, and otherwise there's none.
pub fn Change.keeps_interview_moves(self) -> Bool {
  @after.interviews.all_changes(@before.interviews, (_, old_row, new_row) => {
    (some(was), some(moved)) = (old_row, new_row) else return true
    if moved.class_id == was.class_id { return true }
    is_labeler_there = was.labeler_id is some(id) and @before.enrollments.has((moved.class_id, id))
    was.interviewer_id == @user_id
      and @before.enrollments.has((moved.class_id, @user_id))
      and is_same_but_for_class_and_labeler(was, moved)
      and if is_labeler_there {
        moved.labeler_id == was.labeler_id
      } else {
        moved.labeler_id is none
      }
  })
}

fn is_same_but_for_class_and_labeler(a: Interview, b: Interview) -> Bool {
  (a.title, a.narrator_id, a.held_on, a.is_handed_in)
    == (b.title, b.narrator_id, b.held_on, b.is_handed_in)
}

// This is only asked of one that's new to its class, so a student who already has more keeps them.
pub fn Change.keeps_limit(self) -> Bool {
  @after.interviews.all_changes(@before.interviews, (_, old_row, new_row) => {
    added = new_row else return true
    if old_row?.class_id == added.class_id { return true }
    key = (added.class_id, added.interviewer_id)
    @after.interviews.count_by(it => it.class_and_interviewer, key) <= 20
  })
}

pub fn Change.keeps_labelers(self) -> Bool {
  @after.interviews.all_changes(@before.interviews, (_, old_row, new_row) => {
    interview = new_row else return true

    // `keeps_interview_moves` sees to this labeler.
    if old_row is some(was) and was.class_id != interview.class_id { return true }
    interview.labeler_id == old_row?.labeler_id or @is_by_instructor(interview.class_id)
  })
}

// A labeler who is disabled later keeps what they have.
pub fn Change.assigns_enabled_accounts(self, accounts: Members) -> Bool {
  @after.interviews.all_new_values(
    @before.interviews,
    interview => interview.labeler_id,
    labeler_id => labeler_id is not some(id) or accounts.get(id)?.disabled != true,
  )
}

// One that an earlier release saved may stay as it is.
pub fn Change.saves_visible_titles_and_names(self) -> Bool {
  @after.names.all_new_values(@before.names, name => name, name => not looks_blank(name))
    and @after.classes.all_new_values(
      @before.classes,
      it => it.title,
      title => not looks_blank(title),
    )
    and @after.interviews.all_new_values(
      @before.interviews,
      it => it.title,
      title => not looks_blank(title),
    )
}

pub fn Change.keeps_transcripts(self) -> Bool {
  keeps_questions = @after.questions.all_changes(@before.questions, ((id, _), was, question) => {
    @is_by_interviewer(id) or (was?.text == question?.text and was?.position == question?.position)
  })

  keeps_answers = @after.answers.all_changes(@before.answers, ((id, _), _, answer) => {
    @is_by_interviewer(id) and (answer is none or answer?.owner == @user_id)
  })

  keeps_questions and keeps_answers
}

pub fn Change.keeps_labels(self) -> Bool {
  @after.questions.all_changes(@before.questions, ((id, _), old_row, new_row) => {
    (some(was), some(question)) = (old_row, new_row) else return true
    if was.text != question.text { return true }  // `keeps_wordings` sees to these labels.
    if was.labels == question.labels { return true }
    interview = @before.interviews.get(id) else return false
    (question.labels.classmate == was.labels.classmate or interview.labeler_id == @user_id)
      and (question.labels.instructor == was.labels.instructor
        or @is_by_instructor(interview.class_id))
  })
}

// A question that's new or reworded has no labels.
pub fn Change.keeps_wordings(self) -> Bool {
  @after.questions.all_changes(@before.questions, (_, was, new_row) => {
    question = new_row else return true
    was?.text == question.text or question.labels == Labels {}
  })
}

// Only rewording sets the flag, and only an instructor's label takes it off.
pub fn Change.keeps_reworded_flags(self) -> Bool {
  @after.questions.all_changes(@before.questions, (_, old_row, new_row) => {
    question = new_row else return true
    was = old_row else return not question.lost_instructor_label
    is_lost =
      was.lost_instructor_label or (was.text != question.text and was.labels.instructor is not none)
    question.lost_instructor_label == (is_lost and question.labels.instructor is none)
  })
}

// Only the interviewer raises one, and it's removed with its question and no sooner.
pub fn Change.keeps_revisions(self) -> Bool {
  @after.revisions.all_changes(@before.revisions, (key, was, revision) => {
    @is_by_interviewer(key.0) and match revision {
      some(raised) => raised > (was else 0) and @after.questions.has(key)
      none => not @after.questions.has(key)
    }
  })
}

// The interviewer can only be rid of one by removing its question.
pub fn Change.keeps_rulings(self) -> Bool {
  @after.rulings.all_changes(@before.rulings, (key, _, new_row) => {
    interview = @before.interviews.get(key.0) else return false
    ruling =
      new_row else return @is_by_instructor(interview.class_id) or not @after.questions.has(key)
    @is_by_instructor(interview.class_id)
      and ruling.revision == (@after.revisions.get(key) else 0)
      and ruling.decision.owner == interview.interviewer_id
  })
}

fn Change.is_by_interviewer(self, interview_id: Str) -> Bool {
  @before.interviews.get(interview_id)?.interviewer_id == @user_id
}

fn Change.is_by_instructor(self, class_id: Str) -> Bool {
  @rank >= Role.instructor.rank() and @before.classes.get(class_id)?.instructor_id == @user_id
}

// A question and its answer come and go together.
pub fn questions_have_answers(before: State, after: State) -> Bool {
  after.questions.all_changes(before.questions, (key, was, question) => {
    (was is none) == (question is none) or after.answers.has(key) == (question is not none)
  })
    and after.answers.all_changes(before.answers, (key, _, answer) => {
      after.questions.has(key) == (answer is not none)
    })
}

pub fn new_questions_have_interviews(before: State, after: State) -> Bool {
  after.questions.all_changes(
    before.questions,
    ((id, _), was, _) => was is not none or after.interviews.has(id),
  )
}

pub fn deleted_interviews_are_empty(before: State, after: State) -> Bool {
  after.interviews.all_changes(before.interviews, (id, _, interview) => {
    interview is not none or after.questions.count_under(id) == 0
  })
}

// Nor is a question's revision left behind.
pub fn rulings_have_questions(before: State, after: State) -> Bool {
  after.rulings.all_changes(before.rulings, (key, _, ruling) => {
    ruling is none or after.questions.has(key)
  })
    and after.questions.all_changes(before.questions, (key, _, question) => {
      question is not none or not (after.rulings.has(key) or after.revisions.has(key))
    })
}

// That a labeler isn't the interviewer is in the type of an Interview.
pub fn labelers_are_classmates(before: State, after: State) -> Bool {
  after.interviews.all_new_values(
    before.interviews,
    interview => (interview.class_id, interview.labeler_id),
    ((class_id, labeler_id)) => labeler_id is not some(id) or after.enrollments.has((class_id, id)),
  )
    and after.enrollments.all_changes(before.enrollments, (key, _, enrollment) => {
      enrollment is not none or after.interviews.count_by(it => it.labeler, key) == 0
    })
}

// The run depends on the order of the questions, so a tie mustn't be left to decide it.
pub fn new_places_are_free(before: State, after: State) -> Bool {
  after.questions.all_changes(before.questions, (key, was, question) => {
    was?.position == question?.position or is_alone(after, key)
  })
}

fn is_alone(db: State, key: (Text, Text)) -> Bool {
  claim result == has_own_place(db, key)

  question = db.questions.get(key) else return true
  db.questions.all_with_key(it => it.place, (key.0, question.position)).keys().all(it => it == key)
}

pub spec fn has_own_place(db: State, key: (Text, Text)) -> Bool {
  question = db.questions.row(key) else return true
  every other: (Text, Text) {
    other == key or other.0 != key.0 or db.questions.row(other)?.position != question.position
  }
}

pub spec fn has_distinct_places(db: State) -> Bool {
  every key: (Text, Text) { has_own_place(db, key) }
}

pub proof fn starts_with_distinct_places() { claim has_distinct_places(State {}) }
