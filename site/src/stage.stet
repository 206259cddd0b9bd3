// How far along an interview is.
import ../../src/interviews { Summary }

pub table Stage   | title: Str        | tone: Literal {
  being_typed     | "Being typed"     | "neutral"
  needs_a_labeler | "Needs a labeler" | "warning"
  being_labeled   | "Being labeled"   | "info"
  labeled         | "Labeled"         | "success"
}

pub fn stage_of(interview: Summary) -> Stage {
  if not interview.measures.is_empty() and interview.measures.all(it => it.kind is not none) {
    return :labeled
  }

  if interview.labeler_id is not none { return :being_labeled }
  if interview.is_handed_in and not interview.measures.is_empty() {
    :needs_a_labeler
  } else {
    :being_typed
  }
}

pub view StageBadge(interview: Summary) {
  live stage = stage_of(interview)

  <span class="badge stage {@stage.tone}">{@stage.title}</span>
}
