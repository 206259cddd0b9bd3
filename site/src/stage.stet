// How far along an interview is.
import ../../share/waiting { needs_labeler }
import ../../src/interviews { Summary }

pub table Stage   | title: Str        | tone: Literal {
  being_typed     | "Being typed"     | "neutral"
  needs_a_labeler | "Needs a labeler" | "warning"
  being_labeled   | "Being labeled"   | "info"
  labeled         | "Labeled"         | "success"
}

pub fn stage_of(interview: Summary) -> Stage {
  has_labeler = interview.labeler_id is not none
  has_unlabeled = interview.measures.any(it => it.kind is none)
  if needs_labeler(interview.is_handed_in, has_labeler, () => has_unlabeled) {
    :needs_a_labeler
  } else if not has_unlabeled and not interview.measures.is_empty() {
    :labeled
  } else if has_labeler {
    :being_labeled
  } else {
    :being_typed
  }
}

pub view StageBadge(interview: Summary) {
  live stage = stage_of(interview)

  <span class="badge stage {@stage.tone}">{@stage.title}</span>
}
