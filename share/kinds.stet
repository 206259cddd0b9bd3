// The kinds of question, and the labels that give a question its kind.

pub type Kind = open | yes_or_no | leading | follow_up

pub table Kind.title(self) -> Str {
  :open      => "Open"
  :yes_or_no => "Yes-or-no"
  :leading   => "Leading"
  :follow_up => "Follow-up"
}

pub data Labels { classmate: Kind? = none, instructor: Kind? = none }

// Returns the label that counts, or none if the question is unlabeled.
pub fn Labels.kind(self) -> Kind? {
  claim if @instructor is none { result == @classmate } else { result == @instructor }

  @instructor else return @classmate
}
