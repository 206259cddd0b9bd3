// An interview as its interviewer and its instructor read it, and the list that its figures are
// worked out from.
import ./findings { Measure }
import ./kinds { Kind, Labels }
import ./pairs { Pair }

pub data Exchange {
  key id: Text,
  pair: Pair,
  labels: Labels,
  lost_instructor_label: Bool,
  words: Size,
  revision: Int = 0,  // It goes up when this pair or the one before changes, or they're parted.
}

// The server and the page both use this, so that their figures can't differ.
pub fn measures_of(exchanges: [Exchange]) -> List<Measure> {
  // There's one for each question, in the same order, with its length and the label that counts.
  claim result.size == exchanges.size
  claim every i, exchange in exchanges {
    result[i].words == exchange.words and is_deciding(result[i].kind, exchange.labels)
  }

  exchanges.map(it => Measure { kind: it.labels.kind(), words: it.words })
}

pub spec fn is_deciding(kind: Kind?, labels: Labels) -> Bool {
  if labels.instructor is none { kind == labels.classmate } else { kind == labels.instructor }
}
