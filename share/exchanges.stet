// An interview as its interviewer and its instructor read it, and the list that its figures are
// worked out from.
import ./findings { Measure }
import ./kinds { Kind, Labels }
import ./pairs { Pair }
import ./verdicts { Ruling, Verdict }

pub data Exchange {
  key id: Text,
  pair: Pair,
  labels: Labels,
  lost_instructor_label: Bool,
  words: Size,
  revision: Int = 0,  // It goes up when this pair or the one before changes, or they're parted.
  ruling: Ruling? = none,
}

// The server and the page both use this, so that their figures can't differ.
pub fn measures_of(exchanges: [Exchange]) -> List<Measure> {
  // There's one for each question, in the same order, with its length, and the label and the
  // ruling that count.
  claim result.size == exchanges.size
  claim every i, exchange in exchanges {
    result[i].words == exchange.words
      and is_deciding(result[i].kind, exchange.labels)
      and is_standing(result[i].ruled, exchange.ruling)
  }

  exchanges.map(it => Measure {
    kind: it.labels.kind(),
    words: it.words,
    ruled: if it.ruling is some(ruling) and not ruling.has_lapsed {
      ruling.decision.verdict
    } else {
      none
    },
  })
}

pub spec fn is_deciding(kind: Kind?, labels: Labels) -> Bool {
  if labels.instructor is none { kind == labels.classmate } else { kind == labels.instructor }
}

pub spec fn is_standing(ruled: Verdict?, ruling: Ruling?) -> Bool {
  if ruling?.has_lapsed == false { ruled == ruling?.decision.verdict } else { ruled is none }
}
