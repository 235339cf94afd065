// Picks the candidate to recommend.
import ./fraction { Fraction, is_less }
import ./study { Findings }

pub data Candidate { name: Text, findings: Findings }

pub fn Candidate.meets_limit(self) -> Bool {
  claim result == (@findings.breaches.size == 0)

  @findings.breaches.is_empty()
}

// The expected correct guesses over the full study.
pub fn Candidate.guesses(self) -> Fraction {
  @findings.outcomes[@findings.outcomes.size - 1].correct_guesses
}

// Whether `chosen` is the position of the least guessable candidate that meets the limit, or the
// first of them if they're tied. It's none only if no candidate meets the limit.
pub spec fn is_best(chosen: Size?, candidates: [Candidate]) -> Bool {
  at = chosen else return every candidate in candidates { not candidate.meets_limit() }
  at < candidates.size and candidates[at].meets_limit() and every position, rival in candidates {
    if rival.meets_limit() {
      not is_less(rival.guesses(), candidates[at].guesses())
        and (position >= at or is_less(candidates[at].guesses(), rival.guesses()))
    }
  }
}

// Returns the position of the least guessable candidate that meets the limit.
pub fn recommend(candidates: [Candidate]) -> Size? {
  claim is_best(result, candidates)

  var best: Size? = none
  for at, candidate in candidates {
    if not candidate.meets_limit() { continue }
    if best is some(leader) and not candidate.guesses().is_below(candidates[leader].guesses()) {
      continue
    }

    best = at
  }

  best
}
