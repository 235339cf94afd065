// Judges candidates against the balance limit, and picks the one to recommend.
import ./fraction { Fraction, is_less }
import ./study { Outcome, Outcomes }

// At each stop, the chance of an imbalance above `max_imbalance` may be at most `risk`.
pub data BalanceLimit { max_imbalance: Int, risk: Fraction } where max_imbalance >= 0

pub fn BalanceLimit.is_broken_by(self, outcome: Outcome) -> Bool {
  claim if not result and @risk.numerator.value() == 0 {
    outcome.imbalance.is_never_above(@max_imbalance)
  }

  @risk.is_below(outcome.imbalance.chance_above(@max_imbalance))
}

// A method, and how it does at each of the study's stops.
pub data Candidate { name: Text, outcomes: Outcomes }

pub fn Candidate.meets(self, limit: BalanceLimit) -> Bool {
  claim result == every outcome in @outcomes { not limit.is_broken_by(outcome) }

  not @outcomes.any(outcome => limit.is_broken_by(outcome))
}

// The expected correct guesses over the full study.
pub fn Candidate.guesses(self) -> Fraction { @outcomes[@outcomes.size - 1].correct_guesses }

// Returns the position of the least guessable candidate that meets the limit.
pub fn recommend(candidates: [Candidate], limit: BalanceLimit) -> Size? {
  claim (result is none) == every candidate in candidates { not candidate.meets(limit) }
  claim if result is some(chosen) { chosen < candidates.size and candidates[chosen].meets(limit) }
  claim if result is some(chosen) {
    every rival in candidates {
      if rival.meets(limit) { not is_less(rival.guesses(), candidates[chosen].guesses()) }
    }
  }

  // A researcher who accepts no risk can't end up over the limit, wherever the study stops.
  claim if result is some(chosen) and limit.risk.numerator.value() == 0 {
    every outcome in candidates[chosen].outcomes {
      outcome.imbalance.is_never_above(limit.max_imbalance)
    }
  }

  var best: Size? = none
  for at, candidate in candidates {
    if not candidate.meets(limit) { continue }
    if best is some(leader) and not candidate.guesses().is_below(candidates[leader].guesses()) {
      continue
    }

    best = at
  }

  best
}
