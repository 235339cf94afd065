// Judges candidates against the balance limit, and picks the one to recommend.
import ./fraction { Fraction, is_less }
import ./recurrence { Distribution }
import ./study { Count, Outcome, Outcomes }

// Wherever the study may end, the chance of an imbalance above `max_imbalance` may be at most
// `risk`.
pub data BalanceLimit { max_imbalance: Int, risk: Fraction } where max_imbalance >= 0

// Whether the weights above the limit, as a share of all the weights, come to no more than the
// risk.
pub spec fn BalanceLimit.accepts(self, imbalance: Distribution) -> Bool {
  imbalance.weight_above(@max_imbalance) * @risk.denominator.value()
    <= @risk.numerator.value() * imbalance.total.value()
}

pub fn BalanceLimit.is_broken_by(self, outcome: Outcome) -> Bool {
  claim result == not @accepts(outcome.imbalance)
  claim if not result and @risk.numerator.value() == 0 {
    outcome.imbalance.is_never_above(@max_imbalance)
  }

  @risk.is_below(outcome.imbalance.chance_above(@max_imbalance))
}

// The same promise from the researcher's side: with a risk of 5%, at least 95% of studies are
// within the limit.
pub proof fn the_rest_are_within_the_limit(limit: BalanceLimit, imbalance: Distribution) {
  require limit.accepts(imbalance)

  spec within = imbalance.weights[..min(limit.max_imbalance + 1, imbalance.weights.size)]
  spec risked = limit.risk.numerator.value()
  spec whole = limit.risk.denominator.value()
  claim within.sum(weight => weight.value()) * whole >= (whole - risked) * imbalance.total.value()

  spec weights = imbalance.weights
  prove every n in 0..=weights.size {
    range_list(0, n)
        .sum(gap => if gap > limit.max_imbalance { imbalance.weight_of(gap) } else { 0 })
      == weights[..n].sum(weight => weight.value())
        - weights[..min(n, within.size)].sum(weight => weight.value())
  }

  prove within.sum(weight => weight.value())
    == imbalance.total.value() - imbalance.weight_above(limit.max_imbalance)
}

// A method, and how it does wherever the study may end, from the earliest count to the last.
pub data Candidate { name: Text, outcomes: Outcomes }

pub spec fn BalanceLimit.is_met_by(self, candidate: Candidate) -> Bool {
  every outcome in candidate.outcomes { @accepts(outcome.imbalance) }
}

pub fn Candidate.meets(self, limit: BalanceLimit) -> Bool {
  claim result == limit.is_met_by(self)

  not @outcomes.any(outcome => limit.is_broken_by(outcome))
}

pub fn Candidate.first_broken_at(self, limit: BalanceLimit) -> Count? {
  claim (result is none) == limit.is_met_by(self)
  claim if result is some(count) {
    any at, outcome in @outcomes {
      outcome.participants == count
        and not limit.accepts(outcome.imbalance)
        and every earlier in @outcomes[..at] { limit.accepts(earlier.imbalance) }
    }
  }

  @outcomes.first_where(outcome => limit.is_broken_by(outcome))?.participants
}

// The expected correct guesses over the full study.
pub fn Candidate.guesses(self) -> Fraction { @outcomes[@outcomes.size - 1].correct_guesses }

// Whether `chosen` is the position of the least guessable candidate that meets the limit, or the
// first of them if they're tied. It's none only if no candidate meets the limit.
pub spec fn is_best(chosen: Size?, candidates: [Candidate], limit: BalanceLimit) -> Bool {
  at = chosen else return every candidate in candidates { not limit.is_met_by(candidate) }
  at < candidates.size and limit.is_met_by(candidates[at]) and every position, rival in candidates {
    if limit.is_met_by(rival) {
      not is_less(rival.guesses(), candidates[at].guesses())
        and (position >= at or is_less(candidates[at].guesses(), rival.guesses()))
    }
  }
}

// Returns the position of the least guessable candidate that meets the limit.
pub fn recommend(candidates: [Candidate], limit: BalanceLimit) -> Size? {
  claim is_best(result, candidates, limit)

  // A researcher who accepts no risk can't end up over the limit, wherever the study stops.
  claim if result is some(chosen) and limit.risk.numerator.value() == 0 {
    every outcome in candidates[chosen].outcomes {
      outcome.imbalance.is_never_above(limit.max_imbalance)
    }
  }

  var best: Size? = none
  for at, candidate in candidates {
    if not candidate.meets(limit) { continue }
    if best is some(leader) and not candidate.guesses().is_below(candidates[leader].guesses()) {
      continue
    }

    best = at
  }

  best
}
