// Follows a method through a study, and measures it wherever the study may stop.
import ./fraction { Fraction }
import ./listing
import ./methods { Method, Scheme }
import ./recurrence { Distribution, Sequences, is_expected_forced, is_expected_guesses }

pub type Count = Int where it >= 1

// The stops may come in any order. The end of the study counts as one, whether or not it's listed.
// The study may also end at any count from `from` on.
pub data Study { participants: Count, stops: List<Count>, from: Count? = none }
  where every stop in stops { stop <= participants },
    if from is some(first) { first <= participants }

// How things stand if the study stops after this many participants.
pub data Outcome {
  participants: Count,
  imbalance: Distribution,
  correct_guesses: Fraction,
  forced_assignments: Fraction,
}

// Whether the figures are what listing every sequence of this many assignments gives.
pub spec fn Outcome.is_exact(self, scheme: Scheme) -> Bool {
  @imbalance.is_exact(scheme, @participants)
    and is_expected_guesses(@correct_guesses, scheme, @participants)
    and is_expected_forced(@forced_assignments, scheme, @participants)
}

// Wherever the study stops, a capped method has no chance of an imbalance above its cap. At the end
// of the full study, the maximal procedure has none of being less level than it could be.
pub proof fn caps_are_kept(outcome: Outcome, scheme: Scheme) {
  require outcome.is_exact(scheme)

  claim if scheme.method is :capped(_, cap) | :maximal(cap) {
    outcome.imbalance.is_never_above(cap)
  }

  claim if scheme.method is :maximal(_) and outcome.participants == scheme.participants {
    outcome.imbalance.is_never_above(scheme.participants % 2)
  }

  prove every gap in 0..outcome.imbalance.weights.size {
    if listing.is_ruled_out(scheme, gap, outcome.participants) {
      outcome.imbalance.weights[gap].value() == 0
    }
  } by {
    listing.has_no_chance(
      outcome.imbalance.weight_of(gap),
      outcome.imbalance.total.value(),
      scheme,
      gap,
      outcome.participants,
    )
  }
}

pub type Outcomes = List<Outcome> where it.size > 0

pub spec fn stops_of(outcomes: [Outcome]) -> [Int] {
  outcomes.map(outcome => Int(outcome.participants))
}

pub spec fn Study.is_stop(self, count: Int) -> Bool {
  count == @participants or any stop in @stops { stop == count }
}

pub spec fn Study.may_end_at(self, count: Int) -> Bool {
  @is_stop(count) or (@from is some(first) and count >= first)
}

pub fn Study.outcomes(self, method: Method) -> Outcomes {
  // Each stop is measured once, in order, and the end of the study comes last.
  claim every stop in @stops {
    any outcome in result { outcome.participants == stop }
  }

  claim every at in 1..result.size { result[at - 1].participants < result[at].participants }
  claim result[result.size - 1].participants == @participants

  // So is each count from `from` on. Nowhere else is measured, since that could rule out a method
  // that meets the limit.
  claim stops_of(result) == range_list(1, @participants + 1).filter(count => @may_end_at(count))
  claim every outcome in result { outcome.is_exact(@scheme(method)) }

  var sequences = Sequences(@scheme(method)), outcomes = List<Outcome>()
  while sequences.length < @participants {
    invariant sequences.scheme == @scheme(method)
    invariant stops_of(outcomes)
      == range_list(1, sequences.length + 1).filter(count => @may_end_at(count))
    invariant every outcome in outcomes { outcome.is_exact(@scheme(method)) }
    invariant every outcome in outcomes { outcome.participants <= sequences.length }
    invariant every stop in @stops {
      stop > sequences.length or any outcome in outcomes { outcome.participants == stop }
    }

    invariant if sequences.length == @participants {
      outcomes.last()?.participants == @participants
    }

    sequences.assign_next()
    if @is_measured_at(sequences.length) { outcomes.push(measure(sequences)) }
  }

  outcomes
}

fn Study.scheme(self, method: Method) -> Scheme { Scheme { method, participants: @participants } }

pub fn Study.has_stop_at(self, count: Count) -> Bool { count == @participants or @stops.has(count) }

fn Study.is_measured_at(self, count: Count) -> Bool {
  (@from is some(first) and count >= first) or @has_stop_at(count)
}

fn measure(sequences: Sequences) -> Outcome {
  claim result.participants == sequences.length, result.is_exact(sequences.scheme)

  Outcome {
    participants: sequences.length,
    imbalance: sequences.imbalance(),
    correct_guesses: sequences.correct_guesses(),
    forced_assignments: sequences.forced_assignments(),
  }
}
