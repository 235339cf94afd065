// Follows a method through a study. It's measured at each stop, and judged wherever the study may
// end.
import ./balance { BalanceLimit }
import ./distribution { Distribution }
import ./fraction { Fraction }
import ./listing
import ./methods { Method, Scheme }
import ./recurrence { Sequences, is_expected_forced, is_expected_guesses }

pub type Count = Int where it >= 1

// The stops may come in any order. The end of the study counts as one, whether or not it's listed.
// The study may also end at any count from `from` on.
pub data Study { participants: Count, stops: List<Count>, from: Count? = none }
  where every stop in stops { stop <= participants },
    if from is some(first) { first <= participants }

// How things stand if the study stops after this many participants.
pub data Outcome {
  participants: Count,
  imbalance: Distribution,
  correct_guesses: Fraction,
  forced_assignments: Fraction,
}

// Whether the figures are what listing every sequence of this many assignments gives.
pub spec fn Outcome.is_exact(self, scheme: Scheme) -> Bool {
  @imbalance.is_exact(scheme, @participants)
    and is_expected_guesses(@correct_guesses, scheme, @participants)
    and is_expected_forced(@forced_assignments, scheme, @participants)
}

// Wherever the study stops, a capped method has no chance of an imbalance above its cap. At the end
// of the full study, the maximal procedure has none of being less level than it could be.
pub proof fn caps_are_kept(outcome: Outcome, scheme: Scheme) {
  require outcome.is_exact(scheme)

  claim if scheme.method is :capped(_, cap) | :maximal(cap) {
    outcome.imbalance.is_never_above(cap)
  }

  claim if scheme.method is :maximal(_) and outcome.participants == scheme.participants {
    outcome.imbalance.is_never_above(scheme.participants % 2)
  }

  prove every gap in 0..outcome.imbalance.weights.size {
    if listing.is_ruled_out(scheme, gap, outcome.participants) {
      outcome.imbalance.weights[gap].value() == 0
    }
  } by {
    listing.has_no_chance(
      outcome.imbalance.weight_of(gap),
      outcome.imbalance.total.value(),
      scheme,
      gap,
      outcome.participants,
    )
  }
}

pub type Outcomes = List<Outcome> where it.size > 0

// An outcome for each stop, and the counts at which the limit is broken, both from first to last.
pub data Findings { outcomes: Outcomes, broken_at: List<Int> }

pub spec fn stops_of(outcomes: [Outcome]) -> [Int] {
  outcomes.map(outcome => Int(outcome.participants))
}

pub spec fn Study.is_stop(self, count: Int) -> Bool {
  count == @participants or any stop in @stops { stop == count }
}

pub spec fn Study.may_end_at(self, count: Int) -> Bool {
  @is_stop(count) or (@from is some(first) and count >= first)
}

pub fn Study.follow(self, method: Method, limit: BalanceLimit) -> Findings {
  spec scheme = @scheme(method)

  // Each stop is measured once, in order, and the end of the study comes last.
  claim every stop in @stops {
    any outcome in result.outcomes { outcome.participants == stop }
  }

  claim every at in 1..result.outcomes.size {
    result.outcomes[at - 1].participants < result.outcomes[at].participants
  }

  claim result.outcomes[result.outcomes.size - 1].participants == @participants
  claim stops_of(result.outcomes)
    == range_list(1, @participants + 1).filter(count => @is_stop(count))
  claim every outcome in result.outcomes { outcome.is_exact(scheme) }

  // The limit is judged there and at each count from `from` on. Nowhere else is judged, since that
  // could rule out a method that meets it.
  claim result.broken_at == range_list(1, @participants + 1)
    .filter(count => @may_end_at(count) and not limit.is_met_at(scheme, count))

  var sequences = Sequences(@scheme(method)), outcomes = List<Outcome>(), broken_at = List<Int>()
  while sequences.length < @participants {
    invariant sequences.scheme() == scheme
    invariant stops_of(outcomes)
      == range_list(1, sequences.length + 1).filter(count => @is_stop(count))
    invariant broken_at == range_list(1, sequences.length + 1)
      .filter(count => @may_end_at(count) and not limit.is_met_at(scheme, count))
    invariant every outcome in outcomes { outcome.is_exact(scheme) }
    invariant every outcome in outcomes { outcome.participants <= sequences.length }
    invariant every stop in @stops {
      stop > sequences.length or any outcome in outcomes { outcome.participants == stop }
    }

    invariant if sequences.length == @participants {
      outcomes.last()?.participants == @participants
    }

    sequences.assign_next()
    assigned = sequences.length
    is_stop = @has_stop_at(assigned)
    if is_stop { outcomes.push(measure(sequences)) }

    is_judged = is_stop or (@from is some(first) and assigned >= first)
    if is_judged and breaks(sequences, limit) { broken_at.push(assigned) }
  }

  Findings { outcomes, broken_at }
}

fn Study.scheme(self, method: Method) -> Scheme { Scheme { method, participants: @participants } }

fn Study.has_stop_at(self, count: Count) -> Bool { count == @participants or @stops.has(count) }

fn breaks(sequences: Sequences, limit: BalanceLimit) -> Bool {
  claim result == not limit.is_met_at(sequences.scheme(), sequences.length)

  imbalance = sequences.imbalance()
  proof balance.exact_chances_decide(limit, imbalance, sequences.scheme(), sequences.length)
  limit.is_broken_by(imbalance)
}

fn measure(sequences: Sequences) -> Outcome {
  claim result.participants == sequences.length, result.is_exact(sequences.scheme())

  Outcome {
    participants: sequences.length,
    imbalance: sequences.imbalance(),
    correct_guesses: sequences.correct_guesses(),
    forced_assignments: sequences.forced_assignments(),
  }
}
