// Follows a method through a study. It's measured at each stop, and judged wherever the study may
// end.
import ./balance { BalanceLimit }
import ./distribution { Distribution }
import ./fraction { Fraction }
import ./listing
import ./methods { Method, Scheme }
import ./recurrence { Sequences, is_expected_forced, is_expected_guesses }

pub type Count = Int where it >= 1

// The stops may come in any order. The end of the study counts as one, whether or not it's listed.
// The study may also end at any count from `from` on.
pub data Study { participants: Count, stops: List<Count>, from: Count? = none }
  where every stop in stops { stop <= participants },
    if from is some(first) { first <= participants }

// How things stand if the study stops after this many participants.
pub data Outcome {
  participants: Count,
  imbalance: Distribution,
  correct_guesses: Fraction,
  forced_assignments: Fraction,
}

pub type Outcomes = List<Outcome> where it.size > 0

// An outcome for each stop, and the counts at which the limit is broken, both from first to last.
pub data Findings { outcomes: Outcomes, breaches: List<Int> }

pub fn Study.follow(self, method: Method, limit: BalanceLimit) -> Findings {
  // Figures take a lot of memory, so they're kept only at the stops, where the report has a table.
  claim stops_of(result.outcomes) == @stops_up_to(@participants)
  claim every outcome in result.outcomes { outcome.is_exact(@scheme(method)) }
  claim result.breaches == @breaches_up_to(@participants, method, limit)

  var sequences = Sequences(Scheme { method, participants: @participants })
  var outcomes = List<Outcome>(), breaches = List<Int>()
  while sequences.length < @participants {
    invariant sequences.scheme() == @scheme(method)
    invariant stops_of(outcomes) == @stops_up_to(sequences.length)
    invariant every outcome in outcomes { outcome.is_exact(@scheme(method)) }
    invariant breaches == @breaches_up_to(sequences.length, method, limit)

    sequences.assign_next()
    assigned = sequences.length
    is_stop = assigned == @participants or @stops.has(assigned)
    if is_stop { outcomes.push(measure(sequences)) }

    may_end = is_stop or (@from is some(first) and assigned >= first)
    if may_end and breaks(sequences, limit) { breaches.push(assigned) }
  }

  Findings { outcomes, breaches }
}

fn breaks(sequences: Sequences, limit: BalanceLimit) -> Bool {
  claim result == not limit.is_met_at(sequences.scheme(), sequences.length)

  imbalance = sequences.imbalance()
  proof balance.exact_chances_decide(limit, imbalance, sequences.scheme(), sequences.length)
  limit.is_broken_by(imbalance)
}

fn measure(sequences: Sequences) -> Outcome {
  claim result.participants == sequences.length, result.is_exact(sequences.scheme())

  Outcome {
    participants: sequences.length,
    imbalance: sequences.imbalance(),
    correct_guesses: sequences.correct_guesses(),
    forced_assignments: sequences.forced_assignments(),
  }
}

// The rest of this file states the rules, for claims to use. `follow` makes its own tests as it
// runs, and is checked against these. Keep the two apart, or one slip would change both.

pub spec fn Study.is_stop(self, count: Int) -> Bool {
  count == @participants or any stop in @stops { stop == count }
}

pub spec fn Study.may_end_at(self, count: Int) -> Bool {
  @is_stop(count) or (@from is some(first) and count >= first)
}

// Each stop once, in order.
pub spec fn Study.stops_up_to(self, last: Int) -> [Int] {
  range_list(1, last + 1).filter(count => @is_stop(count))
}

// The counts at which the method breaks the limit, of those where the study may end. Nowhere else
// is judged, since that could rule out a method that meets it.
pub spec fn Study.breaches_up_to(self, last: Int, method: Method, limit: BalanceLimit) -> [Int] {
  range_list(1, last + 1)
    .filter(count => @may_end_at(count) and not limit.is_met_at(@scheme(method), count))
}

pub spec fn Study.scheme(self, method: Method) -> Scheme {
  Scheme { method, participants: @participants }
}

pub spec fn stops_of(outcomes: [Outcome]) -> [Int] {
  outcomes.map(outcome => Int(outcome.participants))
}

// Whether the figures are what listing every sequence of this many assignments gives.
pub spec fn Outcome.is_exact(self, scheme: Scheme) -> Bool {
  @imbalance.is_exact(scheme, @participants)
    and is_expected_guesses(@correct_guesses, scheme, @participants)
    and is_expected_forced(@forced_assignments, scheme, @participants)
}

// Wherever the study stops, a capped method has no chance of an imbalance above its cap. At the end
// of the full study, the maximal procedure has none of being less level than it could be.
pub proof fn caps_are_kept(outcome: Outcome, scheme: Scheme) {
  require outcome.is_exact(scheme)

  claim if scheme.method is :capped(_, cap) | :maximal(cap) {
    outcome.imbalance.is_never_above(cap)
  }

  claim if scheme.method is :maximal(_) and outcome.participants == scheme.participants {
    outcome.imbalance.is_never_above(scheme.participants % 2)
  }

  prove every gap in 0..outcome.imbalance.weights.size {
    if listing.is_ruled_out(scheme, gap, outcome.participants) {
      outcome.imbalance.weights[gap].value() == 0
    }
  } by {
    listing.has_no_chance(
      outcome.imbalance.weight_of(gap),
      outcome.imbalance.total.value(),
      scheme,
      gap,
      outcome.participants,
    )
  }
}
