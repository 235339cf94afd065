// Weighs every sequence of assignments without listing them. Sequences that leave a method in the
// same state have the same future, so only their combined weight is kept.
part scaling, proofs/recurrence

import big { Nat }
import ./distribution { Distribution, weight_at }
import ./fraction { Fraction, divide_exactly }
import ./guesser
import ./listing { Goal, Question, is_average, outlook, parts, point_worth }
import ./methods { Scheme, State }
import ./randomizer { Move, Randomizer, gain, is_forced, moves_agree, points_for }

// All the sequences that a method can have made so far. A state's chance is its weight over
// `total`.
pub type Sequences {
  randomizer: Randomizer,
  pub readonly length: Int = 0,
  weights: Map<State, Nat>,
  total: Nat,
  scores: Scores,
}
  claim every state, _ in @weights { @scheme().allows(state) }
  // No sequence is lost or counted twice: the chances always add up to exactly 1.
  claim weight_sum(@weights) == @total.value()
  claim @length >= 0, @total.value() > 0
  // Going on from these weights gives the same averages as listing every sequence from the start.
  claim every goal: Goal {
    is_on_course(@scheme(), @weights, @scores, @total, @length, goal)
  }

pub spec fn Sequences.scheme(self) -> Scheme { @randomizer.scheme() }

// What's counted along each sequence, times the sequence's weight, added up.
data Scores {
  half_points: Nat,  // The guesser's score.
  forced: Nat,       // The participants who could have gone to only one group.
}

// Scores one move, for the sequences of this weight that make it.
fn Scores.count(edit self, state: State, forced: Bool, move: Move, weight: Nat) {
  claim every question: Question {
    @toward(question)
      == (old self).toward(question) + weight.value() * points_for(question, state, forced, move)
  }

  points = guesser.half_points(state.imbalance, move.to.imbalance)
  if points > 0 {
    @half_points = @half_points.add(weight.mul(Nat.from_u64(points)))
  }

  if forced { @forced = @forced.add(weight) }
}

spec fn weight_sum(weights: Map<State, Nat>) -> Int {
  weights.entry_list().sum(entry => entry.value.value())
}

spec fn unvisited_sum(rest: SpecMap<State, Nat>) -> Int {
  rest.entry_list().sum(entry => entry.value.value())
}

pub fn Sequences.new(scheme: Scheme) -> Sequences {
  claim result.scheme() == scheme, result.length == 0

  var weights = Map<State, Nat>()
  weights[scheme.start()] = Nat.from_u64(1)
  scores = Scores { half_points: Nat.zero(), forced: Nat.zero() }
  Sequences { randomizer: Randomizer(scheme), weights, total: Nat.from_u64(1), scores }
}

// Extends every sequence by one participant.
pub fn Sequences.assign_next(edit self) {
  require @length < @randomizer.participants

  claim @length == old @length + 1, @scheme() == (old self).scheme()

  scale = @common_scale()
  var next = Map<State, Nat>(), scores = @scores.times(scale)
  prove every goal: Goal {
    is_spread_but_for(self, @weights.entry_list(), next, scores, scale.value(), goal)
  } by {
    if goal.ahead >= 0 { listing.points_grow(@scheme(), goal.further(1)) }
  }

  spec var rest = @weights.entry_list()[..]
  for state, weight in @weights {
    invariant rest == _rest.entry_list()
    invariant weight_sum(next) == (@total.value() - unvisited_sum(_rest)) * scale.value()

    // The states that have been spread lead to the same tallies as they did before.
    invariant every goal: Goal {
      is_spread_but_for(self, rest, next, scores, scale.value(), goal)
    }

    spec (earlier, earlier_scores) = (next, scores)
    spread(@randomizer, state, weight, scale, edit next, edit scores)
    prove every goal: Goal {
      is_spread_but_for(self, rest[1..], next, scores, scale.value(), goal)
    } by {
      prove is_spread_but_for(self, rest, earlier, earlier_scores, scale.value(), goal)
      prove outlooks(@scheme(), rest, goal.further(1))
        == outlooks(@scheme(), rest[1..], goal.further(1))
          + weight.value() * outlook(@scheme(), state.imbalance, state.places_left, goal.further(1))
    }

    spec rest = rest[1..]
  }

  total = @total.mul(scale)
  prove every goal: Goal {
    is_on_course(@scheme(), next, scores, total, @length + 1, goal)
  } by {
    a_step_stays_on_course(self, next, scores, total, scale.value(), goal)
  }

  @weights = next
  @total = total
  @scores = scores
  @length += 1
  @reduce(scale)
}

// Splits `weight` times `scale` among a state's moves, scores the guess at each, and counts
// one that's forced.
fn spread(
  randomizer: Randomizer,
  state: State,
  weight: Nat,
  scale: Nat,
  edit next: Map<State, Nat>,
  edit scores: Scores,
) {
  spec scheme = randomizer.scheme()
  proved require scheme.allows(state), every reached, _ in next { scheme.allows(reached) }

  claim every reached, _ in next { scheme.allows(reached) }
  claim weight_sum(next) == weight_sum(old next) + weight.value() * scale.value()
  claim every goal: Goal {
    if goal.ahead >= 0 {
      prospect(scheme, next, scores, goal) * parts(scheme)
        == prospect(scheme, old next, old scores, goal) * parts(scheme)
          + weight.value() * outlook(scheme, state.imbalance, state.places_left, goal.further(1))
            * scale.value()
    }
  }

  moves = randomizer.moves(state)
  forced = is_forced(state, moves)
  unit = unit_share(weight, scale, total_odds(moves))
  for at, move in moves {
    invariant weight_sum(next)
      == weight_sum(old next) + unit.value() * moves[..at].sum(each => each.odds.value())
    invariant every goal: Goal {
      prospect(scheme, next, scores, goal)
        == prospect(scheme, old next, old scores, goal)
          + unit.value() * moves[..at].sum(
            each => each.odds.value() * gain(scheme, state, forced, each, goal)
          )
    }

    share = unit.mul(move.odds)
    scores.count(state, forced, move, share)
    add_weight(edit next, move.to, share)
  }

  prove every goal: Goal {
    if goal.ahead >= 0 {
      parts(scheme) * unit.value()
          * moves.sum(each => each.odds.value() * gain(scheme, state, forced, each, goal))
        == weight.value() * outlook(scheme, state.imbalance, state.places_left, goal.further(1))
          * scale.value()
    }
  } by {
    moves_agree(randomizer, state, moves, goal)
  }
}

fn total_odds(moves: [Move]) -> Nat {
  claim result.value() == moves.sum(move => move.odds.value())

  var total = Nat.zero()
  for move in moves { total = total.add(move.odds) }
  total
}

fn add_weight(edit weights: Map<State, Nat>, state: State, take share: Nat) {
  claim weight_sum(weights) == weight_sum(old weights) + (old share).value()
  claim every scheme: Scheme, goal: Goal {
    outlooks(scheme, weights.entry_list(), goal)
      == outlooks(scheme, (old weights).entry_list(), goal)
        + (old share).value() * outlook(scheme, state.imbalance, state.places_left, goal)
  }

  sum = if weights.get(state) is some(weight) { weight.add(share) } else { share }
  prove every scheme: Scheme, goal: Goal {
    outlooks(scheme, map_with_entry(weights.entry_list(), state, sum), goal)
      == outlooks(scheme, weights.entry_list(), goal)
        + (old share).value() * outlook(scheme, state.imbalance, state.places_left, goal)
  } by {
    adding_weight(scheme, weights.entry_list(), state, sum, (old share).value(), goal)
  }

  weights[state] = sum
}

// Whether this is what listing every sequence of `count` assignments gives.
pub spec fn is_expected_guesses(guesses: Fraction, scheme: Scheme, count: Int) -> Bool {
  is_average(
    2 * guesses.numerator.value(),
    guesses.denominator.value(),
    scheme,
    :half_points,
    count,
  )
}

// How many of the assignments so far the guesser can expect to have got right.
pub fn Sequences.correct_guesses(self) -> Fraction {
  claim is_expected_guesses(result, @scheme(), @length)

  proof scores_are_listed(self, :half_points)
  Fraction(@scores.half_points, @total.mul(Nat.from_u64(2)))
}

// Whether this is what listing every sequence of `count` assignments gives.
pub spec fn is_expected_forced(forced: Fraction, scheme: Scheme, count: Int) -> Bool {
  is_average(forced.numerator.value(), forced.denominator.value(), scheme, :forced, count)
}

// How many of the participants so far can be expected to have had only one group to go to.
pub fn Sequences.forced_assignments(self) -> Fraction {
  claim is_expected_forced(result, @scheme(), @length)

  proof scores_are_listed(self, :forced)
  Fraction(@scores.forced, @total)
}

pub fn Sequences.imbalance(self) -> Distribution {
  claim result.is_exact(@scheme(), @length)

  var weights = List<Nat>()
  for state, weight in @weights {
    invariant weights.sum(each => each.value()) == @total.value() - unvisited_sum(_rest)
    invariant every gap: Int {
      weight_at(weights, gap)
        == weight_with(@weights.entry_list(), gap) - weight_with(_rest.entry_list(), gap)
    }

    weights.grow_to(state.imbalance + 1, Nat.zero())
    weights[state.imbalance] = weights[state.imbalance].add(weight)
  }

  prove every gap: Int {
    is_average(weight_at(weights, gap), @total.value(), @scheme(), :has_imbalance(gap), @length)
  } by {
    imbalance_is_listed(self, gap)
  }

  Distribution(weights, @total)
}
