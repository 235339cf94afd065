// Weighs every sequence of assignments without listing them. Sequences that leave a method in the
// same state have the same future, so only their combined weight is kept.
import big { Nat }
import ./fraction { Fraction, divide_exactly }
import ./guesser
import ./methods { Method, Move, State }

// All the sequences that a method can have made so far. A state's chance is its weight over
// `total`.
pub type Sequences {
  method: Method,
  pub readonly length: Int = 0,
  weights: Map<State, Nat>,
  total: Nat,
  half_points: Nat,  // The guesser's score in each sequence times its weight, added up.
}
  claim every state, _ in @weights { @method.allows(state) }
  // No sequence is lost or counted twice: the chances always add up to exactly 1.
  claim weight_sum(@weights) == @total.value()

spec fn weight_sum(weights: Map<State, Nat>) -> Int {
  weights.entry_list().sum(entry => entry.value.value())
}

spec fn unvisited_sum(rest: SpecMap<State, Nat>) -> Int {
  rest.entry_list().sum(entry => entry.value.value())
}

pub fn Sequences.new(method: Method) -> Sequences {
  var weights = Map<State, Nat>()
  weights[State {}] = Nat.from_u64(1)
  Sequences { method, weights, total: Nat.from_u64(1), half_points: Nat.zero() }
}

// Extends every sequence by one participant.
pub fn Sequences.assign_next(edit self) {
  claim @length == old @length + 1

  scale = @common_scale()
  var next = Map<State, Nat>(), half_points = @half_points.mul(scale)
  for state, weight in @weights {
    invariant weight_sum(next) == (@total.value() - unvisited_sum(_rest)) * scale.value()

    moves = @method.moves(state)
    unit = divide_exactly(scale, total_odds(moves))
    spec before = weight_sum(next)
    for at, move in moves {
      invariant weight_sum(next)
        == before + weight.value() * unit.value() * moves[..at].sum(each => each.odds)

      share = weight.mul(unit.mul(Nat.from_u64(u64(move.odds))))
      points = guesser.half_points(state.imbalance, move.to.imbalance)
      half_points = half_points.add(share.mul(Nat.from_u64(points)))
      add_weight(edit next, move.to, share)
    }
  }

  @weights = next
  @total = @total.mul(scale)
  @half_points = half_points
  @length += 1
  @reduce()
}

// The least factor that lets any state's weight be split among its moves in whole numbers.
fn Sequences.common_scale(self) -> Nat {
  var scale = Nat.from_u64(1)
  for state, _ in @weights {
    odds = total_odds(@method.moves(state))
    scale = scale.mul(divide_exactly(odds, scale.gcd(odds)))
  }

  scale
}

// Divides out the weights' common factor. This changes no chance, but keeps the numbers short.
fn Sequences.reduce(edit self) {
  var common = @total
  for _, weight in @weights {
    common = common.gcd(weight)
    if common.to_u64() == 1 { return }
  }

  common = common.gcd(@half_points)
  var reduced = Map<State, Nat>()
  for state, weight in @weights {
    invariant weight_sum(reduced) * common.value() == @total.value() - unvisited_sum(_rest)

    add_weight(edit reduced, state, divide_exactly(weight, common))
  }

  @weights = reduced
  @total = divide_exactly(@total, common)
  @half_points = divide_exactly(@half_points, common)
}

fn total_odds(moves: [Move]) -> Nat { Nat.from_u64(u64(moves.sum(move => move.odds))) }

fn add_weight(edit weights: Map<State, Nat>, state: State, take share: Nat) {
  claim weight_sum(weights) == weight_sum(old weights) + (old share).value()

  weights[state] = if weights.get(state) is some(weight) { weight.add(share) } else { share }
}

// How many of the assignments so far the guesser can expect to have got right.
pub fn Sequences.correct_guesses(self) -> Fraction {
  Fraction(@half_points, @total.mul(Nat.from_u64(2)))
}

pub fn Sequences.imbalance(self) -> Distribution {
  var weights = List<Nat>()
  for state, weight in @weights {
    invariant weights.sum(each => each.value()) == @total.value() - unvisited_sum(_rest)

    weights.grow_to(state.imbalance + 1, Nat.zero())
    weights[state.imbalance] = weights[state.imbalance].add(weight)
  }

  Distribution { weights, total: @total }
}

// The chance of each imbalance, which is the weight at that index over `total`.
pub type Distribution { pub readonly weights: List<Nat>, pub readonly total: Nat }
  claim @weights.sum(weight => weight.value()) == @total.value()

// The largest imbalance that can happen.
pub fn Distribution.largest(self) -> Int { @weights.size - 1 }

pub fn Distribution.chance_of(self, imbalance: Size) -> Fraction {
  claim result.equals(@weight_of(imbalance), @total.value())

  Fraction(if imbalance <= @largest() { @weights[imbalance] } else { Nat.zero() }, @total)
}

pub fn Distribution.chance_above(self, limit: Int) -> Fraction {
  claim result.equals(@weight_above(limit), @total.value())

  // Nothing that can happen is given no chance.
  claim if result.numerator.value() == 0 { @is_never_above(limit) }

  var sum = Nat.zero()
  for imbalance, weight in @weights {
    if imbalance > limit { sum = sum.add(weight) }
  }

  Fraction(sum, @total)
}

pub spec fn Distribution.weight_of(self, imbalance: Int) -> Int {
  if 0 <= imbalance < @weights.size { @weights[imbalance].value() } else { 0 }
}

pub spec fn Distribution.weight_above(self, limit: Int) -> Int {
  range_list(0, @weights.size).sum(gap => if gap > limit { @weight_of(gap) } else { 0 })
}

pub spec fn Distribution.is_never_above(self, limit: Int) -> Bool {
  every imbalance in 0..@weights.size { imbalance <= limit or @weights[imbalance].value() == 0 }
}

pub fn Distribution.mean(self) -> Fraction {
  var sum = Nat.zero()
  for imbalance, weight in @weights { sum = sum.add(weight.mul(Nat.from_u64(u64(imbalance)))) }
  Fraction(sum, @total)
}
