// The chances of each imbalance at one count, and what the limit and the report ask of them.
part proofs/distribution

import big { Nat }
import ./fraction { Fraction }
import ./listing { is_average, parts }
import ./methods { Scheme }

// The chance of each imbalance, which is the weight at that index over `total`.
pub type Distribution { pub readonly weights: List<Nat>, pub readonly total: Nat }
  claim @weights.sum(weight => weight.value()) == @total.value(), @total.value() > 0

pub fn Distribution.new(take weights: List<Nat>, total: Nat) -> Distribution {
  proved require weights.sum(weight => weight.value()) == total.value(), total.value() > 0

  claim result.weights == old weights, result.total == total

  Distribution { weights, total }
}

// Whether each imbalance has the chance that listing every sequence of `count` assignments gives.
pub spec fn Distribution.is_exact(self, scheme: Scheme, count: Int) -> Bool {
  every gap: Int {
    is_average(@weight_of(gap), @total.value(), scheme, :has_imbalance(gap), count)
  }
}

// The largest imbalance that can happen.
pub fn Distribution.largest(self) -> Int { @weights.size - 1 }

pub fn Distribution.chance_of(self, imbalance: Size) -> Fraction {
  claim result.equals(@weight_of(imbalance), @total.value())

  Fraction(if imbalance <= @largest() { @weights[imbalance] } else { Nat.zero() }, @total)
}

pub fn Distribution.chance_above(self, limit: Int) -> Fraction {
  claim result.equals(@weight_above(limit), @total.value())

  // Nothing that can happen is given no chance.
  claim if result.numerator.value() == 0 { @is_never_above(limit) }

  Fraction(@sum_above(limit), @total)
}

pub fn Distribution.sum_above(self, limit: Int) -> Nat {
  claim result.value() == @weight_above(limit)
  claim if result.value() == 0 { @is_never_above(limit) }

  var sum = Nat.zero()
  for imbalance, weight in @weights {
    if imbalance > limit { sum = sum.add(weight) }
  }

  sum
}

pub spec fn Distribution.weight_of(self, imbalance: Int) -> Int { weight_at(@weights, imbalance) }

pub spec fn weight_at(weights: [Nat], at: Int) -> Int {
  if 0 <= at < weights.size { weights[at].value() } else { 0 }
}

pub spec fn Distribution.weight_above(self, limit: Int) -> Int {
  range_list(0, @weights.size).sum(gap => if gap > limit { @weight_of(gap) } else { 0 })
}

pub spec fn Distribution.is_never_above(self, limit: Int) -> Bool {
  every imbalance in 0..@weights.size { imbalance <= limit or @weights[imbalance].value() == 0 }
}

pub fn Distribution.mean(self) -> Fraction {
  claim result.equals(
    range_list(0, @weights.size).sum(gap => gap * @weight_of(gap)),
    @total.value(),
  )

  var sum = Nat.zero()
  for imbalance, weight in @weights { sum = sum.add(weight.mul(Nat.from_u64(u64(imbalance)))) }
  Fraction(sum, @total)
}
