// Keeps the recurrence's weights whole and short, since a step's time grows with their length. Each
// step finds the least scale that avoids fractions (`common_scale`), splits the scaled weights
// among their moves (`unit_share`), and then divides out what wasn't needed after all (`reduce`).
//
// Both searches start from the last weight. For a coin that's its widest gap's, which shares no
// factor with the total of the odds, so it settles the answer and spares the other long weights.
// The widest gap comes last because a Map keeps the order of insertion, `toss` lists the narrower
// move first, and `assign_next` and `reduce` fill each new Map in the old one's order. Any other
// order would give the same figures, but more slowly.
part of recurrence

// The least factor that lets each state's weight be split among its moves in whole numbers. Only
// what a weight lacks of its odds counts. Under the maximal procedure that's next to nothing,
// though each state has long odds of its own.
fn Sequences.common_scale(self) -> Nat {
  claim result.value() > 0

  var scale = Nat.from_u64(1)
  for state, weight in reverse @weights {
    odds = total_odds(@randomizer.moves(state))
    lacking = divide_exactly(odds, scale.gcd(odds))
    if lacking.to_u64() != 1 {
      scale = scale.mul(divide_exactly(lacking, weight.gcd(lacking)))
    }
  }

  scale
}

// One of `odds` equal shares of `weight` times `scale`.
fn unit_share(weight: Nat, scale: Nat, odds: Nat) -> Nat {
  claim result.value() * odds.value() == weight.value() * scale.value()

  // The scale is usually much shorter than the weight, so it's quicker to divide if it will.
  if scale.div_rem(odds) is some(division) and division.remainder.is_zero() {
    return weight.mul(division.quotient)
  }

  divide_exactly(weight.mul(scale), odds)
}

// Divides out as much of the last step's `scale` as the weights turned out not to need. This
// changes no chance, but keeps the numbers short. Looking for any factor of the total would take a
// gcd of two long numbers, which costs far more than the step itself.
fn Sequences.reduce(edit self, scale: Nat) {
  claim @length == old @length, @scheme() == (old self).scheme()

  // A coin's last weight shares no factor with the scale, so this returns at once.
  var common = scale
  for _, weight in reverse @weights {
    common = common.gcd(weight)
    if common.to_u64() == 1 { return }
  }

  common = common.gcd(@scores.half_points).gcd(@scores.forced)
  var reduced = Map<State, Nat>()
  for state, weight in @weights {
    invariant every kept, _ in reduced { @scheme().allows(kept) }
    invariant weight_sum(reduced) * common.value() == @total.value() - unvisited_sum(_rest)
    invariant every goal: Goal {
      outlooks(@scheme(), reduced.entry_list(), goal) * common.value()
        == outlooks(@scheme(), @weights.entry_list(), goal)
          - outlooks(@scheme(), _rest.entry_list(), goal)
    }

    add_weight(edit reduced, state, divide_exactly(weight, common))
  }

  total = divide_exactly(@total, common)
  scores = @scores.divided_by(common)
  prove every goal: Goal {
    is_on_course(@scheme(), reduced, scores, total, @length, goal)
  } by {
    reducing_stays_on_course(self, reduced, scores, total, common.value(), goal)
  }

  @weights = reduced
  @total = total
  @scores = scores
}

fn Scores.times(self, factor: Nat) -> Scores {
  claim every question: Question {
    result.toward(question) == @toward(question) * factor.value()
  }

  Scores { half_points: @half_points.mul(factor), forced: @forced.mul(factor) }
}

fn Scores.divided_by(self, factor: Nat) -> Scores {
  Scores {
    half_points: divide_exactly(@half_points, factor),
    forced: divide_exactly(@forced, factor),
  }
}
