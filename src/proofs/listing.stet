// Why a method's state is all that the recurrence has to remember about a sequence.
part of listing

// A question about the sequences that are `ahead` assignments longer than those at hand.
pub spec data Goal { question: Question, ahead: Int }

pub spec fn Goal.further(self, count: Int) -> Goal { Goal { ..self, ahead: @ahead + count } }

// What each half point that's already been scored adds to a tally.
pub spec fn point_worth(scheme: Scheme, goal: Goal) -> Int {
  if goal.question is :half_points { parts(scheme).power(max(goal.ahead, 0)) } else { 0 }
}

// The odds of the smaller group and of the larger one, as A and B.
spec fn odds_at(scheme: Scheme, gap: Int, left: Int) -> Pair {
  match scheme.method {
    :capped(_, cap) if gap == cap => Pair { a: 1, b: 0 }
    :coin(bias) | :capped(bias, _) if gap > 0 => Pair { a: bias.smaller, b: bias.larger }
    :fair | :coin(_) | :capped(_, _) => Pair { a: 1, b: 1 }
    :blocks(_) => Pair { a: (left + gap) / 2, b: (left - gap) / 2 }
    :maximal(cap) => Pair {
      a: completions(cap, gap - 1, left - 1),
      b: completions(cap, gap + 1, left - 1),
    }
  }
}

// The tally of what's still to come, given only the imbalance and the places left in the block.
pub spec fn outlook(scheme: Scheme, gap: Int, left: Int, goal: Goal) -> Int {
  decreases goal.ahead

  if goal.ahead <= 0 {
    return if goal.question == :has_imbalance(gap) { 1 } else { 0 }
  }

  rest = goal.further(-1)
  point = point_worth(scheme, rest)
  if scheme.method is :blocks(sizes) and left == 0 {
    return sizes.sum(
      size => unit(scheme, sizes.size) * (outlook(scheme, 1, size - 1, rest) + point)
    )
  }

  then_left = if scheme.method is :blocks(_) { left - 1 } else { 0 }
  wider = outlook(scheme, gap + 1, then_left, rest)
  if gap == 0 { return parts(scheme) * (wider + point) }

  Pair { a, b } = odds_at(scheme, gap, left)
  unit(scheme, a + b) * (a * (outlook(scheme, gap - 1, then_left, rest) + 2 * point) + b * wider)
}

// How many parts each of `ways` equally likely things gets.
spec fn unit(scheme: Scheme, ways: Int) -> Int { parts(scheme) / max(ways, 1) }

proof fn divides_factorial(factor: Int, n: Int) {
  require 1 <= factor <= n
  decreases n

  claim factorial(n) / factor * factor == factorial(n)

  if factor < n { divides_factorial(factor, n - 1) }
}

// The places that a block has left are just right to level the groups.
spec fn is_possible(scheme: Scheme, past: [Group], places: Pair) -> Bool {
  if scheme.method is :blocks(sizes) {
    places.a >= 0
      and places.b >= 0
      and lead(past) == places.b - places.a
      and places.a + places.b <= sizes.sum()
  } else {
    true
  }
}

spec fn is_opening(scheme: Scheme, places: Pair) -> Bool {
  scheme.method is :blocks(_) and places.a + places.b == 0
}

// A tally, worked out from the state and the score alone.
spec fn folded(scheme: Scheme, past: [Group], places: Pair, goal: Goal) -> Int {
  left = if scheme.method is :blocks(_) { places.a + places.b } else { 0 }
  outlook(scheme, lead(past).abs(), left, goal) + half_points(past) * point_worth(scheme, goal)
}

spec fn listed(scheme: Scheme, past: [Group], places: Pair, goal: Goal) -> Int {
  tally(scheme, goal.question, past, 0, places, goal.ahead)
}

// What one of `choices` possible blocks adds to a tally.
spec fn term(scheme: Scheme, past: [Group], block: Pair, choices: Int, goal: Goal) -> Int {
  Pair { a, b } = odds(scheme, past, block)
  if_a = listed(scheme, past + [:a], Pair { ..block, a: block.a - 1 }, goal.further(-1))
  if_b = listed(scheme, past + [:b], Pair { ..block, b: block.b - 1 }, goal.further(-1))
  unit(scheme, choices * (a + b)) * (a * if_a + b * if_b)
}

// Whether the tallies after each possible assignment are known to fold.
spec fn branches_fold(scheme: Scheme, past: [Group], block: Pair, rest: Goal) -> Bool {
  Pair { a, b } = odds(scheme, past, block)
  after_a = Pair { ..block, a: block.a - 1 }
  after_b = Pair { ..block, b: block.b - 1 }
  (a == 0
      or listed(scheme, past + [:a], after_a, rest) == folded(scheme, past + [:a], after_a, rest))
    and (b == 0
      or listed(scheme, past + [:b], after_b, rest) == folded(scheme, past + [:b], after_b, rest))
}

proof fn one_more(past: [Group]) {
  claim lead(past + [:a]) == lead(past) + 1, lead(past + [:b]) == lead(past) - 1
  claim half_points(past + [:a]) == half_points(past) + 1 - lead(past).sign()
  claim half_points(past + [:b]) == half_points(past) + 1 + lead(past).sign()
}

pub proof fn points_grow(scheme: Scheme, goal: Goal) {
  require goal.ahead > 0

  claim point_worth(scheme, goal) == parts(scheme) * point_worth(scheme, goal.further(-1))
}

// A block's places, the choice of its size, or both at once split the parts evenly.
proof fn blocks_split_evenly(scheme: Scheme, sizes: BlockSizes, places: Int) {
  require scheme.method == :blocks(sizes), 1 <= places <= sizes.sum()

  claim unit(scheme, places) * places == parts(scheme)
  claim unit(scheme, sizes.size) * sizes.size == parts(scheme)
  claim unit(scheme, sizes.size * places) * places == unit(scheme, sizes.size)

  divides_factorial(places, sizes.sum())
}

proof fn toss_folds(scheme: Scheme, past: [Group], places: Pair, goal: Goal) {
  require goal.ahead > 0, is_possible(scheme, past, places), not is_opening(scheme, places)
  require branches_fold(scheme, past, places, goal.further(-1))

  claim term(scheme, past, places, 1, goal) == folded(scheme, past, places, goal)

  spec pair = odds(scheme, past, places)
  spec gap = lead(past).abs()
  spec left = if scheme.method is :blocks(_) { places.a + places.b } else { 0 }
  spec then_left = if scheme.method is :blocks(_) { left - 1 } else { 0 }
  spec rest = goal.further(-1)
  spec point = point_worth(scheme, rest)
  spec scored = half_points(past) * point
  spec wider = outlook(scheme, gap + 1, then_left, rest)
  spec narrower = outlook(scheme, gap - 1, then_left, rest) + 2 * point
  spec if_a = listed(scheme, past + [:a], Pair { ..places, a: places.a - 1 }, rest)
  spec if_b = listed(scheme, past + [:b], Pair { ..places, b: places.b - 1 }, rest)
  spec share = unit(scheme, pair.a + pair.b)
  one_more(past)
  points_grow(scheme, goal)
  if scheme.method is :blocks(sizes) { blocks_split_evenly(scheme, sizes, left) }
  prove share * (pair.a + pair.b) == parts(scheme)
  prove term(scheme, past, places, 1, goal) == share * (pair.a * if_a + pair.b * if_b)
  prove folded(scheme, past, places, goal)
    == outlook(scheme, gap, left, goal) + parts(scheme) * scored
  if lead(past) == 0 {
    prove if_a == wider + point + scored, if_b == wider + point + scored
  } else if lead(past) < 0 {
    prove if_a == narrower + scored, pair.b * if_b == pair.b * (wider + scored)
    prove odds_at(scheme, gap, left) == pair
    prove outlook(scheme, gap, left, goal) == share * (pair.a * narrower + pair.b * wider)
  } else {
    prove if_b == narrower + scored, pair.a * if_a == pair.a * (wider + scored)
    prove outlook(scheme, gap, left, goal) == share * (pair.b * narrower + pair.a * wider)
  }
}

proof fn new_block_folds(scheme: Scheme, sizes: BlockSizes, past: [Group], size: Int, goal: Goal) {
  require scheme.method == :blocks(sizes)
  require goal.ahead > 0, lead(past) == 0, 2 <= size <= sizes.sum(), size % 2 == 0
  require branches_fold(scheme, past, Pair { a: size / 2, b: size / 2 }, goal.further(-1))

  spec rest = goal.further(-1)
  spec point = point_worth(scheme, rest)
  spec block = Pair { a: size / 2, b: size / 2 }
  claim term(scheme, past, block, sizes.size, goal)
    == unit(scheme, sizes.size) * (outlook(scheme, 1, size - 1, rest) + point)
      + unit(scheme, sizes.size) * half_points(past) * point

  blocks_split_evenly(scheme, sizes, size)
  spec either = outlook(scheme, 1, size - 1, rest) + (half_points(past) + 1) * point
  prove listed(scheme, past + [:a], Pair { ..block, a: block.a - 1 }, rest) == either
  prove listed(scheme, past + [:b], Pair { ..block, b: block.b - 1 }, rest) == either
}

proof fn opening_folds(scheme: Scheme, sizes: BlockSizes, past: [Group], goal: Goal) {
  require scheme.method == :blocks(sizes), goal.ahead > 0, lead(past) == 0
  require every size in sizes {
    branches_fold(scheme, past, Pair { a: size / 2, b: size / 2 }, goal.further(-1))
  }

  spec no_places = Pair { a: 0, b: 0 }
  claim listed(scheme, past, no_places, goal) == folded(scheme, past, no_places, goal)

  spec rest = goal.further(-1)
  spec point = point_worth(scheme, rest)
  spec share = unit(scheme, sizes.size)
  spec scored = share * half_points(past) * point
  points_grow(scheme, goal)
  blocks_split_evenly(scheme, sizes, sizes[0])
  prove every size in sizes {
    term(scheme, past, Pair { a: size / 2, b: size / 2 }, sizes.size, goal)
      == share * (outlook(scheme, 1, size - 1, rest) + point) + scored
  } by {
    new_block_folds(scheme, sizes, past, size, goal)
  }

  prove listed(scheme, past, no_places, goal)
    == possible_blocks(scheme, no_places).sum(block => term(scheme, past, block, sizes.size, goal))
  prove listed(scheme, past, no_places, goal)
    == sizes.sum(size => term(scheme, past, Pair { a: size / 2, b: size / 2 }, sizes.size, goal))
  prove listed(scheme, past, no_places, goal)
    == sizes.sum(size => share * (outlook(scheme, 1, size - 1, rest) + point)) + sizes.size * scored
  prove outlook(scheme, 0, 0, goal)
    == sizes.sum(size => share * (outlook(scheme, 1, size - 1, rest) + point))
}

// The main induction, on the assignments still to come. The lemmas above are its cases: a toss or a
// draw within a block, and the first draw of a new block, for one size and then for all of them.
proof fn tally_folds(scheme: Scheme, past: [Group], places: Pair, goal: Goal) {
  require goal.ahead >= 0, is_possible(scheme, past, places)
  decreases goal.ahead

  claim listed(scheme, past, places, goal) == folded(scheme, past, places, goal)

  if goal.ahead > 0 {
    spec rest = goal.further(-1)
    one_more(past)
    if scheme.method is :blocks(sizes) and is_opening(scheme, places) {
      prove every size in sizes {
        branches_fold(scheme, past, Pair { a: size / 2, b: size / 2 }, rest)
      } by {
        prove size <= sizes.sum()
        tally_folds(scheme, past + [:a], Pair { a: size / 2 - 1, b: size / 2 }, rest)
        tally_folds(scheme, past + [:b], Pair { a: size / 2, b: size / 2 - 1 }, rest)
      }

      opening_folds(scheme, sizes, past, goal)
    } else {
      spec pair = odds(scheme, past, places)
      if pair.a != 0 {
        tally_folds(scheme, past + [:a], Pair { ..places, a: places.a - 1 }, rest)
      }

      if pair.b != 0 {
        tally_folds(scheme, past + [:b], Pair { ..places, b: places.b - 1 }, rest)
      }

      toss_folds(scheme, past, places, goal)
      prove listed(scheme, past, places, goal) == term(scheme, past, places, 1, goal)
    }
  }
}

// The outlook from the start of a study is the tally of all of its sequences.
pub proof fn outlook_is_the_tally(scheme: Scheme, goal: Goal) {
  require goal.ahead >= 0

  claim outlook(scheme, 0, 0, goal)
    == tally(scheme, goal.question, [], 0, Pair { a: 0, b: 0 }, goal.ahead)

  tally_folds(scheme, [], Pair { a: 0, b: 0 }, goal)
}

// The outlook after a move, with what the guesser's rule scores for it.
pub spec fn gain(scheme: Scheme, state: State, move: Move, goal: Goal) -> Int {
  outlook(scheme, move.to.imbalance, move.to.left_in_block, goal)
    + guesser.half_points(state.imbalance, move.to.imbalance) * point_worth(scheme, goal)
}

// The program's moves and its scoring agree with the listing: a state's outlook is the average of
// its moves' gains.
pub proof fn moves_agree(
  scheme: Scheme,
  state: State,
  endings: Endings,
  moves: [Move],
  goal: Goal,
) {
  require goal.ahead >= 0, scheme.allows(state), endings.scheme == scheme
  require moves == scheme.moves(state, endings)

  claim outlook(scheme, state.imbalance, state.left_in_block, goal.further(1))
      * moves.sum(move => move.odds.value())
    == parts(scheme) * moves.sum(move => move.odds.value() * gain(scheme, state, move, goal))

  State { imbalance, left_in_block } = state
  spec before = outlook(scheme, imbalance, left_in_block, goal.further(1))
  spec gains = moves.sum(move => move.odds.value() * gain(scheme, state, move, goal))
  spec point = point_worth(scheme, goal)
  prove goal.further(1).further(-1) == goal
  spec then_left = if scheme.method is :blocks(_) { left_in_block - 1 } else { 0 }
  spec wider = outlook(scheme, imbalance + 1, then_left, goal)
  spec narrower = outlook(scheme, imbalance - 1, then_left, goal) + 2 * point
  if scheme.method is :blocks(sizes) and left_in_block == 0 {
    blocks_split_evenly(scheme, sizes, sizes[0])
    prove moves.sum(move => move.odds.value()) == sizes.size
    prove gains == sizes.sum(size => outlook(scheme, 1, size - 1, goal) + point)
    sum_scaled(
      sizes,
      unit(scheme, sizes.size),
      size => outlook(scheme, 1, size - 1, goal) + point,
      size => unit(scheme, sizes.size) * (outlook(scheme, 1, size - 1, goal) + point),
    )
  } else if imbalance == 0 {
    prove gains == wider + point, moves.sum(move => move.odds.value()) == 1
  } else {
    Pair { a, b } = odds_at(scheme, imbalance, left_in_block)
    if scheme.method is :blocks(sizes) { blocks_split_evenly(scheme, sizes, left_in_block) }

    prove unit(scheme, a + b) * (a + b) == parts(scheme)
    prove before == unit(scheme, a + b) * (a * narrower + b * wider)
    prove gain(scheme, state, moves[0], goal) == narrower
    if b == 0 {
      prove moves.size == 1, moves[0].odds.value() == 1
    } else {
      prove moves.size == 2, moves[0].odds.value() == a, moves[1].odds.value() == b
      prove gain(scheme, state, moves[1], goal) == wider
      prove gains == a * narrower + b * wider, moves.sum(move => move.odds.value()) == a + b
    }
  }
}
