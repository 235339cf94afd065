// Why a method's state is all that the recurrence has to remember about a sequence.
part of listing

// A question about the sequences that are `ahead` assignments longer than those at hand.
pub spec data Goal { question: Question, ahead: Int }

pub spec fn Goal.further(self, count: Int) -> Goal { Goal { ..self, ahead: @ahead + count } }

// What each half point that's already been scored adds to a tally.
pub spec fn point_worth(method: Method, goal: Goal) -> Int {
  if goal.question is :half_points { parts(method).power(max(goal.ahead, 0)) } else { 0 }
}

// The odds of the smaller group and of the larger one, as A and B.
spec fn odds_at(method: Method, gap: Int, left: Int) -> Pair {
  match method {
    :capped(_, cap) if gap == cap => Pair { a: 1, b: 0 }
    :coin(bias) | :capped(bias, _) if gap > 0 => Pair { a: bias.smaller, b: bias.larger }
    :fair | :coin(_) | :capped(_, _) => Pair { a: 1, b: 1 }
    :blocks(_) => Pair { a: (left + gap) / 2, b: (left - gap) / 2 }
  }
}

// The tally of what's still to come, given only the imbalance and the places left in the block.
pub spec fn outlook(method: Method, gap: Int, left: Int, goal: Goal) -> Int {
  decreases goal.ahead

  if goal.ahead <= 0 {
    return if goal.question == :has_imbalance(gap) { 1 } else { 0 }
  }

  rest = goal.further(-1)
  point = point_worth(method, rest)
  if method is :blocks(sizes) and left == 0 {
    return sizes.sum(
      size => unit(method, sizes.size) * (outlook(method, 1, size - 1, rest) + point)
    )
  }

  then_left = if method is :blocks(_) { left - 1 } else { 0 }
  wider = outlook(method, gap + 1, then_left, rest)
  if gap == 0 { return parts(method) * (wider + point) }

  Pair { a, b } = odds_at(method, gap, left)
  unit(method, a + b) * (a * (outlook(method, gap - 1, then_left, rest) + 2 * point) + b * wider)
}

// How many parts each of `ways` equally likely things gets.
spec fn unit(method: Method, ways: Int) -> Int { parts(method) / max(ways, 1) }

proof fn divides_factorial(factor: Int, n: Int) {
  require 1 <= factor <= n
  decreases n

  claim factorial(n) / factor * factor == factorial(n)

  if factor < n { divides_factorial(factor, n - 1) }
}

// The places that a block has left are just right to level the groups.
spec fn is_possible(method: Method, past: [Group], places: Pair) -> Bool {
  if method is :blocks(sizes) {
    places.a >= 0
      and places.b >= 0
      and lead(past) == places.b - places.a
      and places.a + places.b <= sizes.sum()
  } else {
    true
  }
}

spec fn is_opening(method: Method, places: Pair) -> Bool {
  method is :blocks(_) and places.a + places.b == 0
}

// A tally, worked out from the state and the score alone.
spec fn folded(method: Method, past: [Group], places: Pair, goal: Goal) -> Int {
  left = if method is :blocks(_) { places.a + places.b } else { 0 }
  outlook(method, lead(past).abs(), left, goal) + half_points(past) * point_worth(method, goal)
}

spec fn listed(method: Method, past: [Group], places: Pair, goal: Goal) -> Int {
  tally(method, goal.question, past, 0, places, goal.ahead)
}

// What one of `choices` possible blocks adds to a tally.
spec fn term(method: Method, past: [Group], block: Pair, choices: Int, goal: Goal) -> Int {
  Pair { a, b } = odds(method, past, block)
  if_a = listed(method, past + [:a], Pair { ..block, a: block.a - 1 }, goal.further(-1))
  if_b = listed(method, past + [:b], Pair { ..block, b: block.b - 1 }, goal.further(-1))
  unit(method, choices * (a + b)) * (a * if_a + b * if_b)
}

// Whether the tallies after each possible assignment are known to fold.
spec fn branches_fold(method: Method, past: [Group], block: Pair, rest: Goal) -> Bool {
  Pair { a, b } = odds(method, past, block)
  after_a = Pair { ..block, a: block.a - 1 }
  after_b = Pair { ..block, b: block.b - 1 }
  (a == 0
      or listed(method, past + [:a], after_a, rest) == folded(method, past + [:a], after_a, rest))
    and (b == 0
      or listed(method, past + [:b], after_b, rest) == folded(method, past + [:b], after_b, rest))
}

proof fn one_more(past: [Group]) {
  claim lead(past + [:a]) == lead(past) + 1, lead(past + [:b]) == lead(past) - 1
  claim half_points(past + [:a]) == half_points(past) + 1 - lead(past).sign()
  claim half_points(past + [:b]) == half_points(past) + 1 + lead(past).sign()
}

pub proof fn points_grow(method: Method, goal: Goal) {
  require goal.ahead > 0

  claim point_worth(method, goal) == parts(method) * point_worth(method, goal.further(-1))
}

// A block's places, the choice of its size, or both at once split the parts evenly.
proof fn blocks_split_evenly(sizes: BlockSizes, places: Int) {
  require 1 <= places <= sizes.sum()

  spec method = Method.blocks(sizes)
  claim unit(method, places) * places == parts(method)
  claim unit(method, sizes.size) * sizes.size == parts(method)
  claim unit(method, sizes.size * places) * places == unit(method, sizes.size)

  divides_factorial(places, sizes.sum())
}

proof fn toss_folds(method: Method, past: [Group], places: Pair, goal: Goal) {
  require goal.ahead > 0, is_possible(method, past, places), not is_opening(method, places)
  require branches_fold(method, past, places, goal.further(-1))

  claim term(method, past, places, 1, goal) == folded(method, past, places, goal)

  spec pair = odds(method, past, places)
  spec gap = lead(past).abs()
  spec left = if method is :blocks(_) { places.a + places.b } else { 0 }
  spec then_left = if method is :blocks(_) { left - 1 } else { 0 }
  spec rest = goal.further(-1)
  spec point = point_worth(method, rest)
  spec scored = half_points(past) * point
  spec wider = outlook(method, gap + 1, then_left, rest)
  spec narrower = outlook(method, gap - 1, then_left, rest) + 2 * point
  spec if_a = listed(method, past + [:a], Pair { ..places, a: places.a - 1 }, rest)
  spec if_b = listed(method, past + [:b], Pair { ..places, b: places.b - 1 }, rest)
  spec share = unit(method, pair.a + pair.b)
  one_more(past)
  points_grow(method, goal)
  if method is :blocks(sizes) { blocks_split_evenly(sizes, left) }
  prove share * (pair.a + pair.b) == parts(method)
  prove term(method, past, places, 1, goal) == share * (pair.a * if_a + pair.b * if_b)
  prove folded(method, past, places, goal)
    == outlook(method, gap, left, goal) + parts(method) * scored
  if lead(past) == 0 {
    prove if_a == wider + point + scored, if_b == wider + point + scored
  } else if lead(past) < 0 {
    prove if_a == narrower + scored, pair.b * if_b == pair.b * (wider + scored)
    prove odds_at(method, gap, left) == pair
    prove outlook(method, gap, left, goal) == share * (pair.a * narrower + pair.b * wider)
  } else {
    prove if_b == narrower + scored, pair.a * if_a == pair.a * (wider + scored)
    prove outlook(method, gap, left, goal) == share * (pair.b * narrower + pair.a * wider)
  }
}

proof fn new_block_folds(sizes: BlockSizes, past: [Group], size: Int, goal: Goal) {
  require goal.ahead > 0, lead(past) == 0, 2 <= size <= sizes.sum(), size % 2 == 0
  require branches_fold(:blocks(sizes), past, Pair { a: size / 2, b: size / 2 }, goal.further(-1))

  spec method = Method.blocks(sizes)
  spec rest = goal.further(-1)
  spec point = point_worth(method, rest)
  spec block = Pair { a: size / 2, b: size / 2 }
  claim term(method, past, block, sizes.size, goal)
    == unit(method, sizes.size) * (outlook(method, 1, size - 1, rest) + point)
      + unit(method, sizes.size) * half_points(past) * point

  blocks_split_evenly(sizes, size)
  spec either = outlook(method, 1, size - 1, rest) + (half_points(past) + 1) * point
  prove listed(method, past + [:a], Pair { ..block, a: block.a - 1 }, rest) == either
  prove listed(method, past + [:b], Pair { ..block, b: block.b - 1 }, rest) == either
}

proof fn opening_folds(sizes: BlockSizes, past: [Group], goal: Goal) {
  require goal.ahead > 0, lead(past) == 0
  require every size in sizes {
    branches_fold(:blocks(sizes), past, Pair { a: size / 2, b: size / 2 }, goal.further(-1))
  }

  spec method = Method.blocks(sizes)
  spec no_places = Pair { a: 0, b: 0 }
  claim listed(method, past, no_places, goal) == folded(method, past, no_places, goal)

  spec rest = goal.further(-1)
  spec point = point_worth(method, rest)
  spec share = unit(method, sizes.size)
  spec scored = share * half_points(past) * point
  points_grow(method, goal)
  blocks_split_evenly(sizes, sizes[0])
  prove every size in sizes {
    term(method, past, Pair { a: size / 2, b: size / 2 }, sizes.size, goal)
      == share * (outlook(method, 1, size - 1, rest) + point) + scored
  } by {
    new_block_folds(sizes, past, size, goal)
  }

  prove listed(method, past, no_places, goal)
    == possible_blocks(method, no_places).sum(block => term(method, past, block, sizes.size, goal))
  prove listed(method, past, no_places, goal)
    == sizes.sum(size => term(method, past, Pair { a: size / 2, b: size / 2 }, sizes.size, goal))
  prove listed(method, past, no_places, goal)
    == sizes.sum(size => share * (outlook(method, 1, size - 1, rest) + point)) + sizes.size * scored
  prove outlook(method, 0, 0, goal)
    == sizes.sum(size => share * (outlook(method, 1, size - 1, rest) + point))
}

// The main induction, on the assignments still to come. The lemmas above are its cases: a toss or a
// draw within a block, and the first draw of a new block, for one size and then for all of them.
proof fn tally_folds(method: Method, past: [Group], places: Pair, goal: Goal) {
  require goal.ahead >= 0, is_possible(method, past, places)
  decreases goal.ahead

  claim listed(method, past, places, goal) == folded(method, past, places, goal)

  if goal.ahead > 0 {
    spec rest = goal.further(-1)
    one_more(past)
    if method is :blocks(sizes) and is_opening(method, places) {
      prove every size in sizes {
        branches_fold(method, past, Pair { a: size / 2, b: size / 2 }, rest)
      } by {
        prove size <= sizes.sum()
        tally_folds(method, past + [:a], Pair { a: size / 2 - 1, b: size / 2 }, rest)
        tally_folds(method, past + [:b], Pair { a: size / 2, b: size / 2 - 1 }, rest)
      }

      opening_folds(sizes, past, goal)
    } else {
      spec pair = odds(method, past, places)
      if pair.a != 0 {
        tally_folds(method, past + [:a], Pair { ..places, a: places.a - 1 }, rest)
      }

      if pair.b != 0 {
        tally_folds(method, past + [:b], Pair { ..places, b: places.b - 1 }, rest)
      }

      toss_folds(method, past, places, goal)
      prove listed(method, past, places, goal) == term(method, past, places, 1, goal)
    }
  }
}

// The outlook from the start of a study is the tally of all of its sequences.
pub proof fn outlook_is_the_tally(method: Method, goal: Goal) {
  require goal.ahead >= 0

  claim outlook(method, 0, 0, goal)
    == tally(method, goal.question, [], 0, Pair { a: 0, b: 0 }, goal.ahead)

  tally_folds(method, [], Pair { a: 0, b: 0 }, goal)
}

// The outlook after a move, with what the guesser's rule scores for it.
pub spec fn gain(method: Method, state: State, move: Move, goal: Goal) -> Int {
  outlook(method, move.to.imbalance, move.to.left_in_block, goal)
    + guesser.half_points(state.imbalance, move.to.imbalance) * point_worth(method, goal)
}

// The program's moves and its scoring agree with the listing: a state's outlook is the average of
// its moves' gains.
pub proof fn moves_agree(method: Method, state: State, moves: [Move], goal: Goal) {
  require goal.ahead >= 0, method.allows(state), moves == method.moves(state)

  claim outlook(method, state.imbalance, state.left_in_block, goal.further(1))
      * moves.sum(move => move.odds)
    == parts(method) * moves.sum(move => move.odds * gain(method, state, move, goal))

  State { imbalance, left_in_block } = state
  spec before = outlook(method, imbalance, left_in_block, goal.further(1))
  spec gains = moves.sum(move => move.odds * gain(method, state, move, goal))
  spec point = point_worth(method, goal)
  prove goal.further(1).further(-1) == goal
  spec then_left = if method is :blocks(_) { left_in_block - 1 } else { 0 }
  spec wider = outlook(method, imbalance + 1, then_left, goal)
  spec narrower = outlook(method, imbalance - 1, then_left, goal) + 2 * point
  if method is :blocks(sizes) and left_in_block == 0 {
    blocks_split_evenly(sizes, sizes[0])
    prove moves.sum(move => move.odds) == sizes.size
    prove gains == sizes.sum(size => outlook(method, 1, size - 1, goal) + point)
    sum_scaled(
      sizes,
      unit(method, sizes.size),
      size => outlook(method, 1, size - 1, goal) + point,
      size => unit(method, sizes.size) * (outlook(method, 1, size - 1, goal) + point),
    )
  } else if imbalance == 0 {
    prove gains == wider + point, moves.sum(move => move.odds) == 1
  } else {
    Pair { a, b } = odds_at(method, imbalance, left_in_block)
    if method is :blocks(sizes) { blocks_split_evenly(sizes, left_in_block) }

    prove unit(method, a + b) * (a + b) == parts(method)
    prove before == unit(method, a + b) * (a * narrower + b * wider)
    prove gain(method, state, moves[0], goal) == narrower
    if b == 0 {
      prove moves.size == 1, moves[0].odds == 1
    } else {
      prove moves.size == 2, moves[0].odds == a, moves[1].odds == b
      prove gain(method, state, moves[1], goal) == wider
      prove gains == a * narrower + b * wider, moves.sum(move => move.odds) == a + b
    }
  }
}
