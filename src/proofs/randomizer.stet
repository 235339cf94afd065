// Why the program's moves and scores lead to the same tallies as listing every sequence.
part of randomizer

// What the program scores for a move.
pub spec fn points_for(question: Question, state: State, forced: Bool, move: Move) -> Int {
  if question is not :forced {
    return guesser.half_points(state.imbalance, move.to.imbalance)
  }

  if forced { 1 } else { 0 }
}

// The outlook after a move, with what's scored for it.
pub spec fn gain(scheme: Scheme, state: State, forced: Bool, move: Move, goal: Goal) -> Int {
  outlook(scheme, move.to.imbalance, move.to.places_left, goal)
    + points_for(goal.question, state, forced, move) * point_worth(scheme, goal)
}

// The program's moves and its scoring agree with the listing: a state's outlook is the average of
// its moves' gains.
pub proof fn moves_agree(randomizer: Randomizer, state: State, moves: [Move], goal: Goal) {
  require goal.ahead >= 0, randomizer.scheme().allows(state), moves == randomizer.moves(state)

  spec scheme = randomizer.scheme()
  spec forced = is_forced(state, moves)
  claim outlook(scheme, state.imbalance, state.places_left, goal.further(1))
      * moves.sum(move => move.odds.value())
    == parts(scheme)
      * moves.sum(move => move.odds.value() * gain(scheme, state, forced, move, goal))

  State { imbalance, places_left: left } = state
  spec before = outlook(scheme, imbalance, left, goal.further(1))
  spec gains = moves.sum(move => move.odds.value() * gain(scheme, state, forced, move, goal))
  spec point = listing.level_worth(scheme, goal)
  prove goal.further(1).further(-1) == goal
  spec then_left = listing.one_fewer(scheme, left)
  spec wider = outlook(scheme, imbalance + 1, then_left, goal)
  spec narrower = outlook(scheme, imbalance - 1, then_left, goal)
    + listing.narrowing_worth(scheme, odds_at(scheme, imbalance, left).b, goal)
  if scheme.method is :blocks(sizes) and left == 0 {
    listing.blocks_split_evenly(scheme, sizes, sizes[0])
    prove moves.sum(move => move.odds.value()) == sizes.size
    prove gains == sizes.sum(size => outlook(scheme, 1, size - 1, goal) + point)
    sum_scaled(
      sizes,
      unit(scheme, sizes.size),
      size => outlook(scheme, 1, size - 1, goal) + point,
      size => unit(scheme, sizes.size) * (outlook(scheme, 1, size - 1, goal) + point),
    )
  } else if imbalance == 0 {
    prove gains == wider + point, moves.sum(move => move.odds.value()) == 1
  } else {
    Pair { a, b } = odds_at(scheme, imbalance, left)
    if scheme.method is :blocks(sizes) { listing.blocks_split_evenly(scheme, sizes, left) }
    if scheme.method is :maximal(cap) {
      listing.maximal_splits_evenly(scheme, cap, imbalance, left)
    }

    prove unit(scheme, a + b) * (a + b) == parts(scheme)
    prove before == unit(scheme, a + b) * (a * narrower + b * wider)
    prove forced == (b == 0)
    prove gain(scheme, state, forced, moves[0], goal) == narrower
    if b == 0 {
      prove moves.size == 1
    } else {
      prove moves.size == 2, moves[0].odds.value() == a, moves[1].odds.value() == b
      prove gain(scheme, state, forced, moves[1], goal) == wider
      prove gains == a * narrower + b * wider, moves.sum(move => move.odds.value()) == a + b
    }
  }
}
