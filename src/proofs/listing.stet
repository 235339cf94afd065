// Why a method's state is all that the recurrence has to remember about a sequence.
part of listing

// A question about the sequences that are `ahead` assignments longer than those at hand.
pub spec data Goal { question: Question, ahead: Int }

pub spec fn Goal.further(self, count: Int) -> Goal { Goal { ..self, ahead: @ahead + count } }

// What each half point or forced assignment that's already been counted adds to a tally.
pub spec fn point_worth(scheme: Scheme, goal: Goal) -> Int {
  if goal.question is :has_imbalance(_) { 0 } else { parts(scheme).power(max(goal.ahead, 0)) }
}

// What an assignment from level groups adds. It's half of a correct guess, and is never forced.
pub spec fn level_worth(scheme: Scheme, goal: Goal) -> Int {
  if goal.question is :forced { 0 } else { point_worth(scheme, goal) }
}

// What an assignment to the smaller group adds. It's a correct guess, and is forced if the larger
// group had no odds.
pub spec fn narrowing_worth(scheme: Scheme, larger_odds: Int, goal: Goal) -> Int {
  if goal.question is not :forced { return 2 * point_worth(scheme, goal) }
  if larger_odds == 0 { point_worth(scheme, goal) } else { 0 }
}

pub spec fn one_fewer(scheme: Scheme, left: Int) -> Int {
  if scheme.method is :blocks(_) | :maximal(_) { left - 1 } else { 0 }
}

// The odds of the smaller group and of the larger one, as A and B.
pub spec fn odds_at(scheme: Scheme, gap: Int, left: Int) -> Pair {
  match scheme.method {
    :capped(_, cap) if gap == cap => Pair { a: 1, b: 0 }
    :coin(bias) | :capped(bias, _) if gap > 0 => Pair { a: bias.smaller, b: bias.larger }
    :fair | :coin(_) | :capped(_, _) => Pair { a: 1, b: 1 }
    :blocks(_) => Pair { a: (left + gap) / 2, b: (left - gap) / 2 }
    :maximal(cap) => Pair {
      a: completions(cap, gap - 1, left - 1),
      b: completions(cap, gap + 1, left - 1),
    }
  }
}

// The tally of what's still to come, given only the imbalance and the places left in the block.
pub spec fn outlook(scheme: Scheme, gap: Int, left: Int, goal: Goal) -> Int {
  decreases goal.ahead

  if goal.ahead <= 0 {
    return if goal.question == :has_imbalance(gap) { 1 } else { 0 }
  }

  rest = goal.further(-1)
  point = level_worth(scheme, rest)
  if scheme.method is :blocks(sizes) and left == 0 {
    return sizes.sum(
      size => unit(scheme, sizes.size) * (outlook(scheme, 1, size - 1, rest) + point)
    )
  }

  then_left = one_fewer(scheme, left)
  wider = outlook(scheme, gap + 1, then_left, rest)
  if gap == 0 { return parts(scheme) * (wider + point) }

  Pair { a, b } = odds_at(scheme, gap, left)
  narrower = outlook(scheme, gap - 1, then_left, rest) + narrowing_worth(scheme, b, rest)
  unit(scheme, a + b) * (a * narrower + b * wider)
}

// How many parts each of `ways` equally likely things gets.
pub spec fn unit(scheme: Scheme, ways: Int) -> Int { parts(scheme) / max(ways, 1) }

proof fn divides_factorial(factor: Int, n: Int) {
  require 1 <= factor <= n
  decreases n

  claim factorial(n) / factor * factor == factorial(n)

  if factor < n { divides_factorial(factor, n - 1) }
}

// The places that a block has left are just right to level the groups, no cap has been passed, and
// the maximal procedure can still end as it must.
spec fn is_possible(scheme: Scheme, past: [Group], places: Pair) -> Bool {
  match scheme.method {
    :fair | :coin(_) => true
    :capped(_, cap) => lead(past).abs() <= cap
    :blocks(sizes) => places.a >= 0
      and places.b >= 0
      and lead(past) == places.b - places.a
      and places.a + places.b <= sizes.sum()
    :maximal(cap) => completions(cap, lead(past), scheme.participants - past.size) > 0
  }
}

spec fn is_opening(scheme: Scheme, places: Pair) -> Bool {
  scheme.method is :blocks(_) and places.a + places.b == 0
}

spec fn places_left(scheme: Scheme, past: [Group], places: Pair) -> Int {
  match scheme.method {
    :blocks(_) => places.a + places.b
    :maximal(_) => scheme.participants - past.size
    else => 0
  }
}

spec fn score(question: Question, past: [Group], forced: Int) -> Int {
  if question is :forced { forced } else { half_points(past) }
}

// A tally, worked out from the state and the score alone.
spec fn folded(scheme: Scheme, past: [Group], forced: Int, places: Pair, goal: Goal) -> Int {
  outlook(scheme, lead(past).abs(), places_left(scheme, past, places), goal)
    + score(goal.question, past, forced) * point_worth(scheme, goal)
}

spec fn listed(scheme: Scheme, past: [Group], forced: Int, places: Pair, goal: Goal) -> Int {
  tally(scheme, goal.question, past, forced, places, goal.ahead)
}

spec fn forced_after(pair: Pair, forced: Int) -> Int {
  if pair.a == 0 or pair.b == 0 { forced + 1 } else { forced }
}

// What one of `choices` possible blocks adds to a tally.
spec fn term(
  scheme: Scheme,
  past: [Group],
  forced: Int,
  block: Pair,
  choices: Int,
  goal: Goal,
) -> Int {
  Pair { a, b } = odds(scheme, past, block)
  now_forced = forced_after(Pair { a, b }, forced)
  if_a = listed(scheme, past + [:a], now_forced, Pair { ..block, a: block.a - 1 }, goal.further(-1))
  if_b = listed(scheme, past + [:b], now_forced, Pair { ..block, b: block.b - 1 }, goal.further(-1))
  unit(scheme, choices * (a + b)) * (a * if_a + b * if_b)
}

spec fn folds(scheme: Scheme, past: [Group], forced: Int, places: Pair, goal: Goal) -> Bool {
  listed(scheme, past, forced, places, goal) == folded(scheme, past, forced, places, goal)
}

// Whether the tallies after each possible assignment are known to fold.
spec fn branches_fold(scheme: Scheme, past: [Group], forced: Int, block: Pair, rest: Goal) -> Bool {
  Pair { a, b } = odds(scheme, past, block)
  now_forced = forced_after(Pair { a, b }, forced)
  (a == 0 or folds(scheme, past + [:a], now_forced, Pair { ..block, a: block.a - 1 }, rest))
    and (b == 0 or folds(scheme, past + [:b], now_forced, Pair { ..block, b: block.b - 1 }, rest))
}

proof fn one_more(past: [Group]) {
  claim lead(past + [:a]) == lead(past) + 1, lead(past + [:b]) == lead(past) - 1
  claim half_points(past + [:a]) == half_points(past) + 1 - lead(past).sign()
  claim half_points(past + [:b]) == half_points(past) + 1 + lead(past).sign()
}

pub proof fn points_grow(scheme: Scheme, goal: Goal) {
  require goal.ahead > 0

  claim point_worth(scheme, goal) == parts(scheme) * point_worth(scheme, goal.further(-1))
}

// A block's places, the choice of its size, or both at once split the parts evenly.
pub proof fn blocks_split_evenly(scheme: Scheme, sizes: BlockSizes, places: Int) {
  require scheme.method == :blocks(sizes), 1 <= places <= sizes.sum()

  claim unit(scheme, places) * places == parts(scheme)
  claim unit(scheme, sizes.size) * sizes.size == parts(scheme)
  claim unit(scheme, sizes.size * places) * places == unit(scheme, sizes.size)

  divides_factorial(places, sizes.sum())
}

pub proof fn completions_are_symmetric(cap: Int, ahead: Int, left: Int) {
  decreases left

  claim completions(cap, -ahead, left) == completions(cap, ahead, left)

  if left > 0 {
    completions_are_symmetric(cap, ahead + 1, left - 1)
    completions_are_symmetric(cap, ahead - 1, left - 1)
  }
}

proof fn completions_are_bounded(cap: Int, ahead: Int, left: Int, most: Int) {
  require left <= most, most >= 0
  decreases most

  claim completions(cap, ahead, left) <= 2.power(most)

  if most > 0 {
    completions_are_bounded(cap, ahead + 1, left - 1, most - 1)
    completions_are_bounded(cap, ahead - 1, left - 1, most - 1)
  }
}

// The maximal procedure's odds split the parts evenly, since there are too few sequences not to.
pub proof fn maximal_splits_evenly(scheme: Scheme, cap: Cap, gap: Int, left: Int) {
  require scheme.method == :maximal(cap), left <= scheme.participants
  require gap >= 0, completions(cap, gap, left) > 0

  spec ways = completions(cap, gap - 1, left - 1) + completions(cap, gap + 1, left - 1)
  claim unit(scheme, ways) * ways == parts(scheme)

  completions_are_bounded(cap, gap - 1, left - 1, scheme.participants - 1)
  completions_are_bounded(cap, gap + 1, left - 1, scheme.participants - 1)
  divides_factorial(ways, 2.power(scheme.participants))
}

// Which group is ahead only decides which of them gets the smaller group's odds, which are never 0.
proof fn odds_by_state(scheme: Scheme, past: [Group], places: Pair) {
  require is_possible(scheme, past, places), not is_opening(scheme, places)

  spec pair = odds(scheme, past, places)
  spec at = odds_at(scheme, lead(past).abs(), places_left(scheme, past, places))
  claim pair == if lead(past) < 0 { at } else { Pair { a: at.b, b: at.a } }
  claim at.a > 0, at.b >= 0, lead(past) != 0 or at.a == at.b
  claim unit(scheme, at.a + at.b) * (at.a + at.b) == parts(scheme)

  spec left = places_left(scheme, past, places)
  if scheme.method is :blocks(sizes) { blocks_split_evenly(scheme, sizes, left) }
  if scheme.method is :maximal(cap) {
    completions_are_symmetric(cap, lead(past) + 1, left - 1)
    maximal_splits_evenly(scheme, cap, lead(past).abs(), left)
  }
}

// What's been scored already counts the same after either assignment.
proof fn score_carries(
  share: Int,
  a: Int,
  b: Int,
  if_a: Int,
  if_b: Int,
  x: Int,
  y: Int,
  scored: Int,
) {
  require a == 0 or if_a == x + scored, b == 0 or if_b == y + scored

  claim share * (a * if_a + b * if_b) == share * (a * x + b * y) + share * (a + b) * scored
}

proof fn toss_folds(scheme: Scheme, past: [Group], forced: Int, places: Pair, goal: Goal) {
  require goal.ahead > 0, is_possible(scheme, past, places), not is_opening(scheme, places)
  require branches_fold(scheme, past, forced, places, goal.further(-1))

  claim term(scheme, past, forced, places, 1, goal) == folded(scheme, past, forced, places, goal)

  spec pair = odds(scheme, past, places)
  spec gap = lead(past).abs()
  spec left = places_left(scheme, past, places)
  spec then_left = one_fewer(scheme, left)
  spec rest = goal.further(-1)
  spec point = level_worth(scheme, rest)
  spec scored = score(goal.question, past, forced) * point_worth(scheme, rest)
  spec wider = outlook(scheme, gap + 1, then_left, rest)
  spec narrower = outlook(scheme, gap - 1, then_left, rest)
    + narrowing_worth(scheme, odds_at(scheme, gap, left).b, rest)
  spec now_forced = forced_after(pair, forced)
  spec after_a = Pair { ..places, a: places.a - 1 }
  spec after_b = Pair { ..places, b: places.b - 1 }
  spec if_a = listed(scheme, past + [:a], now_forced, after_a, rest)
  spec if_b = listed(scheme, past + [:b], now_forced, after_b, rest)
  spec share = unit(scheme, pair.a + pair.b)
  one_more(past)
  points_grow(scheme, goal)
  odds_by_state(scheme, past, places)
  prove places_left(scheme, past + [:a], after_a) == then_left
  prove term(scheme, past, forced, places, 1, goal) == share * (pair.a * if_a + pair.b * if_b)

  // The groups are level, A is the smaller, or B is. The last two cases mirror each other.
  if lead(past) == 0 {
    prove if_a == wider + point + scored, if_b == wider + point + scored
    prove outlook(scheme, gap, left, goal) == parts(scheme) * (wider + point)
  } else if lead(past) < 0 {
    prove if_a == narrower + scored, pair.b == 0 or if_b == wider + scored
    score_carries(share, pair.a, pair.b, if_a, if_b, narrower, wider, scored)
    prove outlook(scheme, gap, left, goal) == share * (pair.a * narrower + pair.b * wider)
  } else {
    prove if_b == narrower + scored, pair.a == 0 or if_a == wider + scored
    score_carries(share, pair.a, pair.b, if_a, if_b, wider, narrower, scored)
    prove outlook(scheme, gap, left, goal) == share * (pair.b * narrower + pair.a * wider)
  }
}

proof fn new_block_folds(
  scheme: Scheme,
  sizes: BlockSizes,
  past: [Group],
  forced: Int,
  size: Int,
  goal: Goal,
) {
  require scheme.method == :blocks(sizes)
  require goal.ahead > 0, lead(past) == 0, 2 <= size <= sizes.sum(), size % 2 == 0
  require branches_fold(scheme, past, forced, Pair { a: size / 2, b: size / 2 }, goal.further(-1))

  spec rest = goal.further(-1)
  spec point = level_worth(scheme, rest)
  spec block = Pair { a: size / 2, b: size / 2 }
  claim term(scheme, past, forced, block, sizes.size, goal)
    == unit(scheme, sizes.size) * (outlook(scheme, 1, size - 1, rest) + point)
      + unit(scheme, sizes.size) * score(goal.question, past, forced) * point_worth(scheme, rest)

  blocks_split_evenly(scheme, sizes, size)
  spec either = outlook(scheme, 1, size - 1, rest)
    + point
    + score(goal.question, past, forced) * point_worth(scheme, rest)
  prove listed(scheme, past + [:a], forced, Pair { ..block, a: block.a - 1 }, rest) == either
  prove listed(scheme, past + [:b], forced, Pair { ..block, b: block.b - 1 }, rest) == either
}

proof fn opening_folds(scheme: Scheme, sizes: BlockSizes, past: [Group], forced: Int, goal: Goal) {
  require scheme.method == :blocks(sizes), goal.ahead > 0, lead(past) == 0
  require every size in sizes {
    branches_fold(scheme, past, forced, Pair { a: size / 2, b: size / 2 }, goal.further(-1))
  }

  spec no_places = Pair { a: 0, b: 0 }
  claim listed(scheme, past, forced, no_places, goal)
    == folded(scheme, past, forced, no_places, goal)

  spec rest = goal.further(-1)
  spec point = level_worth(scheme, rest)
  spec share = unit(scheme, sizes.size)
  spec scored = share * score(goal.question, past, forced) * point_worth(scheme, rest)
  points_grow(scheme, goal)
  blocks_split_evenly(scheme, sizes, sizes[0])
  prove every size in sizes {
    term(scheme, past, forced, Pair { a: size / 2, b: size / 2 }, sizes.size, goal)
      == share * (outlook(scheme, 1, size - 1, rest) + point) + scored
  } by {
    new_block_folds(scheme, sizes, past, forced, size, goal)
  }

  prove listed(scheme, past, forced, no_places, goal) == possible_blocks(scheme, no_places)
    .sum(block => term(scheme, past, forced, block, sizes.size, goal))
  prove listed(scheme, past, forced, no_places, goal) == sizes.sum(
    size => term(scheme, past, forced, Pair { a: size / 2, b: size / 2 }, sizes.size, goal)
  )
  prove listed(scheme, past, forced, no_places, goal)
    == sizes.sum(size => share * (outlook(scheme, 1, size - 1, rest) + point)) + sizes.size * scored
  prove outlook(scheme, 0, 0, goal)
    == sizes.sum(size => share * (outlook(scheme, 1, size - 1, rest) + point))
}

// The main induction, on the assignments still to come. The lemmas above are its cases: a toss or a
// draw within a block, and the first draw of a new block, for one size and then for all of them.
proof fn tally_folds(scheme: Scheme, past: [Group], forced: Int, places: Pair, goal: Goal) {
  require goal.ahead >= 0, is_possible(scheme, past, places)
  decreases goal.ahead

  claim listed(scheme, past, forced, places, goal) == folded(scheme, past, forced, places, goal)

  if goal.ahead > 0 {
    spec rest = goal.further(-1)
    one_more(past)
    if scheme.method is :blocks(sizes) and is_opening(scheme, places) {
      prove every size in sizes {
        branches_fold(scheme, past, forced, Pair { a: size / 2, b: size / 2 }, rest)
      } by {
        prove size <= sizes.sum()
        tally_folds(scheme, past + [:a], forced, Pair { a: size / 2 - 1, b: size / 2 }, rest)
        tally_folds(scheme, past + [:b], forced, Pair { a: size / 2, b: size / 2 - 1 }, rest)
      }

      opening_folds(scheme, sizes, past, forced, goal)
    } else {
      spec pair = odds(scheme, past, places)
      odds_by_state(scheme, past, places)
      if pair.a != 0 {
        tally_folds(
          scheme,
          past + [:a],
          forced_after(pair, forced),
          Pair { ..places, a: places.a - 1 },
          rest,
        )
      }

      if pair.b != 0 {
        tally_folds(
          scheme,
          past + [:b],
          forced_after(pair, forced),
          Pair { ..places, b: places.b - 1 },
          rest,
        )
      }

      toss_folds(scheme, past, forced, places, goal)
      prove listed(scheme, past, forced, places, goal)
        == term(scheme, past, forced, places, 1, goal)
    }
  }
}

// The outlook from the start of a study is the tally of all of its sequences.
pub proof fn outlook_is_the_tally(scheme: Scheme, goal: Goal) {
  require goal.ahead >= 0

  claim outlook(scheme, 0, scheme.start().places_left, goal)
    == tally(scheme, goal.question, [], 0, Pair { a: 0, b: 0 }, goal.ahead)

  tally_folds(scheme, [], 0, Pair { a: 0, b: 0 }, goal)
}

// Whether the method promises never to have this imbalance after `count` participants.
pub spec fn is_ruled_out(scheme: Scheme, gap: Int, count: Int) -> Bool {
  match scheme.method {
    :capped(_, cap) => gap > cap
    :maximal(cap) => gap > cap or (count == scheme.participants and gap > count % 2)
    else => false
  }
}

proof fn is_never_reached(
  scheme: Scheme,
  past: [Group],
  forced: Int,
  places: Pair,
  gap: Int,
  count: Int,
) {
  require count >= 0, is_ruled_out(scheme, gap, past.size + count)
  require is_possible(scheme, past, places), (past.size - lead(past)) % 2 == 0
  decreases count

  claim tally(scheme, :has_imbalance(gap), past, forced, places, count) == 0

  if count > 0 {
    spec pair = odds(scheme, past, places)
    spec now_forced = forced_after(pair, forced)
    if pair.a != 0 {
      is_never_reached(
        scheme,
        past + [:a],
        now_forced,
        Pair { ..places, a: places.a - 1 },
        gap,
        count - 1,
      )
    }

    if pair.b != 0 {
      is_never_reached(
        scheme,
        past + [:b],
        now_forced,
        Pair { ..places, b: places.b - 1 },
        gap,
        count - 1,
      )
    }
  }
}

pub proof fn has_no_chance(top: Int, bottom: Int, scheme: Scheme, gap: Int, count: Int) {
  require is_ruled_out(scheme, gap, count),
    is_average(top, bottom, scheme, :has_imbalance(gap), count)

  claim top == 0

  is_never_reached(scheme, [], 0, Pair { a: 0, b: 0 }, gap, count)
}

// Each assignment's odds are the total of the next one's, so all but the first and the last cancel.
proof fn odds_telescope(cap: Cap, scheme: Scheme, groups: [Group]) {
  require scheme.method == :maximal(cap), groups.size <= scheme.participants
  decreases groups.size

  spec chance = chance_of(scheme, groups)
  spec endings = completions(cap, lead(groups), scheme.participants - groups.size)
  claim (groups.size - lead(groups)) % 2 == 0
  claim if stays_within(cap, groups) and endings > 0 {
    chance.bottom > 0
      and chance.top * completions(cap, 0, scheme.participants) == chance.bottom * endings
  } else {
    chance.top == 0
  }

  if groups.size > 0 {
    spec past = groups[..groups.size - 1]
    odds_telescope(cap, scheme, past)
  }
}

// Each assignment widens the gap by at most 1.
pub proof fn is_out_of_reach(
  scheme: Scheme,
  past: [Group],
  forced: Int,
  places: Pair,
  gap: Int,
  count: Int,
) {
  require count >= 0, gap > lead(past).abs() + count
  decreases count

  claim tally(scheme, :has_imbalance(gap), past, forced, places, count) == 0

  if count > 0 {
    prove every block in possible_blocks(scheme, places) {
      term(scheme, past, forced, block, possible_blocks(scheme, places).size, Goal {
        question: :has_imbalance(gap),
        ahead: count,
      }) == 0
    } by {
      spec now_forced = forced_after(odds(scheme, past, block), forced)
      is_out_of_reach(
        scheme,
        past + [:a],
        now_forced,
        Pair { ..block, a: block.a - 1 },
        gap,
        count - 1,
      )
      is_out_of_reach(
        scheme,
        past + [:b],
        now_forced,
        Pair { ..block, b: block.b - 1 },
        gap,
        count - 1,
      )
    }
  }
}
