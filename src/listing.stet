// What the figures mean: an average over every sequence of assignments, each weighed by its chance.
// It's written from the spec, with both groups and whole sequences, and it's only for claims.
part proofs/listing

import ./methods { BlockSizes, Cap, Scheme }

pub spec type Group = a | b

// A number for each group, such as its odds, or the places that a block still has for it.
pub spec data Pair { a: Int, b: Int }

// How many more participants group A has than group B.
pub spec fn lead(groups: [Group]) -> Int {
  groups.sum(group => if group is :a { 1 } else { -1 })
}

// The guesser sees only the earlier assignments. A correct guess is worth 2, and a coin toss 1.
pub spec fn half_points(groups: [Group]) -> Int {
  if groups.size == 0 { return 0 }

  past = groups[..groups.size - 1]
  smaller: Group = if lead(past) < 0 { :a } else { :b }
  points = if lead(past) == 0 { 1 } else if groups[groups.size - 1] == smaller { 2 } else { 0 }
  half_points(past) + points
}

// What can be averaged. The average of a yes (1) or a no (0) is its chance.
pub spec type Question = has_imbalance(Int) | half_points | forced

// `forced` is how many of these participants could have gone to only one group.
spec fn answer(question: Question, groups: [Group], forced: Int) -> Int {
  match question {
    :has_imbalance(gap) => if lead(groups).abs() == gap { 1 } else { 0 }
    :half_points => half_points(groups)
    :forced => forced
  }
}

// The blocks that the next participant may be in, which are equally likely. A coin ignores them.
spec fn possible_blocks(scheme: Scheme, places: Pair) -> [Pair] {
  if scheme.method is :blocks(sizes) and places.a + places.b == 0 {
    sizes.map(size => Pair { a: size / 2, b: size / 2 })
  } else {
    [places]
  }
}

// How many ways there are to assign `left` more participants so that neither group is ever ahead by
// more than the cap, and they end at most 1 apart. `ahead` is group A's lead so far.
pub spec fn completions(cap: Int, ahead: Int, left: Int) -> Int {
  decreases left

  claim result >= 0
  claim if cap >= 1 { (result > 0) == (ahead.abs() <= min(cap, max(left, 0) + 1)) }

  if ahead.abs() > cap { return 0 }
  if left <= 0 {
    return if ahead.abs() <= 1 { 1 } else { 0 }
  }

  completions(cap, ahead + 1, left - 1) + completions(cap, ahead - 1, left - 1)
}

// The next participant's odds of joining each group.
spec fn odds(scheme: Scheme, past: [Group], places: Pair) -> Pair {
  match scheme.method {
    :capped(_, cap) if lead(past) == -cap => Pair { a: 1, b: 0 }
    :capped(_, cap) if lead(past) == cap => Pair { a: 0, b: 1 }
    :coin(bias) | :capped(bias, _) if lead(past) < 0 => Pair { a: bias.smaller, b: bias.larger }
    :coin(bias) | :capped(bias, _) if lead(past) > 0 => Pair { a: bias.larger, b: bias.smaller }
    :fair | :coin(_) | :capped(_, _) => Pair { a: 1, b: 1 }
    :blocks(_) => places
    :maximal(cap) => {
      left = scheme.participants - past.size - 1
      Pair { a: completions(cap, lead(past) + 1, left), b: completions(cap, lead(past) - 1, left) }
    }
  }
}

spec fn stays_within(cap: Int, groups: [Group]) -> Bool {
  every count in 0..=groups.size { lead(groups[..count]).abs() <= cap }
}

// The chance of a sequence of assignments, for a method that has no blocks.
spec data Chance { top: Int, bottom: Int }

spec fn chance_of(scheme: Scheme, groups: [Group]) -> Chance {
  if groups.size == 0 { return Chance { top: 1, bottom: 1 } }

  past = groups[..groups.size - 1]
  Chance { top, bottom } = chance_of(scheme, past)
  Pair { a, b } = odds(scheme, past, Pair { a: 0, b: 0 })
  Chance { top: top * if groups[groups.size - 1] is :a { a } else { b }, bottom: bottom * (a + b) }
}

// The maximal procedure is defined by whole sequences, and not by odds. Those odds give the same
// chance to each sequence that keeps to the cap and ends as level as it can, and none to any other.
pub proof fn maximal_picks_evenly(cap: Cap, scheme: Scheme, groups: [Group]) {
  require scheme.method == :maximal(cap), groups.size == scheme.participants

  spec chance = chance_of(scheme, groups)
  claim if stays_within(cap, groups) and lead(groups).abs() == groups.size % 2 {
    chance.bottom > 0 and chance.top * completions(cap, 0, groups.size) == chance.bottom
  } else {
    chance.top == 0
  }

  odds_telescope(cap, scheme, groups)
}

// Proofs have no fractions, so one assignment's chance is counted in this many parts. It's chosen
// so that the division in `tally` leaves no remainder.
pub spec fn parts(scheme: Scheme) -> Int {
  claim result > 0

  match scheme.method {
    :fair => 2
    :coin(bias) | :capped(bias, _) => 2 * (bias.smaller + bias.larger)
    :blocks(sizes) => sizes.size * factorial(sizes.sum())
    :maximal(_) => factorial(2.power(scheme.participants))
  }
}

spec fn factorial(n: Int) -> Int {
  claim result > 0

  if n <= 0 { 1 } else { n * factorial(n - 1) }
}

// Lists every way to assign `count` more participants, and adds up each one's answer times its
// chance, in units of 1 / `parts(scheme).power(count)`.
pub spec fn tally(
  scheme: Scheme,
  question: Question,
  past: [Group],
  forced: Int,
  places: Pair,
  count: Int,
) -> Int {
  decreases count

  if count <= 0 { return answer(question, past, forced) }

  blocks = possible_blocks(scheme, places)
  blocks.sum(block => {
    Pair { a, b } = odds(scheme, past, block)
    now_forced = if a == 0 or b == 0 { forced + 1 } else { forced }
    if_a =
      tally(scheme, question, past + [:a], now_forced, Pair { ..block, a: block.a - 1 }, count - 1)
    if_b =
      tally(scheme, question, past + [:b], now_forced, Pair { ..block, b: block.b - 1 }, count - 1)
    parts(scheme) / max(blocks.size * (a + b), 1) * (a * if_a + b * if_b)
  })
}

// The tally of the sequences of `count` assignments that end with an imbalance above the limit.
pub spec fn tally_above(scheme: Scheme, limit: Int, count: Int) -> Int {
  range_list(0, count + 1)
    .sum(gap => if gap > limit { tally_of_gap(scheme, gap, count) } else { 0 })
}

pub spec fn tally_of_gap(scheme: Scheme, gap: Int, count: Int) -> Int {
  tally(scheme, :has_imbalance(gap), [], 0, Pair { a: 0, b: 0 }, count)
}

// Whether `top / bottom` is the average answer over every sequence of `count` assignments.
pub spec fn is_average(
  top: Int,
  bottom: Int,
  scheme: Scheme,
  question: Question,
  count: Int,
) -> Bool {
  count >= 0
    and top * parts(scheme).power(count)
      == bottom * tally(scheme, question, [], 0, Pair { a: 0, b: 0 }, count)
}
