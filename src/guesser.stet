// The assistant who always guesses that the next participant will join the smaller group. This
// module is given only imbalances, which anyone can count, so no guess can depend on a block.

// How many halves of a correct guess an assignment is worth. Level groups leave only a coin toss.
pub fn half_points(imbalance_before: Int, imbalance_after: Int) -> u64 {
  if imbalance_before == 0 { 1 } else if imbalance_after < imbalance_before { 2 } else { 0 }
}

// `joined` and `other` are the groups' sizes just before a participant joins the first of them.
pub proof fn picks_the_smaller_group(joined: Size, other: Size) {
  spec points = half_points((joined - other).abs(), (joined + 1 - other).abs())
  claim if joined < other { points == 2 }
  claim if joined == other { points == 1 }
  claim if joined > other { points == 0 }
}
