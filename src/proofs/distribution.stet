// Why exact chances of each imbalance give the exact chance of being above a limit.
part of distribution

pub proof fn tail_is_listed(imbalance: Distribution, scheme: Scheme, limit: Int, count: Int) {
  require imbalance.is_exact(scheme, count)
  require 0 <= limit <= Int.max_value(), 0 <= count <= Int.max_value()

  claim imbalance.weight_above(limit) * parts(scheme).power(count)
    == imbalance.total.value() * listing.tally_above(scheme, limit, count)

  tail_is_listed_up_to(imbalance, scheme, limit, count, max(imbalance.weights.size - 1, count))
}

// The weights may end before the largest gap that `count` assignments could make, or after it.
proof fn tail_is_listed_up_to(
  imbalance: Distribution,
  scheme: Scheme,
  limit: Int,
  count: Int,
  last: Int,
) {
  require imbalance.is_exact(scheme, count), count >= 0, -1 <= last <= Int.max_value()
  decreases last + 1

  claim range_list(0, min(last + 1, imbalance.weights.size))
        .sum(gap => if gap > limit { imbalance.weight_of(gap) } else { 0 })
      * parts(scheme).power(count)
    == imbalance.total.value() * range_list(0, min(last, count) + 1)
      .sum(gap => if gap > limit { listing.tally_of_gap(scheme, gap, count) } else { 0 })

  if last >= 0 {
    tail_is_listed_up_to(imbalance, scheme, limit, count, last - 1)
    prove imbalance.weight_of(last) * parts(scheme).power(count)
      == imbalance.total.value() * listing.tally_of_gap(scheme, last, count)
    if last > count {
      listing.is_out_of_reach(scheme, [], 0, listing.Pair { a: 0, b: 0 }, last, count)
    }
  }
}
