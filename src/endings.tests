fn endings_of(cap: Cap, participants: Int) -> Endings {
  Endings(Scheme { method: :maximal(cap), participants })
}

test "a study ends level, or one apart if its size is odd" {
  expect endings_of(2, 4).count(0, 0) == Nat.from_u64(1)
  expect endings_of(2, 4).count(2, 0) == Nat.zero()
  expect endings_of(2, 5).count(1, 0) == Nat.from_u64(1)
  expect endings_of(2, 5).count(2, 1) == Nat.from_u64(1)
}

// There are 2 * 3^(m - 1) sequences of 2m with a cap of 2, and half of them begin with each group.
test "a cap of 2 triples the count with each pair, far past 64 bits" {
  expect endings_of(2, 200).count(1, 199) == Nat.from_u64(3).pow(99)
}

test "a cap above the study's size counts no more states than one equal to it" {
  expect endings_of(Int.max_value(), 30).counts == endings_of(30, 30).counts
}
