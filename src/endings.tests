test "a study ends level, or one apart if its size is odd" {
  expect Endings(2, 4).count(0, 0) == Nat.from_u64(1)
  expect Endings(2, 4).count(2, 0) == Nat.zero()
  expect Endings(2, 5).count(1, 0) == Nat.from_u64(1)
  expect Endings(2, 5).count(2, 1) == Nat.from_u64(1)
}

// There are 2 * 3^(m - 1) sequences of 2m with a cap of 2, and half of them begin with each group.
test "a cap of 2 triples the count with each pair, far past 64 bits" {
  expect Endings(2, 200).count(1, 199) == Nat.from_u64(3).pow(99)
}

test "a cap above the study's size counts no more states than one equal to it" {
  expect Endings(Int.max_value(), 30).counts == Endings(30, 30).counts
}
