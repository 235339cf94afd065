import ./fraction { ratio }
import ./model { Design, Length }

fn sequences_of(method: Method, length: Int) -> Sequences {
  var sequences = Sequences(method)
  for _ in 0..length { sequences.assign_next() }
  sequences
}

test "the imbalance is what listing every sequence gives" (design: Design, length: Length) {
  all = model.histories(design, length)
  found = sequences_of(design.method(), length).imbalance()
  for gap in 0..=length + 1 {
    expect "{found.chance_of(gap)}" == "{model.chance_of_imbalance(all, each => each == gap)}"
    above = model.chance_of_imbalance(all, each => each > gap)
    expect "{found.chance_above(gap)}" == "{above}"
    expect (found.largest() > gap) == (above.top > 0)
  }

  expect "{found.mean()}" == "{model.mean_imbalance(all)}"
}

test "a block is uneven partway through, and level at its end" {
  expect sequences_of(:blocks([4]), 102).imbalance().chance_of(2) == ratio(1, 3)
  expect sequences_of(:blocks([4]), 104).imbalance().chance_of(0) == ratio(1, 1)
}

test "a fair coin gives the binomial distribution, far past 64 bits" {
  // This is C(100, 50) / 2^100.
  expect "{sequences_of(:fair, 100).imbalance().chance_of(0)}"
    == "12611418068195524166851562157/158456325028528675187087900672"
}

test "a block may be far larger than the study" {
  found = sequences_of(:blocks([Int.max_value() - 1]), 2).imbalance()
  expect found.chance_of(0) == ratio(4_611_686_018_427_387_903, 9_223_372_036_854_775_805)
}
