import ./formulas { LargeDesign, LongLength }
import ./fraction { ratio }
import ./methods { Method }
import ./model { Design, Length }

fn sequences_of(method: Method, length: Int) -> Sequences {
  var sequences = Sequences(Scheme { method, participants: length })
  for _ in 0..length { sequences.assign_next() }
  sequences
}

test "the imbalance is what listing every sequence gives" (design: Design, length: Length) {
  all = model.histories(design, length, length)
  found = sequences_of(design.method(), length).imbalance()
  for gap in 0..=length + 1 {
    expect "{found.chance_of(gap)}" == "{model.chance_of_imbalance(all, each => each == gap)}"
    above = model.chance_of_imbalance(all, each => each > gap)
    expect "{found.chance_above(gap)}" == "{above}"
    expect (found.largest() > gap) == (above.top > 0)
  }

  expect "{found.mean()}" == "{model.mean_imbalance(all)}"
}

// Compares the figures after every participant, and not just the last.
fn expect_the_formulas(design: LargeDesign, length: Int) {
  var sequences = Sequences(Scheme { method: design.method(), participants: length })
  for figures in design.figures(length)[1..] {
    sequences.assign_next()
    found = sequences.imbalance()
    for gap, chance in figures.chances { expect "{found.chance_of(gap)}" == "{chance}" }
    expect "{found.mean()}" == "{figures.mean}"
    expect "{sequences.correct_guesses()}" == "{figures.guesses}"
    expect "{sequences.forced_assignments()}" == "{figures.forced}"
  }
}

test "a longer study's figures are what the formulas give" (
  design: LargeDesign,
  length: LongLength,
) {
  expect_the_formulas(design, length)
}

test "blocks of hidden size agree with the formulas across many blocks" {
  expect_the_formulas(:blocks([2, 3, 4]), 150)
  expect_the_formulas(:blocks([10, 1, 1, 7]), 61)
}

test "a block is uneven partway through, and level at its end" {
  expect sequences_of(:blocks([4]), 102).imbalance().chance_of(2) == ratio(1, 3)
  expect sequences_of(:blocks([4]), 104).imbalance().chance_of(0) == ratio(1, 1)
}

test "a fair coin gives the binomial distribution, far past 64 bits" {
  // This is C(100, 50) / 2^100.
  expect "{sequences_of(:fair, 100).imbalance().chance_of(0)}"
    == "12611418068195524166851562157/158456325028528675187087900672"
}

test "a block may be far larger than the study" {
  found = sequences_of(:blocks([Int.max_value() - 1]), 2).imbalance()
  expect found.chance_of(0) == ratio(4_611_686_018_427_387_903, 9_223_372_036_854_775_805)
}

test "the guesses are what listing every sequence gives" (design: Design, length: Length) {
  expect "{sequences_of(design.method(), length).correct_guesses()}"
    == "{model.correct_guesses(model.histories(design, length, length))}"
}

test "a fair coin is guessed half of the time" {
  expect sequences_of(:fair, 101).correct_guesses() == ratio(101, 2)
}

// Blackwell and Hodges (1957): a block of 2m gives m - 1/2 + 2^(2m - 1) / C(2m, m) correct guesses.
test "whole blocks agree with the published formula" {
  var shuffles: u64 = 1
  for half in 1..=20 {
    m = u64(half)
    shuffles = shuffles * (4 * m - 2) / m
    per_block = (2 * m - 1) * shuffles + u64(4.pow(half))
    expect sequences_of(:blocks([2 * half]), 6 * half).correct_guesses()
      == ratio(3 * per_block, 2 * shuffles)
  }
}

// Efron (1971): with odds of 2 to 1, the groups are level after half of the even counts in the long
// run, and 5 guesses in 8 are right.
test "a long run of the biased coin approaches the published limits" {
  sequences = sequences_of(Design.coin(2, 1).method(), 400)
  expect sequences.imbalance().chance_of(0).percent() == "50.00%"
  expect ratio(249, 1).is_below(sequences.correct_guesses())
  expect sequences.correct_guesses().is_below(ratio(250, 1))
}

test "the forced assignments are what listing every sequence gives" (
  design: Design,
  length: Length,
) {
  expect "{sequences_of(design.method(), length).forced_assignments()}"
    == "{model.forced_assignments(model.histories(design, length, length))}"
}

// The run that ends a shuffled block of 2m has a mean length of 2m / (m + 1).
test "a whole block forces its last run" {
  half = each(1..=20)
  expect sequences_of(:blocks([2 * half]), 2 * half).forced_assignments()
    == ratio(u64(2 * half), u64(half + 1))
}

test "only a wholly biased coin forces anything" {
  expect sequences_of(Design.coin(1, 0).method(), 9).forced_assignments() == ratio(4, 1)
  expect sequences_of(each(Method.fair, Design.coin(4, 1).method()), 9).forced_assignments()
    == ratio(0, 1)
}

// The most that one participant can add to the length of the chances' common denominator.
fn bits_per_participant(design: LargeDesign) -> Int {
  match design {
    :fair | :stick(_) | :maximal(_) => 1
    :coin(_) | :chen(_, _) => 10  // These chances are in thousandths.
    :blocks(_) => 28  // Every count of sizes or places, from 1 to 20, divides 232,792,560.
  }
}

// A step's time grows with the length of its numbers, however far they're reduced afterwards.
test "no step works with longer numbers than the full study's chances can need" (
  design: LargeDesign,
  length: LongLength,
) {
  var sequences = Sequences(Scheme { method: design.method(), participants: length })
  for _ in 0..length {
    expect sequences.total.mul(sequences.common_scale()).bit_length()
      <= length * bits_per_participant(design)
    sequences.assign_next()
  }
}

// The searches in scaling.stet are quick only while this holds.
test "a coin's last weight is its widest gap's, and shares no factor with the scale" {
  method = each(Method.fair, LargeDesign.coin(667).method())
  length = each(1..=12)
  sequences = sequences_of(method, length)
  last = sequences.weights.entry_list().last() else panic("there's a state")
  expect last.key.imbalance == length
  expect last.value.gcd(sequences.common_scale()) == Nat.from_u64(1)
}
