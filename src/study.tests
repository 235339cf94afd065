import ./fraction { ratio }
import ./model { Design, Length }

test "stops may be unsorted, repeated or at the very end" {
  outcomes = Study { participants: 9, stops: [7, 9, 1, 7] }.outcomes(:fair)
  expect outcomes.map(outcome => outcome.participants) == [1, 7, 9]
}

fn measured_counts(take stops: List<Count>, from: Count) -> List<Count> {
  Study { participants: 6, stops, from }.outcomes(:fair).map(outcome => outcome.participants)
}

test "every count from a given one is measured once, and so is an earlier stop" {
  expect measured_counts([], from: 1) == [1, 2, 3, 4, 5, 6]
  expect measured_counts([], from: 6) == [6]
  expect measured_counts([5, 2, 4], from: 4) == [2, 4, 5, 6]
}

test "a stop partway through a block sees the gap that the end hides" {
  [early, end] =
    Study { participants: 12, stops: [9] }.outcomes(:blocks([6])) else panic("there are two stops")
  expect early.imbalance.chance_of(3) == ratio(1, 10)
  expect end.imbalance.chance_of(0) == ratio(1, 1)
}

test "each stop sees the first part of the full study's sequences" (
  design: Design,
  a: Length,
  b: Length,
  may_end_between: Bool,
) {
  from: Count? = if may_end_between { min(a, b) } else { none }
  outcomes = Study { participants: max(a, b), stops: [a, b], from }.outcomes(design.method())
  for outcome in outcomes {
    all = model.histories(design, outcome.participants, max(a, b))
    expect "{outcome.imbalance.mean()}" == "{model.mean_imbalance(all)}"
    expect "{outcome.correct_guesses}" == "{model.correct_guesses(all)}"
    expect "{outcome.forced_assignments}" == "{model.forced_assignments(all)}"
  }
}
