import ./fraction { ratio }
import ./model { Design, Eighths, Gap, Length }

const always_level = BalanceLimit { max_imbalance: 0, risk: ratio(0, 1) }

fn outcomes_of(method: Method, plan: Study) -> Outcomes {
  plan.follow(method, always_level).outcomes
}

test "stops may be unsorted, repeated or at the very end" {
  outcomes = outcomes_of(:fair, Study { participants: 9, stops: [7, 9, 1, 7] })
  expect outcomes.map(outcome => outcome.participants) == [1, 7, 9]
}

// A fair coin can be uneven at any count, so it breaks this limit wherever it's judged.
fn judged_counts(take stops: List<Count>, from: Count) -> List<Int> {
  Study { participants: 6, stops, from }.follow(:fair, always_level).breaches
}

test "every count from a given one is judged once, and so is an earlier stop" {
  expect judged_counts([], from: 1) == [1, 2, 3, 4, 5, 6]
  expect judged_counts([], from: 6) == [6]
  expect judged_counts([5, 2, 4], from: 4) == [2, 4, 5, 6]
}

test "a stop partway through a block sees the gap that the end hides" {
  plan = Study { participants: 12, stops: [9] }
  [early, end] = outcomes_of(:blocks([6]), plan) else panic("there are two stops")
  expect early.imbalance.chance_of(3) == ratio(1, 10)
  expect end.imbalance.chance_of(0) == ratio(1, 1)
}

test "each stop sees the first part of the full study's sequences" (
  design: Design,
  a: Length,
  b: Length,
  has_stops_between: Bool,
) {
  stops: List<Count> = if has_stops_between {
    List.filled_by((a - b).abs() + 1, at => min(a, b) + at)
  } else {
    [a, b]
  }

  for outcome in outcomes_of(design.method(), Study { participants: max(a, b), stops }) {
    all = model.histories(design, outcome.participants, max(a, b))
    expect "{outcome.imbalance.mean()}" == "{model.mean_imbalance(all)}"
    expect "{outcome.correct_guesses}" == "{model.correct_guesses(all)}"
    expect "{outcome.forced_assignments}" == "{model.forced_assignments(all)}"
  }
}

test "the limit is broken at just the counts where the model breaks it" (
  design: Design,
  stop: Length,
  from: Length,
  gap: Gap,
  risk: Eighths,
) {
  breaches = List.filled_by(8, at => at + 1).filter(count => {
    is_judged = count == stop or count >= from
    is_judged and model.breaks_limit(model.histories(design, count, 8), gap, risk)
  })

  limit = BalanceLimit { max_imbalance: gap, risk: ratio(risk, 8) }
  expect Study { participants: 8, stops: [stop], from }.follow(design.method(), limit).breaches
    == breaches
}
