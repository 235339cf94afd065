// Why the recurrence's weights give what listing every sequence does.
part of recurrence

spec fn outlooks(scheme: Scheme, entries: [MapEntry<State, Nat>], goal: Goal) -> Int {
  entries.sum(
    entry => entry.value.value() * outlook(scheme, entry.key.imbalance, entry.key.places_left, goal)
  )
}

spec fn Scores.toward(self, question: Question) -> Int {
  if question is :forced { @forced.value() } else { @half_points.value() }
}

// The tally that these weights and scores lead to.
spec fn prospect(scheme: Scheme, weights: Map<State, Nat>, scores: Scores, goal: Goal) -> Int {
  outlooks(scheme, weights.entry_list(), goal)
    + scores.toward(goal.question) * point_worth(scheme, goal)
}

// Whether that tally, as a share of `total`, is the one for all the sequences from the start.
spec fn is_on_course(
  scheme: Scheme,
  weights: Map<State, Nat>,
  scores: Scores,
  total: Nat,
  length: Int,
  goal: Goal,
) -> Bool {
  goal.ahead < 0
    or length < 0
    or prospect(scheme, weights, scores, goal) * parts(scheme).power(length)
      == total.value() * outlook(scheme, 0, scheme.start().places_left, goal.further(length))
}

// Whether the next weights and scores account for every state but the `rest`.
spec fn is_spread_but_for(
  before: Sequences,
  rest: [MapEntry<State, Nat>],
  next: Map<State, Nat>,
  scores: Scores,
  scale: Int,
  goal: Goal,
) -> Bool {
  goal.ahead < 0
    or prospect(before.scheme(), next, scores, goal) * parts(before.scheme())
      == (
        prospect(before.scheme(), before.weights, before.scores, goal.further(1))
          - outlooks(before.scheme(), rest, goal.further(1))
      ) * scale
}

spec fn weight_with(entries: [MapEntry<State, Nat>], gap: Int) -> Int {
  entries.sum(entry => if entry.key.imbalance == gap { entry.value.value() } else { 0 })
}

proof fn adding_weight(
  scheme: Scheme,
  entries: [MapEntry<State, Nat>],
  state: State,
  sum: Nat,
  added: Int,
  goal: Goal,
) {
  require sum.value()
    == added + (if map_get(entries, state) is some(weight) { weight.value() } else { 0 })

  claim outlooks(scheme, map_with_entry(entries, state, sum), goal)
    == outlooks(scheme, entries, goal)
      + added * outlook(scheme, state.imbalance, state.places_left, goal)

  map_sum_with(
    entries,
    state,
    sum,
    entry => entry.value.value()
      * outlook(scheme, entry.key.imbalance, entry.key.places_left, goal),
  )
}

proof fn a_step_stays_on_course(
  before: Sequences,
  weights: Map<State, Nat>,
  scores: Scores,
  total: Nat,
  scale: Int,
  goal: Goal,
) {
  require total.value() == before.total.value() * scale
  require goal.ahead < 0
    or prospect(before.scheme(), weights, scores, goal) * parts(before.scheme())
      == prospect(before.scheme(), before.weights, before.scores, goal.further(1)) * scale

  claim is_on_course(before.scheme(), weights, scores, total, before.length + 1, goal)

  prove is_on_course(
    before.scheme(),
    before.weights,
    before.scores,
    before.total,
    before.length,
    goal.further(1),
  )
  prove parts(before.scheme()).power(before.length + 1)
    == parts(before.scheme()) * parts(before.scheme()).power(before.length)
}

proof fn reducing_stays_on_course(
  before: Sequences,
  weights: Map<State, Nat>,
  scores: Scores,
  total: Nat,
  common: Int,
  goal: Goal,
) {
  require total.value() * common == before.total.value()
  require scores.toward(goal.question) * common == before.scores.toward(goal.question)
  require outlooks(before.scheme(), weights.entry_list(), goal) * common
    == outlooks(before.scheme(), before.weights.entry_list(), goal)

  claim is_on_course(before.scheme(), weights, scores, total, before.length, goal)

  prove is_on_course(
    before.scheme(),
    before.weights,
    before.scores,
    before.total,
    before.length,
    goal,
  )
}

proof fn scores_are_listed(sequences: Sequences, question: Question) {
  require question is :half_points | :forced

  claim is_average(
    sequences.scores.toward(question),
    sequences.total.value(),
    sequences.scheme(),
    question,
    sequences.length,
  )

  Sequences { length, weights, total, scores, .. } = sequences
  spec scheme = sequences.scheme()
  spec goal = Goal { question, ahead: 0 }
  prove is_on_course(scheme, weights, scores, total, length, goal)
  prove outlooks(scheme, weights.entry_list(), goal) == 0
  listing.outlook_is_the_tally(scheme, goal.further(length))
}

proof fn imbalance_is_listed(sequences: Sequences, gap: Int) {
  claim is_average(
    weight_with(sequences.weights.entry_list(), gap),
    sequences.total.value(),
    sequences.scheme(),
    :has_imbalance(gap),
    sequences.length,
  )

  Sequences { length, weights, total, scores, .. } = sequences
  spec scheme = sequences.scheme()
  spec goal = Goal { question: :has_imbalance(gap), ahead: 0 }
  prove outlooks(scheme, weights.entry_list(), goal) == weight_with(weights.entry_list(), gap)
  listing.outlook_is_the_tally(scheme, goal.further(length))
}
