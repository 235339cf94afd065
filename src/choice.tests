import ./balance { BalanceLimit }
import ./comparison { candidates_for }
import ./fraction { ratio }
import ./methods { Method }
import ./model { Design, Eighths, Gap, Length }
import ./notation { NamedMethod }
import ./study { Study }

fn choose(plan: Study, methods: [Method], max_imbalance: Int, risk: Fraction) -> Size? {
  named = methods.map(method => NamedMethod { name: "", method })
  recommend(candidates_for(plan, named, BalanceLimit { max_imbalance, risk }))
}

test "the least guessable method loses if it isn't balanced enough" {
  plan = Study { participants: 12, stops: [] }
  methods: List<Method> = [:fair, :blocks([2]), :blocks([6]), :blocks([4])]
  expect choose(plan, methods, 12, ratio(0, 1)) == 0
  expect choose(plan, methods, 11, ratio(0, 1)) == 2
}

test "an early stop can rule out a method that ends level" {
  plan = Study { participants: 12, stops: [3] }
  expect choose(plan, [:blocks([6]), :blocks([4])], 2, ratio(0, 1)) == 1
}

test "a count partway through a block can rule out a method that's level on both sides of it" {
  methods: List<Method> = [:blocks([6]), :blocks([4])]
  expect choose(Study { participants: 12, stops: [6] }, methods, 2, ratio(0, 1)) == 0
  expect choose(Study { participants: 12, stops: [], from: 6 }, methods, 2, ratio(0, 1)) == 1
  expect choose(Study { participants: 12, stops: [], from: 9 }, methods, 2, ratio(0, 1)) == 1
  expect choose(Study { participants: 12, stops: [], from: 10 }, methods, 2, ratio(0, 1)) == 0
}

test "each count has the whole risk to itself" {
  // Each of the four blocks has one chance in ten of being over the limit halfway through.
  plan = Study { participants: 24, stops: [], from: 1 }
  expect choose(plan, [:blocks([6])], 2, ratio(1, 10)) == 0
}

test "a chance that's exactly the accepted risk meets the limit" {
  plan = Study { participants: 3, stops: [] }
  expect choose(plan, [:blocks([6])], 2, ratio(1, 10)) == 0
  expect choose(plan, [:blocks([6])], 2, ratio(999_999, 10_000_000)) is none
}

test "no risk means none, even where a float would round the chance to zero" {
  expect choose(Study { participants: 1100, stops: [] }, [:fair], 1099, ratio(0, 1)) is none
}

test "an odd count can't be level" {
  expect choose(Study { participants: 5, stops: [] }, [:blocks([2])], 0, ratio(99, 100)) is none
}

test "a tie goes to the candidate that's listed first" {
  plan = Study { participants: 7, stops: [] }
  certain_coin = Design.coin(1, 0).method()
  expect choose(plan, [:blocks([2]), certain_coin], 1, ratio(0, 1)) == 0
  expect choose(plan, [certain_coin, :blocks([2])], 1, ratio(0, 1)) == 0
}

type Designs = List<Design> where it.size <= 4

test "the choice is the model's" (designs: Designs, a: Length, b: Length, gap: Gap, risk: Eighths) {
  end = max(a, b)
  var expected: (Size, model.Rational)? = none
  for at, design in designs {
    is_balanced =
      not [a, b].any(stop => model.breaks_limit(model.histories(design, stop, end), gap, risk))
    guesses = model.correct_guesses(model.histories(design, end, end))
    is_beaten = expected is some((_, best))
      and i128(best.top) * guesses.bottom <= i128(guesses.top) * best.bottom
    if is_balanced and not is_beaten { expected = (at, guesses) }
  }

  plan = Study { participants: end, stops: [min(a, b)] }
  expect choose(plan, designs.map(design => design.method()), gap, ratio(risk, 8))
    == expected.map(((at, _)) => at)
}
