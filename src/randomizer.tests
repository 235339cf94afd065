// Each move, as (imbalance, places left, odds).
fn moves_from(method: Method, imbalance: Int, places_left: Int = 0) -> List<(Int, Int, Int)> {
  Randomizer(Scheme { method, participants: 8 })
    .moves(State { imbalance, places_left })
    .map(
      move => (
        move.to.imbalance,
        move.to.places_left,
        move.odds.to_integer().to_int() else panic("these odds are small"),
      )
    )
}

test "a fair coin ignores the imbalance" { expect moves_from(:fair, 3) == [(2, 0, 1), (4, 0, 1)] }

test "a biased coin favors the smaller group, if there is one" {
  efron = Method.coin(Bias { smaller: 2, larger: 1 })
  expect moves_from(efron, 3) == [(2, 0, 2), (4, 0, 1)]
  expect moves_from(efron, 0) == [(1, 0, 1)]
}

test "a wholly biased coin never widens a gap" {
  expect moves_from(:coin(Bias { smaller: 1, larger: 0 }), 1) == [(0, 0, 1)]
}

test "a capped coin is overruled only at its cap" {
  chen = Method.capped(Bias { smaller: 2, larger: 1 }, 3)
  expect moves_from(chen, 2) == [(1, 0, 2), (3, 0, 1)]
  expect moves_from(chen, 3) == [(2, 0, 1)]
}

test "a new block draws its size from the list" {
  expect moves_from(:blocks([2, 6]), 0) == [(1, 1, 1), (1, 5, 1)]
}

test "a block deals out the places that it has left" {
  expect moves_from(:blocks([6]), 1, 5) == [(0, 4, 3), (2, 4, 2)]
  expect moves_from(:blocks([6]), 0, 4) == [(1, 3, 1)]
  expect moves_from(:blocks([6]), 3, 3) == [(2, 2, 1)]
  expect moves_from(:blocks([6]), 1, 1) == [(0, 0, 1)]
}

test "the maximal procedure weighs each group by the endings that it leaves" {
  expect moves_from(:maximal(3), 1, 5) == [(0, 4, 6), (2, 4, 4)]
  expect moves_from(:maximal(3), 3, 5) == [(2, 4, 1)]
  expect moves_from(:maximal(3), 2, 2) == [(1, 1, 1)]
}
