// Which method the command recommends.
import server/scenarios
import ../main { with_tool }
import ./helpers { expect_report, recommends }

test "the stops, the limit and the risk each bear on the recommendation" with scenarios {
  with_tool(() => {
    methods = "blocks:2 blocks:4 blocks:6"
    expect recommends("-n 12 --limit 2 {methods}", "blocks:6")
    expect recommends("-n 12 --limit 2 --stops 2,3 {methods}", "blocks:4")
    expect recommends("-n 12 --limit 1 --stops 2,3 {methods}", "blocks:2")
    expect recommends("-n 12 --limit 2 --stops 2,3 --risk 10% {methods}", "blocks:6")
  })
}

test "a capped fair coin beats the blocks that keep the same limit" with scenarios {
  expect_report(
    "-n 60 -s 15,33 -l 3 coin:2/3 blocks:6 stick:3 chen:2/3,3 maximal:3",
    "capped_coin_beats_blocks.txt",
  )
}

test "methods are ranked by the full study, and not by an early stop" with scenarios {
  expect_report("-n 8 -s 3 -l 8 maximal:4 coin:2/3", "ranked_by_full_study.txt")
}

test "every tied method that meets the limit is named" with scenarios {
  expect_report("-n 4 -l 0 blocks:2,4 blocks:4 maximal:2 blocks:4,2 maximal:9", "several_ties.txt")
}

test "a cap above the limit is judged by its chances at the stops" with scenarios {
  expect_report(
    "-n 20 -s 9 -l 2 -r 5% stick:4 chen:60%,3 maximal:4",
    "cap_above_the_limit.txt",
    exit_code: 1,
  )
}

test "the limit can be broken by less than the rounding shows" with scenarios {
  expect_report("-n 60 -s 41 -l 2 -r 33.33% stick:3", "broken_within_rounding.txt", exit_code: 1)
}

test "a risk of 100% switches off the limit, and a coin's P may be a bare 1" with scenarios {
  expect_report(
    "-n 8 -l 2 -r {each("100%", "1/1", "1 -r 100%")} fair coin:1 chen:1.0,2",
    "full_risk.txt",
  )
}

test "the report is printed even if nothing can be recommended" with scenarios {
  expect_report("-n 1 --limit 0 --risk 5% fair", "no_recommendation.txt", exit_code: 1)
}
