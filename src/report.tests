import ./notation { NamedMethod }
import ./study { Study }

fn report_on(plan: Study, names: Str, max_imbalance: Int) -> Report {
  candidates = names.words().map(name => {
    named = NamedMethod.read(name) else panic("the test names a method")
    Candidate { name, outcomes: plan.outcomes(named.method) }
  })

  Report(candidates, BalanceLimit { max_imbalance, risk: ratio(0, 1) }, :rounded)
}

test "a report that's small enough to work out by hand" {
  expect report_on(Study { participants: 4, stops: [2] }, "fair blocks:4 blocks:2", 1).text() == """
    Imbalance is the difference between the two groups' sizes.
    Balance limit: at each stop, no chance of an imbalance above 1.

    Early stop after 2 participants
    Imbalance          fair  blocks:4  blocks:2
    0                50.00%    66.67%      100%
    2                50.00%    33.33%        0%
    Over the limit   50.00%    33.33%        0%
    Mean imbalance     1.00      0.67      0.00
    Correct guesses    1.00      1.17      1.50

    Full study of 4 participants
    Imbalance          fair  blocks:4  blocks:2
    0                37.50%      100%      100%
    2                50.00%        0%        0%
    4                12.50%        0%        0%
    Over the limit   62.50%        0%        0%
    Mean imbalance     1.50      0.00      0.00
    Correct guesses    2.00      2.83      3.00

    Summary (blind guessing has a rate of 50%)
    Method    Correct guesses    Rate  Balance limit
    fair                 2.00  50.00%  broken at 2, 4
    blocks:4             2.83  70.83%  broken at 2
    blocks:2             3.00  75.00%  met

    Recommended: blocks:2, the least guessable candidate that meets the balance limit.

    """
}

test "rare imbalances share a row, which still tells the unlikely from the impossible" {
  text = report_on(Study { participants: 20, stops: [] }, "fair blocks:4", 2).text()
  expect text.contains("""
    16                0.04%        0%
    18 or more       <0.01%        0%
    Over the limit
    """)
}

test "a tie is named" {
  expect report_on(Study { participants: 6, stops: [] }, "coin:1 fair blocks:2", 0).recommendation()
    == "Recommended: coin:1, the least guessable candidate that meets the balance limit.\n"
      + "It's tied with blocks:2, which was listed later.\n"
}

test "nothing is recommended if nothing meets the limit" {
  expect report_on(Study { participants: 1, stops: [] }, "blocks:2", 0).recommendation()
    == "No recommendation: no candidate meets the balance limit.\n"
}
