import ./comparison { compare }
import ./formulas { LargeDesign, LongLength }
import ./notation { NamedMethod }
import ./study { Study }

fn report_on(plan: Study, names: Str, max_imbalance: Int) -> Report {
  methods = names.words().map(name => NamedMethod.read(name) else panic("the test names a method"))
  compare(plan, methods, BalanceLimit { max_imbalance, risk: ratio(0, 1) }, :rounded)
}

test "a report that's small enough to work out by hand" {
  expect report_on(Study { participants: 4, stops: [2] }, "fair blocks:4 blocks:2", 1).text() == """
    Imbalance is the difference between the two groups' sizes.
    Balance limit: at each stop, no chance of an imbalance above 1.

    Early stop after 2 participants
    Imbalance             fair  blocks:4  blocks:2
    0                   50.00%    66.67%      100%
    2                   50.00%    33.33%        0%
    Over the limit      50.00%    33.33%        0%
    Mean imbalance        1.00      0.67      0.00
    Correct guesses       1.00      1.17      1.50
    Forced assignments    0.00      0.00      1.00

    Full study of 4 participants
    Imbalance             fair  blocks:4  blocks:2
    0                   37.50%      100%      100%
    2                   50.00%        0%        0%
    4                   12.50%        0%        0%
    Over the limit      62.50%        0%        0%
    Mean imbalance        1.50      0.00      0.00
    Correct guesses       2.00      2.83      3.00
    Forced assignments    0.00      1.33      2.00

    Summary (blind guessing has a rate of 50%)
    Method    Correct guesses    Rate  Balance limit
    fair                 2.00  50.00%  broken at 2, 4
    blocks:4             2.83  70.83%  broken at 2
    blocks:2             3.00  75.00%  met

    Recommended: blocks:2, the least guessable candidate that meets the balance limit.

    """
}

test "the counts from a given one on change the limit's line and the verdicts, but no table" {
  names = "fair blocks:4 blocks:2"
  plain = report_on(Study { participants: 4, stops: [3] }, names, 1)
  expect report_on(Study { participants: 4, stops: [3], from: 1 }, names, 1).text() == """
    Imbalance is the difference between the two groups' sizes.
    Balance limit: at every count from 1 on, no chance of an imbalance above 1.

    {plain.stop_table(0)}
    {plain.stop_table(1)}
    Summary (blind guessing has a rate of 50%)
    Method    Correct guesses    Rate  Balance limit
    fair                 2.00  50.00%  first broken at 2
    blocks:4             2.83  70.83%  first broken at 2
    blocks:2             3.00  75.00%  met

    Recommended: blocks:2, the least guessable candidate that meets the balance limit.

    """
}

test "rare imbalances share a row, which still tells the unlikely from the impossible" {
  text = report_on(Study { participants: 20, stops: [] }, "fair blocks:4", 2).text()
  expect text.contains("""
    16                   0.04%        0%
    18 or more          <0.01%        0%
    Over the limit
    """)
}

test "a mean imbalance tells a rarely uneven method from one that's always level" {
  text = report_on(Study { participants: 2, stops: [] }, "coin:0.999 blocks:2", 2).text()
  expect text.contains("Mean imbalance           <0.01      0.00\n")
}

test "a tie is named" {
  expect report_on(Study { participants: 6, stops: [] }, "coin:1 fair blocks:2", 0).recommendation()
    == "Recommended: coin:1, the least guessable candidate that meets the balance limit.\n"
      + "It's tied with blocks:2, which was listed later.\n"
}

test "an equally guessable method that breaks the limit isn't offered as a tie" {
  report = report_on(Study { participants: 4, stops: [] }, "blocks:4 blocks:2,4", 0)
  expect report.candidates[0].guesses() == report.candidates[1].guesses()
  expect report.recommendation()
    == "Recommended: blocks:4, the least guessable candidate that meets the balance limit.\n"
}

test "nothing is recommended if nothing meets the limit" {
  expect report_on(Study { participants: 1, stops: [] }, "blocks:2", 0).recommendation()
    == "No recommendation: no candidate meets the balance limit.\n"
}

// The cell that a reader would look up for this imbalance, or none if the table has no row for it.
fn cell_for(printed: Str, gap: Int, column: Size) -> Text? {
  for line in printed.lines() {
    words = line.words().list()
    label = words[0].to_int() else continue
    if words[1] == "or" and gap >= label { return words[3 + column] }
    if gap == label { return words[1 + column] }
  }

  none
}

// Reads each cell back as a number, so "0.00%" would count as impossible, as would a missing row.
fn expect_no_false_certainty(report: Report) {
  printed = report.stop_table(0)
  for column, candidate in report.candidates {
    Outcome { participants, imbalance, .. } = candidate.findings.outcomes[0]
    for gap in 0..=participants {
      shown = fraction.read_chance(cell_for(printed, gap, column) else "0")
      expect shown != ratio(0, 1) or imbalance.chance_of(gap) == ratio(0, 1)
      expect shown != ratio(1, 1) or imbalance.chance_of(gap) == ratio(1, 1)
    }

    (_, some(last_rows)) = printed.cut_text("Over the limit") else panic("there's such a row")
    shown = fraction.read_chance(last_rows.words().list()[column])
    over = imbalance.chance_above(report.limit.max_imbalance)
    expect (shown == ratio(0, 1)) == (over == ratio(0, 1))
    expect (shown == ratio(1, 1)) == (over == ratio(1, 1))
  }
}

type Designs = List<LargeDesign> where 1 <= it.size <= 3

test "no table hides a possible imbalance, or makes one look certain" (
  designs: Designs,
  length: LongLength,
  max_imbalance: u8,
  precision: Precision,
) {
  plan = Study { participants: length, stops: [] }
  limit = BalanceLimit { max_imbalance, risk: ratio(0, 1) }
  methods = designs.map(design => NamedMethod { name: "method", method: design.method() })
  expect_no_false_certainty(compare(plan, methods, limit, precision))
}

test "a coin that's all but certain isn't shown as certain" {
  plan = Study { participants: each(2, 3, 30), stops: [] }
  expect_no_false_certainty(report_on(plan, "coin:0.999999999999999999 coin:1", each(0, 1, 29)))
}
