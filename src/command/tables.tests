// Which tables the command prints, and how it writes their figures.
import server/scenarios { run_command }
import ../main { with_tool }
import ./helpers { expect_report }

test "a second --stops adds to the first" with scenarios {
  with_tool(() => {
    expect run_command("-n 9 -l 9 -s 5 -s 2,9 fair") == run_command("-n 9 -l 9 -s 2,5 fair")
  })
}

test "stops get one table each, in order, and the last -n, -l and -r count" with scenarios {
  expect_report(
    "-n 20 -n 9 -s 7,2 -s 9,2 -l 0 -l 1 -r 1% -r 0.5 fair blocks:4",
    "repeated_options.txt",
  )
}

test "--exact prints fractions, however small" with scenarios {
  with_tool(() => {
    expect run_command("-n 20 --limit 2 --exact fair blocks:4").stdout.contains("""
      18                       5/131072         0
      20                       1/524288         0
      Over the limit      131975/262144         0
      Mean imbalance       230945/65536         0
      Correct guesses                10      85/6
      Forced assignments              0      20/3

      Summary (blind guessing has a rate of 50%)
      Method    Correct guesses   Rate  Balance limit
      fair                   10    1/2  broken at 20
      blocks:4             85/6  17/24  met
      """)
  })
}

test "a chance that's all but certain is told from a certain one" with scenarios {
  expect_report("-n 2 -s 1 -l 1 coin:0.99999 coin:1", "all_but_certain.txt")
}

test "a rarely forced method is told from one that's never forced" with scenarios {
  expect_report("-n 11 -s 10 -l 11 stick:10 chen:0.5,10 fair", "rarely_forced.txt")
}
