// A study that may end at any count from --from on. Bad counts are in refusals.tests.
import server/scenarios { run_command }
import ../main { report_within, with_tool }
import ./helpers { expect_report, measured_stops, recommends }

// Giving the option

test "--from is in the help, and has no short form" with scenarios {
  with_tool(() => {
    expect run_command("--help").stdout.contains("\n  --from N ")
    expect run_command("-n 4 -f 2 -l 4 fair").exit_code == 2
  })
}

test "only the last --from counts" with scenarios {
  with_tool(() => {
    expect run_command("-n 8 --from {each(5, 8, 9)} --from 6 -l 2 blocks:8 stick:3")
      == run_command("-n 8 --from 6 -l 2 blocks:8 stick:3")
  })
}

test "--from may be the end of the study" with scenarios {
  expect_report("-n 7 --from 7 -l 2 stick:3 maximal:3", "from_at_the_end.txt")
}

// Which counts are judged

test "--from rules out a method that breaks the limit between two stops" with scenarios {
  with_tool(() => {
    expect recommends("-n 60 -s 40 -l 2 stick:2 stick:3", "stick:3")
    expect recommends("-n 60 --from 40 -l 2 stick:2 stick:3", "stick:2")
  })
}

test "a study that's sure of 40 participants gets one table, and is judged at 21 counts"
    with scenarios {
  expect_report(
    "-n 60 --from 40 -l 2 blocks:4 blocks:20 stick:2 stick:3",
    "from_with_one_table.txt",
  )
}

test "a stop that comes before --from is still judged" with scenarios {
  with_tool(() => {
    expect recommends("-n 8 --from 6 -l 2 blocks:8", "blocks:8")
    ran = run_command("-n 8 -s 3 --from 6 -l 2 blocks:8")
    expect ran.exit_code == 1 and ran.stdout.contains("  first broken at 3\n")
    expect measured_stops(ran.stdout) == [3, 8]
  })
}

test "a stop after --from keeps its table, and each count has the same risk" with scenarios {
  expect_report(
    "-n 24 -s 20 --from 17 -l 3 -r 10% fair coin:2/3 coin:3/4 blocks:4,6,8 blocks:24 maximal:4",
    "stop_after_from.txt",
  )
}

test "a study with stops on both sides of --from is judged at all of them" with scenarios {
  expect_report(
    "-n 150 -s 5,140 --from 60 -l 20 -r 5% fair coin:0.51 coin:0.55 chen:0.505,22 maximal:30",
    "stops_around_from.txt",
  )
}

// The line that states the limit

test "the limit's line names the stops if one comes before --from" with scenarios {
  expect_report("-n 8 -s 3 --from 6 -l 2 blocks:8 blocks:4", "stop_before_from.txt")
}

test "the limit's line doesn't name a stop that's at --from itself" with scenarios {
  expect_report("-n 8 -s 6 --from 6 -l 2 -r 1% fair blocks:8 blocks:4", "stop_at_from.txt")
}

// The recommendation

test "--from works with --exact, and a chance that's just the risk meets the limit" with scenarios {
  expect_report(
    "-n 6 --from 2 -l 1 -r 1/3 --exact fair blocks:4 blocks:6 maximal:1",
    "from_with_exact.txt",
  )
}

test "methods can tie from the last --from on" with scenarios {
  expect_report(
    "-n 8 --from 5 --from 6 -l 2 blocks:4 blocks:8 maximal:4 stick:3",
    "tie_with_from.txt",
  )
}

test "nothing is recommended if each method breaks the limit somewhere from N on" with scenarios {
  expect_report(
    "-n 8 --from 5 -l 2 blocks:8 stick:3 coin:2/3",
    "from_with_no_recommendation.txt",
    exit_code: 1,
  )
}

// The cost

test "--from doesn't need the memory of a table for each count" {
  limit = each("4", "600")
  printed = report_within(1_000_000, ["-n", "600", "--from", "1", "-l", limit, "coin:2/3"])
  expect printed.contains(if limit == "4" { "  first broken at 5\n" } else { "  met\n" })
}
