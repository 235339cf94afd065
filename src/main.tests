// These tests run the real main on a simulated machine.
import server/scenarios { CommandResult, run_command, start_command }
import ./model_report { Request }

fn with_tool(scene: fn()) { scenarios.run(main, autostart: false, scene) }

fn recommends(arguments: Str, name: Str) -> Bool {
  ran = run_command(arguments)
  ran.exit_code == 0 and ran.stderr == "" and ran.stdout.contains("\nRecommended: {name}, the")
}

test "the stops, the limit and the risk each bear on the recommendation" with scenarios {
  with_tool(() => {
    methods = "blocks:2 blocks:4 blocks:6"
    expect recommends("-n 12 --limit 2 {methods}", "blocks:6")
    expect recommends("-n 12 --limit 2 --stops 2,3 {methods}", "blocks:4")
    expect recommends("-n 12 --limit 1 --stops 2,3 {methods}", "blocks:2")
    expect recommends("-n 12 --limit 2 --stops 2,3 --risk 10% {methods}", "blocks:6")
  })
}

fn expect_the_model_report(request: Request) {
  ran = run_command(request.arguments())
  expected = request.expected()
  expect ran.stdout.lines().map(line => line.words().list().join(" ")) == expected.lines
  expect ran.exit_code == expected.exit_code and ran.stderr == ""
}

test "every word of the report is the model's" (request: Request) with scenarios {
  with_tool(() => expect_the_model_report(request))
}

test "a typical study's report is the model's" with scenarios {
  request = Request {
    designs: [:fair, :coin(667), :blocks([2, 3, 4])],
    counts: [30, 15, 40],
    limit: 4,
    risk: each(none, some(5)),
    is_exact: each(false, true),
  }

  with_tool(() => expect_the_model_report(request))
}

test "a second --stops adds to the first" with scenarios {
  with_tool(() => {
    expect run_command("-n 9 -l 9 -s 5 -s 2,9 fair") == run_command("-n 9 -l 9 -s 2,5 fair")
  })
}

test "a stop written as the report writes it, 1,012, isn't taken for 1 and 12" with scenarios {
  with_tool(() => {
    expect recommends("-n 1200 -l 1 -s 1012 blocks:6 blocks:2", "blocks:2")
    expect run_command("-n 1200 -l 1 -s 1,012 blocks:6 blocks:2").exit_code == 2
  })
}

type DrawnStop = Int where 1 <= it <= 3000
type DrawnStops = List<DrawnStop> where 1 <= it.size <= 5

// The counts in the headings of the report's tables.
fn measured_stops(printed: Str) -> List<Int> {
  printed.lines()
    .filter(line => line.starts_with("Early stop after") or line.starts_with("Full study of"))
    .filter_map(line => line.words().list()[3].replace(",", "").to_int())
}

test "a study is measured at just the stops that were meant, or else it's refused" (
  stops: DrawnStops,
  has_thousands_commas: Bool,
) with scenarios {
  var meant = stops.map(stop => Int(stop)).sorted()
  meant.dedup()
  participants = meant[meant.size - 1]
  written = stops.map(stop => if has_thousands_commas { stop.with_commas() } else { "{stop}" })
  start = "-n {participants} -l 1 blocks:2 -s "
  with_tool(() => {
    together = run_command(start + written.join(","))
    expect measured_stops(together.stdout) == meant
      or (participants >= 1000 and together.exit_code == 2)

    // Any stops at all can be given one at a time.
    apart = run_command(start + stops.map(stop => "{stop}").join(" -s "))
    expect measured_stops(apart.stdout) == meant
  })
}

test "a list is accepted if its commas can only be between stops" with scenarios {
  with_tool(() => {
    expect stops_for("-n 1499 -s 1,500") == [1, 500, 1499]
    expect stops_for("-n 2000 -s 50,100") == [50, 100, 2000]
    expect stops_for("-n 2000 -s 1,50,1500") == [1, 50, 1500, 2000]
    expect stops_for("-n 999 -s 001,002") == [1, 2, 999]
  })
}

fn stops_for(arguments: Str) -> List<Int> {
  measured_stops(run_command("{arguments} -l 1 blocks:2").stdout)
}

test "the report is printed even if nothing can be recommended" with scenarios {
  with_tool(() => {
    expect run_command("-n 1 --limit 0 --risk 5% fair") == CommandResult {
      exit_code: 1,
      stdout: """
        Imbalance is the difference between the two groups' sizes.
        Balance limit: at each stop, at most a 1/20 (5.00%) chance of an imbalance above 0.

        Full study of 1 participant
        Imbalance           fair
        1                   100%
        Over the limit      100%
        Mean imbalance      1.00
        Correct guesses     0.50
        Forced assignments  0.00

        Summary (blind guessing has a rate of 50%)
        Method  Correct guesses    Rate  Balance limit
        fair               0.50  50.00%  broken at 1

        No recommendation: no candidate meets the balance limit.

        """,
    }
  })
}

test "--exact prints fractions, however small" with scenarios {
  with_tool(() => {
    expect run_command("-n 20 --limit 2 --exact fair blocks:4").stdout.contains("""
      18                       5/131072         0
      20                       1/524288         0
      Over the limit      131975/262144         0
      Mean imbalance       230945/65536         0
      Correct guesses                10      85/6
      Forced assignments              0      20/3

      Summary (blind guessing has a rate of 50%)
      Method    Correct guesses   Rate  Balance limit
      fair                   10    1/2  broken at 20
      blocks:4             85/6  17/24  met
      """)
  })
}

table Mistake    | arguments: Str               | message: Str {
  no_count       | "-l 1 fair"                  | "--participants is needed"
  nobody         | "-n 0 -l 1 fair"             | "--participants must be at least 1"
  no_limit       | "-n 4 fair"                  | "--limit is needed"
  negative_limit | "-n 4 -l -1 fair"            | "--limit can't be negative"
  late_stop      | "-n 4 -l 1 -s 2,5 fair"      | "--stops can't be above --participants"
  zero_stop      | "-n 4 -l 1 -s 0 fair"        | "--stops must be counts of 1 or more, with commas between them, as in 15,30"
  unclear_comma  | "-n 1500 -l 1 -s 1,500 fair" | "a comma in --stops could mark thousands: write 1500 for one stop, or -s 1 -s 500 for two"
  bare_percent   | "-n 4 -l 1 -r 5 fair"        | "--risk must be a chance from 0 to 1, such as 5%, 0.05 or 1/20"
  no_method      | "-n 4 -l 1"                  | "name at least one METHOD, such as fair, coin:2/3 or blocks:4,6"
  odd_block      | "-n 4 -l 1 fair blocks:3"    | "METHOD must be fair, coin:P with P from 1/2 to 1 (coin:2/3), blocks of even sizes (blocks:4,6), or stick:B, chen:P,B or maximal:B with a cap B of 1 or more (chen:2/3,3), in numbers of up to 18 digits"
}

test "a mistake on the command line is explained" with scenarios {
  with_tool(
    () => for mistake in Mistake.all {
      expect run_command(mistake.arguments)
        == CommandResult { exit_code: 2, stderr: "guessable: {mistake.message} (see --help)\n" }
    }
  )
}

test "a coin with too many decimal places is told so" with scenarios {
  with_tool(() => {
    expect run_command("-n 4 -l 4 coin:.66666666666666666666").stderr.contains("18 digits")
  })
}

test "a method of any length is accepted, or told that it's too long" with scenarios {
  size = each(2..=25)
  digits = "9".repeat(size - 1) + "8"
  method = each(
    "coin:.{digits}",
    "coin:{digits[..2]}.{digits[2..]}%",
    "coin:{digits}/{"9".repeat(size)}",
    "blocks:{digits}",
    "stick:{digits}",
    "maximal:{digits}",
    "chen:.{digits},{digits}",
  )

  with_tool(() => {
    ran = run_command("-n 4 -l 4 {method}")
    expect ran.exit_code == 0
      or (size > 18 and ran.exit_code == 2 and ran.stderr.contains("up to 18 digits"))
  })
}

test "a closed pipe ends the command with 141, as it does other tools" with scenarios {
  with_tool(() => {
    process = start_command("-n 4 --limit 4 fair")
    process.close_output()
    expect process.wait_for_exit(1m) == 141
  })
}
