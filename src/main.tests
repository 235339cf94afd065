// These tests run the real main on a simulated machine.
import tasks
import server/scenarios { CommandResult, run_command, start_command }
import ./model_report { Request }

fn with_tool(scene: fn()) { scenarios.run(main, autostart: false, scene) }

fn recommends(arguments: Str, name: Str) -> Bool {
  ran = run_command(arguments)
  ran.exit_code == 0 and ran.stderr == "" and ran.stdout.contains("\nRecommended: {name}, the")
}

const reports = embed "command/reports/"

// Expects the command to print just what this file in command/reports/ holds.
fn expect_report(arguments: Str, file: Str, exit_code: Int = 0) {
  (_, saved) = reports.first_where(((name, _)) => name == file) else panic("there's such a file")
  stdout = saved.utf8() else panic("a report is text")
  with_tool(() => {
    expect run_command(arguments) == CommandResult { exit_code, stdout }
  })
}

test "the stops, the limit and the risk each bear on the recommendation" with scenarios {
  with_tool(() => {
    methods = "blocks:2 blocks:4 blocks:6"
    expect recommends("-n 12 --limit 2 {methods}", "blocks:6")
    expect recommends("-n 12 --limit 2 --stops 2,3 {methods}", "blocks:4")
    expect recommends("-n 12 --limit 1 --stops 2,3 {methods}", "blocks:2")
    expect recommends("-n 12 --limit 2 --stops 2,3 --risk 10% {methods}", "blocks:6")
  })
}

fn expect_the_model_report(request: Request) {
  ran = run_command(request.arguments())
  expected = request.expected()
  expect ran.stdout.lines().map(line => line.words().list().join(" ")) == expected.lines
  expect ran.exit_code == expected.exit_code and ran.stderr == ""
}

test "every word of the report is the model's" (request: Request) with scenarios {
  with_tool(() => expect_the_model_report(request))
}

test "a typical study's report is the model's" with scenarios {
  request = Request {
    designs: each([:fair, :coin(667), :blocks([2, 3, 4])], [:stick(5), :chen(667, 6), :maximal(5)]),
    counts: [30, 15, 40],
    from: each(none, some(25)),
    limit: 4,
    risk: each(none, some(5)),
    is_exact: each(false, true),
  }

  with_tool(() => expect_the_model_report(request))
}

test "a second --stops adds to the first" with scenarios {
  with_tool(() => {
    expect run_command("-n 9 -l 9 -s 5 -s 2,9 fair") == run_command("-n 9 -l 9 -s 2,5 fair")
  })
}

test "a stop written as the report writes it, 1,012, isn't taken for 1 and 12" with scenarios {
  with_tool(() => {
    expect recommends("-n 1200 -l 1 -s 1012 blocks:6 blocks:2", "blocks:2")
    expect run_command("-n 1200 -l 1 -s 1,012 blocks:6 blocks:2").exit_code == 2
  })
}

type DrawnStop = Int where 1 <= it <= 3000
type DrawnStops = List<DrawnStop> where 1 <= it.size <= 5

// The counts in the headings of the report's tables.
fn measured_stops(printed: Str) -> List<Int> {
  printed.lines()
    .filter(line => line.starts_with("Early stop after") or line.starts_with("Full study of"))
    .filter_map(line => line.words().list()[3].replace(",", "").to_int())
}

test "a study is measured at just the stops that were meant, or else it's refused" (
  stops: DrawnStops,
  has_thousands_commas: Bool,
) with scenarios {
  var meant = stops.map(stop => Int(stop)).sorted()
  meant.dedup()
  participants = meant[meant.size - 1]
  written = stops.map(stop => if has_thousands_commas { stop.with_commas() } else { "{stop}" })
  start = "-n {participants} -l 1 blocks:2 -s "
  with_tool(() => {
    together = run_command(start + written.join(","))
    expect measured_stops(together.stdout) == meant
      or (participants >= 1000 and together.exit_code == 2)

    // Any stops at all can be given one at a time.
    apart = run_command(start + stops.map(stop => "{stop}").join(" -s "))
    expect measured_stops(apart.stdout) == meant
  })
}

test "a list is accepted if its commas can only be between stops" with scenarios {
  with_tool(() => {
    expect stops_for("-n 1499 -s 1,500") == [1, 500, 1499]
    expect stops_for("-n 2000 -s 50,100") == [50, 100, 2000]
    expect stops_for("-n 2000 -s 1,50,1500") == [1, 50, 1500, 2000]
    expect stops_for("-n 999 -s 001,002") == [1, 2, 999]
  })
}

fn stops_for(arguments: Str) -> List<Int> {
  measured_stops(run_command("{arguments} -l 1 blocks:2").stdout)
}

test "the report is printed even if nothing can be recommended" with scenarios {
  expect_report("-n 1 --limit 0 --risk 5% fair", "no_recommendation.txt", exit_code: 1)
}

test "--exact prints fractions, however small" with scenarios {
  with_tool(() => {
    expect run_command("-n 20 --limit 2 --exact fair blocks:4").stdout.contains("""
      18                       5/131072         0
      20                       1/524288         0
      Over the limit      131975/262144         0
      Mean imbalance       230945/65536         0
      Correct guesses                10      85/6
      Forced assignments              0      20/3

      Summary (blind guessing has a rate of 50%)
      Method    Correct guesses   Rate  Balance limit
      fair                   10    1/2  broken at 20
      blocks:4             85/6  17/24  met
      """)
  })
}

table Mistake    | arguments: Str               | message: Str {
  no_count       | "-l 1 fair"                  | "--participants is needed"
  nobody         | "-n 0 -l 1 fair"             | "--participants must be at least 1"
  no_limit       | "-n 4 fair"                  | "--limit is needed"
  negative_limit | "-n 4 -l -1 fair"            | "--limit can't be negative"
  late_stop      | "-n 4 -l 1 -s 2,5 fair"      | "--stops can't be above --participants"
  zero_stop      | "-n 4 -l 1 -s 0 fair"        | "--stops must be counts of 1 or more, with commas between them, as in 15,30"
  unclear_comma  | "-n 1500 -l 1 -s 1,500 fair" | "a comma in --stops could mark thousands: write 1500 for one stop, or -s 1 -s 500 for two"
  zero_from      | "-n 10 --from 0 -l 2 fair"   | "--from must be at least 1"
  late_from      | "-n 10 --from 11 -l 2 fair"  | "--from can't be above --participants"
  bare_percent   | "-n 4 -l 1 -r 5 fair"        | "--risk must be a chance from 0 to 1, such as 5%, 0.05 or 1/20"
  bare_one       | "-n 4 -l 1 -r 1. fair"       | "a --risk of 1 could mean 1% or 100%: write the one that you mean"
  no_method      | "-n 4 -l 1"                  | "name at least one METHOD, such as fair, coin:2/3 or blocks:4,6"
  odd_block      | "-n 4 -l 1 fair blocks:3"    | "METHOD must be fair, coin:P with P from 1/2 to 1 (coin:2/3), blocks of even sizes (blocks:4,6), or stick:B, chen:P,B or maximal:B with a cap B of 1 or more (chen:2/3,3), in numbers of up to 18 digits"
}

test "a mistake on the command line is explained" with scenarios {
  with_tool(
    () => for mistake in Mistake.all {
      expect run_command(mistake.arguments)
        == CommandResult { exit_code: 2, stderr: "guessable: {mistake.message} (see --help)\n" }
    }
  )
}

test "a coin with too many decimal places is told so" with scenarios {
  with_tool(() => {
    expect run_command("-n 4 -l 4 coin:.66666666666666666666").stderr.contains("18 digits")
  })
}

test "a method of any length is accepted, or told that it's too long" with scenarios {
  size = each(2..=25)
  digits = "9".repeat(size - 1) + "8"
  method = each(
    "coin:.{digits}",
    "coin:{digits[..2]}.{digits[2..]}%",
    "coin:{digits}/{"9".repeat(size)}",
    "blocks:{digits}",
    "stick:{digits}",
    "maximal:{digits}",
    "chen:.{digits},{digits}",
  )

  with_tool(() => {
    ran = run_command("-n 4 -l 4 {method}")
    expect ran.exit_code == 0
      or (size > 18 and ran.exit_code == 2 and ran.stderr.contains("up to 18 digits"))
  })
}

test "a closed pipe ends the command with 141, as it does other tools" with scenarios {
  with_tool(() => {
    process = start_command("-n 4 --limit 4 fair")
    process.close_output()
    expect process.wait_for_exit(1m) == 141
  })
}

test "a bad cap is refused with the forms of every method" with scenarios {
  method = each("stick:0", "chen:2/3", "maximal:", "maximal:2,3")
  with_tool(() => {
    ran = run_command("-n 10 -l 2 fair {method}")
    expect ran.exit_code == 2 and ran.stdout == ""
    expect ran.stderr.contains("stick:B, chen:P,B or maximal:B")
  })
}

test "the help gives the forms of the capped methods" with scenarios {
  with_tool(() => {
    expect run_command("--help").stdout.contains(each("stick:B", "chen:P,B", "maximal:B"))
  })
}

test "a capped fair coin beats the blocks that keep the same limit" with scenarios {
  expect_report(
    "-n 60 -s 15,33 -l 3 coin:2/3 blocks:6 stick:3 chen:2/3,3 maximal:3",
    "capped_coin_beats_blocks.txt",
  )
}

test "the capped methods' exact figures stand beside those of blocks" with scenarios {
  expect_report(
    "-n 6 -s 3,4 -l 2 --exact stick:2 chen:2/3,2 maximal:2 blocks:4 blocks:2,4",
    "exact_caps_and_blocks.txt",
  )
}

test "in an odd study, maximal ends one apart, and a certain coin is forced when uneven"
    with scenarios {
  expect_report(
    "-n 5 -s 4 -l 1 -r 1/2 --exact maximal:2 maximal:1 coin:1 chen:100%,4",
    "odd_study.txt",
  )
}

test "a rarely forced method is told from one that's never forced" with scenarios {
  expect_report("-n 11 -s 10 -l 11 stick:10 chen:0.5,10 fair", "rarely_forced.txt")
}

test "a cap far above the study's size is allowed, and lets maximal tie with one block"
    with scenarios {
  expect_report(
    "-n 8 -s 3 -l 4 --exact maximal:999999999999999999 blocks:8 stick:999999999999999999",
    "cap_above_the_study.txt",
  )
}

test "a cap above the limit is judged by its chances at the stops" with scenarios {
  expect_report(
    "-n 20 -s 9 -l 2 -r 5% stick:4 chen:60%,3 maximal:4",
    "cap_above_the_limit.txt",
    exit_code: 1,
  )
}

test "--from rules out a method that breaks the limit between two stops" with scenarios {
  with_tool(() => {
    expect recommends("-n 60 -s 40 -l 2 stick:2 stick:3", "stick:3")
    expect recommends("-n 60 --from 40 -l 2 stick:2 stick:3", "stick:2")
  })
}

test "a stop that comes before --from is still judged" with scenarios {
  with_tool(() => {
    expect recommends("-n 8 --from 6 -l 2 blocks:8", "blocks:8")
    ran = run_command("-n 8 -s 3 --from 6 -l 2 blocks:8")
    expect ran.exit_code == 1 and ran.stdout.contains("  first broken at 3\n")
    expect measured_stops(ran.stdout) == [3, 8]
  })
}

test "only the last --from counts" with scenarios {
  with_tool(() => {
    expect run_command("-n 8 --from {each(5, 8, 9)} --from 6 -l 2 blocks:8 stick:3")
      == run_command("-n 8 --from 6 -l 2 blocks:8 stick:3")
  })
}

test "a --from that isn't a count is refused by name" with scenarios {
  value = each("", "=", " -1", " 2.5", " 2,3", " 1,000", " half", " 99999999999999999999")
  with_tool(() => {
    ran = run_command("-n 2000 -l 2 fair --from{value}")
    expect ran.exit_code == 2 and ran.stdout == "" and ran.stderr.contains("--from")
  })
}

test "--from is in the help, and has no short form" with scenarios {
  with_tool(() => {
    expect run_command("--help").stdout.contains("\n  --from N ")
    expect run_command("-n 4 -f 2 -l 4 fair").exit_code == 2
  })
}

test "a study that's sure of 40 participants gets one table, and is judged at 21 counts"
    with scenarios {
  expect_report(
    "-n 60 --from 40 -l 2 blocks:4 blocks:20 stick:2 stick:3",
    "from_with_one_table.txt",
  )
}

test "a stop after --from keeps its table, and each count has the same risk" with scenarios {
  expect_report(
    "-n 24 -s 20 --from 17 -l 3 -r 10% fair coin:2/3 coin:3/4 blocks:4,6,8 blocks:24 maximal:4",
    "stop_after_from.txt",
  )
}

test "--from works with --exact, and a chance that's just the risk meets the limit" with scenarios {
  expect_report(
    "-n 6 --from 2 -l 1 -r 1/3 --exact fair blocks:4 blocks:6 maximal:1",
    "from_with_exact.txt",
  )
}

test "methods can tie from the last --from on" with scenarios {
  expect_report(
    "-n 8 --from 5 --from 6 -l 2 blocks:4 blocks:8 maximal:4 stick:3",
    "tie_with_from.txt",
  )
}

test "nothing is recommended if each method breaks the limit somewhere from N on" with scenarios {
  expect_report(
    "-n 8 --from 5 -l 2 blocks:8 stick:3 coin:2/3",
    "from_with_no_recommendation.txt",
    exit_code: 1,
  )
}

test "--from may be the end of the study" with scenarios {
  expect_report("-n 7 --from 7 -l 2 stick:3 maximal:3", "from_at_the_end.txt")
}

test "a risk of 1 is refused, since it could mean 1% or 100%" with scenarios {
  risk = each("-r 1", "--risk 1.0", "-r 01")
  with_tool(() => {
    ran = run_command("-n 8 -l 2 {risk} fair blocks:4")
    expect ran.exit_code == 2 and ran.stdout == ""
    expect ran.stderr.contains("--risk") and ran.stderr.contains(" 1%")
    expect ran.stderr.contains(" 100%")
  })
}

test "a risk of 100% switches off the limit, and a coin's P may be a bare 1" with scenarios {
  expect_report(
    "-n 8 -l 2 -r {each("100%", "1/1", "1 -r 100%")} fair coin:1 chen:1.0,2",
    "full_risk.txt",
  )
}

type Zeros = Int where 0 <= it <= 2
type Whole = Int where 0 <= it <= 2 or it == 100
type Decimals = List<Digit> where it.size <= 3
type Digit = Int where it is 0 | 1 | 9

// Someone who thinks in percent may leave out the sign. That mustn't ever accept every method.
test "the limit is switched off only by a risk that says 100% or is a ratio" (
  zeros: Zeros,
  whole: Whole,
  decimals: Decimals?,
) with scenarios {
  digits = (decimals else []).map(digit => "{digit}").join("")
  number = "{"0".repeat(zeros)}{whole}{if decimals is none { "" } else { ".{digits}" }}"
  is_whole = digits.bytes.all(digit => digit == '0')

  // One participant is sure to be over a limit of 0, so only a risk of 100% gets a recommendation.
  with_tool(() => {
    expect run_command("-n 1 -l 0 fair -r {number}").exit_code == if whole == 0 { 1 } else { 2 }
    expect run_command("-n 1 -l 0 fair -r {number}%").exit_code
      == if whole < 100 { 1 } else if is_whole { 0 } else { 2 }
    expect run_command("-n 1 -l 0 fair -r {"0".repeat(zeros)}{whole}/1").exit_code
      == if whole == 0 { 1 } else if whole == 1 { 0 } else { 2 }
  })
}

test "the limit's line names the stops if one comes before --from" with scenarios {
  expect_report("-n 8 -s 3 --from 6 -l 2 blocks:8 blocks:4", "stop_before_from.txt")
}

test "the limit's line doesn't name a stop that's at --from itself" with scenarios {
  expect_report("-n 8 -s 6 --from 6 -l 2 -r 1% fair blocks:8 blocks:4", "stop_at_from.txt")
}

test "a study with stops on both sides of --from is judged at all of them" with scenarios {
  expect_report(
    "-n 150 -s 5,140 --from 60 -l 20 -r 5% fair coin:0.51 coin:0.55 chen:0.505,22 maximal:30",
    "stops_around_from.txt",
  )
}

test "--from doesn't need the memory of a table for each count" {
  limit = each("4", "600")
  options = cli.parse<Options>("guessable", ["-n", "600", "--from", "1", "-l", limit, "coin:2/3"])
  printed =
    tasks.isolated(limits: tasks.Limits { memory: 1_000_000 }, () => compare(options).text())
  expect printed.contains(if limit == "4" { "  first broken at 5\n" } else { "  met\n" })
}

test "maximal with a loose cap has its figures in a large study" with scenarios {
  expect_report("-n 3000 -s 9 -l 100 maximal:100", "large_maximal.txt")
}

test "Chen's coin with a decimal P has its figures in a large study" with scenarios {
  expect_report("-n 10000 -s 7 -l 3 chen:0.666667,3", "large_chen.txt")
}
