// Every command line that's refused. The table gives each message, and the tests after it say, for
// one argument at a time, where refusing ends and accepting begins.
import server/scenarios { CommandResult, run_command }
import ../main { with_tool }
import ./helpers { expect_report, measured_stops, recommends }

table Mistake    | arguments: Str               | message: Str {
  no_count       | "-l 1 fair"                  | "--participants is needed"
  nobody         | "-n 0 -l 1 fair"             | "--participants must be at least 1"
  no_limit       | "-n 4 fair"                  | "--limit is needed"
  negative_limit | "-n 4 -l -1 fair"            | "--limit can't be negative"
  late_stop      | "-n 4 -l 1 -s 2,5 fair"      | "--stops can't be above --participants"
  zero_stop      | "-n 4 -l 1 -s 0 fair"        | "--stops must be counts of 1 or more, with commas between them, as in 15,30"
  unclear_comma  | "-n 1500 -l 1 -s 1,500 fair" | "a comma in --stops could mark thousands: write 1500 for one stop, or -s 1 -s 500 for two"
  zero_from      | "-n 10 --from 0 -l 2 fair"   | "--from must be at least 1"
  late_from      | "-n 10 --from 11 -l 2 fair"  | "--from can't be above --participants"
  bare_percent   | "-n 4 -l 1 -r 5 fair"        | "--risk must be a chance from 0 to 1, such as 5%, 0.05 or 1/20"
  bare_one       | "-n 4 -l 1 -r 1. fair"       | "a --risk of 1 could mean 1% or 100%: write the one that you mean"
  no_method      | "-n 4 -l 1"                  | "name at least one METHOD, such as fair, coin:2/3 or blocks:4,6"
  odd_block      | "-n 4 -l 1 fair blocks:3"    | "METHOD must be fair, coin:P with P from 1/2 to 1 (coin:2/3), blocks of even sizes (blocks:4,6), or stick:B, chen:P,B or maximal:B with a cap B of 1 or more (chen:2/3,3), in numbers of up to 18 digits"
}

test "a mistake on the command line is explained" with scenarios {
  with_tool(
    () => for mistake in Mistake.all {
      expect run_command(mistake.arguments)
        == CommandResult { exit_code: 2, stderr: "guessable: {mistake.message} (see --help)\n" }
    }
  )
}

// --stops

test "a stop written as the report writes it, 1,012, isn't taken for 1 and 12" with scenarios {
  with_tool(() => {
    expect recommends("-n 1200 -l 1 -s 1012 blocks:6 blocks:2", "blocks:2")
    expect run_command("-n 1200 -l 1 -s 1,012 blocks:6 blocks:2").exit_code == 2
  })
}

test "1,500 is two stops in a study of 1,499, and is refused in one of 1,500" with scenarios {
  expect_report("-n 1499 -s 1,500 -l 2 blocks:4", "comma_between_stops.txt")
  with_tool(() => {
    ran = run_command("-n 1500 -s 1,500 -l 2 blocks:4")
    expect ran.exit_code == 2 and ran.stdout == "" and ran.stderr.contains("thousands")
  })
}

test "a list is accepted if its commas can only be between stops" with scenarios {
  with_tool(() => {
    expect stops_for("-n 1499 -s 1,500") == [1, 500, 1499]
    expect stops_for("-n 2000 -s 50,100") == [50, 100, 2000]
    expect stops_for("-n 2000 -s 1,50,1500") == [1, 50, 1500, 2000]
    expect stops_for("-n 999 -s 001,002") == [1, 2, 999]
  })
}

fn stops_for(arguments: Str) -> List<Int> {
  measured_stops(run_command("{arguments} -l 1 blocks:2").stdout)
}

type DrawnStop = Int where 1 <= it <= 3000
type DrawnStops = List<DrawnStop> where 1 <= it.size <= 5

test "a study is measured at just the stops that were meant, or else it's refused" (
  stops: DrawnStops,
  has_thousands_commas: Bool,
) with scenarios {
  var meant = stops.map(stop => Int(stop)).sorted()
  meant.dedup()
  participants = meant[meant.size - 1]
  written = stops.map(stop => if has_thousands_commas { stop.with_commas() } else { "{stop}" })
  start = "-n {participants} -l 1 blocks:2 -s "
  with_tool(() => {
    together = run_command(start + written.join(","))
    expect measured_stops(together.stdout) == meant
      or (participants >= 1000 and together.exit_code == 2)

    // Any stops at all can be given one at a time.
    apart = run_command(start + stops.map(stop => "{stop}").join(" -s "))
    expect measured_stops(apart.stdout) == meant
  })
}

// --from

test "a --from that isn't a count is refused by name" with scenarios {
  value = each("", "=", " -1", " 2.5", " 2,3", " 1,000", " half", " 99999999999999999999")
  with_tool(() => {
    ran = run_command("-n 2000 -l 2 fair --from{value}")
    expect ran.exit_code == 2 and ran.stdout == "" and ran.stderr.contains("--from")
  })
}

// --risk

test "a risk of 1 is refused, since it could mean 1% or 100%" with scenarios {
  risk = each("-r 1", "--risk 1.0", "-r 01")
  with_tool(() => {
    ran = run_command("-n 8 -l 2 {risk} fair blocks:4")
    expect ran.exit_code == 2 and ran.stdout == ""
    expect ran.stderr.contains("--risk") and ran.stderr.contains(" 1%")
    expect ran.stderr.contains(" 100%")
  })
}

type Zeros = Int where 0 <= it <= 2
type Whole = Int where 0 <= it <= 2 or it == 100
type Decimals = List<Digit> where it.size <= 3
type Digit = Int where it is 0 | 1 | 9

// Someone who thinks in percent may leave out the sign. That mustn't ever accept every method.
test "the limit is switched off only by a risk that says 100% or is a ratio" (
  zeros: Zeros,
  whole: Whole,
  decimals: Decimals?,
) with scenarios {
  digits = (decimals else []).map(digit => "{digit}").join("")
  number = "{"0".repeat(zeros)}{whole}{if decimals is none { "" } else { ".{digits}" }}"
  is_whole = digits.bytes.all(digit => digit == '0')

  // One participant is sure to be over a limit of 0, so only a risk of 100% gets a recommendation.
  with_tool(() => {
    expect run_command("-n 1 -l 0 fair -r {number}").exit_code == if whole == 0 { 1 } else { 2 }
    expect run_command("-n 1 -l 0 fair -r {number}%").exit_code
      == if whole < 100 { 1 } else if is_whole { 0 } else { 2 }
    expect run_command("-n 1 -l 0 fair -r {"0".repeat(zeros)}{whole}/1").exit_code
      == if whole == 0 { 1 } else if whole == 1 { 0 } else { 2 }
  })
}

test "a number in a risk may have 5,000 digits, and no more" with scenarios {
  start = each("1/1", "0.")
  arguments = "-n 1 -l 1 fair -r {start}{"0".repeat(4999)}"
  with_tool(() => {
    expect recommends(arguments, "fair")
    ran = run_command("{arguments}0")
    expect ran.exit_code == 2 and ran.stdout == "" and ran.stderr.contains("--risk")
  })
}

// METHOD

test "a bad cap is refused with the forms of every method" with scenarios {
  method = each("stick:0", "chen:2/3", "maximal:", "maximal:2,3")
  with_tool(() => {
    ran = run_command("-n 10 -l 2 fair {method}")
    expect ran.exit_code == 2 and ran.stdout == ""
    expect ran.stderr.contains("stick:B, chen:P,B or maximal:B")
  })
}

test "a coin with too many decimal places is told so" with scenarios {
  with_tool(() => {
    expect run_command("-n 4 -l 4 coin:.66666666666666666666").stderr.contains("18 digits")
  })
}

test "a method of any length is accepted, or told that it's too long" with scenarios {
  size = each(2..=25)
  digits = "9".repeat(size - 1) + "8"
  method = each(
    "coin:.{digits}",
    "coin:{digits[..2]}.{digits[2..]}%",
    "coin:{digits}/{"9".repeat(size)}",
    "blocks:{digits}",
    "stick:{digits}",
    "maximal:{digits}",
    "chen:.{digits},{digits}",
  )

  with_tool(() => {
    ran = run_command("-n 4 -l 4 {method}")
    expect ran.exit_code == 0
      or (size > 18 and ran.exit_code == 2 and ran.stderr.contains("up to 18 digits"))
  })
}
