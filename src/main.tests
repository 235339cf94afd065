// These tests run the real main on a simulated machine.
import tasks
import server/scenarios { CommandResult, run_command, start_command }
import ./model_report { Request }

fn with_tool(scene: fn()) { scenarios.run(main, autostart: false, scene) }

fn recommends(arguments: Str, name: Str) -> Bool {
  ran = run_command(arguments)
  ran.exit_code == 0 and ran.stderr == "" and ran.stdout.contains("\nRecommended: {name}, the")
}

test "the stops, the limit and the risk each bear on the recommendation" with scenarios {
  with_tool(() => {
    methods = "blocks:2 blocks:4 blocks:6"
    expect recommends("-n 12 --limit 2 {methods}", "blocks:6")
    expect recommends("-n 12 --limit 2 --stops 2,3 {methods}", "blocks:4")
    expect recommends("-n 12 --limit 1 --stops 2,3 {methods}", "blocks:2")
    expect recommends("-n 12 --limit 2 --stops 2,3 --risk 10% {methods}", "blocks:6")
  })
}

fn expect_the_model_report(request: Request) {
  ran = run_command(request.arguments())
  expected = request.expected()
  expect ran.stdout.lines().map(line => line.words().list().join(" ")) == expected.lines
  expect ran.exit_code == expected.exit_code and ran.stderr == ""
}

test "every word of the report is the model's" (request: Request) with scenarios {
  with_tool(() => expect_the_model_report(request))
}

test "a typical study's report is the model's" with scenarios {
  request = Request {
    designs: each([:fair, :coin(667), :blocks([2, 3, 4])], [:stick(5), :chen(667, 6), :maximal(5)]),
    counts: [30, 15, 40],
    from: each(none, some(25)),
    limit: 4,
    risk: each(none, some(5)),
    is_exact: each(false, true),
  }

  with_tool(() => expect_the_model_report(request))
}

test "a second --stops adds to the first" with scenarios {
  with_tool(() => {
    expect run_command("-n 9 -l 9 -s 5 -s 2,9 fair") == run_command("-n 9 -l 9 -s 2,5 fair")
  })
}

test "a stop written as the report writes it, 1,012, isn't taken for 1 and 12" with scenarios {
  with_tool(() => {
    expect recommends("-n 1200 -l 1 -s 1012 blocks:6 blocks:2", "blocks:2")
    expect run_command("-n 1200 -l 1 -s 1,012 blocks:6 blocks:2").exit_code == 2
  })
}

type DrawnStop = Int where 1 <= it <= 3000
type DrawnStops = List<DrawnStop> where 1 <= it.size <= 5

// The counts in the headings of the report's tables.
fn measured_stops(printed: Str) -> List<Int> {
  printed.lines()
    .filter(line => line.starts_with("Early stop after") or line.starts_with("Full study of"))
    .filter_map(line => line.words().list()[3].replace(",", "").to_int())
}

test "a study is measured at just the stops that were meant, or else it's refused" (
  stops: DrawnStops,
  has_thousands_commas: Bool,
) with scenarios {
  var meant = stops.map(stop => Int(stop)).sorted()
  meant.dedup()
  participants = meant[meant.size - 1]
  written = stops.map(stop => if has_thousands_commas { stop.with_commas() } else { "{stop}" })
  start = "-n {participants} -l 1 blocks:2 -s "
  with_tool(() => {
    together = run_command(start + written.join(","))
    expect measured_stops(together.stdout) == meant
      or (participants >= 1000 and together.exit_code == 2)

    // Any stops at all can be given one at a time.
    apart = run_command(start + stops.map(stop => "{stop}").join(" -s "))
    expect measured_stops(apart.stdout) == meant
  })
}

test "a list is accepted if its commas can only be between stops" with scenarios {
  with_tool(() => {
    expect stops_for("-n 1499 -s 1,500") == [1, 500, 1499]
    expect stops_for("-n 2000 -s 50,100") == [50, 100, 2000]
    expect stops_for("-n 2000 -s 1,50,1500") == [1, 50, 1500, 2000]
    expect stops_for("-n 999 -s 001,002") == [1, 2, 999]
  })
}

fn stops_for(arguments: Str) -> List<Int> {
  measured_stops(run_command("{arguments} -l 1 blocks:2").stdout)
}

test "the report is printed even if nothing can be recommended" with scenarios {
  with_tool(() => {
    expect run_command("-n 1 --limit 0 --risk 5% fair") == CommandResult {
      exit_code: 1,
      stdout: """
        Imbalance is the difference between the two groups' sizes.
        Balance limit: at each stop, at most a 1/20 (5.00%) chance of an imbalance above 0.

        Full study of 1 participant
        Imbalance           fair
        1                   100%
        Over the limit      100%
        Mean imbalance      1.00
        Correct guesses     0.50
        Forced assignments  0.00

        Summary (blind guessing has a rate of 50%)
        Method  Correct guesses    Rate  Balance limit
        fair               0.50  50.00%  broken at 1

        No recommendation: no candidate meets the balance limit.

        """,
    }
  })
}

test "--exact prints fractions, however small" with scenarios {
  with_tool(() => {
    expect run_command("-n 20 --limit 2 --exact fair blocks:4").stdout.contains("""
      18                       5/131072         0
      20                       1/524288         0
      Over the limit      131975/262144         0
      Mean imbalance       230945/65536         0
      Correct guesses                10      85/6
      Forced assignments              0      20/3

      Summary (blind guessing has a rate of 50%)
      Method    Correct guesses   Rate  Balance limit
      fair                   10    1/2  broken at 20
      blocks:4             85/6  17/24  met
      """)
  })
}

table Mistake    | arguments: Str               | message: Str {
  no_count       | "-l 1 fair"                  | "--participants is needed"
  nobody         | "-n 0 -l 1 fair"             | "--participants must be at least 1"
  no_limit       | "-n 4 fair"                  | "--limit is needed"
  negative_limit | "-n 4 -l -1 fair"            | "--limit can't be negative"
  late_stop      | "-n 4 -l 1 -s 2,5 fair"      | "--stops can't be above --participants"
  zero_stop      | "-n 4 -l 1 -s 0 fair"        | "--stops must be counts of 1 or more, with commas between them, as in 15,30"
  unclear_comma  | "-n 1500 -l 1 -s 1,500 fair" | "a comma in --stops could mark thousands: write 1500 for one stop, or -s 1 -s 500 for two"
  zero_from      | "-n 10 --from 0 -l 2 fair"   | "--from must be at least 1"
  late_from      | "-n 10 --from 11 -l 2 fair"  | "--from can't be above --participants"
  bare_percent   | "-n 4 -l 1 -r 5 fair"        | "--risk must be a chance from 0 to 1, such as 5%, 0.05 or 1/20"
  bare_one       | "-n 4 -l 1 -r 1. fair"       | "a --risk of 1 could mean 1% or 100%: write the one that you mean"
  no_method      | "-n 4 -l 1"                  | "name at least one METHOD, such as fair, coin:2/3 or blocks:4,6"
  odd_block      | "-n 4 -l 1 fair blocks:3"    | "METHOD must be fair, coin:P with P from 1/2 to 1 (coin:2/3), blocks of even sizes (blocks:4,6), or stick:B, chen:P,B or maximal:B with a cap B of 1 or more (chen:2/3,3), in numbers of up to 18 digits"
}

test "a mistake on the command line is explained" with scenarios {
  with_tool(
    () => for mistake in Mistake.all {
      expect run_command(mistake.arguments)
        == CommandResult { exit_code: 2, stderr: "guessable: {mistake.message} (see --help)\n" }
    }
  )
}

test "a coin with too many decimal places is told so" with scenarios {
  with_tool(() => {
    expect run_command("-n 4 -l 4 coin:.66666666666666666666").stderr.contains("18 digits")
  })
}

test "a method of any length is accepted, or told that it's too long" with scenarios {
  size = each(2..=25)
  digits = "9".repeat(size - 1) + "8"
  method = each(
    "coin:.{digits}",
    "coin:{digits[..2]}.{digits[2..]}%",
    "coin:{digits}/{"9".repeat(size)}",
    "blocks:{digits}",
    "stick:{digits}",
    "maximal:{digits}",
    "chen:.{digits},{digits}",
  )

  with_tool(() => {
    ran = run_command("-n 4 -l 4 {method}")
    expect ran.exit_code == 0
      or (size > 18 and ran.exit_code == 2 and ran.stderr.contains("up to 18 digits"))
  })
}

test "a closed pipe ends the command with 141, as it does other tools" with scenarios {
  with_tool(() => {
    process = start_command("-n 4 --limit 4 fair")
    process.close_output()
    expect process.wait_for_exit(1m) == 141
  })
}

test "a bad cap is refused with the forms of every method" with scenarios {
  method = each("stick:0", "chen:2/3", "maximal:", "maximal:2,3")
  with_tool(() => {
    ran = run_command("-n 10 -l 2 fair {method}")
    expect ran.exit_code == 2 and ran.stdout == ""
    expect ran.stderr.contains("stick:B, chen:P,B or maximal:B")
  })
}

test "the help gives the forms of the capped methods" with scenarios {
  with_tool(() => {
    expect run_command("--help").stdout.contains(each("stick:B", "chen:P,B", "maximal:B"))
  })
}

test "a capped fair coin beats the blocks that keep the same limit" with scenarios {
  arguments = "-n 60 -s 15,33 -l 3 coin:2/3 blocks:6 stick:3 chen:2/3,3 maximal:3"
  stdout = """
    Imbalance is the difference between the two groups' sizes.
    Balance limit: at each stop, no chance of an imbalance above 3.

    Early stop after 15 participants
    Imbalance           coin:2/3  blocks:6  stick:3  chen:2/3,3  maximal:3
    1                     76.99%    90.00%   66.67%      85.71%     85.36%
    3                     18.29%    10.00%   33.33%      14.29%     14.64%
    5                      3.90%        0%       0%          0%         0%
    7                      0.70%        0%       0%          0%         0%
    9                      0.10%        0%       0%          0%         0%
    11                     0.01%        0%       0%          0%         0%
    13 or more            <0.01%        0%       0%          0%         0%
    Over the limit         4.72%        0%       0%          0%         0%
    Mean imbalance          1.57      1.20     1.67        1.29       1.29
    Correct guesses         9.18      9.90     8.44        9.42       9.16
    Forced assignments      0.00      3.00     1.89        0.82       0.85

    Early stop after 33 participants
    Imbalance           coin:2/3  blocks:6  stick:3  chen:2/3,3  maximal:3
    1                     75.30%    90.00%   66.67%      85.71%     85.36%
    3                     18.71%    10.00%   33.33%      14.29%     14.64%
    5                      4.58%        0%       0%          0%         0%
    7                      1.09%        0%       0%          0%         0%
    9                      0.25%        0%       0%          0%         0%
    11                     0.05%        0%       0%          0%         0%
    13                     0.01%        0%       0%          0%         0%
    15 or more            <0.01%        0%       0%          0%         0%
    Over the limit         5.99%        0%       0%          0%         0%
    Mean imbalance          1.65      1.20     1.67        1.29       1.29
    Correct guesses        20.42     22.20    18.94       20.99      20.41
    Forced assignments      0.00      7.50     4.89        2.10       2.17

    Full study of 60 participants
    Imbalance           coin:2/3  blocks:6  stick:3  chen:2/3,3  maximal:3
    0                     50.02%      100%   33.33%      57.14%       100%
    2                     37.51%        0%   66.67%      42.86%         0%
    4                      9.37%        0%       0%          0%         0%
    6                      2.33%        0%       0%          0%         0%
    8                      0.58%        0%       0%          0%         0%
    10                     0.14%        0%       0%          0%         0%
    12                     0.03%        0%       0%          0%         0%
    14                     0.01%        0%       0%          0%         0%
    16 or more            <0.01%        0%       0%          0%         0%
    Over the limit        12.47%        0%       0%          0%         0%
    Mean imbalance          1.33      0.00     1.33        0.86       0.00
    Correct guesses        37.33     41.00    34.78       38.42      37.85
    Forced assignments      0.00     15.00     9.56        4.10       5.45

    Summary (blind guessing has a rate of 50%)
    Method      Correct guesses    Rate  Balance limit
    coin:2/3              37.33  62.22%  broken at 15, 33, 60
    blocks:6              41.00  68.33%  met
    stick:3               34.78  57.96%  met
    chen:2/3,3            38.42  64.03%  met
    maximal:3             37.85  63.09%  met

    Recommended: stick:3, the least guessable candidate that meets the balance limit.

    """
  with_tool(() => {
    expect run_command(arguments) == CommandResult { exit_code: 0, stdout }
  })
}

test "the new methods' exact figures stand beside those of blocks" with scenarios {
  arguments = "-n 6 -s 3,4 -l 2 --exact stick:2 chen:2/3,2 maximal:2 blocks:4 blocks:2,4"
  stdout = """
    Imbalance is the difference between the two groups' sizes.
    Balance limit: at each stop, no chance of an imbalance above 2.

    Early stop after 3 participants
    Imbalance           stick:2  chen:2/3,2  maximal:2  blocks:4  blocks:2,4
    1                         1           1          1         1           1
    Over the limit            0           0          0         0           0
    Mean imbalance            1           1          1         1           1
    Correct guesses         7/4        11/6       11/6      11/6       23/12
    Forced assignments      1/2         1/3        1/3       1/3         2/3

    Early stop after 4 participants
    Imbalance           stick:2  chen:2/3,2  maximal:2  blocks:4  blocks:2,4
    0                       1/2         2/3        2/3         1       11/12
    2                       1/2         1/3        1/3         0        1/12
    Over the limit            0           0          0         0           0
    Mean imbalance            1         2/3        2/3         0         1/6
    Correct guesses         9/4         5/2        5/2      17/6        17/6
    Forced assignments      1/2         1/3        1/3       4/3       17/12

    Full study of 6 participants
    Imbalance           stick:2  chen:2/3,2  maximal:2  blocks:4  blocks:2,4
    0                       1/2         2/3          1       2/3         7/8
    2                       1/2         1/3          0       1/3         1/8
    Over the limit            0           0          0         0           0
    Mean imbalance            1         2/3          0       2/3         1/4
    Correct guesses         7/2        23/6       25/6         4        17/4
    Forced assignments        1         2/3        5/3       4/3        17/8

    Summary (blind guessing has a rate of 50%)
    Method      Correct guesses   Rate  Balance limit
    stick:2                 7/2   7/12  met
    chen:2/3,2             23/6  23/36  met
    maximal:2              25/6  25/36  met
    blocks:4                  4    2/3  met
    blocks:2,4             17/4  17/24  met

    Recommended: stick:2, the least guessable candidate that meets the balance limit.

    """
  with_tool(() => {
    expect run_command(arguments) == CommandResult { exit_code: 0, stdout }
  })
}

test "in an odd study, maximal ends one apart, and a certain coin is forced when uneven"
    with scenarios {
  arguments = "-n 5 -s 4 -l 1 -r 1/2 --exact maximal:2 maximal:1 coin:1 chen:100%,4"
  stdout = """
    Imbalance is the difference between the two groups' sizes.
    Balance limit: at each stop, at most a 1/2 (50.00%) chance of an imbalance above 1.

    Early stop after 4 participants
    Imbalance           maximal:2  maximal:1  coin:1  chen:100%,4
    0                         2/3          1       1            1
    2                         1/3          0       0            0
    Over the limit            1/3          0       0            0
    Mean imbalance            2/3          0       0            0
    Correct guesses           5/2          3       3            3
    Forced assignments        1/3          2       2            2

    Full study of 5 participants
    Imbalance           maximal:2  maximal:1  coin:1  chen:100%,4
    1                           1          1       1            1
    Over the limit              0          0       0            0
    Mean imbalance              1          1       1            1
    Correct guesses          19/6        7/2     7/2          7/2
    Forced assignments        2/3          2       2            2

    Summary (blind guessing has a rate of 50%)
    Method       Correct guesses   Rate  Balance limit
    maximal:2               19/6  19/30  met
    maximal:1                7/2   7/10  met
    coin:1                   7/2   7/10  met
    chen:100%,4              7/2   7/10  met

    Recommended: maximal:2, the least guessable candidate that meets the balance limit.

    """
  with_tool(() => {
    expect run_command(arguments) == CommandResult { exit_code: 0, stdout }
  })
}

test "a rarely forced method is told from one that's never forced" with scenarios {
  arguments = "-n 11 -s 10 -l 11 stick:10 chen:0.5,10 fair"
  stdout = """
    Imbalance is the difference between the two groups' sizes.
    Balance limit: at each stop, no chance of an imbalance above 11.

    Early stop after 10 participants
    Imbalance           stick:10  chen:0.5,10    fair
    0                     24.61%       24.61%  24.61%
    2                     41.02%       41.02%  41.02%
    4                     23.44%       23.44%  23.44%
    6                      8.79%        8.79%   8.79%
    8                      1.95%        1.95%   1.95%
    10                     0.20%        0.20%   0.20%
    Over the limit            0%           0%      0%
    Mean imbalance          2.46         2.46    2.46
    Correct guesses         5.00         5.00    5.00
    Forced assignments      0.00         0.00    0.00

    Full study of 11 participants
    Imbalance           stick:10  chen:0.5,10    fair
    1                     45.12%       45.12%  45.12%
    3                     32.23%       32.23%  32.23%
    5                     16.11%       16.11%  16.11%
    7                      5.37%        5.37%   5.37%
    9                      1.17%        1.17%   1.07%
    11                        0%           0%   0.10%
    Over the limit            0%           0%      0%
    Mean imbalance          2.71         2.71    2.71
    Correct guesses         5.50         5.50    5.50
    Forced assignments     <0.01        <0.01    0.00

    Summary (blind guessing has a rate of 50%)
    Method       Correct guesses    Rate  Balance limit
    stick:10                5.50  50.01%  met
    chen:0.5,10             5.50  50.01%  met
    fair                    5.50  50.00%  met

    Recommended: fair, the least guessable candidate that meets the balance limit.

    """
  with_tool(() => {
    expect run_command(arguments) == CommandResult { exit_code: 0, stdout }
  })
}

test "a cap far above the study's size is allowed, and can tie with an old method" with scenarios {
  arguments = "-n 8 -s 3 -l 4 --exact maximal:999999999999999999 blocks:8 stick:999999999999999999"
  stdout = """
    Imbalance is the difference between the two groups' sizes.
    Balance limit: at each stop, no chance of an imbalance above 4.

    Early stop after 3 participants
    Imbalance           maximal:999999999999999999  blocks:8  stick:999999999999999999
    1                                          6/7       6/7                       3/4
    3                                          1/7       1/7                       1/4
    Over the limit                               0         0                         0
    Mean imbalance                             9/7       9/7                       3/2
    Correct guesses                          23/14     23/14                       3/2
    Forced assignments                           0         0                         0

    Full study of 8 participants
    Imbalance           maximal:999999999999999999  blocks:8  stick:999999999999999999
    0                                            1         1                    35/128
    2                                            0         0                      7/16
    4                                            0         0                      7/32
    6                                            0         0                      1/16
    8                                            0         0                     1/128
    Over the limit                               0         0                     9/128
    Mean imbalance                               0         0                     35/16
    Correct guesses                         373/70    373/70                         4
    Forced assignments                         8/5       8/5                         0

    Summary (blind guessing has a rate of 50%)
    Method                      Correct guesses     Rate  Balance limit
    maximal:999999999999999999           373/70  373/560  met
    blocks:8                             373/70  373/560  met
    stick:999999999999999999                  4      1/2  broken at 8

    Recommended: maximal:999999999999999999, the least guessable candidate that meets the balance limit.
    It's tied with blocks:8, which was listed later.

    """
  with_tool(() => {
    expect run_command(arguments) == CommandResult { exit_code: 0, stdout }
  })
}

test "a cap above the limit is judged by its chances at the stops" with scenarios {
  arguments = "-n 20 -s 9 -l 2 -r 5% stick:4 chen:60%,3 maximal:4"
  stdout = """
    Imbalance is the difference between the two groups' sizes.
    Balance limit: at each stop, at most a 1/20 (5.00%) chance of an imbalance above 2.

    Early stop after 9 participants
    Imbalance           stick:4  chen:60%,3  maximal:4
    1                    53.13%      79.02%     73.17%
    3                    46.88%      20.98%     26.83%
    Over the limit       46.88%      20.98%     26.83%
    Mean imbalance         1.94        1.42       1.54
    Correct guesses        4.77        5.32       5.15
    Forced assignments     0.53        0.57       0.18

    Full study of 20 participants
    Imbalance           stick:4  chen:60%,3  maximal:4
    0                    25.05%      47.37%       100%
    2                    50.00%      52.63%         0%
    4                    24.95%          0%         0%
    Over the limit       24.95%          0%         0%
    Mean imbalance         2.00        1.05       0.00
    Correct guesses       10.88       12.19      12.55
    Forced assignments     1.75        1.83       2.06

    Summary (blind guessing has a rate of 50%)
    Method      Correct guesses    Rate  Balance limit
    stick:4               10.88  54.38%  broken at 9, 20
    chen:60%,3            12.19  60.94%  broken at 9
    maximal:4             12.55  62.74%  broken at 9

    No recommendation: no candidate meets the balance limit.

    """
  with_tool(() => {
    expect run_command(arguments) == CommandResult { exit_code: 1, stdout }
  })
}

test "--from rules out a method that breaks the limit between two stops" with scenarios {
  with_tool(() => {
    expect recommends("-n 60 -s 40 -l 2 stick:2 stick:3", "stick:3")
    expect recommends("-n 60 --from 40 -l 2 stick:2 stick:3", "stick:2")
  })
}

test "a stop that comes before --from is still judged" with scenarios {
  with_tool(() => {
    expect recommends("-n 8 --from 6 -l 2 blocks:8", "blocks:8")
    ran = run_command("-n 8 -s 3 --from 6 -l 2 blocks:8")
    expect ran.exit_code == 1 and ran.stdout.contains("  first broken at 3\n")
    expect measured_stops(ran.stdout) == [3, 8]
  })
}

test "only the last --from counts" with scenarios {
  with_tool(() => {
    expect run_command("-n 8 --from {each(5, 8, 9)} --from 6 -l 2 blocks:8 stick:3")
      == run_command("-n 8 --from 6 -l 2 blocks:8 stick:3")
  })
}

test "a --from that isn't a count is refused by name" with scenarios {
  value = each("", "=", " -1", " 2.5", " 2,3", " 1,000", " half", " 99999999999999999999")
  with_tool(() => {
    ran = run_command("-n 2000 -l 2 fair --from{value}")
    expect ran.exit_code == 2 and ran.stdout == "" and ran.stderr.contains("--from")
  })
}

test "--from is in the help, and has no short form" with scenarios {
  with_tool(() => {
    expect run_command("--help").stdout.contains("\n  --from N ")
    expect run_command("-n 4 -f 2 -l 4 fair").exit_code == 2
  })
}

test "a study that's sure of 40 participants gets one table, and is judged at 21 counts"
    with scenarios {
  arguments = "-n 60 --from 40 -l 2 blocks:4 blocks:20 stick:2 stick:3"
  stdout = """
    Imbalance is the difference between the two groups' sizes.
    Balance limit: at every count from 40 on, no chance of an imbalance above 2.

    Full study of 60 participants
    Imbalance           blocks:4  blocks:20  stick:2  stick:3
    0                       100%       100%   50.00%   33.33%
    2                         0%         0%   50.00%   66.67%
    Over the limit            0%         0%       0%       0%
    Mean imbalance          0.00       0.00     1.00     1.33
    Correct guesses        42.50      37.01    37.25    34.78
    Forced assignments     20.00       5.45    14.50     9.56

    Summary (blind guessing has a rate of 50%)
    Method     Correct guesses    Rate  Balance limit
    blocks:4             42.50  70.83%  met
    blocks:20            37.01  61.69%  first broken at 43
    stick:2              37.25  62.08%  met
    stick:3              34.78  57.96%  first broken at 41

    Recommended: stick:2, the least guessable candidate that meets the balance limit.

    """
  with_tool(() => {
    expect run_command(arguments) == CommandResult { exit_code: 0, stdout }
  })
}

test "a stop after --from keeps its table, and each count has the same risk" with scenarios {
  arguments =
    "-n 24 -s 20 --from 17 -l 3 -r 10% fair coin:2/3 coin:3/4 blocks:4,6,8 blocks:24 maximal:4"
  stdout = """
    Imbalance is the difference between the two groups' sizes.
    Balance limit: at every count from 17 on, at most a 1/10 (10.00%) chance of an imbalance above 3.

    Early stop after 20 participants
    Imbalance             fair  coin:2/3  coin:3/4  blocks:4,6,8  blocks:24  maximal:4
    0                   17.62%    50.83%    66.73%        73.08%     40.99%     45.84%
    2                   32.04%    37.75%    29.62%        26.59%     49.69%     49.44%
    4                   24.03%     8.98%     3.26%         0.33%      9.32%      4.72%
    6                   14.79%     1.98%     0.35%            0%         0%         0%
    8                    7.39%     0.39%     0.04%            0%         0%         0%
    10                   2.96%     0.06%    <0.01%            0%         0%         0%
    12                   0.92%     0.01%    <0.01%            0%         0%         0%
    14                   0.22%    <0.01%    <0.01%            0%         0%         0%
    16                   0.04%    <0.01%    <0.01%            0%         0%         0%
    18 or more          <0.01%    <0.01%    <0.01%            0%         0%         0%
    Over the limit      50.34%    11.42%     3.65%         0.33%      9.32%      4.72%
    Mean imbalance        3.52      1.27      0.75          0.55       1.37       1.18
    Correct guesses      10.00     12.34     13.21         13.43      11.45      11.85
    Forced assignments    0.00      0.00      0.00          4.49       0.06       0.55

    Full study of 24 participants
    Imbalance             fair  coin:2/3  coin:3/4  blocks:4,6,8  blocks:24  maximal:4
    0                   16.12%    50.54%    66.70%        72.51%       100%       100%
    2                   29.76%    37.68%    29.63%        27.15%         0%         0%
    4                   23.38%     9.13%     3.28%         0.33%         0%         0%
    6                   15.59%     2.10%     0.36%            0%         0%         0%
    8                    8.77%     0.45%     0.04%            0%         0%         0%
    10                   4.13%     0.09%    <0.01%            0%         0%         0%
    12                   1.60%     0.01%    <0.01%            0%         0%         0%
    14                   0.51%    <0.01%    <0.01%            0%         0%         0%
    16                   0.13%    <0.01%    <0.01%            0%         0%         0%
    18                   0.02%    <0.01%    <0.01%            0%         0%         0%
    20 or more          <0.01%    <0.01%    <0.01%            0%         0%         0%
    Over the limit      54.13%    11.78%     3.68%         0.33%         0%         0%
    Mean imbalance        3.87      1.29      0.75          0.56       0.00       0.00
    Correct guesses      12.00     14.84     15.88         16.15      14.60      14.95
    Forced assignments    0.00      0.00      0.00          5.48       1.85       2.21

    Summary (blind guessing has a rate of 50%)
    Method        Correct guesses    Rate  Balance limit
    fair                    12.00  50.00%  first broken at 17
    coin:2/3                14.84  61.83%  first broken at 18
    coin:3/4                15.88  66.15%  met
    blocks:4,6,8            16.15  67.30%  met
    blocks:24               14.60  60.84%  first broken at 18
    maximal:4               14.95  62.28%  met

    Recommended: maximal:4, the least guessable candidate that meets the balance limit.

    """
  with_tool(() => {
    expect run_command(arguments) == CommandResult { exit_code: 0, stdout }
  })
}

test "--from works with --exact, and a chance that's just the risk meets the limit" with scenarios {
  arguments = "-n 6 --from 2 -l 1 -r 1/3 --exact fair blocks:4 blocks:6 maximal:1"
  stdout = """
    Imbalance is the difference between the two groups' sizes.
    Balance limit: at every count from 2 on, at most a 1/3 (33.33%) chance of an imbalance above 1.

    Full study of 6 participants
    Imbalance            fair  blocks:4  blocks:6  maximal:1
    0                    5/16       2/3         1          1
    2                   15/32       1/3         0          0
    4                    3/16         0         0          0
    6                    1/32         0         0          0
    Over the limit      11/16       1/3         0          0
    Mean imbalance       15/8       2/3         0          0
    Correct guesses         3         4     41/10        9/2
    Forced assignments      0       4/3       3/2          3

    Summary (blind guessing has a rate of 50%)
    Method     Correct guesses   Rate  Balance limit
    fair                     3    1/2  first broken at 2
    blocks:4                 4    2/3  met
    blocks:6             41/10  41/60  first broken at 2
    maximal:1              9/2    3/4  met

    Recommended: blocks:4, the least guessable candidate that meets the balance limit.

    """
  with_tool(() => {
    expect run_command(arguments) == CommandResult { exit_code: 0, stdout }
  })
}

test "methods can tie from the last --from on" with scenarios {
  arguments = "-n 8 --from 5 --from 6 -l 2 blocks:4 blocks:8 maximal:4 stick:3"
  stdout = """
    Imbalance is the difference between the two groups' sizes.
    Balance limit: at every count from 6 on, no chance of an imbalance above 2.

    Full study of 8 participants
    Imbalance           blocks:4  blocks:8  maximal:4  stick:3
    0                       100%      100%       100%   33.59%
    2                         0%        0%         0%   66.41%
    Over the limit            0%        0%         0%       0%
    Mean imbalance          0.00      0.00       0.00     1.33
    Correct guesses         5.67      5.33       5.33     4.45
    Forced assignments      2.67      1.60       1.60     0.89

    Summary (blind guessing has a rate of 50%)
    Method     Correct guesses    Rate  Balance limit
    blocks:4              5.67  70.83%  met
    blocks:8              5.33  66.61%  met
    maximal:4             5.33  66.61%  met
    stick:3               4.45  55.57%  first broken at 7

    Recommended: blocks:8, the least guessable candidate that meets the balance limit.
    It's tied with maximal:4, which was listed later.

    """
  with_tool(() => {
    expect run_command(arguments) == CommandResult { exit_code: 0, stdout }
  })
}

test "nothing is recommended if each method breaks the limit somewhere from N on" with scenarios {
  arguments = "-n 8 --from 5 -l 2 blocks:8 stick:3 coin:2/3"
  stdout = """
    Imbalance is the difference between the two groups' sizes.
    Balance limit: at every count from 5 on, no chance of an imbalance above 2.

    Full study of 8 participants
    Imbalance           blocks:8  stick:3  coin:2/3
    0                       100%   33.59%    54.14%
    2                         0%   66.41%    38.04%
    4                         0%       0%     6.95%
    6                         0%       0%     0.82%
    8                         0%       0%     0.05%
    Over the limit            0%       0%     7.82%
    Mean imbalance          0.00     1.33      1.09
    Correct guesses         5.33     4.45      4.86
    Forced assignments      1.60     0.89      0.00

    Summary (blind guessing has a rate of 50%)
    Method    Correct guesses    Rate  Balance limit
    blocks:8             5.33  66.61%  first broken at 5
    stick:3              4.45  55.57%  first broken at 5
    coin:2/3             4.86  60.79%  first broken at 5

    No recommendation: no candidate meets the balance limit.

    """
  with_tool(() => {
    expect run_command(arguments) == CommandResult { exit_code: 1, stdout }
  })
}

test "--from may be the end of the study" with scenarios {
  arguments = "-n 7 --from 7 -l 2 stick:3 maximal:3"
  stdout = """
    Imbalance is the difference between the two groups' sizes.
    Balance limit: at every count from 7 on, no chance of an imbalance above 2.

    Full study of 7 participants
    Imbalance           stick:3  maximal:3
    1                    67.19%       100%
    3                    32.81%         0%
    Over the limit       32.81%         0%
    Mean imbalance         1.66       1.00
    Correct guesses        3.78       4.35
    Forced assignments     0.56       0.65

    Summary (blind guessing has a rate of 50%)
    Method     Correct guesses    Rate  Balance limit
    stick:3               3.78  54.02%  first broken at 7
    maximal:3             4.35  62.18%  met

    Recommended: maximal:3, the least guessable candidate that meets the balance limit.

    """
  with_tool(() => {
    expect run_command(arguments) == CommandResult { exit_code: 0, stdout }
  })
}

test "a risk of 1 is refused, since it could mean 1% or 100%" with scenarios {
  risk = each("-r 1", "--risk 1.0", "-r 01")
  with_tool(() => {
    ran = run_command("-n 8 -l 2 {risk} fair blocks:4")
    expect ran.exit_code == 2 and ran.stdout == ""
    expect ran.stderr.contains("--risk") and ran.stderr.contains(" 1%")
    expect ran.stderr.contains(" 100%")
  })
}

test "a risk of 100% switches off the limit, and a coin's P may be a bare 1" with scenarios {
  arguments = "-n 8 -l 2 -r {each("100%", "1/1", "1 -r 100%")} fair coin:1 chen:1.0,2"
  stdout = """
    Imbalance is the difference between the two groups' sizes.
    Balance limit: at each stop, at most a 1 (100%) chance of an imbalance above 2.

    Full study of 8 participants
    Imbalance             fair  coin:1  chen:1.0,2
    0                   27.34%    100%        100%
    2                   43.75%      0%          0%
    4                   21.88%      0%          0%
    6                    6.25%      0%          0%
    8                    0.78%      0%          0%
    Over the limit      28.91%      0%          0%
    Mean imbalance        2.19    0.00        0.00
    Correct guesses       4.00    6.00        6.00
    Forced assignments    0.00    4.00        4.00

    Summary (blind guessing has a rate of 50%)
    Method      Correct guesses    Rate  Balance limit
    fair                   4.00  50.00%  met
    coin:1                 6.00  75.00%  met
    chen:1.0,2             6.00  75.00%  met

    Recommended: fair, the least guessable candidate that meets the balance limit.

    """
  with_tool(() => {
    expect run_command(arguments) == CommandResult { exit_code: 0, stdout }
  })
}

type Zeros = Int where 0 <= it <= 2
type Whole = Int where 0 <= it <= 2 or it == 100
type Decimals = List<Digit> where it.size <= 3
type Digit = Int where it is 0 | 1 | 9

// Someone who thinks in percent may leave out the sign. That mustn't ever accept every method.
test "the limit is switched off only by a risk that says 100% or is a ratio" (
  zeros: Zeros,
  whole: Whole,
  decimals: Decimals?,
) with scenarios {
  digits = (decimals else []).map(digit => "{digit}").join("")
  number = "{"0".repeat(zeros)}{whole}{if decimals is none { "" } else { ".{digits}" }}"
  is_whole = digits.bytes.all(digit => digit == '0')

  // One participant is sure to be over a limit of 0, so only a risk of 100% gets a recommendation.
  with_tool(() => {
    expect run_command("-n 1 -l 0 fair -r {number}").exit_code == if whole == 0 { 1 } else { 2 }
    expect run_command("-n 1 -l 0 fair -r {number}%").exit_code
      == if whole < 100 { 1 } else if is_whole { 0 } else { 2 }
    expect run_command("-n 1 -l 0 fair -r {"0".repeat(zeros)}{whole}/1").exit_code
      == if whole == 0 { 1 } else if whole == 1 { 0 } else { 2 }
  })
}

test "the limit's line names the stops if one comes before --from" with scenarios {
  arguments = "-n 8 -s 3 --from 6 -l 2 blocks:8 blocks:4"
  stdout = """
    Imbalance is the difference between the two groups' sizes.
    Balance limit: at each stop and at every count from 6 on, no chance of an imbalance above 2.

    Early stop after 3 participants
    Imbalance           blocks:8  blocks:4
    1                     85.71%      100%
    3                     14.29%        0%
    Over the limit        14.29%        0%
    Mean imbalance          1.29      1.00
    Correct guesses         1.64      1.83
    Forced assignments      0.00      0.33

    Full study of 8 participants
    Imbalance           blocks:8  blocks:4
    0                       100%      100%
    Over the limit            0%        0%
    Mean imbalance          0.00      0.00
    Correct guesses         5.33      5.67
    Forced assignments      1.60      2.67

    Summary (blind guessing has a rate of 50%)
    Method    Correct guesses    Rate  Balance limit
    blocks:8             5.33  66.61%  first broken at 3
    blocks:4             5.67  70.83%  met

    Recommended: blocks:4, the least guessable candidate that meets the balance limit.

    """
  with_tool(() => {
    expect run_command(arguments) == CommandResult { exit_code: 0, stdout }
  })
}

test "the limit's line doesn't name a stop that's at --from itself" with scenarios {
  arguments = "-n 8 -s 6 --from 6 -l 2 -r 1% fair blocks:8 blocks:4"
  stdout = """
    Imbalance is the difference between the two groups' sizes.
    Balance limit: at every count from 6 on, at most a 1/100 (1.00%) chance of an imbalance above 2.

    Early stop after 6 participants
    Imbalance             fair  blocks:8  blocks:4
    0                   31.25%    57.14%    66.67%
    2                   46.88%    42.86%    33.33%
    4                   18.75%        0%        0%
    6                    3.13%        0%        0%
    Over the limit      21.88%        0%        0%
    Mean imbalance        1.88      0.86      0.67
    Correct guesses       3.00      3.61      4.00
    Forced assignments    0.00      0.17      1.33

    Full study of 8 participants
    Imbalance             fair  blocks:8  blocks:4
    0                   27.34%      100%      100%
    2                   43.75%        0%        0%
    4                   21.88%        0%        0%
    6                    6.25%        0%        0%
    8                    0.78%        0%        0%
    Over the limit      28.91%        0%        0%
    Mean imbalance        2.19      0.00      0.00
    Correct guesses       4.00      5.33      5.67
    Forced assignments    0.00      1.60      2.67

    Summary (blind guessing has a rate of 50%)
    Method    Correct guesses    Rate  Balance limit
    fair                 4.00  50.00%  first broken at 6
    blocks:8             5.33  66.61%  met
    blocks:4             5.67  70.83%  met

    Recommended: blocks:8, the least guessable candidate that meets the balance limit.

    """
  with_tool(() => {
    expect run_command(arguments) == CommandResult { exit_code: 0, stdout }
  })
}

test "a study with stops on both sides of --from is judged at all of them" with scenarios {
  arguments =
    "-n 150 -s 5,140 --from 60 -l 20 -r 5% fair coin:0.51 coin:0.55 chen:0.505,22 maximal:30"
  stdout = """
    Imbalance is the difference between the two groups' sizes.
    Balance limit: at each stop and at every count from 60 on, at most a 1/20 (5.00%) chance of an imbalance above 20.

    Early stop after 5 participants
    Imbalance             fair  coin:0.51  coin:0.55  chen:0.505,22  maximal:30
    1                   62.50%     63.99%     69.73%         63.25%      63.35%
    3                   31.25%     30.25%     26.17%         30.75%      30.82%
    5                    6.25%      5.76%      4.10%          6.00%       5.83%
    Over the limit          0%         0%         0%             0%          0%
    Mean imbalance        1.88       1.84       1.69           1.86        1.85
    Correct guesses       2.50       2.53       2.65           2.52        2.52
    Forced assignments    0.00       0.00       0.00           0.00        0.00

    Early stop after 140 participants
    Imbalance             fair  coin:0.51  coin:0.55  chen:0.505,22  maximal:30
    0                    6.73%      8.74%     19.06%          7.71%      25.47%
    2                   13.27%     16.30%     28.29%         14.79%      41.85%
    4                   12.72%     14.56%     18.77%         13.71%      22.92%
    6                   11.85%     12.70%     12.35%         12.39%       8.01%
    8                   10.73%     10.82%      8.04%         10.94%       1.61%
    10                   9.44%      8.98%      5.17%          9.44%       0.14%
    12                   8.07%      7.26%      3.28%          7.99%          0%
    14                   6.71%      5.72%      2.04%          6.68%          0%
    16                   5.42%      4.39%      1.25%          5.57%          0%
    18                   4.25%      3.28%      0.75%          4.71%          0%
    20                   3.24%      2.38%      0.44%          4.13%          0%
    22                   2.40%      1.68%      0.25%          1.94%          0%
    24                   1.73%      1.15%      0.14%             0%          0%
    26                   1.21%      0.77%      0.08%             0%          0%
    28                   0.82%      0.50%      0.04%             0%          0%
    30                   0.54%      0.31%      0.02%             0%          0%
    32                   0.35%      0.19%      0.01%             0%          0%
    34                   0.21%      0.11%      0.01%             0%          0%
    36                   0.13%      0.07%     <0.01%             0%          0%
    38                   0.08%      0.04%     <0.01%             0%          0%
    40                   0.04%      0.02%     <0.01%             0%          0%
    42                   0.02%      0.01%     <0.01%             0%          0%
    44                   0.01%      0.01%     <0.01%             0%          0%
    46                   0.01%     <0.01%     <0.01%             0%          0%
    48 or more           0.01%     <0.01%     <0.01%             0%          0%
    Over the limit       7.56%      4.87%      0.56%          1.94%          0%
    Mean imbalance        9.42       8.11       4.46           8.29        2.38
    Correct guesses      70.00      71.29      76.16          70.88       75.13
    Forced assignments    0.00       0.00       0.00           0.46       <0.01

    Full study of 150 participants
    Imbalance             fair  coin:0.51  coin:0.55  chen:0.505,22  maximal:30
    0                    6.50%      8.53%     18.96%          7.50%        100%
    2                   12.84%     15.91%     28.15%         14.39%          0%
    4                   12.34%     14.25%     18.70%         13.38%          0%
    6                   11.55%     12.48%     12.33%         12.16%          0%
    8                   10.52%     10.69%      8.06%         10.81%          0%
    10                   9.34%      8.95%      5.21%          9.43%          0%
    12                   8.07%      7.31%      3.32%          8.08%          0%
    14                   6.79%      5.83%      2.09%          6.86%          0%
    16                   5.56%      4.53%      1.29%          5.82%          0%
    18                   4.44%      3.44%      0.79%          5.01%          0%
    20                   3.45%      2.54%      0.47%          4.46%          0%
    22                   2.60%      1.83%      0.28%          2.10%          0%
    24                   1.92%      1.28%      0.16%             0%          0%
    26                   1.37%      0.88%      0.09%             0%          0%
    28                   0.96%      0.58%      0.05%             0%          0%
    30                   0.65%      0.38%      0.03%             0%          0%
    32                   0.43%      0.24%      0.01%             0%          0%
    34                   0.27%      0.15%      0.01%             0%          0%
    36                   0.17%      0.09%     <0.01%             0%          0%
    38                   0.10%      0.05%     <0.01%             0%          0%
    40                   0.06%      0.03%     <0.01%             0%          0%
    42                   0.03%      0.02%     <0.01%             0%          0%
    44                   0.02%      0.01%     <0.01%             0%          0%
    46                   0.01%     <0.01%     <0.01%             0%          0%
    48                   0.01%     <0.01%     <0.01%             0%          0%
    50 or more           0.01%     <0.01%     <0.01%             0%          0%
    Over the limit       8.61%      5.54%      0.62%          2.10%          0%
    Mean imbalance        9.76       8.35       4.50           8.48        0.00
    Correct guesses      75.00      76.39      81.61          75.97       82.19
    Forced assignments    0.00       0.00       0.00           0.56        1.97

    Summary (blind guessing has a rate of 50%)
    Method         Correct guesses    Rate  Balance limit
    fair                     75.00  50.00%  first broken at 105
    coin:0.51                76.39  50.93%  first broken at 129
    coin:0.55                81.61  54.41%  met
    chen:0.505,22            75.97  50.65%  met
    maximal:30               82.19  54.79%  met

    Recommended: chen:0.505,22, the least guessable candidate that meets the balance limit.

    """
  with_tool(() => {
    expect run_command(arguments) == CommandResult { exit_code: 0, stdout }
  })
}

test "--from doesn't need the memory of a table for each count" {
  limit = each("4", "600")
  options = cli.parse<Options>("guessable", ["-n", "600", "--from", "1", "-l", limit, "coin:2/3"])
  printed =
    tasks.isolated(limits: tasks.Limits { memory: 1_000_000 }, () => compare(options).text())
  expect printed.contains(if limit == "4" { "  first broken at 5\n" } else { "  met\n" })
}

test "maximal with a loose cap has its figures in a large study" with scenarios {
  arguments = "-n 3000 -s 9 -l 100 maximal:100"
  stdout = """
    Imbalance is the difference between the two groups' sizes.
    Balance limit: at each stop, no chance of an imbalance above 100.

    Early stop after 9 participants
    Imbalance           maximal:100
    1                        49.29%
    3                        32.81%
    5                        14.02%
    7                         3.49%
    9                         0.39%
    Over the limit               0%
    Mean imbalance             2.46
    Correct guesses            4.50
    Forced assignments         0.00

    Full study of 3,000 participants
    Imbalance           maximal:100
    0                          100%
    Over the limit               0%
    Mean imbalance             0.00
    Correct guesses         1533.87
    Forced assignments         2.00

    Summary (blind guessing has a rate of 50%)
    Method       Correct guesses    Rate  Balance limit
    maximal:100          1533.87  51.13%  met

    Recommended: maximal:100, the least guessable candidate that meets the balance limit.

    """
  with_tool(() => {
    expect run_command(arguments) == CommandResult { exit_code: 0, stdout }
  })
}

test "Chen's coin with a decimal P has its figures in a large study" with scenarios {
  arguments = "-n 10000 -s 7 -l 3 chen:0.666667,3"
  stdout = """
    Imbalance is the difference between the two groups' sizes.
    Balance limit: at each stop, no chance of an imbalance above 3.

    Early stop after 7 participants
    Imbalance           chen:0.666667,3
    1                            85.87%
    3                            14.13%
    Over the limit                   0%
    Mean imbalance                 1.28
    Correct guesses                4.28
    Forced assignments             0.25

    Full study of 10,000 participants
    Imbalance           chen:0.666667,3
    0                            57.14%
    2                            42.86%
    Over the limit                   0%
    Mean imbalance                 0.86
    Correct guesses             6428.42
    Forced assignments           714.10

    Summary (blind guessing has a rate of 50%)
    Method           Correct guesses    Rate  Balance limit
    chen:0.666667,3          6428.42  64.28%  met

    Recommended: chen:0.666667,3, the least guessable candidate that meets the balance limit.

    """
  with_tool(() => {
    expect run_command(arguments) == CommandResult { exit_code: 0, stdout }
  })
}
