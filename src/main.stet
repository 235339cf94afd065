// The command line of `guessable`.
import cli
import io
import ./balance { BalanceLimit }
import ./comparison { compare }
import ./fraction
import ./notation { NamedMethod, Risk, Stops }
import ./report { Precision }
import ./study { Count, Study }

// Compares ways of randomizing participants into two groups, by their exact imbalance and by how
// often someone who always picks the smaller group would guess the next assignment. For example:
//   guessable -n 40 --stops 15,30 --limit 4 --risk 5% fair coin:2/3 blocks:4,6,8
data Options {
  // fair, coin:P (P favors the smaller group), blocks:SIZE,SIZE,..., or with a cap of B on the
  // imbalance, stick:B (a fair coin), chen:P,B (a biased coin) or maximal:B (any sequence that
  // ends as level as it can, with equal chances)
  methods: List<NamedMethod>,
  participants: Count,  // how many participants the full study has
  stops: List<Stops>,   // counts at which the study may stop early
  // the study may end at any count from N on, so judge the limit at each of them too, without
  // adding tables
  from: Count?,
  limit: Int,   // the largest acceptable difference between the groups' sizes
  risk: Risk?,  // the acceptable chance of going over the limit at a stop (default: 0)
  exact: Bool,  // print exact fractions, and a row for every possible imbalance
}
  where methods.size > 0, "name at least one METHOD, such as fair, coin:2/3 or blocks:4,6",
    limit >= 0, "--limit can't be negative",
    stops.all(list => list.counts.all(stop => stop <= participants)),
    "--stops can't be above --participants",
    if from is some(first) { first <= participants }, "--from can't be above --participants",
    not stops.any(list => list.may_have_thousands_comma(participants)),
    "a comma in --stops could mark thousands: write 1500 for one stop, or -s 1 -s 500 for two",
    if risk is some(given) { not given.is_bare_one() },
    "a --risk of 1 could mean 1% or 100%: write the one that you mean"

Options is cli.Cli {
  methods as "METHOD",
  participants as "-n --participants N",
  stops as "-s --stops N,N",
  from as "--from N",
  limit as "-l --limit N",
  risk as "-r --risk CHANCE"
}

fn Options.plan(self) -> Study {
  claim result.participants == @participants, result.from == @from

  // The study's stops are its end and those that were typed, and no others.
  claim every count: Int {
    result.is_stop(count)
      == (count == @participants or any list in @stops {
        any stop in list.counts { stop == count }
      })
  }

  Study { participants: @participants, stops: @stops.flat_map(list => list.counts), from: @from }
}

fn Options.balance_limit(self) -> BalanceLimit {
  claim result.max_imbalance == @limit
  claim if @risk is some(risk) { result.risk == risk.chance } else { result.risk.is_impossible() }

  BalanceLimit { max_imbalance: @limit, risk: @risk?.chance else fraction.ratio(0, 1) }
}

fn Options.precision(self) -> Precision {
  claim (result is :exact) == @exact

  if @exact { :exact } else { :rounded }
}

const no_recommendation_code: u8 = 1
const lost_output_code: u8 = 3

fn main() -> u8 {
  // It prints the report on what was asked, and then exits with 0 only if that recommends a method.
  claim before compare(plan, methods, limit, precision) {
    last cli.read<Options>(_, _, _, _, _) returned asked
      and plan == asked.plan()
      and methods == asked.methods
      and limit == asked.balance_limit()
      and precision == asked.precision()
  }

  claim cli.read<Options> failed
    or io.with_stdout failed
    or any compare(_, _, _, _) returned answer {
      io.printed() == answer.text().bytes
        and result == if answer.recommended is none { 1 } else { 0 }
    }

  // A report that was lost never passes for either answer.
  claim if io.with_stdout failed { result == 3 }

  options = cli.read<Options>("guessable") catch e { return cli.report(e) }
  answer = compare(options.plan(), options.methods, options.balance_limit(), options.precision())
  io.with_stdout(add => add(answer.text())) catch e {
    return io.report(lost_output_code, "guessable: output was lost: {e}")
  }

  if answer.recommended is none { no_recommendation_code } else { 0 }
}
