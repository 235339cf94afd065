// The command line of `guessable`.
import cli
import io
import ./choice { BalanceLimit, Candidate }
import ./fraction
import ./notation { NamedMethod, Risk, Stops }
import ./report { Report }
import ./study { Count, Study }

// Compares ways of randomizing participants into two groups, by their exact imbalance and by how
// often someone who always picks the smaller group would guess the next assignment. For example:
//   guessable -n 40 --stops 15,30 --limit 4 --risk 5% fair coin:2/3 blocks:4,6,8
data Options {
  methods: List<NamedMethod>,  // fair, coin:P (P favors the smaller group) or blocks:SIZE,SIZE,...
  participants: Count,  // how many participants the full study has
  stops: List<Stops>,  // counts at which the study may stop early
  limit: Int,  // the largest acceptable difference between the groups' sizes
  risk: Risk?,  // the acceptable chance of going over the limit at a stop (default: 0)
  exact: Bool,  // print exact fractions, and a row for every possible imbalance
}
  where methods.size > 0, "name at least one METHOD, such as fair, coin:2/3 or blocks:4,6",
    limit >= 0, "--limit can't be negative",
    stops.all(list => list.counts.all(stop => stop <= participants)),
    "--stops can't be above --participants"

Options is cli.Cli {
  methods as "METHOD",
  participants as "-n --participants N",
  stops as "-s --stops N,N",
  limit as "-l --limit N",
  risk as "-r --risk CHANCE"
}

const no_recommendation_code: u8 = 1
const lost_output_code: u8 = 3

fn compare(options: Options) -> Report {
  plan = Study {
    participants: options.participants,
    stops: options.stops.flat_map(list => list.counts),
  }

  limit = BalanceLimit {
    max_imbalance: options.limit,
    risk: options.risk?.chance else fraction.ratio(0, 1),
  }

  candidates = options.methods.map(named => Candidate {
    name: named.name,
    outcomes: plan.outcomes(named.method),
  })

  Report(candidates, limit, if options.exact { :exact } else { :rounded })
}

fn main() -> u8 {
  options = cli.read<Options>("guessable") catch e { return cli.report(e) }
  comparison = compare(options)
  io.with_stdout(add => add(comparison.text())) catch e {
    return io.report(lost_output_code, "guessable: output was lost: {e}")
  }

  if comparison.recommended is none { no_recommendation_code } else { 0 }
}
