// The command line of `guessable`.
import cli
import io
import ./balance { BalanceLimit }
import ./choice { Candidate }
import ./fraction
import ./methods { Scheme }
import ./notation { NamedMethod, Risk, Stops }
import ./recurrence { is_expected_guesses }
import ./report { Report }
import ./study { Count, Study, stops_of }

// Compares ways of randomizing participants into two groups, by their exact imbalance and by how
// often someone who always picks the smaller group would guess the next assignment. For example:
//   guessable -n 40 --stops 15,30 --limit 4 --risk 5% fair coin:2/3 blocks:4,6,8
data Options {
  // fair, coin:P (P favors the smaller group), blocks:SIZE,SIZE,..., or with a cap of B on the
  // imbalance, stick:B (a fair coin), chen:P,B (a biased coin) or maximal:B (any sequence that
  // ends as level as it can, with equal chances)
  methods: List<NamedMethod>,
  participants: Count,  // how many participants the full study has
  stops: List<Stops>,   // counts at which the study may stop early
  // the study may end at any count from N on, so judge the limit at each of them too, without
  // adding tables
  from: Count?,
  limit: Int,   // the largest acceptable difference between the groups' sizes
  risk: Risk?,  // the acceptable chance of going over the limit at a stop (default: 0)
  exact: Bool,  // print exact fractions, and a row for every possible imbalance
}
  where methods.size > 0, "name at least one METHOD, such as fair, coin:2/3 or blocks:4,6",
    limit >= 0, "--limit can't be negative",
    stops.all(list => list.counts.all(stop => stop <= participants)),
    "--stops can't be above --participants",
    if from is some(first) { first <= participants }, "--from can't be above --participants",
    not stops.any(list => list.may_have_thousands_comma(participants)),
    "a comma in --stops could mark thousands: write 1500 for one stop, or -s 1 -s 500 for two",
    if risk is some(given) { not given.is_bare_one() },
    "a --risk of 1 could mean 1% or 100%: write the one that you mean"

Options is cli.Cli {
  methods as "METHOD",
  participants as "-n --participants N",
  stops as "-s --stops N,N",
  from as "--from N",
  limit as "-l --limit N",
  risk as "-r --risk CHANCE"
}

const no_recommendation_code: u8 = 1
const lost_output_code: u8 = 3

spec fn Options.has_stop(self, count: Int) -> Bool {
  count == @participants or any list in @stops {
    any stop in list.counts { stop == count }
  }
}

spec fn Options.may_end_at(self, count: Int) -> Bool {
  @has_stop(count) or (@from is some(first) and count >= first)
}

spec fn Options.scheme(self, named: NamedMethod) -> Scheme {
  Scheme { method: named.method, participants: @participants }
}

// Whether the candidate has this method's name, and its exact figures at just the stops. Figures
// take a lot of memory, so they're kept only where the report has a table.
spec fn Options.is_measured(self, named: NamedMethod, candidate: Candidate) -> Bool {
  candidate.name == named.name
    and stops_of(candidate.findings.outcomes)
      == range_list(1, @participants + 1).filter(count => @has_stop(count))
    and every outcome in candidate.findings.outcomes { outcome.is_exact(@scheme(named)) }
}

// The counts at which the method breaks the limit, of those where the researcher said that the
// study may end.
spec fn Options.breaches(self, named: NamedMethod, limit: BalanceLimit) -> [Int] {
  range_list(1, @participants + 1)
    .filter(count => @may_end_at(count) and not limit.is_met_at(@scheme(named), count))
}

proof fn no_count_is_skipped(
  options: Options,
  named: NamedMethod,
  limit: BalanceLimit,
  count: Int,
) {
  require options.breaches(named, limit).size == 0
  require 1 <= count <= options.participants, options.may_end_at(count)

  claim limit.is_met_at(options.scheme(named), count)

  prove range_list(1, options.participants + 1)[count - 1] == count
}

fn compare(options: Options) -> Report {
  claim result.plan.participants == options.participants, result.plan.from == options.from
  claim every count: Int { result.plan.is_stop(count) == options.has_stop(count) }
  claim result.limit.max_imbalance == options.limit
  claim if options.risk is some(risk) {
    result.limit.risk == risk.chance
  } else {
    result.limit.risk.numerator.value() == 0
  }

  claim (result.precision is :exact) == options.exact
  claim result.candidates.size == options.methods.size
  claim every at, named in options.methods { options.is_measured(named, result.candidates[at]) }
  claim every at, named in options.methods {
    result.candidates[at].findings.breaches == options.breaches(named, result.limit)
  }

  // The guesses that candidates are ranked by are those of the full study.
  claim every at, named in options.methods {
    is_expected_guesses(
      result.candidates[at].guesses(),
      options.scheme(named),
      options.participants,
    )
  }

  // Wherever recruitment ends, the recommended method is within the limit there.
  claim every count in 1..=options.participants {
    if result.recommended is some(at) and options.may_end_at(count) {
      result.limit.is_met_at(options.scheme(options.methods[at]), count)
    }
  }

  plan = Study {
    participants: options.participants,
    stops: options.stops.flat_map(list => list.counts),
    from: options.from,
  }

  prove every count: Int { plan.is_stop(count) == options.has_stop(count) }
  prove every count: Int { plan.may_end_at(count) == options.may_end_at(count) }

  limit = BalanceLimit {
    max_imbalance: options.limit,
    risk: options.risk?.chance else fraction.ratio(0, 1),
  }

  candidates = options.methods.map(named => Candidate {
    name: named.name,
    findings: plan.follow(named.method, limit),
  })

  prove every at, named in options.methods { options.is_measured(named, candidates[at]) }
  prove every at, named in options.methods {
    candidates[at].findings.breaches == options.breaches(named, limit)
  }

  prove every at in 0..candidates.size, count in 1..=options.participants {
    if candidates[at].meets_limit() and options.may_end_at(count) {
      limit.is_met_at(options.scheme(options.methods[at]), count)
    }
  } by {
    no_count_is_skipped(options, options.methods[at], limit, count)
  }

  Report(plan, candidates, limit, if options.exact { :exact } else { :rounded })
}

fn main() -> u8 {
  // It prints the report on what was asked, and then exits with 0 only if that recommends a method.
  claim before compare(options) {
    last cli.read<Options>(_, _, _, _, _) returned asked and asked == options
  }

  claim cli.read<Options> failed or io.with_stdout failed or any compare(_) returned comparison {
    io.printed() == comparison.text().bytes
      and result == if comparison.recommended is none { 1 } else { 0 }
  }

  // A report that was lost never passes for either answer.
  claim if io.with_stdout failed { result == 3 }

  options = cli.read<Options>("guessable") catch e { return cli.report(e) }
  comparison = compare(options)
  io.with_stdout(add => add(comparison.text())) catch e {
    return io.report(lost_output_code, "guessable: output was lost: {e}")
  }

  if comparison.recommended is none { no_recommendation_code } else { 0 }
}
