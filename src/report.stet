// Words the comparison: a table for each stop, then a summary and the recommendation.
import unicode
import ./balance { BalanceLimit }
import ./choice { Candidate }
import ./fraction { Fraction, ratio }
import ./study { Outcome, Study, stops_of }

pub type Candidates = List<Candidate> where it.size > 0

pub type Precision = rounded | exact

fn Precision.chance(self, value: Fraction) -> Text {
  claim if result == "0" or result == "0%" or result == "0.00%" { value.is_impossible() }
  claim if result == "1" or result == "100%" or result == "100.00%" { value.is_certain() }

  match self {
    :rounded => value.percent()
    :exact => "{value}"
  }
}

fn Precision.amount(self, value: Fraction) -> Text {
  claim if result == "0" or result == "0.00" { value.numerator.value() == 0 }

  match self {
    :rounded => value.decimal()
    :exact => "{value}"
  }
}

pub type Report {
  pub readonly plan: Study,
  pub readonly candidates: Candidates,
  pub readonly limit: BalanceLimit,
  pub readonly recommended: Size?,
  pub readonly precision: Precision,
}
  claim share_their_stops(@candidates)
  claim choice.is_best(@recommended, @candidates)

// A stop's table puts the candidates side by side, under the first one's count of participants.
pub spec fn share_their_stops(candidates: [Candidate]) -> Bool {
  every candidate in candidates {
    stops_of(candidate.findings.outcomes) == stops_of(candidates[0].findings.outcomes)
  }
}

pub fn Report.new(
  take plan: Study,
  take candidates: Candidates,
  limit: BalanceLimit,
  precision: Precision,
) -> Report {
  proved require share_their_stops(candidates)

  claim result.plan == old plan
  claim result.candidates == old candidates, result.limit == limit, result.precision == precision

  recommended = choice.recommend(candidates)
  Report { plan, candidates, limit, recommended, precision }
}

pub fn Report.text(self) -> Text {
  claim result.starts_with(@introduction()), result.ends_with(@recommendation())

  var sections = List.filled_by(@candidates[0].findings.outcomes.size, stop => @stop_table(stop))
  sections.push(@summary())
  sections.push(@recommendation())
  @introduction() + "\n" + sections.join("\n")
}

// Whether someone who reads these words would take the limit to apply at this count.
spec fn covers(words: Str, plan: Study, count: Int) -> Bool {
  (plan.is_stop(count) and words.contains("at each stop"))
    or (plan.from is some(first)
      and count >= first
      and words.contains("at every count from {first} on"))
}

fn Report.introduction(self) -> Text {
  claim every count: Int {
    if @plan.may_end_at(count) { covers(result, @plan, count) }
  }

  BalanceLimit { max_imbalance, risk } = @limit
  counts = match @plan.from {
    none => "at each stop"
    some(first) if @plan.stops.any(stop => stop < first) =>
      "at each stop and at every count from {first} on"
    some(first) => "at every count from {first} on"
  }

  allowed = if risk.numerator.is_zero() { "no" } else { "at most a {risk} ({risk.percent()})" }
  "Imbalance is the difference between the two groups' sizes.\n"
    + "Balance limit: {counts}, {allowed} chance of an imbalance above {max_imbalance}.\n"
}

fn Report.stop_table(self, stop: Size) -> Text {
  outcomes = @candidates.map(candidate => candidate.findings.outcomes[stop])
  count = outcomes[0].participants

  var rows: List<List<Text>> = [row("Imbalance", @candidates, candidate => candidate.name)]
  rows += @distribution_rows(outcomes)
  rows += [
    row(
      "Over the limit",
      outcomes,
      each => @precision.chance(each.imbalance.chance_above(@limit.max_imbalance)),
    ),
    row("Mean imbalance", outcomes, each => @precision.amount(each.imbalance.mean())),
    row("Correct guesses", outcomes, each => @precision.amount(each.correct_guesses)),
    row("Forced assignments", outcomes, each => @precision.amount(each.forced_assignments)),
  ]

  title = if count == @plan.participants { "Full study of" } else { "Early stop after" }
  alignments =
    List.filled_by(outcomes.size + 1, at => if at == 0 { unicode.Align.left } else { :right })
  "{title} {count.with_noun("participant", "participants")}\n"
    + unicode.format_table(rows, alignments)
}

// A coin can reach any imbalance, so a rounded table has one row for all of the largest ones, once
// they're together rarer than this.
const rare = ratio(1, 10_000)

fn Report.distribution_rows(self, outcomes: [Outcome]) -> List<List<Text>> {
  largest = outcomes.map(each => each.imbalance.largest()).max() else panic("there's a candidate")
  var rows = List<List<Text>>()

  // The imbalance is odd when the number of participants is, and otherwise even.
  for gap in outcomes[0].participants % 2..=largest by 2 {
    if @precision is :rounded and gap < largest {
      tails = outcomes.map(each => each.imbalance.chance_above(gap - 1))
      if tails.all(tail => tail.is_below(rare)) {
        rows.push(row("{gap} or more", tails, tail => tail.percent()))
        break
      }
    }

    rows.push(row("{gap}", outcomes, each => @precision.chance(each.imbalance.chance_of(gap))))
  }

  rows
}

fn row<T>(label: Str, columns: [T], cell: fn(T) -> Text) -> List<Text> {
  var cells: List<Text> = [label]
  for column in columns { cells.push(cell(column)) }
  cells
}

fn Report.summary(self) -> Text {
  var rows: List<List<Text>> = [["Method", "Correct guesses", "Rate", "Balance limit"]]
  for candidate in @candidates {
    guesses = candidate.guesses()
    rate = guesses.divided_by(u64(@plan.participants))
    rows.push([
      candidate.name,
      @precision.amount(guesses),
      @precision.chance(rate),
      @verdict(candidate),
    ])
  }

  "Summary (blind guessing has a rate of 50%)\n"
    + unicode.format_table(rows, [:left, :right, :right, :left])
}

fn Report.verdict(self, candidate: Candidate) -> Text {
  breaches = candidate.findings.breaches
  first = breaches.first() else return "met"
  if @plan.from is not none { return "first broken at {first}" }
  "broken at " + breaches.map(stop => "{stop}").join(", ")
}

fn Report.recommendation(self) -> Text {
  claim if @recommended is some(at) {
    result.starts_with("Recommended: {@candidates[at].name}, the least guessable")
  } else {
    result.starts_with("No recommendation")
  }

  at = @recommended else return "No recommendation: no candidate meets the balance limit.\n"
  chosen = @candidates[at]
  var text =
    "Recommended: {chosen.name}, the least guessable candidate that meets the balance limit.\n"
  for rival in @candidates[at + 1..] {
    if rival.guesses() == chosen.guesses() and rival.meets_limit() {
      text += "It's tied with {rival.name}, which was listed later.\n"
    }
  }

  text
}
