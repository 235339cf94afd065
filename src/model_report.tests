// What the command should print, worked out from the formulas. It calls nothing of the program's.
import ./formulas { Exact, Figures, LargeDesign, LongLength, exact }

type Designs = List<LargeDesign> where 1 <= it.size <= 3
type Counts = List<LongLength> where 1 <= it.size <= 3
type Limit = Int where 0 <= it <= 6
type Percent = Int where 0 <= it <= 100

// A valid command line. The largest of its counts, or `from` if that's larger, is the full study.
pub data Request {
  designs: Designs,
  counts: Counts,
  from: LongLength?,
  limit: Limit,
  risk: Percent?,
  is_exact: Bool,
}

fn Request.participants(self) -> Int {
  max(@counts.max() else panic("there's a count"), @from else 1)
}

pub fn Request.arguments(self) -> Text {
  var words: List<Text> = ["-n {@participants()} --limit {@limit}"]
  for count in @counts {
    if count < @participants() { words.push("--stops {count}") }
  }

  if @from is some(first) { words.push("--from {first}") }
  if @risk is some(percent) { words.push("--risk {percent}%") }
  if @is_exact { words.push("--exact") }
  (words + @designs.map(name)).join(" ")
}

fn name(design: LargeDesign) -> Text {
  match design {
    :fair => "fair"
    :coin(chance) => "coin:{chance}/1000"
    :blocks(halves) => "blocks:" + halves.map(half => "{2 * half}").join(",")
    :stick(cap) => "stick:{cap}"
    :chen(chance, cap) => "chen:{chance}/1000,{cap}"
    :maximal(cap) => "maximal:{cap}"
  }
}

// The report's lines have one space between columns.
pub data Expected { lines: List<Text>, exit_code: Int }

data Entry { name: Text, by_count: List<Figures>, guesses: Exact, broken_at: List<Int> }

pub fn Request.expected(self) -> Expected {
  participants = @participants()
  all = List.filled_by(participants, at => at + 1)
  stops = all.filter(stop => stop == participants or @counts.any(count => count == stop))
  judged = if @from is some(first) { stops + all[first - 1..] } else { stops }
  risk = exact(@risk else 0, 100)
  entries = @designs.map(design => {
    by_count = design.figures(participants)
    broken_at = judged.filter(count => is_less(risk, by_count[count].chance_above(@limit)))
    Entry { name: name(design), guesses: by_count[participants].guesses, by_count, broken_at }
  })

  var places = List<Text>()
  if stops[0] < (@from else participants + 1) { places.push("at each stop") }
  if @from is some(first) { places.push("at every count from {first} on") }
  when = places.join(" and ")
  allowed = if risk == exact(0) { "no" } else { "at most a {risk} ({percent(risk)})" }
  var lines: List<Text> = [
    "Imbalance is the difference between the two groups' sizes.",
    "Balance limit: {when}, {allowed} chance of an imbalance above {@limit}.",
  ]

  for stop in stops { lines += @stop_table(stop, entries) }
  lines += @summary(entries)
  lines += recommendation(entries)
  Expected {
    lines,
    exit_code: if entries.any(entry => entry.broken_at.is_empty()) { 0 } else { 1 },
  }
}

fn Request.stop_table(self, stop: Int, entries: [Entry]) -> List<Text> {
  columns = entries.map(entry => entry.by_count[stop])
  title = if stop == @participants() { "Full study of" } else { "Early stop after" }
  noun = if stop == 1 { "participant" } else { "participants" }
  var lines: List<Text> = [
    "",
    "{title} {stop} {noun}",
    line("Imbalance", entries.map(entry => entry.name)),
  ]
  for gap in stop % 2..=stop by 2 {
    is_last = columns.all(column => column.chance_above(gap) == exact(0))
    tails = columns.map(column => column.chance_above(gap - 1))
    if not @is_exact and not is_last and tails.all(tail => is_less(tail, exact(1, 10_000))) {
      lines.push(line("{gap} or more", tails.map(percent)))
      break
    }

    lines.push(line("{gap}", columns.map(column => @chance(column.chances[gap]))))
    if is_last { break }
  }

  lines + [
    line("Over the limit", columns.map(column => @chance(column.chance_above(@limit)))),
    line("Mean imbalance", columns.map(column => @amount(column.mean))),
    line("Correct guesses", columns.map(column => @amount(column.guesses))),
    line("Forced assignments", columns.map(column => @amount(column.forced))),
  ]
}

fn Request.summary(self, entries: [Entry]) -> List<Text> {
  var lines: List<Text> = [
    "",
    "Summary (blind guessing has a rate of 50%)",
    "Method Correct guesses Rate Balance limit",
  ]
  for entry in entries {
    rate = entry.guesses.times(1, @participants())
    stops = entry.broken_at.map(stop => "{stop}").join(", ")
    verdict = match (entry.broken_at.min(), @from) {
      (none, _) => "met"
      (some(_), none) => "broken at {stops}"
      (some(earliest), some(_)) => "first broken at {earliest}"
    }

    lines.push(line(entry.name, [@amount(entry.guesses), @chance(rate), verdict]))
  }

  lines
}

fn recommendation(entries: [Entry]) -> List<Text> {
  balanced = entries.filter(entry => entry.broken_at.is_empty())
  best = balanced.filter(entry => not balanced.any(rival => is_less(rival.guesses, entry.guesses)))
  first = best.first() else return ["", "No recommendation: no candidate meets the balance limit."]
  var lines: List<Text> = [
    "",
    "Recommended: {first.name}, the least guessable candidate that meets the balance limit.",
  ]
  lines + best[1..].map(tied => "It's tied with {tied.name}, which was listed later.")
}

fn line(label: Str, cells: [Text]) -> Text { "{label} " + cells.join(" ") }

fn is_less(a: Exact, b: Exact) -> Bool { a.top.mul(b.bottom).compare(b.top.mul(a.bottom)) < 0 }

fn Request.chance(self, value: Exact) -> Text {
  if @is_exact { "{value}" } else { percent(value) }
}

fn Request.amount(self, value: Exact) -> Text {
  if @is_exact { return "{value}" }
  if value != exact(0) and is_less(value, exact(1, 200)) { return "<0.01" }
  two_places(value)
}

fn percent(chance: Exact) -> Text {
  if chance == exact(0) { return "0%" }
  if chance == exact(1) { return "100%" }
  if is_less(chance, exact(1, 20_000)) { return "<0.01%" }
  if not is_less(chance, exact(19_999, 20_000)) { return ">99.99%" }
  "{two_places(chance.times(100))}%"
}

fn two_places(value: Exact) -> Text {
  halves =
    value.top.mul_int(200).div_rem_floor(value.bottom)?.quotient.to_int() else panic("it fits")
  hundredths = (halves + 1) / 2
  "{hundredths / 100}.{(hundredths % 100).zero_pad(2)}"
}
