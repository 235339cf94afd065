// A slow model of the spec, which lists every way that a study can go. It has its own arithmetic,
// and calls nothing of the program's.
import ./methods { Bias, Method }

pub type Length = Int where 1 <= it <= 8
pub type Gap = Int where 0 <= it <= 4
pub type Eighths = u8 where it <= 8
type Odds = Int where 0 <= it <= 4
type Cap = Int where 1 <= it <= 9
type HalfBlock = Int where 1 <= it <= 4
type HalfBlocks = List<HalfBlock> where 1 <= it.size <= 3

// A method that's small enough to list all that it can do.
pub type Design =
  | fair
  | coin(Odds, Odds)
  | blocks(HalfBlocks)
  | chen(Odds, Odds, Cap)
  | maximal(Cap)

// The same method, for the program.
pub fn Design.method(self) -> Method {
  match self {
    :fair => :fair
    :coin(a, b) => :coin(bias(a, b))
    :blocks(halves) => :blocks(halves.map(half => 2 * half))
    :chen(a, b, cap) => :capped(bias(a, b), cap)
    :maximal(cap) => :maximal(cap)
  }
}

fn bias(a: Odds, b: Odds) -> Bias { Bias { smaller: max(max(a, b), 1), larger: min(a, b) } }

pub data Rational { top: Int, bottom: Int }

pub fn rational(top: Int, bottom: Int) -> Rational {
  common = top.gcd(bottom)
  Rational { top: top / common, bottom: bottom / common }
}

pub Rational is Shown {
  fn text(self) -> Text {
    if @bottom == 1 { "{@top}" } else { "{@top}/{@bottom}" }
  }
}

fn Rational.plus(self, other: Rational) -> Rational {
  common = @bottom / @bottom.gcd(other.bottom) * other.bottom
  rational(@top * (common / @bottom) + other.top * (common / other.bottom), common)
}

fn Rational.times(self, other: Rational) -> Rational {
  rational(@top * other.top, @bottom * other.bottom)
}

// Assignments such as "ABBA". They're listed once for each choice of blocks that can make them.
// `is_forced` says of each whether it was the only one that could have been made.
pub data History { groups: Text, is_forced: List<Bool>, chance: Rational }

// Lists the first `length` assignments of a study of `participants`.
pub fn histories(design: Design, length: Length, participants: Length) -> List<History> {
  var finished = List<History>()
  var unfinished: List<History> = [History { groups: "", is_forced: [], chance: rational(1, 1) }]
  while unfinished.pop() is some(past) {
    if past.groups.size >= length {
      finished.push(History {
        groups: past.groups[..length],
        is_forced: past.is_forced[..length],
        chance: past.chance,
      })

      continue
    }

    for next in continuations(design, past.groups, participants) {
      chance = past.chance.times(next.chance)
      unfinished.push(History {
        groups: past.groups + next.groups,
        is_forced: past.is_forced + next.is_forced,
        chance,
      })
    }
  }

  finished
}

// One more toss, one more whole block, or the maximal procedure's whole study.
fn continuations(design: Design, past: Str, participants: Length) -> List<History> {
  match design {
    :fair => tosses(past, rational(1, 2))
    :coin(0, 0) => tosses(past, rational(1, 1))
    :coin(a, b) => tosses(past, rational(max(a, b), a + b))
    :chen(_, _, cap) if imbalance(past) == cap => tosses(past, rational(1, 1))
    :chen(a, b, _) => continuations(:coin(a, b), past, participants)
    :blocks(halves) => halves.flat_map(half => {
      blocks = shuffles(half, half)
      equally_likely(blocks, rational(1, halves.size * blocks.size))
    })
    :maximal(cap) => {
      var kept = List<Text>()
      for a in 0..=participants { kept += shuffles(a, participants - a) }
      kept.retain(groups => imbalance(groups) == participants % 2 and widest(groups) <= cap)
      equally_likely(kept, rational(1, kept.size))
    }
  }
}

fn tosses(past: Str, to_smaller: Rational) -> List<History> {
  to_a = match (past.count("A") - past.count("B")).sign() {
    0 => rational(1, 2)
    -1 => to_smaller
    else => complement(to_smaller)
  }

  is_forced: List<Bool> = [to_a.top == 0 or to_a.top == to_a.bottom]
  [
    History { groups: "A", is_forced, chance: to_a },
    History { groups: "B", is_forced, chance: complement(to_a) },
  ]
}

// An assignment is forced if every run that agrees up to it also agrees on it.
fn equally_likely(runs: [Text], chance: Rational) -> List<History> {
  runs.map(groups => {
    is_forced = List.filled_by(
      groups.size,
      at => runs.all(other => other[..at] != groups[..at] or other[at] == groups[at]),
    )
    History { groups, is_forced, chance }
  })
}

fn complement(chance: Rational) -> Rational { rational(chance.bottom - chance.top, chance.bottom) }

fn shuffles(a: Int, b: Int) -> List<Text> {
  if a == 0 or b == 0 { return ["A".repeat(a) + "B".repeat(b)] }
  shuffles(a - 1, b).map(rest => "A{rest}") + shuffles(a, b - 1).map(rest => "B{rest}")
}

fn average(all: [History], value: fn(Str) -> Rational) -> Rational {
  var sum = rational(0, 1)
  for history in all { sum = sum.plus(history.chance.times(value(history.groups))) }
  sum
}

fn imbalance(groups: Str) -> Int { (groups.count("A") - groups.count("B")).abs() }

fn widest(groups: Str) -> Int {
  var gap = 0
  for count in 1..=groups.size { gap = max(gap, imbalance(groups[..count])) }
  gap
}

pub fn chance_of_imbalance(all: [History], is_counted: fn(Int) -> Bool) -> Rational {
  average(all, groups => rational(if is_counted(imbalance(groups)) { 1 } else { 0 }, 1))
}

// Whether the chance of an imbalance above `limit` is more than the risk.
pub fn breaks_limit(all: [History], limit: Gap, risk: Eighths) -> Bool {
  over = chance_of_imbalance(all, gap => gap > limit)
  over.top * 8 > risk * over.bottom
}

pub fn mean_imbalance(all: [History]) -> Rational {
  average(all, groups => rational(imbalance(groups), 1))
}

pub fn correct_guesses(all: [History]) -> Rational {
  average(all, groups => {
    var correct = rational(0, 1)
    for at in 0..groups.size {
      choices = guesses(groups[..at])
      if choices.has(groups[at]) { correct = correct.plus(rational(1, choices.size)) }
    }

    correct
  })
}

pub fn forced_assignments(all: [History]) -> Rational {
  var sum = rational(0, 1)
  for history in all {
    sum = sum.plus(history.chance.times(rational(history.is_forced.count(each => each), 1)))
  }

  sum
}

// The groups that the guesser picks among.
fn guesses(past: Str) -> Text {
  match (past.count("A") - past.count("B")).sign() {
    0 => "AB"
    -1 => "A"
    else => "B"
  }
}
