// A second model, for studies that are too large to list. It counts whole blocks by the
// hypergeometric formula, and finds the guesses without scoring any. It has its own fractions, and
// calls nothing of the program's.
import big { Integer }
import ./methods { Bias, Method }

pub type LongLength = Int where 1 <= it <= 48
type HalfBlock = Int where 1 <= it <= 10
type HalfBlocks = List<HalfBlock> where 1 <= it.size <= 4
type Cap = Int where 1 <= it <= 12
type Thousandths = Int where 500 <= it <= 1000

pub type LargeDesign =
  | fair
  | coin(Thousandths)
  | blocks(HalfBlocks)
  | stick(Cap)
  | chen(Thousandths, Cap)
  | maximal(Cap)

// The same method, for the program.
pub fn LargeDesign.method(self) -> Method {
  match self {
    :fair => :fair
    :coin(chance) => :coin(Bias { smaller: chance, larger: 1000 - chance })
    :blocks(halves) => :blocks(halves.map(half => 2 * half))
    :stick(cap) => :capped(Bias { smaller: 1, larger: 1 }, cap)
    :chen(chance, cap) => :capped(Bias { smaller: chance, larger: 1000 - chance }, cap)
    :maximal(cap) => :maximal(cap)
  }
}

pub data Exact { top: Integer, bottom: Integer }

pub Exact is Shown {
  fn text(self) -> Text {
    if @bottom.to_int() == 1 { "{@top}" } else { "{@top}/{@bottom}" }
  }
}

pub fn exact(top: Int, bottom: Int = 1) -> Exact {
  reduced(Integer.from_int(top), Integer.from_int(bottom))
}

fn reduced(top: Integer, bottom: Integer) -> Exact {
  common = top.magnitude.gcd(bottom.magnitude).to_integer()
  Exact { top: quotient(top, common), bottom: quotient(bottom, common) }
}

fn quotient(top: Integer, bottom: Integer) -> Integer {
  top.div_rem_floor(bottom)?.quotient else panic("nothing is divided by zero")
}

fn Exact.plus(self, other: Exact) -> Exact {
  reduced(@top.mul(other.bottom).add(other.top.mul(@bottom)), @bottom.mul(other.bottom))
}

pub fn Exact.times(self, top: Int, bottom: Int = 1) -> Exact {
  reduced(@top.mul_int(top), @bottom.mul_int(bottom))
}

fn total(terms: [Exact]) -> Exact {
  var sum = exact(0)
  for term in terms { sum = sum.plus(term) }
  sum
}

// How things stand after some participants. `chances` has an item for each imbalance from 0 to
// their count.
pub data Figures { chances: List<Exact>, mean: Exact, guesses: Exact, forced: Exact }

pub fn Figures.chance_above(self, limit: Int) -> Exact {
  total(@chances[min(limit + 1, @chances.size)..])
}

// Returns the figures for each count from 0 to `length`, which is the size of the full study.
pub fn LargeDesign.figures(self, length: Int) -> List<Figures> {
  distributions = match self {
    :fair => coin_chances(500, length)
    :coin(chance) => coin_chances(chance, length)
    :blocks(halves) => block_chances(halves, length)
    :stick(cap) => coin_chances(500, length, cap)
    :chen(chance, cap) => coin_chances(chance, length, cap)
    :maximal(cap) => maximal_chances(cap, length)
  }

  forced_next = match self {
    :coin(1000) | :chen(1000, _) => distributions.map(chances => total(chances[1..]))
    :stick(cap) | :chen(_, cap) => distributions.map(chances => chances.get(cap) else exact(0))
    :fair | :coin(_) => distributions.map(_ => exact(0))
    :blocks(halves) => forced_by_blocks(halves, length)
    :maximal(cap) => List.filled_by(
      length + 1,
      count => forced_by_maximal(cap, length - count, distributions[count]),
    )
  }

  // An assignment narrows the gap just when it's guessed, unless it follows a tie. So twice the
  // correct guesses is the participants, plus the ties that they met, less the gap at the end.
  var figures = List<Figures>(), ties = exact(0), forced = exact(0)
  for count, chances in distributions {
    mean = total(List.filled_by(chances.size, gap => chances[gap].times(gap)))
    guesses = total([exact(count), ties, mean.times(-1)]).times(1, 2)
    figures.push(Figures { chances, mean, guesses, forced })
    ties = ties.plus(chances[0])
    forced = forced.plus(forced_next[count])
  }

  figures
}

// Follows how many participants are in group A.
fn coin_chances(bias: Int, length: Int, cap: Int? = none) -> List<List<Exact>> {
  var distributions = List<List<Exact>>(), in_a: List<Exact> = [exact(1)]
  for count in 0..=length {
    var chances = List.filled(count + 1, exact(0)), next = List.filled(count + 2, exact(0))
    for a, chance in in_a {
      b = count - a
      to_smaller = if (a - b).abs() == cap { 1000 } else { bias }
      to_a = if a == b { 500 } else if a < b { to_smaller } else { 1000 - to_smaller }
      chances[(a - b).abs()] = chances[(a - b).abs()].plus(chance)
      next[a + 1] = chance.times(to_a, 1000)
      next[a] = next[a].plus(chance.times(1000 - to_a, 1000))
    }

    distributions.push(chances)
    in_a = next
  }

  distributions
}

// Adds up each block that can start at each count, and each way to deal the first part of it.
fn block_chances(halves: [HalfBlock], length: Int) -> List<List<Exact>> {
  var distributions = List.filled_by(length + 1, count => List.filled(count + 1, exact(0)))
  starts = block_starts(halves, length)
  distributions[0][0] = exact(1)
  for start in 0..length by 2 {
    drawn = starts[start].times(1, halves.size)
    for half in halves {
      end = start + 2 * half
      for dealt in 1..=min(end, length) - start {
        for a in max(dealt - half, 0)..=min(dealt, half) {
          edit chance = distributions[start + dealt][(2 * a - dealt).abs()]
          chance = chance.plus(
            drawn.times(choose(half, a) * choose(half, dealt - a), choose(2 * half, dealt))
          )
        }
      }
    }
  }

  distributions
}

// The chance that a block starts after each count.
fn block_starts(halves: [HalfBlock], length: Int) -> List<Exact> {
  var starts: List<Exact> = [exact(1)]
  for count in 1..=length {
    earlier = halves.filter(half => 2 * half <= count).map(half => starts[count - 2 * half])
    starts.push(total(earlier).times(1, halves.size))
  }

  starts
}

// The chance, after each count, that the block has dealt all of one group's places but isn't over.
fn forced_by_blocks(halves: [HalfBlock], length: Int) -> List<Exact> {
  var chances = List.filled(length + 1, exact(0))
  for start, chance in block_starts(halves, length) {
    for half in halves {
      for dealt in half..min(2 * half, length - start + 1) {
        filled = chance.times(2 * choose(dealt, half), halves.size * choose(2 * half, half))
        chances[start + dealt] = chances[start + dealt].plus(filled)
      }
    }
  }

  chances
}

// The share of the full study's sequences that pass through each imbalance at each count.
fn maximal_chances(cap: Int, length: Int) -> List<List<Exact>> {
  all = walks_to_the_end(cap, 0, length)
  List.filled_by(length + 1, count => List.filled_by(count + 1, gap => {
    if gap > cap { return exact(0) }
    sides = if gap == 0 { 1 } else { 2 }
    exact(sides * walks(cap, 0, gap, count) * walks_to_the_end(cap, gap, length - count), all)
  }))
}

// The chance of being at the cap, or so far apart that the smaller group needs everyone who's left.
fn forced_by_maximal(cap: Int, left: Int, chances: [Exact]) -> Exact {
  total(chances[min(max(min(cap, left), 1), chances.size)..])
}

fn walks_to_the_end(cap: Int, from: Int, steps: Int) -> Int {
  [-1, 0, 1].sum(to => walks(cap, from, to, steps))
}

// Counts the walks between two leads that keep within the cap, by reflecting in both of its walls.
fn walks(cap: Int, from: Int, to: Int, steps: Int) -> Int {
  var count = 0
  for turn in -steps..=steps {
    shift = turn * 4 * (cap + 1) - from
    count += free_walks(shift + to, steps) - free_walks(shift + 2 * (cap + 1) - to, steps)
  }

  count
}

fn free_walks(rise: Int, steps: Int) -> Int {
  if rise.abs() > steps or (steps + rise) % 2 != 0 { 0 } else { choose(steps, (steps + rise) / 2) }
}

fn choose(n: Int, k: Int) -> Int {
  var ways = 1
  for taken in 0..k { ways = ways * (n - taken) / (taken + 1) }
  ways
}
