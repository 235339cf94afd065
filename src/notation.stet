// How a researcher writes methods, risks and stopping points on the command line.
import ./fraction { Fraction }
import ./methods { Bias, BlockSize, Cap, Method }
import ./study { Count }

// A method, and the words that named it, which the report repeats.
pub data NamedMethod { name: Text, method: Method }

pub NamedMethod is Shown {
  fn text(self) -> Text { @name }
}

pub NamedMethod is FromText {
  misfit = "must be fair, coin:P with P from 1/2 to 1 (coin:2/3), blocks of even sizes (blocks:4,6), or stick:B, chen:P,B or maximal:B with a cap B of 1 or more (chen:2/3,3), in numbers of up to 18 digits"

  fn read(text: Str) -> NamedMethod? { NamedMethod { name: text, method: try read_method(text) } }
}

fn read_method(text: Str) -> Method? {
  match text.cut(':') {
    ("fair", none) => :fair
    ("coin", some(chance)) => :coin(try read_bias(chance))
    ("stick", some(cap)) => :capped(Bias { smaller: 1, larger: 1 }, try read_cap(cap))
    ("chen", some(parts)) => {
      (chance, cap) = parts.cut(',')
      :capped(try read_bias(chance), try read_cap(try cap))
    }
    ("blocks", some(list)) => {
      var sizes = List<BlockSize>()
      for size in try read_counts(list) { sizes.push(try BlockSize.of(size)) }
      :blocks(sizes)
    }
    ("maximal", some(cap)) => :maximal(try read_cap(cap))
    else => none
  }
}

fn read_cap(digits: Str) -> Cap? { Cap.of(try digits.parse_digits(10)) }

fn read_bias(text: Str) -> Bias? { bias_for(try fraction.read_chance(text)) }

// The odds of a coin that picks the smaller group with this chance.
fn bias_for(chance: Fraction) -> Bias? {
  claim if result is some(bias) { chance.equals(bias.smaller, bias.smaller + bias.larger) }

  smaller = try chance.numerator.to_integer().to_int()
  larger = (try chance.denominator.to_integer().to_int()) - smaller
  if smaller < larger { return none }
  Bias { smaller, larger }
}

fn read_counts(text: Str) -> List<Count>? {
  var counts = List<Count>()
  for digits in text.split(',') { counts.push(try Count.of(try digits.parse_digits(10))) }
  counts
}

pub data Stops { written: Text, counts: List<Count> }

pub Stops is Shown {
  fn text(self) -> Text { @written }
}

pub Stops is FromText {
  misfit = "must be counts of 1 or more, with commas between them, as in 15,30"

  fn read(text: Str) -> Stops? { Stops { written: text, counts: try read_counts(text) } }
}

// Whether a comma could be inside a stop of this study, and not between two. "1,500" could mean one
// stop in a study of 2,000, but not in a study of 600.
pub fn Stops.may_have_thousands_comma(self, participants: Count) -> Bool {
  parts = @written.split(',').list()
  for at in 1..parts.size {
    (thousands, units) = (parts[at - 1], parts[at])
    if thousands.size > 3 or units.size != 3 { continue }
    if (thousands + units).to_int() is some(joined) and joined <= participants { return true }
  }

  false
}

pub data Risk { written: Text, chance: Fraction }

pub Risk is Shown {
  fn text(self) -> Text { @written }
}

pub Risk is FromText {
  misfit = "must be a chance from 0 to 1, such as 5%, 0.05 or 1/20"

  fn read(text: Str) -> Risk? {
    Risk { written: text, chance: try fraction.read_chance(text) }
  }
}

// Whether it's a 1 with nothing to say if that's 1% or 100%.
pub fn Risk.is_bare_one(self) -> Bool {
  @chance == fraction.ratio(1, 1) and not @written.has('%') and not @written.has('/')
}
