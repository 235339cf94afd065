// How a researcher writes methods, risks and stopping points on the command line.
import ./fraction { Fraction }
import ./methods { Bias, BlockSize, Method }
import ./study { Count }

// A method, and the words that named it, which the report repeats.
pub data NamedMethod { name: Text, method: Method }

pub NamedMethod is Shown {
  fn text(self) -> Text { @name }
}

pub NamedMethod is FromText {
  misfit =
    "must be fair, coin:P with P from 1/2 to 1 (coin:2/3), or blocks of even sizes (blocks:4,6)"

  fn read(text: Str) -> NamedMethod? { NamedMethod { name: text, method: try read_method(text) } }
}

fn read_method(text: Str) -> Method? {
  match text.cut(':') {
    ("fair", none) => :fair
    ("coin", some(chance)) => :coin(try read_bias(chance))
    ("blocks", some(list)) => {
      var sizes = List<BlockSize>()
      for size in try read_counts(list) { sizes.push(try BlockSize.of(size)) }
      :blocks(sizes)
    }
    else => none
  }
}

// Reads the chance that the coin picks the smaller group.
fn read_bias(text: Str) -> Bias? {
  chance = try fraction.read_chance(text)
  smaller = try chance.numerator.to_integer().to_int()
  larger = (try chance.denominator.to_integer().to_int()) - smaller
  if smaller < larger { return none }
  Bias { smaller, larger }
}

fn read_counts(text: Str) -> List<Count>? {
  var counts = List<Count>()
  for digits in text.split(',') { counts.push(try Count.of(try digits.parse_digits(10))) }
  counts
}

pub data Stops { counts: List<Count> }

pub Stops is Shown {
  fn text(self) -> Text { @counts.map(count => "{count}").join(",") }
}

pub Stops is FromText {
  misfit = "must be counts of 1 or more, with commas between them, as in 15,30"

  fn read(text: Str) -> Stops? { Stops { counts: try read_counts(text) } }
}

pub data Risk { chance: Fraction }

pub Risk is Shown {
  fn text(self) -> Text { "{@chance}" }
}

pub Risk is FromText {
  misfit = "must be a chance from 0 to 1, such as 5%, 0.05 or 1/20"

  fn read(text: Str) -> Risk? { Risk { chance: try fraction.read_chance(text) } }
}
