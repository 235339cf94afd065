// Exact fractions that aren't negative, for chances and expected values.
import big { Nat }

// It's kept in lowest terms, so `==` compares values.
pub type Fraction { pub readonly numerator: Nat, pub readonly denominator: Nat }
  where not denominator.is_zero()

pub spec fn Fraction.equals(self, top: Int, bottom: Int) -> Bool {
  bottom > 0 and @numerator.value() * bottom == top * @denominator.value()
}

pub fn Fraction.new(numerator: Nat, denominator: Nat) -> Fraction {
  require not denominator.is_zero()

  claim result.equals(numerator.value(), denominator.value())

  common = numerator.gcd(denominator)
  Fraction {
    numerator: divide_exactly(numerator, common),
    denominator: divide_exactly(denominator, common),
  }
}

pub fn ratio(numerator: u64, denominator: u64) -> Fraction {
  require denominator > 0

  Fraction(Nat.from_u64(numerator), Nat.from_u64(denominator))
}

pub fn divide_exactly(number: Nat, factor: Nat) -> Nat {
  claim result.value() * factor.value() == number.value()

  division = number.div_rem(factor) else panic("a factor is never zero")
  if not division.remainder.is_zero() { panic("a factor leaves no remainder") }
  division.quotient
}

pub fn Fraction.divided_by(self, divisor: u64) -> Fraction {
  require divisor > 0

  claim result.equals(@numerator.value(), @denominator.value() * divisor)

  Fraction(@numerator, @denominator.mul(Nat.from_u64(divisor)))
}

pub spec fn is_less(a: Fraction, b: Fraction) -> Bool {
  a.numerator.value() * b.denominator.value() < b.numerator.value() * a.denominator.value()
}

pub fn Fraction.is_below(self, other: Fraction) -> Bool {
  claim result == is_less(self, other)

  @numerator.mul(other.denominator).compare(other.numerator.mul(@denominator)) < 0
}

// Reads a chance from 0 to 1, written as "2/3", "0.75" or "2.5%".
pub fn read_chance(text: Str) -> Fraction? {
  (numerator, denominator) = if text.cut('/') is (top, some(bottom)) {
    (try Nat.parse_decimal(top), try Nat.parse_decimal(bottom))
  } else if text.strip_suffix("%") is some(percent) {
    (digits, places) = try read_decimal(percent)
    (digits, power_of_ten(places + 2))
  } else {
    (digits, places) = try read_decimal(text)
    (digits, power_of_ten(places))
  }

  if denominator.is_zero() or numerator.compare(denominator) > 0 { return none }
  Fraction(numerator, denominator)
}

// Returns the number without its decimal point, and how many digits came after the point.
fn read_decimal(text: Str) -> (Nat, Size)? {
  (whole, after_point) = text.cut('.')
  decimals = after_point else ""
  (try Nat.parse_decimal(whole + decimals), decimals.size)
}

fn power_of_ten(exponent: Size) -> Nat { Nat.from_u64(10).pow(exponent) }

pub spec fn Fraction.is_impossible(self) -> Bool { @numerator.value() == 0 }

pub spec fn Fraction.is_certain(self) -> Bool { @numerator.value() == @denominator.value() }

pub Fraction is Shown {
  fn text(self) -> Text {
    claim if result == "0" { @is_impossible() }
    claim if result == "1" { @is_certain() }

    if @denominator.to_u64() == 1 { "{@numerator}" } else { "{@numerator}/{@denominator}" }
  }
}

// Rounds to two decimal places, but never to 0.00, which for a mean imbalance says "always level".
pub fn Fraction.decimal(self) -> Text {
  claim (result == "0.00") == (@numerator.value() == 0)

  if @numerator.is_zero() { return "0.00" }

  hundredths = @rounded_count(100)
  if hundredths.is_zero() { "<0.01" } else { hundredths_text(hundredths) }
}

// Rounds a chance to a hundredth of a percent, but never to 0% or 100%, which mean "impossible" and
// "certain".
pub fn Fraction.percent(self) -> Text {
  claim (result == "0%") == @is_impossible()
  claim (result == "100%") == @is_certain()
  claim result != "0.00%", result != "100.00%"

  proof @numerator.equals_by_value(@denominator)
  if @numerator.is_zero() { return "0%" }
  if @numerator == @denominator { return "100%" }

  hundredths = @rounded_count(10_000)
  match hundredths.to_u64() {
    some(0) => "<0.01%"
    some(10_000) => ">99.99%"
    else => "{hundredths_text(hundredths)}%"
  }
}

// How many pieces of size 1/`parts` come nearest to this fraction. A half rounds up.
fn Fraction.rounded_count(self, parts: u64) -> Nat {
  spec error = result.value() * @denominator.value() - parts * @numerator.value()
  claim -@denominator.value() < 2 * error <= @denominator.value()

  scaled = @numerator.mul(Nat.from_u64(parts)).to_integer()
  count = scaled.div_rounded(@denominator.to_integer(), :half_up)
    else panic("a denominator is never zero")
  count.magnitude
}

fn hundredths_text(hundredths: Nat) -> Text {
  claim result.size >= 4, result[result.size - 3] == '.'
  claim value_of_digits(result.bytes[..result.size - 3] + result.bytes[result.size - 2..], 10)
    == hundredths.value()

  proof decimal_back(hundredths.value())
  digits = hundredths.decimal().pad_start(3, '0')
  point = digits.size - 2
  "{digits[..point]}.{digits[point..]}"
}
