type Denominator = u16 where it > 0

test "fractions print in lowest terms" {
  expect "{ratio(34, 12)}" == "17/6"
  expect "{ratio(12, 4)}" == "3"
  expect "{ratio(0, 7)}" == "0"
}

test "a chance is a fraction, a decimal or a percentage" {
  expect read_chance(each("3/4", "6/8", "0.75", ".75", "75%", "75.0%")) == ratio(3, 4)
  expect read_chance(each("0", "0%", "0/5")) == ratio(0, 1)
  expect read_chance(each("1", "1.0", "100%", "5/5")) == ratio(1, 1)
  expect read_chance("0.1%") == ratio(1, 1000)
}

test "every decimal and percentage of up to three places is read at its value" {
  for places in 1..=3 {
    scale = 10.pow(places)
    for count in 0..=101 * scale {
      written = "{count / scale}.{(count % scale).zero_pad(places)}"
      expect read_chance(written) == chance_of(count, scale)
      expect read_chance("{written}%") == chance_of(count, 100 * scale)
    }
  }
}

fn chance_of(part: Int, whole: Int) -> Fraction? {
  if part <= whole { ratio(u64(part), u64(whole)) } else { none }
}

test "anything else isn't a chance" {
  expect read_chance(each("", ".", "%", "/", "1/", "half", "0.1.2", "1/2%", "1e-3", " 1")) is none
  expect read_chance(each("5", "1.01", "101%", "3/2", "-0.5", "0.-5", "1/0", "0/0")) is none
}

test "a printed chance reads back" (part: u16, whole: Denominator) {
  printed = ratio(part, whole)
  expect read_chance("{printed}") == if part <= whole { some(printed) } else { none }
}

test "fractions that a float couldn't tell apart are ordered" {
  third = ratio(1, 3)
  nearly = ratio(3_333_333_333_333_333_333, 10_000_000_000_000_000_000)
  expect nearly.is_below(third)
  expect not third.is_below(nearly)
  expect not third.is_below(third)
}

test "decimals are rounded to the nearest hundredth" (part: u16, whole: Denominator) {
  hundredths = (200 * Int(part) + whole) / (2 * Int(whole))
  rounded = "{hundredths / 100}.{(hundredths % 100).zero_pad(2)}"
  expect ratio(part, whole).decimal()
    == if part > 0 and hundredths == 0 { "<0.01" } else { rounded }
}

test "a half rounds up" {
  expect ratio(1, 8).decimal() == "0.13"
  expect ratio(1, 200).decimal() == "0.01"
  expect ratio(1, 20_000).percent() == "0.01%"
}

test "only the impossible is 0%, and only the certain is 100%" {
  expect ratio(0, 1).percent() == "0%"
  expect ratio(1, 20_001).percent() == "<0.01%"
  expect ratio(2, 3).percent() == "66.67%"
  expect ratio(9999, 10_000).percent() == "99.99%"
  expect ratio(19_999, 20_000).percent() == ">99.99%"
  expect ratio(1, 1).percent() == "100%"
}
