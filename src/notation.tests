test "each kind of method is read" {
  expect read_method("fair") == Method.fair
  expect read_method("blocks:4") == Method.blocks([4])
  expect read_method("blocks:8,2,2") == Method.blocks([8, 2, 2])
  expect read_method("maximal:3") == Method.maximal(3)
  expect read_method(each("coin:3/4", "coin:0.75", "coin:75%"))
    == Method.coin(Bias { smaller: 3, larger: 1 })
}

test "a coin runs from fair to certain, and never favors the larger group" {
  expect read_method("coin:1/2") == Method.coin(Bias { smaller: 1, larger: 1 })
  expect read_method("coin:1") == Method.coin(Bias { smaller: 1, larger: 0 })
  expect read_method(each("coin:0.49", "coin:0", "coin:1.1", "coin:", "coin")) is none
}

test "a coin's chance may have 18 decimal places" {
  expect read_method("coin:0.666666666666666667") is not none
  expect read_method("coin:0.6666666666666666667") is none
}

test "a block has to split evenly between the groups" {
  expect read_method(each("blocks:3", "blocks:4,5", "blocks:0", "blocks:-2")) is none
  expect read_method(each("blocks", "blocks:", "blocks:4,", "blocks:99999999999999999998")) is none
}

test "a capped coin is read" {
  expect read_method("stick:3") == Method.capped(Bias { smaller: 1, larger: 1 }, 3)
  expect read_method(each("chen:3/4,1", "chen:0.75,1", "chen:75%,1"))
    == Method.capped(Bias { smaller: 3, larger: 1 }, 1)
}

test "a cap is one whole number of 1 or more" {
  start = each("stick:", "chen:2/3,", "maximal:")
  expect read_method(start + each("1", "007", "999999999999999999")) is not none
  expect read_method(start + each("", "0", "-1", "+1", "1.5", "2/1", "x", " 3")) is none
  expect read_method(start + each("3,", "3,4", "3:4", ",3", "9223372036854775808")) is none
}

test "Chen's coin needs a cap, and a chance that a coin could have" {
  expect read_method(each("stick", "chen", "chen:", "chen:2/3", "chen:1", "chen:,3")) is none
  expect read_method(each("chen:0.49,3", "chen:1.1,3", "chen:3,2/3", "coin:2/3,3")) is none
}

test "other words aren't methods" {
  expect read_method(each("", "urn", "maximal", "fair:1", "Fair")) is none
}

test "stops are a list of counts" {
  expect read_counts("30,5") == [30, 5]
  expect read_counts(each("", "0", "-1", "5,,6", "5 6", "1.5")) is none
}
