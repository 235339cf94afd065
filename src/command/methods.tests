// What the command reports for each kind of method.
import server/scenarios { run_command }
import ../main { with_tool }
import ./helpers { expect_report }

test "the help gives the forms of the capped methods" with scenarios {
  with_tool(() => {
    expect run_command("--help").stdout.contains(each("stick:B", "chen:P,B", "maximal:B"))
  })
}

test "a block size that's listed twice is drawn twice as often" with scenarios {
  expect_report(
    "-n 6 -s 2 -l 1 -r 1/6 --exact blocks:2,4,4 blocks:2,4 blocks:2,2,4",
    "repeated_block_size.txt",
  )
}

test "the capped methods' exact figures stand beside those of blocks" with scenarios {
  expect_report(
    "-n 6 -s 3,4 -l 2 --exact stick:2 chen:2/3,2 maximal:2 blocks:4 blocks:2,4",
    "exact_caps_and_blocks.txt",
  )
}

test "in an odd study, maximal ends one apart, and a certain coin is forced when uneven"
    with scenarios {
  expect_report(
    "-n 5 -s 4 -l 1 -r 1/2 --exact maximal:2 maximal:1 coin:1 chen:100%,4",
    "odd_study.txt",
  )
}

test "a cap far above the study's size is allowed, and lets maximal tie with one block"
    with scenarios {
  expect_report(
    "-n 8 -s 3 -l 4 --exact maximal:999999999999999999 blocks:8 stick:999999999999999999",
    "cap_above_the_study.txt",
  )
}

test "maximal with a loose cap has its figures in a large study" with scenarios {
  expect_report("-n 3000 -s 9 -l 100 maximal:100", "large_maximal.txt")
}

test "Chen's coin with a decimal P has its figures in a large study" with scenarios {
  expect_report("-n 10000 -s 7 -l 3 chen:0.666667,3", "large_chen.txt")
}
