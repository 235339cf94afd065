#!/bin/sh
# Tests that the built program gets large studies right, and in good time.
set -eu
. "$(dirname "$0")/helpers.sh"

# Coins and blocks. Each of the 500 blocks of four is worth 17/6 correct guesses.
expect_exit 0 "$PROGRAM" -n 2000 --stops 501,1002 --limit 10 --risk 1% \
  fair coin:2/3 blocks:4 blocks:2,4,6,8,10,12 blocks:1000
expect_text out ' 1416.67  70.83%  met'
expect_text out 'Recommended: coin:2/3,'

# Capped methods. A cap of 1 forces every second assignment.
expect_exit 0 timeout 20 "$PROGRAM" -n 1000 --stops 333,500 --limit 10 \
  stick:10 chen:0.667,10 maximal:10 maximal:1
expect_text out '500.00'
expect_text out 'Recommended: stick:10,'

# With a cap that's out of reach, maximal is one block, and the big stick is a fair coin.
expect_exit 0 timeout 20 "$PROGRAM" -n 1000 --limit 0 maximal:999999999999999999 blocks:1000
expect_text out "It's tied with blocks:1000,"
expect_exit 0 timeout 20 "$PROGRAM" -n 1000 --limit 1000 stick:999999999999999999 fair
expect_text out "It's tied with fair,"

# The maximal procedure with a loose cap.
expect_exit 0 timeout 10 "$PROGRAM" -n 5000 -l 100 maximal:100
expect_text out 'maximal:100          2544.58  50.89%  met'
expect_text out 'Forced assignments         2.00'
expect_exit 0 timeout 10 "$PROGRAM" -n 3000 -l 200 maximal:200
expect_text out 'Recommended: maximal:200,'

# Any cap, in an odd study that may end early. A cap of 2 has long odds, but short chances.
for cap in 5 20 50 150 400; do
  expect_exit 0 timeout 10 "$PROGRAM" -n 2001 --from 1000 -l "$cap" "maximal:$cap"
done
expect_exit 0 timeout 10 "$PROGRAM" -n 50000 -l 2 maximal:2

# Chen's coin with a decimal P.
expect_exit 0 timeout 10 "$PROGRAM" -n 20000 -l 3 chen:0.667,3
expect_text out 'Correct guesses         12859.44'
expect_text out 'Forced assignments       1425.33'
for from in '' '--from 5000'; do
  expect_exit 0 timeout 10 "$PROGRAM" -n 10000 -l 3 $from chen:0.666667,3
  expect_text out ' 6428.42  64.28%  met'
done

# However P is written, a participant costs no more than a few passes over the weights. In each of
# these studies, they grow to about 150,000 bits.
for study in 15000:0.667 15000:99.9% 7500:0.666667 2500:0.666666666666666667 \
  2500:4611686018427387904/9223372036854775783; do
  for cap in 3 4 7; do
    expect_exit 0 timeout 10 "$PROGRAM" -n "${study%:*}" --from 1 -l "$cap" "chen:${study#*:},$cap"
  done
done

# A study that may end at any count. A fair coin can first pass 10 at the 11th participant.
expect_exit 0 timeout 20 "$PROGRAM" -n 1000 --from 1 --limit 10 \
  fair coin:2/3 blocks:4,6,8 stick:10 stick:11 maximal:10
expect_text out '500.00  50.00%  first broken at 11'
expect_text out 'Recommended: stick:10,'

# Far more counts than anyone would list. The first block to be half dealt after 1,000 is at 1,005.
expect_exit 0 timeout 20 "$PROGRAM" -n 300000 --from 1000 --limit 2 blocks:4 blocks:6
expect_text out 'first broken at 1005'
expect_text out 'Recommended: blocks:4,'
