#!/bin/sh
# Tests the built program's exit codes, and what it says with each.
set -eu
. "$(dirname "$0")/helpers.sh"

expect_exit 0 "$PROGRAM" -n 40 --stops 15,30 --limit 4 --risk 5% fair coin:2/3 blocks:4,6,8
expect_text out 'Recommended: coin:2/3,'

expect_exit 1 "$PROGRAM" -n 40 --limit 4 fair coin:2/3
expect_text out 'No recommendation'

expect_exit 2 "$PROGRAM" -n 40 --limit 4 blocks:5
expect_text err 'blocks of even sizes'

expect_exit 0 "$PROGRAM" --help
expect_text out usage

if [ -w /dev/full ]; then
  expect_exit 3 sh -c '"$PROGRAM" -n 4 --limit 4 fair > /dev/full'
  expect_text err 'output was lost'
fi
