# Reviews

## 2027-01-08, at 4214a16

I found no wrong figure, verdict or recommendation, and no panic. One kind of study is far too slow,
and one figure for memory in the README is too low.

### What I tried
- 2,500 drawn command lines of up to 45 participants, against a separate model in exact fractions. They
  had every method, stops, `--from`, `--exact`, ties, and risks at or just below a method's chance.
  Every word and exit code matched.
- About 70 odd values for `--from`, `--risk`, the stops and the methods, including the largest 63-bit
  sizes, caps and odds. Also a full disk, a closed output and a closed pipe.
- About 50 large studies, of up to 20,000 participants, for time and memory.

### Bugs
1. **`maximal` takes minutes in a large study with a loose cap.**
   - Input: `-n 5000 -l 100 maximal:100`, which keeps the groups within 2% of the study's size.
   - Right answer: 2544.58 correct guesses and 2.00 forced assignments, within seconds. A short Python
     script gets both from exact counts in under 2 seconds, and the program does `stick:100` in 0.2.
   - What it did: printed those figures after 138 seconds, with no sign of progress. With 3,000
     participants, `maximal:100` takes 34 seconds and `maximal:200` takes 138, though `maximal:3000`
     takes 8. The README gives no warning of this: its only time for a larger cap is about 4 seconds,
     with 1,000 participants.
2. **Minor: a study can need nearly twice the memory that the README gives.**
   - Input: `-n 1000 -l 4 -s $(seq -s, 1 1000) coin:0.667`.
   - Right answer: about 250 MB, which is what the README says of this study, whatever the limit.
   - What it did: used 467 MB. With `-l 1000`, where the limit is met, it used 238 MB.

### For the owner to decide
The README or NOTES.md names each of these, so I don't count them as bugs. Each could still hurt a user.
- **`--from` can need gigabytes for a report with one table.** `-n 5000 -l 4 --from 2500 coin:2/3` uses
  2.7 GB, against 14 MB without `--from`. Growth is about cubic, so a study of 10,000 would need over
  20 GB (not run), and nothing warns or refuses. The ticket only asks for no more than `--stops` costs.
  Is that enough?
- **The risk applies to each count by itself.** `-n 60 --from 40 -l 4 -r 10% coin:2/3` is recommended,
  though it has a 21% chance of being over the limit at some count from 40 to 60. That's as the ticket
  asks, but it matters if whoever ends recruitment can see the groups. Should the report say so?
- **A stop before `--from` is judged, but the report's second line leaves it out.**
  `-n 8 -s 3 --from 6 -l 2 blocks:8` says `at every count from 6 on`, then `first broken at 3`, and
  recommends nothing. This is the open question in NOTES.md.
- **`--risk 1` means 100%.** Someone who means 1% is recommended `fair` by `-n 8 -l 2 -r 1 fair`, which
  is over the limit 29% of the time. Only the second line's `at most a 1 (100%) chance` shows it, while
  `-r 5` is refused. Should a bare 1 be refused too?
- **Rounding can hide the reason for a verdict.** `-n 60 -s 41 -l 2 -r 33.33% stick:3` shows 33.33%
  against a risk of 33.33%, and calls the limit broken. `--exact` shows why.
- **Blocks of very different sizes are slow.** `-n 1000 -l 4 blocks:2,1000` takes about a minute.

## 2027-01-08, at 3f00274: a second look

The code is the same as in the review above, whose bugs are still open. I also found no wrong figure,
verdict or recommendation, and no panic. Two more methods take minutes in very large studies.

### What I tried
- 800 drawn studies of 46 to 1,200 participants, against a new exact model. They had every method, odds
  of up to 63 bits, caps around half the study's size, stops, `--from`, `--exact` with fractions of
  thousands of digits, and risks at or just below a method's chance. In 796, every word and the exit code
  matched. The other four were refused for the length of their risk (see below).
- The ticket's two promises about the old program, against a build of d8c9659. It printed the same bytes
  for all 403 drawn studies without `--from`. In nine larger studies, `--from` took no more time or
  memory than the old list of stops. In a tenth, with one count, the times were 0.20 and 0.17 seconds.
- About 75 odd command lines: stray spaces in lists, joined, empty, repeated and misspelled options,
  `--`, decimal commas, carriage returns and bytes that aren't UTF-8. Each was read rightly or refused.
- A 3 MB report sent to a reader that waits 70 seconds, to a pipe that doesn't block, and to a file that
  fills up partway. The first two got all of it, and the last gave exit code 3. A signal during the
  work ends the program at once, with nothing printed.
- About 60 more large studies, for time and memory, with many block sizes, small caps and decimal odds.

### Bugs
Both need far more participants than most psychology studies have, though an online study could have them.

1. **`chen` with a small cap takes minutes in a large study if P is a decimal such as 0.667.**
   - Input: `-n 20000 -l 3 chen:0.667,3`.
   - Right answer: 12859.44 correct guesses and 1425.33 forced assignments, within seconds. A short
     Python script gets both from exact whole numbers in 0.8 seconds, and the program does `chen:2/3,3`
     in 0.9.
   - What it did: printed those figures after 124 seconds. `-n 10000 -l 3 chen:0.666667,3` takes 95
     seconds, against the script's 0.6, and 183 with `--from 5000`. The README's only warning about
     `chen` is for many digits together with hundreds of stops, and these studies list no stops.
2. **`fair`, the usual baseline, takes minutes in a large study.**
   - Input: `-n 20000 -l 300 -r 5% fair`.
   - Right answer: 3.33% over the limit and a mean imbalance of 112.84, within seconds. These are
     binomial sums, which Python does exactly in 0.1 seconds.
   - What it did: printed those figures after 146 seconds. With 30,000 participants, I stopped it after
     400. The README gives 25 seconds for a biased coin with 10,000, and no time for `fair`.

### For the owner to decide
- **No study is refused for its size, and `maximal` can use up the machine's memory.** `maximal:1` needs
  320 MB for 100,000 participants and 1.2 GB for 200,000, where `stick:1` gives the same figures in 14 MB
  at most. `-n 1000000 -l 2 --from 1 blocks:4 stick:2 maximal:1` reached 23 GB in 28 seconds and was
  killed, while it needs 0.8 GB without `maximal:1`. Under a memory limit, `-n 500000 -l 2 maximal:1` says
  that it ran out of memory and exits with 102, which the README doesn't list. No real study is this
  large, but a mistyped one could be. Should there be a largest size?
- **Some plain lists of stops are refused.** `-n 12000 -s 10,100,1000 -l 3 stick:3` is, because `10,100`
  could mean 10100. That follows NOTES.md, and the message says to repeat `-s`, but not which comma it
  means.
- **A risk can't have a number of more than 5,000 digits.** The message says only that it must be a
  chance from 0 to 1, and no document gives the limit. Only someone who pastes a very long `--exact`
  chance back into `--risk` would meet it.
