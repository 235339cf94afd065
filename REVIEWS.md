# Reviews

## 2027-01-08, at 4214a16

I found no wrong figure, verdict or recommendation, and no panic. One kind of study is far too slow,
and one figure for memory in the README is too low.

### What I tried
- 2,500 drawn command lines of up to 45 participants, against a separate model in exact fractions. They
  had every method, stops, `--from`, `--exact`, ties, and risks at or just below a method's chance.
  Every word and exit code matched.
- About 70 odd values for `--from`, `--risk`, the stops and the methods, including the largest 63-bit
  sizes, caps and odds. Also a full disk, a closed output and a closed pipe.
- About 50 large studies, of up to 20,000 participants, for time and memory.

### Bugs
1. **`maximal` takes minutes in a large study with a loose cap.**
   - Input: `-n 5000 -l 100 maximal:100`, which keeps the groups within 2% of the study's size.
   - Right answer: 2544.58 correct guesses and 2.00 forced assignments, within seconds. A short Python
     script gets both from exact counts in under 2 seconds, and the program does `stick:100` in 0.2.
   - What it did: printed those figures after 138 seconds, with no sign of progress. With 3,000
     participants, `maximal:100` takes 34 seconds and `maximal:200` takes 138, though `maximal:3000`
     takes 8. The README gives no warning of this: its only time for a larger cap is about 4 seconds,
     with 1,000 participants.
2. **Minor: a study can need nearly twice the memory that the README gives.**
   - Input: `-n 1000 -l 4 -s $(seq -s, 1 1000) coin:0.667`.
   - Right answer: about 250 MB, which is what the README says of this study, whatever the limit.
   - What it did: used 467 MB. With `-l 1000`, where the limit is met, it used 238 MB.

### For the owner to decide
The README or NOTES.md names each of these, so I don't count them as bugs. Each could still hurt a user.
- **`--from` can need gigabytes for a report with one table.** `-n 5000 -l 4 --from 2500 coin:2/3` uses
  2.7 GB, against 14 MB without `--from`. Growth is about cubic, so a study of 10,000 would need over
  20 GB (not run), and nothing warns or refuses. The ticket only asks for no more than `--stops` costs.
  Is that enough?
- **The risk applies to each count by itself.** `-n 60 --from 40 -l 4 -r 10% coin:2/3` is recommended,
  though it has a 21% chance of being over the limit at some count from 40 to 60. That's as the ticket
  asks, but it matters if whoever ends recruitment can see the groups. Should the report say so?
- **A stop before `--from` is judged, but the report's second line leaves it out.**
  `-n 8 -s 3 --from 6 -l 2 blocks:8` says `at every count from 6 on`, then `first broken at 3`, and
  recommends nothing. This is the open question in NOTES.md.
- **`--risk 1` means 100%.** Someone who means 1% is recommended `fair` by `-n 8 -l 2 -r 1 fair`, which
  is over the limit 29% of the time. Only the second line's `at most a 1 (100%) chance` shows it, while
  `-r 5` is refused. Should a bare 1 be refused too?
- **Rounding can hide the reason for a verdict.** `-n 60 -s 41 -l 2 -r 33.33% stick:3` shows 33.33%
  against a risk of 33.33%, and calls the limit broken. `--exact` shows why.
- **Blocks of very different sizes are slow.** `-n 1000 -l 4 blocks:2,1000` takes about a minute.
