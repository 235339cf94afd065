# guessable

`guessable` helps a researcher choose how to randomize a study's participants into two groups that are
meant to be the same size. A method that keeps the groups close in size also lets an assistant predict
who will get which condition. This command works out both effects exactly for each method that you name,
and recommends the least guessable one that's balanced enough.

You need four ideas to use it:
- The **imbalance** is the difference between the two groups' sizes. Groups of 5 and 3 have an imbalance
  of 2, and groups with an imbalance of 0 are *level*.
- A **stop** is a count of participants at which the study may end. The full study's size is always one.
- The **limit** is the largest imbalance that you accept at a stop.
- The **risk** is the chance of going over that limit that you accept at each stop. It's 0 unless you give
  one. A method meets the limit if its chance of being over it is at most the risk at every stop.

A method is less guessable if it gives fewer correct guesses, on average over the full study, to an
assistant who always picks the smaller group. That assistant sees only the past assignments, and tosses a
fair coin when the groups are level.

## Comparing methods

Run `stet build` to build the program as tmp/main. This example compares four methods for a study of 8
participants that may stop after 3. It accepts a 10% risk of an imbalance above 2.

    $ tmp/main -n 8 --stops 3 --limit 2 --risk 10% fair coin:3/4 blocks:4 blocks:4,6
    Imbalance is the difference between the two groups' sizes.
    Balance limit: at each stop, at most a 1/10 (10.00%) chance of an imbalance above 2.

    Early stop after 3 participants
    Imbalance             fair  coin:3/4  blocks:4  blocks:4,6
    1                   75.00%    93.75%      100%      95.00%
    3                   25.00%     6.25%        0%       5.00%
    Over the limit      25.00%     6.25%        0%       5.00%
    Mean imbalance        1.50      1.13      1.00        1.10
    Correct guesses       1.50      1.81      1.83        1.77
    Forced assignments    0.00      0.00      0.33        0.17

    Full study of 8 participants
    Imbalance             fair  coin:3/4  blocks:4  blocks:4,6
    0                   27.34%    67.73%      100%      71.67%
    2                   43.75%    29.33%        0%      28.33%
    4                   21.88%     2.75%        0%          0%
    6                    6.25%     0.18%        0%          0%
    8                    0.78%     0.01%        0%          0%
    Over the limit      28.91%     2.94%        0%          0%
    Mean imbalance        2.19      0.71      0.00        0.57
    Correct guesses       4.00      5.22      5.67        5.34
    Forced assignments    0.00      0.00      2.67        1.78

    Summary (blind guessing has a rate of 50%)
    Method      Correct guesses    Rate  Balance limit
    fair                   4.00  50.00%  broken at 3, 8
    coin:3/4               5.22  65.19%  met
    blocks:4               5.67  70.83%  met
    blocks:4,6             5.34  66.77%  met

    Recommended: coin:3/4, the least guessable candidate that meets the balance limit.

Each stop has a table, whose numbered rows give the chance of each imbalance. The fair coin is the hardest
to guess, but it's over the limit 25% of the time after 3 participants and about 29% of the time after 8.
The other three methods keep within the 10% risk, and `coin:3/4` is the least guessable of them.

`Forced assignments` is the expected number of participants so far who could have gone to only one
group, given the earlier assignments and, for blocks, the size of the current block. With hidden block
sizes, an assistant can't always tell that an assignment is forced. The row plays no part in the
recommendation.

### Methods

| Method | What it does |
|-|-|
| `fair` | Tosses a fair coin for each participant. |
| `coin:2/3` | Picks the smaller group with this chance, from 1/2 to 1, and tosses fairly at a tie (Efron's biased coin). |
| `blocks:4` | Shuffles blocks of this even size, with half of each block in each group. |
| `blocks:4,6,8` | The same, but secretly draws each block's size from the list. |
| `stick:3` | Tosses a fair coin, but at an imbalance of this cap picks the smaller group (the big stick). |
| `chen:2/3,3` | Acts as `coin:2/3`, with the same exception at the cap (Chen's coin). |
| `maximal:3` | Picks, with equal chances, one of all the sequences for the full study that never go above this cap and end at 0, or at 1 if the study's size is odd (the maximal procedure). |

In `stick:B`, `chen:P,B` and `maximal:B`, the cap B is a whole number of 1 or more.

### Options

| Option | Meaning |
|-|-|
| `-n`, `--participants` | The size of the full study. Required. |
| `-s`, `--stops` | Counts at which the study may stop early, as in `15,30`. Its end is always a stop. |
| `--from` | A count from which the study may end anywhere, from 1 to its full size. |
| `-l`, `--limit` | The largest acceptable difference between the groups' sizes. Required. |
| `-r`, `--risk` | The acceptable chance of going over that limit, at each stop and at each count from `--from` on. The default is 0. |
| `--exact` | Print fractions in place of rounded numbers, and a row for every possible imbalance. |

Write a chance as `1/20`, `0.05` or `5%`. Without `%` it's a share of 1, so `0.5` means 50%.

### If you don't know where the study will end

If recruitment ends when the term does, give `--from N`, where N is the count that you're sure of. The
limit is then judged at every count from N to the end of the study, both included, with the same risk at
each. These counts get no tables, and the summary gives just the earliest count at which a method breaks
the limit. Below, `...` stands for the full study's table and the summary's heading.

    $ tmp/main -n 60 --from 40 --limit 2 blocks:4 blocks:20 stick:2 stick:3
    Imbalance is the difference between the two groups' sizes.
    Balance limit: at every count from 40 on, no chance of an imbalance above 2.
    ...
    Method     Correct guesses    Rate  Balance limit
    blocks:4             42.50  70.83%  met
    blocks:20            37.01  61.69%  first broken at 43
    stick:2              37.25  62.08%  met
    stick:3              34.78  57.96%  first broken at 41

    Recommended: stick:2, the least guessable candidate that meets the balance limit.

## What's proved, and what's tested

The proofs start from your options once they've been read, and cover every run that finishes. They
don't say how much time or memory a run needs. Below, a *judged count* is one of your stops, a count
from `--from` on, or the end of the study.

Proved:
- **The figures are exact,** for every method and any number of participants. The chance of each
  imbalance, the expected correct guesses and the expected forced assignments are what you'd get by
  listing every sequence of assignments, as src/listing.stet defines it. The chance of being over the
  limit and the mean imbalance follow correctly from those chances, which add up to 1.
- **A cap is never passed.** After any number of participants, a capped method has no chance of an
  imbalance above its cap. `maximal` always ends the full study at 0, or at 1 if its size is odd.
- **`maximal` picks evenly.** Every sequence that keeps to the cap and ends in that way has the same
  chance, and no other has any.
- **Blocks never put the groups further apart than half of the largest block.**
- **The guesser sees only past assignments,** and never a block's size or where it ends.
- **Each method that you name is measured** under its own name, at each stop and at the end. No figures
  are kept for any other count.
- **The recommended method meets your limit.** At each judged count, taken by itself, its chance of an
  imbalance above your limit is at most your risk, which is 0 if you gave none.
- **It's the least guessable one that does,** over the full study. In a tie, it's the one that you
  listed first. You get a recommendation whenever any method meets the limit.
- **The printed report's last paragraph names that method,** or says that there's none, and the exit
  code is 0 or 1 to match. If the report can't be written, the code is neither of those.
- **The line that states your limit covers every judged count.** It says `at every count from N on` if
  one of them isn't a stop, and `at each stop` if one comes before N or you gave no `--from`.
- **Each judged count at which a method breaks the limit is found,** in order, and no other count is
  held against it.
- **Rounding never makes a chance look impossible or certain.** A chance is written as `0`, `0%`, `1`
  or `100%` only if it's exactly that, and never as `0.00%` or `100.00%`. A mean or a count of forced
  assignments is written as `0` or `0.00` only if it's 0.

Of the printed report, only the recommendation and those words of the limit's line are proved. That the
tables and the summary show these figures and counts, written in this way, is only tested.

Checked on every call: the divisions that keep the numbers whole and short leave no remainder. If one
did, the program would stop and print no report. The proofs take the big-integer library's claims as
given.

Only tested:
- Reading the command line, except that a coin is proved to get the odds of the chance that was read.
  The tests try every decimal and percentage of up to three places, drawn lists of stops, and drawn
  risks, to see that a bare 1 is refused.
- The rest of the line that states the limit, the tables, the summary and the line that names a tie:
  which tables and rows there are, that each cell holds the right figure, and the digits that are
  printed. Every word of the report is compared with a model's on drawn command lines. Drawn tables are
  also read back, to see that no possible imbalance is left out or shown as impossible, and that nothing
  uncertain is shown as certain.
- That fractions are in lowest terms.
- Time and memory. The tests run large studies of `maximal` and `chen` against a limit of 10 seconds, and
  a study of 600 with `--from` in 1 MB.
- That src/listing.stet defines the methods as they're described above. The figures are compared with
  one model that lists every sequence of up to 8 participants, and with another that counts whole
  blocks and `maximal`'s sequences by formula, on drawn studies of up to 48 participants and on
  `blocks:4,6,8` up to 150. Some are also compared with published results.

## Fine print

### The limit and the risk

Each count is judged by itself, so the chance of being over the limit at one or more of the judged counts
can be above your risk.

With `--from N`, your stops keep their tables and are still judged, even those before N. If there's such
a stop, the report's second line says `at each stop and at every count from N on`.

A method's cap is separate from your limit, and may be above that or the study's size. A method whose cap
is above the limit is judged by its chances, like any other. An early stop sees the first part of
`maximal`'s sequence, so its figures depend on the size of the full study.

Methods are always judged and compared by their exact values, and `0%` and `100%` are printed only for
what's impossible or certain.

A risk that equals 1 and has neither `%` nor `/`, such as `1` or `1.0`, is refused, since it could mean
either `1%` or `100%`. A coin's P may be written that way, as in `coin:1`. A risk is also refused if it
has a number of over 5,000 digits, counting those on both sides of a decimal point.

### Exit codes

| Code | Meaning |
|-|-|
| 0 | A method is recommended, or `--help` was printed. |
| 1 | No candidate meets the limit. The report is still printed. |
| 2 | There's a mistake on the command line. |
| 3 | The report couldn't be written. |
| 101 | `--help` couldn't be written. |
| 102 | The program ran out of memory. |
| 141 | The reader of the output went away, as `head` does. |

### Time and memory

A typical study of 1,000 takes under a second. Exact fractions grow long, so large or unusual studies
cost more, and none is refused for its size. `--from` adds little time and hardly any memory, since a
count that has no table leaves only its verdict. Each stop keeps its figures until the report is
printed. These studies were measured on one machine.

| Arguments | Time | Memory |
|-|-|-|
| `-n 5000 --from 2500 --limit 4 coin:2/3` | 4 seconds | under 15 MB |
| `-n 10000 --limit 4 coin:2/3` | 20 seconds | 25 MB |
| `-n 20000 --limit 300 fair` | 2 minutes | 65 MB |
| `-n 1000 --limit 4 blocks:2,1000` | 40 seconds | 30 MB |
| `-n 20000 --limit 3 chen:0.667,3` | under a second | under 15 MB |
| `-n 10000 --from 5000 --limit 3 chen:0.666667,3` | under a second | under 15 MB |
| `-n 1000 --limit 4 maximal:1000`, or with any other cap | under a second | up to 20 MB |
| `-n 3000 --limit 4 maximal:200` | 1 second | 80 MB |
| `-n 3000 --limit 4 maximal:3000` | 4 seconds | 280 MB |
| `-n 5000 --limit 4 maximal:100` | 2 seconds | 100 MB |
| `-n 5000 --limit 4 maximal:500` | 7 seconds | 460 MB |
| `-n 1000 --stops $(seq -s, 1000) --limit 4 coin:0.667` | 1.5 seconds | 250 MB |
| `-n 1000 --stops $(seq -s, 1000) --limit 4 chen:0.666666666666666667,10` | 10 seconds | 45 MB |

## Finding your way in the code

Start at `compare` in src/comparison.stet, which src/main.stet calls once it has read the command line.

| To see | Read, in src/ |
|-|-|
| How methods, stops and risks are written | notation.stet |
| What each method may do next | methods.stet and randomizer.stet, and endings.stet for `maximal` |
| How the sequences are weighed and guessed | recurrence.stet, scaling.stet and guesser.stet |
| Where a method is measured and judged | study.stet, distribution.stet and balance.stet |
| How the answer is chosen and worded | choice.stet, report.stet and fraction.stet |
| What the figures are proved to mean | listing.stet, and the lemmas in proofs/ |
| The tests of the whole command | main.tests, and command/ for each subject |

The files listing.stet, model.tests, formulas.tests and model_report.tests check the program with their
own arithmetic, so keep them independent of it. To run every check, including the scripts in test/, run
`stet prove --thorough` and then `stet test --thorough --scripts`.
