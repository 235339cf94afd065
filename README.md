# guessable

Compares ways of randomizing a study's participants into two groups. For each method, it works out
the exact distribution of the imbalance wherever the study may stop, and the expected correct guesses
of an assistant who always picks the smaller group. It then recommends the least guessable method
that meets your balance limit.

## Running it

`stet build` builds the program as tmp/main.

    $ tmp/main -n 8 --stops 3 --limit 2 --risk 10% fair coin:3/4 blocks:4 blocks:4,6
    Imbalance is the difference between the two groups' sizes.
    Balance limit: at each stop, at most a 1/10 (10.00%) chance of an imbalance above 2.

    Early stop after 3 participants
    Imbalance          fair  coin:3/4  blocks:4  blocks:4,6
    1                75.00%    93.75%      100%      95.00%
    3                25.00%     6.25%        0%       5.00%
    Over the limit   25.00%     6.25%        0%       5.00%
    Mean imbalance     1.50      1.13      1.00        1.10
    Correct guesses    1.50      1.81      1.83        1.77

    Full study of 8 participants
    Imbalance          fair  coin:3/4  blocks:4  blocks:4,6
    0                27.34%    67.73%      100%      71.67%
    2                43.75%    29.33%        0%      28.33%
    4                21.88%     2.75%        0%          0%
    6                 6.25%     0.18%        0%          0%
    8                 0.78%     0.01%        0%          0%
    Over the limit   28.91%     2.94%        0%          0%
    Mean imbalance     2.19      0.71      0.00        0.57
    Correct guesses    4.00      5.22      5.67        5.34

    Summary (blind guessing has a rate of 50%)
    Method      Correct guesses    Rate  Balance limit
    fair                   4.00  50.00%  broken at 3, 8
    coin:3/4               5.22  65.19%  met
    blocks:4               5.67  70.83%  met
    blocks:4,6             5.34  66.77%  met

    Recommended: coin:3/4, the least guessable candidate that meets the balance limit.

| Method | What it does |
|-|-|
| `fair` | Tosses a fair coin for each participant. |
| `coin:2/3` | Picks the smaller group with this chance, from 1/2 to 1, and tosses fairly at a tie (Efron's biased coin). |
| `blocks:4` | Shuffles blocks of this even size, with half of each block in each group. |
| `blocks:4,6,8` | The same, but secretly draws each block's size from the list. |

| Option | Meaning |
|-|-|
| `-n`, `--participants` | The size of the full study. Required. |
| `-s`, `--stops` | Counts at which the study may stop early, as in `15,30`. Its end is always a stop. |
| `-l`, `--limit` | The largest acceptable difference between the groups' sizes. Required. |
| `-r`, `--risk` | The acceptable chance of going over that limit, at each stop. The default is 0. |
| `--exact` | Print fractions in place of rounded numbers, and a row for every possible imbalance. |

Write a chance as `1/20`, `0.05` or `5%`. Methods are always compared by their exact values, and `0%`
and `100%` are printed only for what's impossible or certain.

The exit code is 0 with a recommendation, 1 if no candidate meets the limit, 2 for a mistake on the
command line and 3 if the output couldn't be written.

A typical study of 1,000 takes under a second. `coin:2/3` with 10,000 takes about 25 seconds.

## What's proved, and what's tested

Proved, for every run that finishes:
- Given each candidate's figures, the one that's chosen meets the limit at every stop, no other that
  meets it has fewer correct guesses, and one is chosen whenever any meets it. With no risk accepted,
  its distributions give no chance at all to an imbalance above the limit. Beyond that, judging
  whether one stop is within the risk is only tested, as is ranking by the full study's guesses.
- Every stated stop, and the end of the study, is measured once.
- Each distribution's chances add up to exactly 1. That relies on divisions leaving no remainder,
  which is checked on every call.
- In the recurrence, blocks never put the groups further apart than half of the largest block.
- The rule that scores a guess is given only the imbalance. It counts a participant who joins the
  smaller group as one correct guess, the larger group as none, and either group at a tie as a half.

Only tested:
- That the figures themselves are right. The distributions, the chance of passing the limit, the
  expected guesses and the choice are compared with a model that lists every sequence of up to 8
  participants. Some larger studies are compared with known formulas.
- Reading the command line, breaking ties, rounding and the printed report.
