Imbalance is the difference between the two groups' sizes.
Balance limit: at every count from 2 on, at most a 1/3 (33.33%) chance of an imbalance above 1.

Full study of 6 participants
Imbalance            fair  blocks:4  blocks:6  maximal:1
0                    5/16       2/3         1          1
2                   15/32       1/3         0          0
4                    3/16         0         0          0
6                    1/32         0         0          0
Over the limit      11/16       1/3         0          0
Mean imbalance       15/8       2/3         0          0
Correct guesses         3         4     41/10        9/2
Forced assignments      0       4/3       3/2          3

Summary (blind guessing has a rate of 50%)
Method     Correct guesses   Rate  Balance limit
fair                     3    1/2  first broken at 2
blocks:4                 4    2/3  met
blocks:6             41/10  41/60  first broken at 2
maximal:1              9/2    3/4  met

Recommended: blocks:4, the least guessable candidate that meets the balance limit.
