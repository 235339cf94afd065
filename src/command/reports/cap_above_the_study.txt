Imbalance is the difference between the two groups' sizes.
Balance limit: at each stop, no chance of an imbalance above 4.

Early stop after 3 participants
Imbalance           maximal:999999999999999999  blocks:8  stick:999999999999999999
1                                          6/7       6/7                       3/4
3                                          1/7       1/7                       1/4
Over the limit                               0         0                         0
Mean imbalance                             9/7       9/7                       3/2
Correct guesses                          23/14     23/14                       3/2
Forced assignments                           0         0                         0

Full study of 8 participants
Imbalance           maximal:999999999999999999  blocks:8  stick:999999999999999999
0                                            1         1                    35/128
2                                            0         0                      7/16
4                                            0         0                      7/32
6                                            0         0                      1/16
8                                            0         0                     1/128
Over the limit                               0         0                     9/128
Mean imbalance                               0         0                     35/16
Correct guesses                         373/70    373/70                         4
Forced assignments                         8/5       8/5                         0

Summary (blind guessing has a rate of 50%)
Method                      Correct guesses     Rate  Balance limit
maximal:999999999999999999           373/70  373/560  met
blocks:8                             373/70  373/560  met
stick:999999999999999999                  4      1/2  broken at 8

Recommended: maximal:999999999999999999, the least guessable candidate that meets the balance limit.
It's tied with blocks:8, which was listed later.
