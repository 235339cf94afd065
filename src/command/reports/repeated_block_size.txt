Imbalance is the difference between the two groups' sizes.
Balance limit: at each stop, at most a 1/6 (16.67%) chance of an imbalance above 1.

Early stop after 2 participants
Imbalance           blocks:2,4,4  blocks:2,4  blocks:2,2,4
0                            7/9         5/6           8/9
2                            2/9         1/6           1/9
Over the limit               2/9         1/6           1/9
Mean imbalance               4/9         1/3           2/9
Correct guesses            23/18         4/3         25/18
Forced assignments           1/3         1/2           2/3

Full study of 6 participants
Imbalance           blocks:2,4,4  blocks:2,4  blocks:2,2,4
0                          67/81         7/8         74/81
2                          14/81         1/8          7/81
Over the limit             14/81         1/8          7/81
Mean imbalance             28/81         1/4         14/81
Correct guesses          677/162        17/4        350/81
Forced assignments          17/9        17/8         64/27

Summary (blind guessing has a rate of 50%)
Method        Correct guesses     Rate  Balance limit
blocks:2,4,4          677/162  677/972  broken at 2, 6
blocks:2,4               17/4    17/24  met
blocks:2,2,4           350/81  175/243  met

Recommended: blocks:2,4, the least guessable candidate that meets the balance limit.
