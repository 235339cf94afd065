Imbalance is the difference between the two groups' sizes.
Balance limit: at each stop, no chance of an imbalance above 8.

Early stop after 3 participants
Imbalance           maximal:4  coin:2/3
1                      85.71%    88.89%
3                      14.29%    11.11%
Over the limit             0%        0%
Mean imbalance           1.29      1.22
Correct guesses          1.64      1.72
Forced assignments       0.00      0.00

Full study of 8 participants
Imbalance           maximal:4  coin:2/3
0                        100%    54.14%
2                          0%    38.04%
4                          0%     6.95%
6                          0%     0.82%
8                          0%     0.05%
Over the limit             0%        0%
Mean imbalance           0.00      1.09
Correct guesses          5.33      4.86
Forced assignments       1.60      0.00

Summary (blind guessing has a rate of 50%)
Method     Correct guesses    Rate  Balance limit
maximal:4             5.33  66.61%  met
coin:2/3              4.86  60.79%  met

Recommended: coin:2/3, the least guessable candidate that meets the balance limit.
