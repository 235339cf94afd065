Imbalance is the difference between the two groups' sizes.
Balance limit: at every count from 6 on, at most a 1/100 (1.00%) chance of an imbalance above 2.

Early stop after 6 participants
Imbalance             fair  blocks:8  blocks:4
0                   31.25%    57.14%    66.67%
2                   46.88%    42.86%    33.33%
4                   18.75%        0%        0%
6                    3.13%        0%        0%
Over the limit      21.88%        0%        0%
Mean imbalance        1.88      0.86      0.67
Correct guesses       3.00      3.61      4.00
Forced assignments    0.00      0.17      1.33

Full study of 8 participants
Imbalance             fair  blocks:8  blocks:4
0                   27.34%      100%      100%
2                   43.75%        0%        0%
4                   21.88%        0%        0%
6                    6.25%        0%        0%
8                    0.78%        0%        0%
Over the limit      28.91%        0%        0%
Mean imbalance        2.19      0.00      0.00
Correct guesses       4.00      5.33      5.67
Forced assignments    0.00      1.60      2.67

Summary (blind guessing has a rate of 50%)
Method    Correct guesses    Rate  Balance limit
fair                 4.00  50.00%  first broken at 6
blocks:8             5.33  66.61%  met
blocks:4             5.67  70.83%  met

Recommended: blocks:8, the least guessable candidate that meets the balance limit.
