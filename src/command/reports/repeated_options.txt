Imbalance is the difference between the two groups' sizes.
Balance limit: at each stop, at most a 1/2 (50.00%) chance of an imbalance above 1.

Early stop after 2 participants
Imbalance             fair  blocks:4
0                   50.00%    66.67%
2                   50.00%    33.33%
Over the limit      50.00%    33.33%
Mean imbalance        1.00      0.67
Correct guesses       1.00      1.17
Forced assignments    0.00      0.00

Early stop after 7 participants
Imbalance             fair  blocks:4
1                   54.69%      100%
3                   32.81%        0%
5                   10.94%        0%
7                    1.56%        0%
Over the limit      45.31%        0%
Mean imbalance        2.19      1.00
Correct guesses       3.50      4.67
Forced assignments    0.00      1.67

Full study of 9 participants
Imbalance             fair  blocks:4
1                   49.22%      100%
3                   32.81%        0%
5                   14.06%        0%
7                    3.52%        0%
9                    0.39%        0%
Over the limit      50.78%        0%
Mean imbalance        2.46      1.00
Correct guesses       4.50      6.17
Forced assignments    0.00      2.67

Summary (blind guessing has a rate of 50%)
Method    Correct guesses    Rate  Balance limit
fair                 4.50  50.00%  broken at 9
blocks:4             6.17  68.52%  met

Recommended: blocks:4, the least guessable candidate that meets the balance limit.
