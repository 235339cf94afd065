Imbalance is the difference between the two groups' sizes.
Balance limit: at each stop and at every count from 6 on, no chance of an imbalance above 2.

Early stop after 3 participants
Imbalance           blocks:8  blocks:4
1                     85.71%      100%
3                     14.29%        0%
Over the limit        14.29%        0%
Mean imbalance          1.29      1.00
Correct guesses         1.64      1.83
Forced assignments      0.00      0.33

Full study of 8 participants
Imbalance           blocks:8  blocks:4
0                       100%      100%
Over the limit            0%        0%
Mean imbalance          0.00      0.00
Correct guesses         5.33      5.67
Forced assignments      1.60      2.67

Summary (blind guessing has a rate of 50%)
Method    Correct guesses    Rate  Balance limit
blocks:8             5.33  66.61%  first broken at 3
blocks:4             5.67  70.83%  met

Recommended: blocks:4, the least guessable candidate that meets the balance limit.
