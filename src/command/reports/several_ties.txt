Imbalance is the difference between the two groups' sizes.
Balance limit: at each stop, no chance of an imbalance above 0.

Full study of 4 participants
Imbalance           blocks:2,4  blocks:4  maximal:2  blocks:4,2  maximal:9
0                       91.67%      100%       100%      91.67%       100%
2                        8.33%        0%         0%       8.33%         0%
Over the limit           8.33%        0%         0%       8.33%         0%
Mean imbalance            0.17      0.00       0.00        0.17       0.00
Correct guesses           2.83      2.83       2.83        2.83       2.83
Forced assignments        1.42      1.33       1.33        1.42       1.33

Summary (blind guessing has a rate of 50%)
Method      Correct guesses    Rate  Balance limit
blocks:2,4             2.83  70.83%  broken at 4
blocks:4               2.83  70.83%  met
maximal:2              2.83  70.83%  met
blocks:4,2             2.83  70.83%  broken at 4
maximal:9              2.83  70.83%  met

Recommended: blocks:4, the least guessable candidate that meets the balance limit.
It's tied with maximal:2, which was listed later.
It's tied with maximal:9, which was listed later.
