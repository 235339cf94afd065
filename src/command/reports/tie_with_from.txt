Imbalance is the difference between the two groups' sizes.
Balance limit: at every count from 6 on, no chance of an imbalance above 2.

Full study of 8 participants
Imbalance           blocks:4  blocks:8  maximal:4  stick:3
0                       100%      100%       100%   33.59%
2                         0%        0%         0%   66.41%
Over the limit            0%        0%         0%       0%
Mean imbalance          0.00      0.00       0.00     1.33
Correct guesses         5.67      5.33       5.33     4.45
Forced assignments      2.67      1.60       1.60     0.89

Summary (blind guessing has a rate of 50%)
Method     Correct guesses    Rate  Balance limit
blocks:4              5.67  70.83%  met
blocks:8              5.33  66.61%  met
maximal:4             5.33  66.61%  met
stick:3               4.45  55.57%  first broken at 7

Recommended: blocks:8, the least guessable candidate that meets the balance limit.
It's tied with maximal:4, which was listed later.
