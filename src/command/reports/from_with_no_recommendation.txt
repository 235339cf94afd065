Imbalance is the difference between the two groups' sizes.
Balance limit: at every count from 5 on, no chance of an imbalance above 2.

Full study of 8 participants
Imbalance           blocks:8  stick:3  coin:2/3
0                       100%   33.59%    54.14%
2                         0%   66.41%    38.04%
4                         0%       0%     6.95%
6                         0%       0%     0.82%
8                         0%       0%     0.05%
Over the limit            0%       0%     7.82%
Mean imbalance          0.00     1.33      1.09
Correct guesses         5.33     4.45      4.86
Forced assignments      1.60     0.89      0.00

Summary (blind guessing has a rate of 50%)
Method    Correct guesses    Rate  Balance limit
blocks:8             5.33  66.61%  first broken at 5
stick:3              4.45  55.57%  first broken at 5
coin:2/3             4.86  60.79%  first broken at 5

No recommendation: no candidate meets the balance limit.
