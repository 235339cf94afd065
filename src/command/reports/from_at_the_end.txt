Imbalance is the difference between the two groups' sizes.
Balance limit: at every count from 7 on, no chance of an imbalance above 2.

Full study of 7 participants
Imbalance           stick:3  maximal:3
1                    67.19%       100%
3                    32.81%         0%
Over the limit       32.81%         0%
Mean imbalance         1.66       1.00
Correct guesses        3.78       4.35
Forced assignments     0.56       0.65

Summary (blind guessing has a rate of 50%)
Method     Correct guesses    Rate  Balance limit
stick:3               3.78  54.02%  first broken at 7
maximal:3             4.35  62.18%  met

Recommended: maximal:3, the least guessable candidate that meets the balance limit.
