Imbalance is the difference between the two groups' sizes.
Balance limit: at each stop, no chance of an imbalance above 100.

Early stop after 9 participants
Imbalance           maximal:100
1                        49.29%
3                        32.81%
5                        14.02%
7                         3.49%
9                         0.39%
Over the limit               0%
Mean imbalance             2.46
Correct guesses            4.50
Forced assignments         0.00

Full study of 3,000 participants
Imbalance           maximal:100
0                          100%
Over the limit               0%
Mean imbalance             0.00
Correct guesses         1533.87
Forced assignments         2.00

Summary (blind guessing has a rate of 50%)
Method       Correct guesses    Rate  Balance limit
maximal:100          1533.87  51.13%  met

Recommended: maximal:100, the least guessable candidate that meets the balance limit.
