Imbalance is the difference between the two groups' sizes.
Balance limit: at each stop, no chance of an imbalance above 2.

Early stop after 1 participant
Imbalance           blocks:4
1                       100%
Over the limit            0%
Mean imbalance          1.00
Correct guesses         0.50
Forced assignments      0.00

Early stop after 500 participants
Imbalance           blocks:4
0                       100%
Over the limit            0%
Mean imbalance          0.00
Correct guesses       354.17
Forced assignments    166.67

Full study of 1,499 participants
Imbalance           blocks:4
1                       100%
Over the limit            0%
Mean imbalance          1.00
Correct guesses      1061.50
Forced assignments    499.00

Summary (blind guessing has a rate of 50%)
Method    Correct guesses    Rate  Balance limit
blocks:4          1061.50  70.81%  met

Recommended: blocks:4, the least guessable candidate that meets the balance limit.
