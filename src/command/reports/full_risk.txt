Imbalance is the difference between the two groups' sizes.
Balance limit: at each stop, at most a 1 (100%) chance of an imbalance above 2.

Full study of 8 participants
Imbalance             fair  coin:1  chen:1.0,2
0                   27.34%    100%        100%
2                   43.75%      0%          0%
4                   21.88%      0%          0%
6                    6.25%      0%          0%
8                    0.78%      0%          0%
Over the limit      28.91%      0%          0%
Mean imbalance        2.19    0.00        0.00
Correct guesses       4.00    6.00        6.00
Forced assignments    0.00    4.00        4.00

Summary (blind guessing has a rate of 50%)
Method      Correct guesses    Rate  Balance limit
fair                   4.00  50.00%  met
coin:1                 6.00  75.00%  met
chen:1.0,2             6.00  75.00%  met

Recommended: fair, the least guessable candidate that meets the balance limit.
