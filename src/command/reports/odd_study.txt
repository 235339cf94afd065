Imbalance is the difference between the two groups' sizes.
Balance limit: at each stop, at most a 1/2 (50.00%) chance of an imbalance above 1.

Early stop after 4 participants
Imbalance           maximal:2  maximal:1  coin:1  chen:100%,4
0                         2/3          1       1            1
2                         1/3          0       0            0
Over the limit            1/3          0       0            0
Mean imbalance            2/3          0       0            0
Correct guesses           5/2          3       3            3
Forced assignments        1/3          2       2            2

Full study of 5 participants
Imbalance           maximal:2  maximal:1  coin:1  chen:100%,4
1                           1          1       1            1
Over the limit              0          0       0            0
Mean imbalance              1          1       1            1
Correct guesses          19/6        7/2     7/2          7/2
Forced assignments        2/3          2       2            2

Summary (blind guessing has a rate of 50%)
Method       Correct guesses   Rate  Balance limit
maximal:2               19/6  19/30  met
maximal:1                7/2   7/10  met
coin:1                   7/2   7/10  met
chen:100%,4              7/2   7/10  met

Recommended: maximal:2, the least guessable candidate that meets the balance limit.
