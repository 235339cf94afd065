Imbalance is the difference between the two groups' sizes.
Balance limit: at each stop, no chance of an imbalance above 2.

Early stop after 3 participants
Imbalance           stick:2  chen:2/3,2  maximal:2  blocks:4  blocks:2,4
1                         1           1          1         1           1
Over the limit            0           0          0         0           0
Mean imbalance            1           1          1         1           1
Correct guesses         7/4        11/6       11/6      11/6       23/12
Forced assignments      1/2         1/3        1/3       1/3         2/3

Early stop after 4 participants
Imbalance           stick:2  chen:2/3,2  maximal:2  blocks:4  blocks:2,4
0                       1/2         2/3        2/3         1       11/12
2                       1/2         1/3        1/3         0        1/12
Over the limit            0           0          0         0           0
Mean imbalance            1         2/3        2/3         0         1/6
Correct guesses         9/4         5/2        5/2      17/6        17/6
Forced assignments      1/2         1/3        1/3       4/3       17/12

Full study of 6 participants
Imbalance           stick:2  chen:2/3,2  maximal:2  blocks:4  blocks:2,4
0                       1/2         2/3          1       2/3         7/8
2                       1/2         1/3          0       1/3         1/8
Over the limit            0           0          0         0           0
Mean imbalance            1         2/3          0       2/3         1/4
Correct guesses         7/2        23/6       25/6         4        17/4
Forced assignments        1         2/3        5/3       4/3        17/8

Summary (blind guessing has a rate of 50%)
Method      Correct guesses   Rate  Balance limit
stick:2                 7/2   7/12  met
chen:2/3,2             23/6  23/36  met
maximal:2              25/6  25/36  met
blocks:4                  4    2/3  met
blocks:2,4             17/4  17/24  met

Recommended: stick:2, the least guessable candidate that meets the balance limit.
