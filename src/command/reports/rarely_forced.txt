Imbalance is the difference between the two groups' sizes.
Balance limit: at each stop, no chance of an imbalance above 11.

Early stop after 10 participants
Imbalance           stick:10  chen:0.5,10    fair
0                     24.61%       24.61%  24.61%
2                     41.02%       41.02%  41.02%
4                     23.44%       23.44%  23.44%
6                      8.79%        8.79%   8.79%
8                      1.95%        1.95%   1.95%
10                     0.20%        0.20%   0.20%
Over the limit            0%           0%      0%
Mean imbalance          2.46         2.46    2.46
Correct guesses         5.00         5.00    5.00
Forced assignments      0.00         0.00    0.00

Full study of 11 participants
Imbalance           stick:10  chen:0.5,10    fair
1                     45.12%       45.12%  45.12%
3                     32.23%       32.23%  32.23%
5                     16.11%       16.11%  16.11%
7                      5.37%        5.37%   5.37%
9                      1.17%        1.17%   1.07%
11                        0%           0%   0.10%
Over the limit            0%           0%      0%
Mean imbalance          2.71         2.71    2.71
Correct guesses         5.50         5.50    5.50
Forced assignments     <0.01        <0.01    0.00

Summary (blind guessing has a rate of 50%)
Method       Correct guesses    Rate  Balance limit
stick:10                5.50  50.01%  met
chen:0.5,10             5.50  50.01%  met
fair                    5.50  50.00%  met

Recommended: fair, the least guessable candidate that meets the balance limit.
