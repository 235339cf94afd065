Imbalance is the difference between the two groups' sizes.
Balance limit: at each stop, no chance of an imbalance above 3.

Early stop after 15 participants
Imbalance           coin:2/3  blocks:6  stick:3  chen:2/3,3  maximal:3
1                     76.99%    90.00%   66.67%      85.71%     85.36%
3                     18.29%    10.00%   33.33%      14.29%     14.64%
5                      3.90%        0%       0%          0%         0%
7                      0.70%        0%       0%          0%         0%
9                      0.10%        0%       0%          0%         0%
11                     0.01%        0%       0%          0%         0%
13 or more            <0.01%        0%       0%          0%         0%
Over the limit         4.72%        0%       0%          0%         0%
Mean imbalance          1.57      1.20     1.67        1.29       1.29
Correct guesses         9.18      9.90     8.44        9.42       9.16
Forced assignments      0.00      3.00     1.89        0.82       0.85

Early stop after 33 participants
Imbalance           coin:2/3  blocks:6  stick:3  chen:2/3,3  maximal:3
1                     75.30%    90.00%   66.67%      85.71%     85.36%
3                     18.71%    10.00%   33.33%      14.29%     14.64%
5                      4.58%        0%       0%          0%         0%
7                      1.09%        0%       0%          0%         0%
9                      0.25%        0%       0%          0%         0%
11                     0.05%        0%       0%          0%         0%
13                     0.01%        0%       0%          0%         0%
15 or more            <0.01%        0%       0%          0%         0%
Over the limit         5.99%        0%       0%          0%         0%
Mean imbalance          1.65      1.20     1.67        1.29       1.29
Correct guesses        20.42     22.20    18.94       20.99      20.41
Forced assignments      0.00      7.50     4.89        2.10       2.17

Full study of 60 participants
Imbalance           coin:2/3  blocks:6  stick:3  chen:2/3,3  maximal:3
0                     50.02%      100%   33.33%      57.14%       100%
2                     37.51%        0%   66.67%      42.86%         0%
4                      9.37%        0%       0%          0%         0%
6                      2.33%        0%       0%          0%         0%
8                      0.58%        0%       0%          0%         0%
10                     0.14%        0%       0%          0%         0%
12                     0.03%        0%       0%          0%         0%
14                     0.01%        0%       0%          0%         0%
16 or more            <0.01%        0%       0%          0%         0%
Over the limit        12.47%        0%       0%          0%         0%
Mean imbalance          1.33      0.00     1.33        0.86       0.00
Correct guesses        37.33     41.00    34.78       38.42      37.85
Forced assignments      0.00     15.00     9.56        4.10       5.45

Summary (blind guessing has a rate of 50%)
Method      Correct guesses    Rate  Balance limit
coin:2/3              37.33  62.22%  broken at 15, 33, 60
blocks:6              41.00  68.33%  met
stick:3               34.78  57.96%  met
chen:2/3,3            38.42  64.03%  met
maximal:3             37.85  63.09%  met

Recommended: stick:3, the least guessable candidate that meets the balance limit.
