Imbalance is the difference between the two groups' sizes.
Balance limit: at every count from 17 on, at most a 1/10 (10.00%) chance of an imbalance above 3.

Early stop after 20 participants
Imbalance             fair  coin:2/3  coin:3/4  blocks:4,6,8  blocks:24  maximal:4
0                   17.62%    50.83%    66.73%        73.08%     40.99%     45.84%
2                   32.04%    37.75%    29.62%        26.59%     49.69%     49.44%
4                   24.03%     8.98%     3.26%         0.33%      9.32%      4.72%
6                   14.79%     1.98%     0.35%            0%         0%         0%
8                    7.39%     0.39%     0.04%            0%         0%         0%
10                   2.96%     0.06%    <0.01%            0%         0%         0%
12                   0.92%     0.01%    <0.01%            0%         0%         0%
14                   0.22%    <0.01%    <0.01%            0%         0%         0%
16                   0.04%    <0.01%    <0.01%            0%         0%         0%
18 or more          <0.01%    <0.01%    <0.01%            0%         0%         0%
Over the limit      50.34%    11.42%     3.65%         0.33%      9.32%      4.72%
Mean imbalance        3.52      1.27      0.75          0.55       1.37       1.18
Correct guesses      10.00     12.34     13.21         13.43      11.45      11.85
Forced assignments    0.00      0.00      0.00          4.49       0.06       0.55

Full study of 24 participants
Imbalance             fair  coin:2/3  coin:3/4  blocks:4,6,8  blocks:24  maximal:4
0                   16.12%    50.54%    66.70%        72.51%       100%       100%
2                   29.76%    37.68%    29.63%        27.15%         0%         0%
4                   23.38%     9.13%     3.28%         0.33%         0%         0%
6                   15.59%     2.10%     0.36%            0%         0%         0%
8                    8.77%     0.45%     0.04%            0%         0%         0%
10                   4.13%     0.09%    <0.01%            0%         0%         0%
12                   1.60%     0.01%    <0.01%            0%         0%         0%
14                   0.51%    <0.01%    <0.01%            0%         0%         0%
16                   0.13%    <0.01%    <0.01%            0%         0%         0%
18                   0.02%    <0.01%    <0.01%            0%         0%         0%
20 or more          <0.01%    <0.01%    <0.01%            0%         0%         0%
Over the limit      54.13%    11.78%     3.68%         0.33%         0%         0%
Mean imbalance        3.87      1.29      0.75          0.56       0.00       0.00
Correct guesses      12.00     14.84     15.88         16.15      14.60      14.95
Forced assignments    0.00      0.00      0.00          5.48       1.85       2.21

Summary (blind guessing has a rate of 50%)
Method        Correct guesses    Rate  Balance limit
fair                    12.00  50.00%  first broken at 17
coin:2/3                14.84  61.83%  first broken at 18
coin:3/4                15.88  66.15%  met
blocks:4,6,8            16.15  67.30%  met
blocks:24               14.60  60.84%  first broken at 18
maximal:4               14.95  62.28%  met

Recommended: maximal:4, the least guessable candidate that meets the balance limit.
