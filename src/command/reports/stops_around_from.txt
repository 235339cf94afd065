Imbalance is the difference between the two groups' sizes.
Balance limit: at each stop and at every count from 60 on, at most a 1/20 (5.00%) chance of an imbalance above 20.

Early stop after 5 participants
Imbalance             fair  coin:0.51  coin:0.55  chen:0.505,22  maximal:30
1                   62.50%     63.99%     69.73%         63.25%      63.35%
3                   31.25%     30.25%     26.17%         30.75%      30.82%
5                    6.25%      5.76%      4.10%          6.00%       5.83%
Over the limit          0%         0%         0%             0%          0%
Mean imbalance        1.88       1.84       1.69           1.86        1.85
Correct guesses       2.50       2.53       2.65           2.52        2.52
Forced assignments    0.00       0.00       0.00           0.00        0.00

Early stop after 140 participants
Imbalance             fair  coin:0.51  coin:0.55  chen:0.505,22  maximal:30
0                    6.73%      8.74%     19.06%          7.71%      25.47%
2                   13.27%     16.30%     28.29%         14.79%      41.85%
4                   12.72%     14.56%     18.77%         13.71%      22.92%
6                   11.85%     12.70%     12.35%         12.39%       8.01%
8                   10.73%     10.82%      8.04%         10.94%       1.61%
10                   9.44%      8.98%      5.17%          9.44%       0.14%
12                   8.07%      7.26%      3.28%          7.99%          0%
14                   6.71%      5.72%      2.04%          6.68%          0%
16                   5.42%      4.39%      1.25%          5.57%          0%
18                   4.25%      3.28%      0.75%          4.71%          0%
20                   3.24%      2.38%      0.44%          4.13%          0%
22                   2.40%      1.68%      0.25%          1.94%          0%
24                   1.73%      1.15%      0.14%             0%          0%
26                   1.21%      0.77%      0.08%             0%          0%
28                   0.82%      0.50%      0.04%             0%          0%
30                   0.54%      0.31%      0.02%             0%          0%
32                   0.35%      0.19%      0.01%             0%          0%
34                   0.21%      0.11%      0.01%             0%          0%
36                   0.13%      0.07%     <0.01%             0%          0%
38                   0.08%      0.04%     <0.01%             0%          0%
40                   0.04%      0.02%     <0.01%             0%          0%
42                   0.02%      0.01%     <0.01%             0%          0%
44                   0.01%      0.01%     <0.01%             0%          0%
46                   0.01%     <0.01%     <0.01%             0%          0%
48 or more           0.01%     <0.01%     <0.01%             0%          0%
Over the limit       7.56%      4.87%      0.56%          1.94%          0%
Mean imbalance        9.42       8.11       4.46           8.29        2.38
Correct guesses      70.00      71.29      76.16          70.88       75.13
Forced assignments    0.00       0.00       0.00           0.46       <0.01

Full study of 150 participants
Imbalance             fair  coin:0.51  coin:0.55  chen:0.505,22  maximal:30
0                    6.50%      8.53%     18.96%          7.50%        100%
2                   12.84%     15.91%     28.15%         14.39%          0%
4                   12.34%     14.25%     18.70%         13.38%          0%
6                   11.55%     12.48%     12.33%         12.16%          0%
8                   10.52%     10.69%      8.06%         10.81%          0%
10                   9.34%      8.95%      5.21%          9.43%          0%
12                   8.07%      7.31%      3.32%          8.08%          0%
14                   6.79%      5.83%      2.09%          6.86%          0%
16                   5.56%      4.53%      1.29%          5.82%          0%
18                   4.44%      3.44%      0.79%          5.01%          0%
20                   3.45%      2.54%      0.47%          4.46%          0%
22                   2.60%      1.83%      0.28%          2.10%          0%
24                   1.92%      1.28%      0.16%             0%          0%
26                   1.37%      0.88%      0.09%             0%          0%
28                   0.96%      0.58%      0.05%             0%          0%
30                   0.65%      0.38%      0.03%             0%          0%
32                   0.43%      0.24%      0.01%             0%          0%
34                   0.27%      0.15%      0.01%             0%          0%
36                   0.17%      0.09%     <0.01%             0%          0%
38                   0.10%      0.05%     <0.01%             0%          0%
40                   0.06%      0.03%     <0.01%             0%          0%
42                   0.03%      0.02%     <0.01%             0%          0%
44                   0.02%      0.01%     <0.01%             0%          0%
46                   0.01%     <0.01%     <0.01%             0%          0%
48                   0.01%     <0.01%     <0.01%             0%          0%
50 or more           0.01%     <0.01%     <0.01%             0%          0%
Over the limit       8.61%      5.54%      0.62%          2.10%          0%
Mean imbalance        9.76       8.35       4.50           8.48        0.00
Correct guesses      75.00      76.39      81.61          75.97       82.19
Forced assignments    0.00       0.00       0.00           0.56        1.97

Summary (blind guessing has a rate of 50%)
Method         Correct guesses    Rate  Balance limit
fair                     75.00  50.00%  first broken at 105
coin:0.51                76.39  50.93%  first broken at 129
coin:0.55                81.61  54.41%  met
chen:0.505,22            75.97  50.65%  met
maximal:30               82.19  54.79%  met

Recommended: chen:0.505,22, the least guessable candidate that meets the balance limit.
