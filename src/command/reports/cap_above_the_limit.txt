Imbalance is the difference between the two groups' sizes.
Balance limit: at each stop, at most a 1/20 (5.00%) chance of an imbalance above 2.

Early stop after 9 participants
Imbalance           stick:4  chen:60%,3  maximal:4
1                    53.13%      79.02%     73.17%
3                    46.88%      20.98%     26.83%
Over the limit       46.88%      20.98%     26.83%
Mean imbalance         1.94        1.42       1.54
Correct guesses        4.77        5.32       5.15
Forced assignments     0.53        0.57       0.18

Full study of 20 participants
Imbalance           stick:4  chen:60%,3  maximal:4
0                    25.05%      47.37%       100%
2                    50.00%      52.63%         0%
4                    24.95%          0%         0%
Over the limit       24.95%          0%         0%
Mean imbalance         2.00        1.05       0.00
Correct guesses       10.88       12.19      12.55
Forced assignments     1.75        1.83       2.06

Summary (blind guessing has a rate of 50%)
Method      Correct guesses    Rate  Balance limit
stick:4               10.88  54.38%  broken at 9, 20
chen:60%,3            12.19  60.94%  broken at 9
maximal:4             12.55  62.74%  broken at 9

No recommendation: no candidate meets the balance limit.
