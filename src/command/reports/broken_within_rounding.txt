Imbalance is the difference between the two groups' sizes.
Balance limit: at each stop, at most a 3333/10000 (33.33%) chance of an imbalance above 2.

Early stop after 41 participants
Imbalance           stick:3
1                    66.67%
3                    33.33%
Over the limit       33.33%
Mean imbalance         1.67
Correct guesses       23.61
Forced assignments     6.22

Full study of 60 participants
Imbalance           stick:3
0                    33.33%
2                    66.67%
Over the limit           0%
Mean imbalance         1.33
Correct guesses       34.78
Forced assignments     9.56

Summary (blind guessing has a rate of 50%)
Method   Correct guesses    Rate  Balance limit
stick:3            34.78  57.96%  broken at 41

No recommendation: no candidate meets the balance limit.
