Imbalance is the difference between the two groups' sizes.
Balance limit: at each stop, at most a 1/20 (5.00%) chance of an imbalance above 0.

Full study of 1 participant
Imbalance           fair
1                   100%
Over the limit      100%
Mean imbalance      1.00
Correct guesses     0.50
Forced assignments  0.00

Summary (blind guessing has a rate of 50%)
Method  Correct guesses    Rate  Balance limit
fair               0.50  50.00%  broken at 1

No recommendation: no candidate meets the balance limit.
