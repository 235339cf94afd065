Imbalance is the difference between the two groups' sizes.
Balance limit: at each stop, no chance of an imbalance above 1.

Early stop after 1 participant
Imbalance           coin:0.99999  coin:1
1                           100%    100%
Over the limit                0%      0%
Mean imbalance              1.00    1.00
Correct guesses             0.50    0.50
Forced assignments          0.00    0.00

Full study of 2 participants
Imbalance           coin:0.99999  coin:1
0                        >99.99%    100%
2                         <0.01%      0%
Over the limit            <0.01%      0%
Mean imbalance             <0.01    0.00
Correct guesses             1.50    1.50
Forced assignments          0.00    1.00

Summary (blind guessing has a rate of 50%)
Method        Correct guesses    Rate  Balance limit
coin:0.99999             1.50  75.00%  broken at 2
coin:1                   1.50  75.00%  met

Recommended: coin:1, the least guessable candidate that meets the balance limit.
