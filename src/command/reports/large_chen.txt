Imbalance is the difference between the two groups' sizes.
Balance limit: at each stop, no chance of an imbalance above 3.

Early stop after 7 participants
Imbalance           chen:0.666667,3
1                            85.87%
3                            14.13%
Over the limit                   0%
Mean imbalance                 1.28
Correct guesses                4.28
Forced assignments             0.25

Full study of 10,000 participants
Imbalance           chen:0.666667,3
0                            57.14%
2                            42.86%
Over the limit                   0%
Mean imbalance                 0.86
Correct guesses             6428.42
Forced assignments           714.10

Summary (blind guessing has a rate of 50%)
Method           Correct guesses    Rate  Balance limit
chen:0.666667,3          6428.42  64.28%  met

Recommended: chen:0.666667,3, the least guessable candidate that meets the balance limit.
