Imbalance is the difference between the two groups' sizes.
Balance limit: at every count from 40 on, no chance of an imbalance above 2.

Full study of 60 participants
Imbalance           blocks:4  blocks:20  stick:2  stick:3
0                       100%       100%   50.00%   33.33%
2                         0%         0%   50.00%   66.67%
Over the limit            0%         0%       0%       0%
Mean imbalance          0.00       0.00     1.00     1.33
Correct guesses        42.50      37.01    37.25    34.78
Forced assignments     20.00       5.45    14.50     9.56

Summary (blind guessing has a rate of 50%)
Method     Correct guesses    Rate  Balance limit
blocks:4             42.50  70.83%  met
blocks:20            37.01  61.69%  first broken at 43
stick:2              37.25  62.08%  met
stick:3              34.78  57.96%  first broken at 41

Recommended: stick:2, the least guessable candidate that meets the balance limit.
