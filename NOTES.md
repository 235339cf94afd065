# Notes

## Open questions
None.

## Rules that must always hold
1. The chances, the expected guesses and the expected forced assignments are exact: they're what I'd
   get by listing every sequence of assignments. They're only rounded for printing.
2. The guesser knows only the past assignments, and never a block's size or where it ends.
3. Imbalance is measured at every stop that I state and at the end of the study, even partway through
   a block.
4. I'm never recommended a method that breaks my balance limit at one of those points or, with
   `--from N`, at any count from N to the end, even partway through a block.
5. If any candidate meets the limit, I get a recommendation, and no candidate that meets it is less
   guessable.
6. The line that states my limit covers every count at which it's judged.
7. A risk that could mean either 1% or 100% never gets me a recommendation.
8. Something that can happen is never shown as impossible, and something that can fail to happen is
   never shown as certain.
9. A capped method never puts the groups further apart than its cap, after any participant.
10. `maximal` always ends the full study as level as it can be: at 0, or at 1 if the study's size is odd.

## Other rules
Methods:
- Each block's size is drawn independently, and each listed size is as likely as the next. So a size
  that's listed twice is drawn twice as often.
- The last block isn't shortened to fit the study, which may end partway through it.
- An assignment is forced at a cap, when a block has places left for only one group, for a coin with a
  P of 1 whenever the groups aren't level, and under `maximal` whenever only one group lets the study
  end as it must.
- A cap that's above the study's size costs no more than one that's equal to it.

The command line:
- Stops may be unsorted or repeated, and `--stops` may be given more than once. A stop that's below 1
  or past the end of the study is refused.
- If `--participants`, `--from`, `--limit` or `--risk` is given twice, the last one counts.
- A list of stops is refused if one of its commas could mark the thousands of a count within the
  study, as in `-n 2000 -s 1,500`. In a list of block sizes, a comma always comes between two sizes.
- A block's size, a cap, and a coin's chance in lowest terms have to fit in 63 bits, which any with 18
  digits does.

The report:
- Rounded figures keep two decimals, however close they are, and a half rounds up. So a table can show
  33.33% against a risk of 33.33%, while the verdict calls the limit broken.
- A rounded table gives the largest imbalances one row, such as "22 or more", once they're together
  rarer than 0.01% for every candidate.
- A mean imbalance is 0.00 only if the groups are sure to be level, and forced assignments only if none
  can have happened. Any other amount below 0.005 is "<0.01".
- The report names each later candidate that's tied with the recommended one and meets the limit.
