# Notes

## Open questions
- **What is the balance limit?** The spec doesn't define it. Here it's the largest acceptable
  difference between the groups' sizes, together with an acceptable chance of going over it. That
  chance is 0 unless the researcher gives one, and few coins can meet a limit with no risk at all.
- **Is that chance for each stopping point, or for all of them together?** A study ends at only one,
  so each is judged by itself. That assumes that the decision to stop doesn't depend on the imbalance.
  It matters: with `-n 40 -s 15,30 -l 4 -r 5%`, coin:2/3 meets the limit, at 4.72%, 2.85% and 3.01%,
  though its chance of being over it at one or more of the three is 9.13%.
- **Least guessable over how many participants?** Candidates are ranked over the full study, since
  nothing says how likely an early stop is. The order can differ at a stop: coin:0.6 beats blocks:20
  over 40 participants, and loses over the first 10.
- **Can there be more than two groups?** The spec says "the smaller group", so there are two, and
  they're meant to be the same size.
- **Should close figures get more digits?** Verdicts use exact values, so `-n 2 -l 0 -r 33.33% blocks:4`
  shows 33.33% over the limit and calls it broken. Only `--exact` shows the difference.
- **Should `--risk 1` be refused?** It means 100%, as the report's second line says, so every method
  meets the limit. Someone may mean 1% by it.
- **Should a huge study be refused?** None is, so `-n 1000000 fair` prints nothing until it's stopped.

## Rules that must always hold
1. The chances and the expected guesses are exact: they're what I'd get by listing every sequence of
   assignments. They're only rounded for printing.
2. The guesser knows only the past assignments, and never a block's size or where it ends.
3. Imbalance is measured at every stopping point that I state and at the end of the study, even
   partway through a block.
4. I'm never recommended a method that breaks my balance limit at any of those points.
5. If any candidate meets the limit, I get a recommendation, and no candidate that meets it is less
   guessable.
6. Something that can happen is never shown as impossible, and something that can fail to happen is
   never shown as certain.

## Other rules
- When the groups are level, the guesser tosses a fair coin.
- Each block's size is drawn independently, and each listed size is as likely as the next. So a size
  that's listed twice is drawn twice as often.
- The last block isn't shortened to fit the study, which may end partway through it.
- Of equally guessable candidates that meet the limit, the one that's listed first is recommended.
- Stops may be unsorted or repeated, and `--stops` may be given more than once. A stop that's below 1
  or past the end of the study is refused.
- If `--participants`, `--limit` or `--risk` is given twice, the last one counts.
- A list of stops is refused if one of its commas could mark the thousands of a count within the
  study, as in `-n 2000 -s 1,500`. In a list of block sizes, a comma always comes between two sizes.
- A block's size, and a coin's chance in lowest terms, have to fit in 63 bits, which any with 18 digits
  does.
- A rounded table gives the largest imbalances one row, such as "22 or more", once they're together
  rarer than 0.01% for every candidate. A half rounds up.
- A mean imbalance is 0.00 only if the groups are sure to be level. Any other below 0.005 is "<0.01".
- The report names each later candidate that's tied with the recommended one and meets the limit.
