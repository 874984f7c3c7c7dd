# Notes

## Open questions
- **What does a question with `given` do with runs that were cut off?** Nobody knows whether the
  event would have happened in them. They aren't ruled out, so they stay in the answer as its
  cut-off share. That way a row's true chance is always between the one shown and the one shown plus
  the cut-off share. Dropping them would look tidier, but would favor short fights without saying so.
- **What does "the limit" count?** SPEC.md doesn't say. Here it's the passes of one `while` loop, or
  the extra rolls of one exploding die. It's 20 unless `--limit` says otherwise. Nothing limits the
  number of states, so a script that is too large runs until time or memory runs out.

## Rules that must always hold
1. The chances in an answer add up to exactly one, counting the share that was cut off.
2. Every chance is exact: it's what I'd get by playing out each possible run, one by one. Merging
   equal states never changes an answer.
3. A roll that I save under a name has the same value everywhere I use it. A roll that I write twice
   is two independent rolls.
4. Runs that hit the limit are shown as their own share. They're never dropped, and never counted as
   an outcome.
5. A question that assumes an event rules out only the runs where it didn't happen, keeps the others
   in proportion, and has no effect on later questions.
6. If my script has a mistake that any run can reach, I'm told where it is, and I get no odds.
