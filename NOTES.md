# Notes

## Rules that must always hold
1. The chances in an answer add up to exactly one, counting the runs that hit the limit. Those are
   shown as their own share. They're never dropped, and never counted as an outcome.
2. Every chance is exact: it's what I'd get by playing out each possible run, one by one. Merging
   equal states never changes an answer.
3. A roll that I save under a name has the same value everywhere I use it. A roll that I write twice
   is two independent rolls.
4. A question that assumes an event rules out only the runs where it didn't happen, and keeps the
   others in proportion.
5. No question, side of a `compare` or value of a range affects another. Each has exactly the figures
   that `show` would give for it alone, at that point and with that value. Only which numbers `--fold`
   folds is decided by all the sides together.
6. If my script has a mistake that any run can reach, I'm told where it is, and I get no odds. A
   script that's stopped for its size gives no odds either, but may not have come to its mistake.
7. No word's row has the same label as another row of its answer, or as the cut-off share.
8. `--max-states` never changes an answer. I get either all the same exact odds as with a larger
   number, or none.
9. A change of chance, or of "at least", that has no `?` keeps its sign at any higher `--limit`.
10. With `--fold`, a number that isn't folded keeps its chance and its "at least", and every average
    is the same as without it.

## Other rules

### Pools
- Of two dice with the same face, the one with more sides counts as the higher. A plain number is
  below any die, and dice with their own faces are above the rest, in the order they're first written.
  One that's written in a `show`, its `given` or a side of a `compare` counts as written for that
  question or side alone (rule 5). Anywhere else, even in a procedure, it counts from there on.
- Keeping, dropping or rerolling more dice than a pool has takes them all. A pool may be empty, and
  its total is 0. `highest` or `lowest` of an empty pool is a mistake.
- A pool's own name can't be the number of dice that a step takes, as in `p keep highest(p)`. Any
  other pool there is its total, as in `keep highest 2d2`, unless it's alone in round brackets and
  can hold two or more. Plain numbers count toward its size.
- A step's number is worked out once for the whole pool, and the numbers of all its steps before the
  pool is. So a run that's cut off in one of them doesn't reach a mistake in the pool. The dice of one
  step are rolled together, so one that's cut off doesn't hide a mistake in another.
- A rerolled die is a fresh throw, which doesn't explode unless a later step says so. Rerolling or
  exploding a plain number is a mistake, but `explode` without `on` leaves one alone.

### Scripts
- From the loosest to the tightest, the operators are `or`, `and`, `not`, comparisons, `+ -`,
  `* / %`, a leading `-`, and steps. Those that bind alike apply from the left.
- `and` and `or` skip their right side when the left settles it. `given` is tested first, so what's
  shown needn't make sense in the other runs.
- A yes or no isn't a number. A word can be compared with anything, by `==` and `!=` only.
- Numbers have 64 bits, and a result that doesn't fit is a mistake. A pool's total only has to fit
  where it's used, and an exploding die's once it has stopped. Chances have no such limit.
- A line feed, a carriage return, or the two together end one line, also for a message's place.
  After a comma between two sides, any line ends, blank lines and comments are skipped.
- A name has to be given a value somewhere above its use, and in every run that reads it.
- A script with no question is a mistake.
- So that the stack can't run out, it's a mistake to nest about 200 brackets, 1,000 blocks or
  `else if`s, or 1,000 calls.

### The limit, and scripts that are stopped
- Each `while` gets the whole limit each time that it starts. `repeat` isn't subject to it, and its
  count is worked out once.
- A die that's cut off cuts off its run, even if that die would have been dropped or never used. If
  it's rolled in a question, only that answer is affected.
- A script that's stopped is pointed to at the innermost expression whose own chances grew too many.
  If it's the states that did, the place is the statement's value, condition or count, or what the
  question shows. A roll of very many dice is stopped as soon as it's plain that it would be.
- A range is worked out from its first value, and each value from its first side. The message names
  the first value that has a mistake or a stop. For numbers mixed with yes or no, that's where the
  second kind first turns up.

### Answers
- Rows are numbers in order, then yes and no, and then words as the script first mentions them, even
  in a side of a `compare`. Outcomes that can't happen have no row. "At least" and the average leave
  out the cut-off runs.
- A percentage is never rounded to 0 or 100 unless it's exactly that.
- A question whose assumption can't happen says so in place of its histogram, and isn't a mistake.
  In a `compare`, that side's cut-off share is `-` too. A change that's `-` has no `?`. If no side has
  any outcome, it gives averages, each of which is `-`.
- Quotes (rule 7) go by the rows that are left after folding, and ignore spaces around a word. So
  `" yes"` keeps them beside `yes`, and `"17 or more"` beside a folded row of that name, but `"3"`
  doesn't if the number 3 was folded.

### Folding
- The P of `--fold` is digits, and then perhaps a point and one or two more. So `.5`, `1.`, `+1`,
  `1e1` and `0.500` are wrong options.
- The cut-off share is in neither tail, and a tail's chance is out of all the runs, as any row's is.
- The low tail is taken from the numbers that the high one leaves. So if all the numbers together are
  below P, they make one row, such as `1 or more`.
- If every number is folded, there's no "at least" column or table.
