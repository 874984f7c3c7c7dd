# odds

Exact odds for house rules. You write a small procedure that rolls dice, and `odds` runs every
outcome at once, merging the states that match. It prints a histogram with exact fractions.

    $ stet build -o odds
    $ ./odds -e 'a = d4; b = d4; show max(a, b) given a + b >= 5'
    max(a, b) given a + b >= 5
         chance  at least                                  exactly
      3  30.00%   100.00%  ████████████▉                   3/10
      4  70.00%    70.00%  ██████████████████████████████  7/10
      Average: 3.70 (exactly 37/10)
      Chance of what's assumed: 62.50% (exactly 5/8)

A script can also come from a file or from standard input, but only one can be given. examples/ has
four to start from.

    $ ./odds examples/stats.dice
    $ ./odds examples/duel.dice --limit 8 --no-fractions

It exits with 1 for a mistake in the script, with 2 for a wrong option or an unreadable file, with 3
if the output couldn't be written, with 4 if the script has too many states, and with 102 if it's
refused more memory.

## The language

    # A line ends at a line break or a semicolon. This is a comment.
    define attack(bonus) {
      roll = d20
      if roll == 20 { return 2d8 } else if roll + bonus >= 15 { return d8 }
      return 0
    }

    wounds = 0
    rounds = 0
    while wounds < 10 {
      repeat 2 { wounds += attack(5) }
      rounds += 1
    }

    show rounds
    show wounds given rounds == 1 as "Wounds, if it ends at once"

**A saved roll is one roll.** After `x = d6`, `x + x` is always even. `d6 + d6` is two independent
rolls, and so are two calls of a procedure.

| Write | For |
|-|-|
| `d20`, `3d6`, `n d6`, `(n + 1)d(sides)` | a pool of dice, which is its total wherever a number is wanted |
| `4d[-1, 0, 1]` | dice with your own faces |
| `[2d6, d8, 3]` | one pool, here of three dice and a plain number |
| `4d6 keep highest 3`, `4d6 drop lowest` | keeping or dropping either end, one die unless you say more |
| `2d6 reroll <= 2`, `2d6 reroll 1` | rolling each matching die once more, and keeping the new face |
| `5d6 reroll lowest 2` | the same for the lowest or highest dice |
| `d6 explode`, `d10 explode on >= 9` | rolling again while a die shows its top face, or matches. The rolls add up, and it stays one die |
| `6d10 count >= 8`, `6d6 count 1` | how many dice match |
| `highest(p)`, `lowest(p)`, `size(p)`, `total(p)` | a number from a pool |
| `+ - * / %`, `min(a, b)`, `max(a, b)`, `abs(a)` | arithmetic on whole numbers. `/` rounds down |
| `== != < <= > >=`, `and`, `or`, `not`, `yes`, `no` | conditions |
| `"hit"` | a word, to name an outcome |

Steps apply from the left, as in `4d6 reroll 1 keep highest 3`, and before any arithmetic. They work
on a saved pool too, and leave it as it was. `q reroll lowest(p)` is a mistake if p can hold two or
more dice, and so is the same after `keep` or `drop`. Write `lowest total(p)` to take that many
dice, or `reroll == lowest(p)` to reroll those that show that face.

A procedure sees only its own variables, and can call the procedures above it.

**Questions.** `show` prints the odds of a number, a condition or a word, at that point in the
script. It can't be inside `{ }`. `given` assumes that something happened, for that question alone,
and `as` gives a title. A word's row keeps its quotes if another row has the same label, as with
`"3"` beside 3, and `"(cut off)"` always does.

**Comparing.** `compare` stands wherever `show` can, and sets one or more sides next to each other.
A side is anything that could follow `show`, and has the figures that `show` would give it alone.
The line may break after a comma. There's a `chance` row for each outcome of any side, an `at least`
row for each number, and then the averages if all are numbers.

    $ ./odds -e 'compare d2 as "book", 2d2 keep highest as "house"'
    book vs house
        chance     book    house   change
             1   50.00%   25.00%  -25.00%
             2   50.00%   75.00%  +25.00%
      at least     book    house   change
             1  100.00%  100.00%    0.00%
             2   50.00%   75.00%  +25.00%
      Average: 1.50 vs 1.75 (+0.25)

With `for`, there's a row for each value. It has averages if the outcomes are numbers, and otherwise
chances of yes. A word is a mistake there, and so is a mix of numbers with yes or no. A side that's
cut off at any value gets a column for that share.

    $ ./odds -e 'compare d20 >= ac, d20 + 2 >= ac for ac from 12 to 22 by 4'
    d20 >= ac vs d20 + 2 >= ac: chance of yes
      ac  d20 >= ac  d20 + 2 >= ac   change
      12     45.00%         55.00%  +10.00%
      16     25.00%         35.00%  +10.00%
      20      5.00%         15.00%  +10.00%

The start, end and step are written as whole numbers. The step is at least 1, and is 1 without `by`.
A range has from 1 to 1,000 values. Its name holds a plain number, in that question alone. The lines
above aren't run again, so it can't be a name that they gave a value outside a procedure. The message
for a mistake or a stop at one value names it. `compare` and `for` can't be names, but `from`, `to`
and `by` can.

A change is a side's figure minus the first side's. It's worked out exactly and then rounded, and has
a sign unless it's exactly zero. A figure is `-` if its assumption can't happen or there's no finished
run to average, and so is a change that needs it. A `?` marks a change that the limit could undo:
- A change of chance, or of "at least", has one if the lower side's cut-off share is at least the gap.
  With no gap, it has one if either side has any run cut off. Without a `?`, it keeps its sign at any
  higher `--limit`.
- A change of averages has one if either side's cut-off share is 1% or more. That's only a rule of
  thumb, since a few very long runs can move an average by any amount.

**Folding.** `--fold P` shortens an answer's long tails. P is a percentage from 0.01 to 25, with at
most two decimal places and no `%`.

    $ ./odds -e 'show 6d10 count >= 8' --fold 7.5
    6d10 count >= 8
                 chance  at least                                  exactly
              0  11.76%   100.00%  ███████████                     117649/1000000
              1  30.25%    88.24%  ████████████████████████████    151263/500000
              2  32.41%    57.98%  ██████████████████████████████  64827/200000
              3  18.52%    25.57%  █████████████████▎              9261/50000
      4 or more   7.05%            ██████▋                         7047/100000
      Average: 1.80 (exactly 9/5)

The high tail is as many of the highest numbers as together have a chance below P, exactly and before
rounding. The low tail is the same for the lowest. A tail of two or more numbers becomes one row, such
as `17 or more` or `4 or less`, with their chances added up and no "at least". Every other row keeps
its figures, and so does the average.
- Yes, no and words aren't folded, and nor is a rare number between the tails.
- With `given`, the chances that count are those shown.
- If numbers are so rare that one is in both tails, it goes to the high one.
- In a side-by-side `compare`, a tail takes as many numbers as stay below P on every side that has
  odds. Its row has changes like any other, and the `at least` table leaves out its numbers. A
  `compare` with `for` isn't folded.

**The limit.** A run is cut off if a `while` loop needs more than 20 passes, or a die more than 20
extra rolls. `--limit` changes that number. Those runs get their own row, `(cut off)`, and the rows
add up to exactly one. Any other row's true chance is at least what's shown, and at most that plus
the cut-off share. That holds with `given` too, which never rules out a run that was cut off.

**Size.** Time and memory go by the number of different states. If any one set of chances would hold
more than 2,000,000, the script is stopped, with a message that says where, and no odds.
`--max-states` changes that number, and never changes an answer. Each of these is counted by itself:
- the states at one point in the script, which are the values of the variables that are still
  needed, along with the result of a condition or the count of a `repeat` that's being worked out;
- the faces of one die, or all that it can add up to if it explodes;
- the pools or totals of one roll, also partway through it. Keeping just some of n dice usually
  takes more than n;
- the outcomes of one expression or question, or of one side of a `compare` at one value.

Equal ones count once, and the cut-off share doesn't count. Time and memory have no cap, and a roll
of many thousands of dice can still run out of memory.

Saved rolls multiply. Five ability scores have a million states, and six are too many. Add them up
as you go, and there are only 91:

    sum = 0
    repeat 6 { sum += 4d6 drop lowest }
    show sum

`1000d6`, or a fight of 60 hit points against 80, takes a few seconds. A pool that's saved, or passed
to a procedure, and then looked into die by die costs the most: 15d10 has 1,307,504 states, and takes
1.5 GB. Exploding dice have many more, so `p = 4d6 explode; show highest(p)` is stopped, and so is
`4d6 explode reroll lowest`. Then lower `--limit`, or save the pool before it explodes. Steps cost
least in this order: `reroll` by face and `explode`, then `keep` and `drop`, then `count`.

## What's proved, and what's tested

Proved, for the calls that return:
- In every set of chances that the program works out, the outcomes and the cut-off share add up to
  exactly one, and every outcome that's listed has some chance.
- Each face on a die's list is equally likely. Listing the faces is only tested.
- When outcomes are changed and merge (`map`), a new one is as likely as all those that it came from.
- When each outcome is followed by a further roll (`then`), a result's chance is the sum of each
  outcome's chance times that of the result after it. So is the cut-off share's, on top of what was
  cut off already. That each roll is paired with the outcome that it follows is proved for rolls
  that remember nothing, as in pools. The interpreter's go through the same code, but there it's
  only tested.
- When runs are divided for a branch or a loop (`among`, `by_cases`), a group has just its own runs,
  in proportion, and weighs as much as they did. Putting the groups back together is a `then`, and
  its proof stops at the same place.
- Assuming an event (`given`) removes just the outcomes that its test refuses. The others and the
  cut-off share stay in proportion. That a script's question is answered this way is only tested.
- Every pool is in order, and equal faces are ordered by their kind of die. Taking a pool's highest
  or lowest dice takes the right number, loses none and never passes over a better one. The
  total of a pool whose dice are known is exact. But most rolls, even `3d6`, take shortcuts that add,
  keep, drop or count the dice as they're rolled, and those are only tested.
- Arithmetic on two numbers is exact, and is refused only if there's no answer or it doesn't fit.
- A histogram has a row for each outcome that's left after any folding, and one for the cut-off
  share if there is any. As fractions, their chances, "at least" and the average are exactly the
  answer's. Rounding to two places is never out by more than half of the last. Each row's label, the
  chance of what's assumed, and turning the numbers into text are only tested.
- The tails that `--fold` finds are just those described above, for one side or several. Folding gives
  each tail the sum of its chances. Every other outcome keeps its chance, a number that isn't folded
  keeps its "at least", and the cut-off share stays the same. Reading P, drawing the rows from the
  folded answer, leaving out their "at least" and taking the average from the unfolded answer are only
  tested.
- In a `compare`, a side's chances, average and cut-off share are exactly its answer's, as fractions.
  So is "at least", if it's given all of that side's numbers in order. A change is the exact
  difference of two figures, and is doubtful just when the rules for `?` say so. Listing the rows,
  putting each figure in its place, and printing the sign and the `?` are only tested.
- A change of chance, or of "at least", that isn't doubtful keeps its sign wherever the two chances
  end up between what's shown and that plus the cut-off share. That a higher limit keeps them there
  is only tested.
- A range's values go from its start, by its step, as far as they can without passing its end. They're
  refused just if there would be none, or more than 1,000. Reading the three numbers is only tested.
- A die's faces, and the results of a further roll, are never more than the number of states that
  they were allowed. What's proved above about their chances holds whatever that number is. That it's
  the one from `--max-states`, and that a script isn't stopped too soon, are only tested.
- No odds are printed unless the script was read and run to its end, without finding a mistake or
  being stopped. Finding the mistakes is only tested.

Checked on every call: cancelling a fraction divides both of its parts exactly. The proofs about
further rolls, histograms and `compare` rely on that.

Only tested: that a script is read and run as this page says, which includes saved and independent
rolls, pools, the limit, and forgetting variables so that states merge. src/model makes up small
scripts, and plays out every run of each, one at a time. The program has to agree with it on:
- every chance, and which operator binds tighter;
- whether any run reaches a mistake, and that the one reported is of the kind and in the place that
  some run reaches;
- the printed labels and numbers: the order of the rows, lowest terms, percentages, "at least", the
  average, and the chance of what's assumed;
- pairs of steps on small pools, including ties between unlike dice;
- all that a `compare` prints apart from its spacing, where the model plays out each side at each
  value as a script of its own. For its mistakes, the place and the value are tested by examples;
- what `show` and `compare` print with `--fold`, also for made-up dice with many faces.

That a row's true chance is between what's shown and that plus the cut-off share, also with `given`,
is tested by comparing each limit with the next. So is that a change with no `?` keeps its sign.
Made-up scripts also test that `--max-states` gives the same output as a larger number or no odds,
that no two rows look alike, and that the kind of line end makes no difference. Mistakes in how a
script is written, large scripts, the bars and the layout, and the command line are tested by
examples.
