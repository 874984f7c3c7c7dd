# odds

`odds` tells a game master what a house rule really does, before the session. You write the rule in a
small dice language, and it works out the exact chance of every outcome. Nothing is simulated.

Say that your players want to reroll ones when they roll up an ability score. To see how much more
often they'd get 15 or more than by the book, build the program and compare the two rules:

    $ stet build -o odds
    $ ./odds -e 'compare 4d6 drop lowest >= 15 as "book", 4d6 reroll 1 drop lowest >= 15 as "house"'
    book vs house
      chance    book   house  change
         yes  23.15%  33.08%  +9.93%
          no  76.85%  66.92%  -9.93%

So a score of 15 or more would come up about one time in three, and not one in four. To look at one
roll by itself, use `show`, which prints a histogram with exact fractions. It can also assume that
something happened:

    $ ./odds -e 'a = d4; b = d4; show max(a, b) given a + b >= 5'
    max(a, b) given a + b >= 5
         chance  at least                                  exactly
      3  30.00%   100.00%  ████████████▉                   3/10
      4  70.00%    70.00%  ██████████████████████████████  7/10
      Average: 3.70 (exactly 37/10)
      Chance of what's assumed: 62.50% (exactly 5/8)

A longer script, such as a whole fight, can come from a file or from standard input. Only one script
can be given. The folder examples/ has four to start from, and `--help` lists the options.

    $ ./odds examples/stats.dice
    $ ./odds examples/duel.dice --limit 8 --no-fractions

The program exits with 1 for a mistake in the script, with 2 for a wrong option or an unreadable file,
with 3 if the output couldn't be written, with 4 if the script has too many states, and with 102 if
it's refused more memory.

The basic sums on chances are proved to be exact. The shortcuts for large rolls are only tested, and
so is reading and running a script. [The last section](#whats-proved-and-whats-tested) has the details.

## The language

    # A line ends at a line break or a semicolon. This is a comment.
    define attack(bonus) {
      roll = d20
      if roll == 20 { return 2d8 } else if roll + bonus >= 15 { return d8 }
      return 0
    }

    wounds = 0
    rounds = 0
    while wounds < 10 {
      repeat 2 { wounds += attack(5) }
      rounds += 1
    }

    show rounds
    show wounds given rounds == 1 as "Wounds, if it ends at once"

**A saved roll is one roll.** After `x = d6`, `x + x` is always even. `d6 + d6` is two independent
rolls, and so are two calls of a procedure.

| Write | For |
|-|-|
| `d20`, `3d6`, `n d6`, `(n + 1)d(sides)` | a pool of dice, which is its total wherever a number is wanted |
| `4d[-1, 0, 1]` | dice with your own faces |
| `[2d6, d8, 3]` | one pool, here of three dice and a plain number |
| `4d6 keep highest 3`, `4d6 drop lowest` | keeping or dropping either end, one die unless you say more |
| `2d6 reroll <= 2`, `2d6 reroll 1` | rolling each matching die once more, and keeping the new face |
| `5d6 reroll lowest 2` | the same for the lowest or highest dice |
| `d6 explode`, `d10 explode on >= 9` | rolling again while a die shows its top face, or matches. The rolls add up, and it stays one die |
| `6d10 count >= 8`, `6d6 count 1` | how many dice match |
| `highest(p)`, `lowest(p)`, `size(p)`, `total(p)` | a number from a pool |
| `+ - * / %`, `min(a, b)`, `max(a, b)`, `abs(a)` | arithmetic on whole numbers. `/` rounds down |
| `== != < <= > >=`, `and`, `or`, `not`, `yes`, `no` | conditions |
| `"hit"` | a word, to name an outcome |

Steps apply from the left, as in `4d6 reroll 1 keep highest 3`, and before any arithmetic. They work
on a saved pool too, and leave it as it was. `q reroll lowest(p)` is a mistake if p can hold two or
more dice, and so is the same after `keep` or `drop`. Write `lowest total(p)` to take that many
dice, or `reroll == lowest(p)` to reroll those that show that face.

A procedure sees only its own variables, and can call the procedures above it.

## Asking questions

`show` prints the odds of a number, a condition or a word, at that point in the
script. It can't be inside `{ }`. `given` assumes that something happened, for that question alone,
and `as` gives a title. A word's row keeps its quotes if another row has the same label, as with
`"3"` beside 3, and `"(cut off)"` always does. No question changes another's odds.

### Comparing rules

`compare` stands wherever `show` can, and sets one or more sides next to each other.
A side is anything that could follow `show`, and has the figures that `show` would give it alone.
The line may break after a comma. There's a `chance` row for each outcome of any side, an `at least`
row for each number, and then the averages if all are numbers.

    $ ./odds -e 'compare d2 as "book", 2d2 keep highest as "house"'
    book vs house
        chance     book    house   change
             1   50.00%   25.00%  -25.00%
             2   50.00%   75.00%  +25.00%
      at least     book    house   change
             1  100.00%  100.00%    0.00%
             2   50.00%   75.00%  +25.00%
      Average: 1.50 vs 1.75 (+0.25)

With `for`, there's a row for each value. It has averages if the outcomes are numbers, and otherwise
chances of yes. A word is a mistake there, and so is a mix of numbers with yes or no. A side that's
cut off at any value gets a column for that share.

    $ ./odds -e 'compare d20 >= ac, d20 + 2 >= ac for ac from 12 to 22 by 4'
    d20 >= ac vs d20 + 2 >= ac: chance of yes
      ac  d20 >= ac  d20 + 2 >= ac   change
      12     45.00%         55.00%  +10.00%
      16     25.00%         35.00%  +10.00%
      20      5.00%         15.00%  +10.00%

The start, end and step are written as whole numbers. The step is at least 1, and is 1 without `by`.
A range has from 1 to 1,000 values. Its name holds a plain number, in that question alone. The lines
above aren't run again, so it can't be a name that they gave a value outside a procedure. The message
for a mistake or a stop at one value names it. `compare` and `for` can't be names, but `from`, `to`
and `by` can.

A change is a side's figure minus the first side's. It's worked out exactly and then rounded, and has
a sign unless it's exactly zero. A figure is `-` if its assumption can't happen or there's no finished
run to average, and so is a change that needs it. A `?` marks a change that the limit could undo:
- A change of chance, or of "at least", has one if the lower side's cut-off share is at least the gap.
  With no gap, it has one if either side has any run cut off. Without a `?`, it keeps its sign at any
  higher `--limit`.
- A change of averages has one if either side's cut-off share is 1% or more. That's only a rule of
  thumb, since a few very long runs can move an average by any amount.

### Folding long tails

`--fold P` shortens an answer's long tails. P is a percentage from 0.01 to 25, with at
most two decimal places and no `%`.

    $ ./odds -e 'show 6d10 count >= 8' --fold 7.5
    6d10 count >= 8
                 chance  at least                                  exactly
              0  11.76%   100.00%  ███████████                     117649/1000000
              1  30.25%    88.24%  ████████████████████████████    151263/500000
              2  32.41%    57.98%  ██████████████████████████████  64827/200000
              3  18.52%    25.57%  █████████████████▎              9261/50000
      4 or more   7.05%            ██████▋                         7047/100000
      Average: 1.80 (exactly 9/5)

The high tail is as many of the highest numbers as together have a chance below P, exactly and before
rounding. The low tail is the same for the lowest. A tail of two or more numbers becomes one row, such
as `17 or more` or `4 or less`, with their chances added up and no "at least". Every other row keeps
its figures, and so does the average.
- Yes, no and words aren't folded, and nor is a rare number between the tails.
- With `given`, the chances that count are those shown.
- If numbers are so rare that one is in both tails, it goes to the high one.
- In a side-by-side `compare`, a tail takes as many numbers as stay below P on every side that has
  odds. Its row has changes like any other, and the `at least` table leaves out its numbers. A
  `compare` with `for` isn't folded.

## What may surprise you

- `4d6 explode count 6` is 0 in every run that finishes. An exploded die stays one die, so it never
  ends up showing 6.
- `6d10 count >= 9 - 1` subtracts 1 from the count. To lower the target, write `count >= (9 - 1)`.
- In `compare a, b given a + b >= 10`, only the last side has the assumption. Write `given` on each
  side that needs it.
- A loop that's cut off by the limit takes its share from every later question, even one that has
  nothing to do with it.
- A misspelt word in a test is just no. If `w` is `"hit"`, then `w == "Hit"` is no, with no warning.
- If you repeat an option other than `-e`, only its last value is read.
- A range is much slower if its first value skips a slow procedure that the others call, since only
  the first value's work is kept for the rest. Start the range at a value that calls it.

## The limit

A run is cut off if a `while` loop needs more than 20 passes, or a die more than 20
extra rolls. `--limit` changes that number. Those runs get their own row, `(cut off)`, and the rows
add up to exactly one. Any other row's true chance is at least what's shown, and at most that plus
the cut-off share. That holds with `given` too, which never rules out a run that was cut off.

## Large scripts

The program follows every run at once, and merges the runs that are in the same state. So time and
memory go by the number of different states. If any one set of chances would hold more than
2,000,000, the script is stopped, with a message that says where, and no odds. `--max-states` changes
that number, and never changes an answer. Each of these is counted by itself:
- the states at one point in the script, which are the values of the variables that are still
  needed, along with the result of a condition or the count of a `repeat` that's being worked out;
- the faces of one die, or all that it can add up to if it explodes;
- the pools or totals of one roll, also partway through it. Keeping just some of n dice usually
  takes more than n;
- the outcomes of one expression or question, or of one side of a `compare` at one value.

Equal ones count once, and the cut-off share doesn't count. Nor does it count how large each state is,
or how many sets are kept. So time and memory have no cap, and a roll of many thousands of dice can
still run out of memory.

Saved rolls multiply. Five ability scores have a million states, and six are too many. Add them up
as you go, and there are only 91:

    sum = 0
    repeat 6 { sum += 4d6 drop lowest }
    show sum

`1000d6`, or a fight of 60 hit points against 80, takes a few seconds. A pool that's saved, or passed
to a procedure, and then looked into die by die costs the most: 15d10 has 1,307,504 states, and takes
1.5 GB. Steps cost least in this order: `reroll` by face and `explode`, then `keep` and `drop`, then
`count`.

Exploding dice have many more states, so `p = 4d6 explode; show highest(p)` is stopped. If you then
only add up, keep, drop or count the dice, save the pool before it explodes, and explode it in the
question, as in `p = 4d6; show highest(p explode)`. That doesn't help if you go on to reroll the
highest or lowest, so `4d6 explode reroll lowest` is stopped either way. Lower the limit for that
one: with `--limit 5`, it takes under a second, and about 0.01% is cut off.

A costly roll is worked out once for each set of numbers that goes into it, wherever it's written.
Three things can still take half a minute or more with few states:
- rerolling and then exploding a saved pool in one go, as in `p reroll 1 explode keep highest 3` on
  7d10. Save `p reroll 1` first.
- subtracting one large roll from another, with modifiers that differ in every state. Compare the
  two instead, as in `3d10 explode + hero >= 3d10 explode + troll`.
- passing a large pool to a procedure that loops, since each pool gets a call of its own. Roll it
  inside the procedure.

## What's proved, and what's tested

The proofs cover the sums that an answer is built from, and not the whole way from a script to its
answer. Two jobs are only tested, for every rule below:
- reading your script and options, and choosing the right sums for them;
- laying out the answer: its labels, which figure goes where, and writing the numbers, signs and `?`.

Nor is it proved that a script finishes.

These things are proved about chances:
- In every set of chances, the outcomes and the cut-off share add up to exactly one. No outcome is
  listed that has no chance.
- Each face on a die's list is equally likely. Listing the faces is only tested.
- When outcomes merge, the new one is as likely as all those that it came from.
- When one roll follows another, chances are multiplied along each way to a result, and those ways
  are added up. Each further roll is matched with the outcome that led to it, from one step of a pool
  to the next and everywhere else. A run that was cut off stays cut off. That the further roll is the
  one that the script asks for, also when it's remembered from earlier work, is only tested.
- When a branch or a loop divides the runs, each group has just its own runs, with the chances that
  they had. The groups are put back together as in the rule above.
- Assuming an event removes just the finished runs where it didn't happen. The others and the cut-off
  share stay in proportion.
- A die's faces, and the results of a further roll, never outnumber the states allowed. The rules
  above hold however many are allowed. That a script isn't stopped too soon is only tested.

These are proved about dice and numbers:
- A pool is always in order, with ties settled by the kind of die. Once its dice are known, its total
  is exact, and taking the highest or lowest takes the right number, loses none and never passes over
  a better one. But most rolls, even `3d6`, take shortcuts that add, keep, drop or count the dice as
  they're rolled, and those are only tested. So is the shortcut that compares two rolls.
- Arithmetic on two numbers is exact, and is refused only if there's no answer or it doesn't fit.
- A range's values go from its start, by its step, as far as they can without passing its end. A
  range is refused just if it would have no values, or more than 1,000.

These are proved about answers:
- No odds are printed unless the script was read and run to its end, without finding a mistake or
  being stopped. Finding the mistakes is only tested.
- A histogram has a row for each outcome that's left after any folding, and one for the cut-off share
  if there is any. Before rounding, the chances, "at least" and average are exact. Rounding to two
  places is never out by more than 0.005. The chance of what's assumed is only tested.
- The tails that `--fold` finds are just those described above, for one side or several. Each gets the
  sum of its chances. Every other outcome keeps its chance, a number that isn't folded keeps its "at
  least", and the cut-off share stays the same. That the average stays the same is only tested.
- In a side-by-side `compare`, a side's chances, average and cut-off share are exact, given that side's
  odds. So is "at least", if the table lists all of the side's numbers in order. It's only tested that
  it does, that a side has the odds that `show` would give it, and that a `compare` with `for` picks
  out the right average or chance of yes.
- A change is the exact difference of two figures, and is found to need a `?` just when the rules
  above say so.
- A change of chance, or of "at least", that needs no `?` keeps its sign as long as each chance ends
  up between what's shown and that plus its cut-off share. That a higher limit keeps them there is
  only tested.

One thing is checked each time, and not proved: that cancelling a fraction divides both of its parts
exactly. The proofs about further rolls, histograms and `compare` rely on that.

It's only tested that a script is read and run as this page says. That includes saved and independent
rolls, pools, the limit, forgetting variables so that states merge, and sharing work between states.
The model in src/model makes up small scripts, and plays out every run of each, one at a time. The
program has to agree with it on:
- every chance, and which operator binds tighter;
- whether any run reaches a mistake, and that the one reported is of the kind and in the place that
  some run reaches;
- the printed labels and numbers: the order of the rows, lowest terms, percentages, "at least", the
  average, and the chance of what's assumed;
- pairs of steps on small pools, including ties between unlike dice;
- all that a `compare` prints apart from its spacing, where the model plays out each side at each
  value as a script of its own. For its mistakes, the place and the value are tested by examples;
- what `show` and `compare` print with `--fold`, also for made-up dice with many faces.

That a row's true chance is between what's shown and that plus the cut-off share, also with `given`,
is tested by comparing each limit with the next. So is that a change with no `?` keeps its sign.
Made-up scripts also test that `--max-states` gives the same output as a larger number or no odds,
that each question prints what it would alone, that no two rows look alike, and that the kind of line
end makes no difference. Mistakes in how a script is written, large scripts, remembering a costly
roll, speed, the bars and the layout, and the command line are tested by examples.
