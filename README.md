# odds

Exact odds for house rules. You write a small procedure that rolls dice, and `odds` runs every
outcome at once, merging the states that match. It prints a histogram with exact fractions.

    $ stet build -o odds
    $ ./odds -e 'a = d4; b = d4; show max(a, b) given a + b >= 5'
    max(a, b) given a + b >= 5
         chance  at least                                  exactly
      3  30.00%   100.00%  ████████████▉                   3/10
      4  70.00%    70.00%  ██████████████████████████████  7/10
      Average: 3.70 (exactly 37/10)
      Chance of what's assumed: 62.50% (exactly 5/8)

A script can also come from a file or from standard input. examples/ has three to start from.

    $ ./odds examples/stats.dice
    $ ./odds examples/duel.dice --limit 8 --no-fractions

It exits with 1 for a mistake in the script, and with 2 for a wrong option or an unreadable file.

## The language

    # A line ends at a line break or a semicolon. This is a comment.
    define attack(bonus) {
      roll = d20
      if roll == 20 { return 2d8 } else if roll + bonus >= 15 { return d8 }
      return 0
    }

    wounds = 0
    rounds = 0
    while wounds < 10 {
      repeat 2 { wounds += attack(5) }
      rounds += 1
    }

    show rounds
    show wounds given rounds == 1 as "Wounds, if it ends at once"

**A saved roll is one roll.** After `x = d6`, `x + x` is always even. `d6 + d6` is two independent
rolls, and so are two calls of a procedure.

| Write | For |
|-|-|
| `d20`, `3d6`, `n d6`, `(n + 1)d(sides)` | a pool of dice, which is its total wherever a number is wanted |
| `4d[-1, 0, 1]` | dice with your own faces |
| `[2d6, d8, 3]` | one pool, here of three dice and a plain number |
| `4d6 keep highest 3`, `4d6 drop lowest` | keeping or dropping either end, one die unless you say more |
| `2d6 reroll <= 2`, `2d6 reroll 1` | rolling each matching die once more, and keeping the new face |
| `5d6 reroll lowest 2` | the same for the lowest or highest dice |
| `d6 explode`, `d10 explode on >= 9` | rolling again while a die shows its top face, or matches. The rolls add up, and it stays one die |
| `6d10 count >= 8`, `6d6 count 1` | how many dice match |
| `highest(p)`, `lowest(p)`, `size(p)`, `total(p)` | a number from a pool |
| `+ - * / %`, `min(a, b)`, `max(a, b)`, `abs(a)` | arithmetic on whole numbers. `/` rounds down |
| `== != < <= > >=`, `and`, `or`, `not`, `yes`, `no` | conditions |
| `"hit"` | a word, to name an outcome |

Steps apply from the left, as in `4d6 reroll 1 keep highest 3`, and before any arithmetic. They work
on a saved pool too, and leave it as it was. A procedure sees only its own variables, and can call
the procedures above it.

**Questions.** `show` prints the odds of a number, a condition or a word, at that point in the
script. It can't be inside `{ }`. `given` assumes that something happened, for that question alone,
and `as` gives a title.

**The limit.** A run is cut off if a `while` loop needs more than 20 passes, or a die more than 20
extra rolls. `--limit` changes that number. Those runs get their own row, `(cut off)`, and the rows
add up to exactly one. Any other row's true chance is at least what's shown, and at most that plus
the cut-off share. That holds with `given` too, which never rules out a run that was cut off.

**Size.** Time and memory go by the number of different states, and nothing limits it. `1000d6`, or
a fight of 60 hit points against 80, takes about two seconds. A pool that's saved and then looked
into die by die costs the most: 12d10 has 293,930 states.

## What's proved, and what's tested

Proved, for the calls that return:
- In every set of chances that the program works out, the outcomes and the cut-off share add up to
  exactly one, and so do the weights behind a histogram's rows.
- Each face on a die's list is equally likely. The step that merges in the results of one state adds
  exactly their shares to each outcome, and a further roll never shrinks the cut-off share. Listing
  the faces, and giving that step the right results, are only tested.
- `given` removes just the outcomes that its test refuses. The others and the cut-off share stay in
  proportion.
- Arithmetic on two numbers, and a pool's total, are never wrapped or clamped.

Checked on every call: cancelling a fraction divides both of its parts exactly. The first two
proofs rely on that.

Only tested: that a script is read and run as this page says, which includes saved and independent
rolls, pools, the limit, and forgetting variables so that states merge. Generated scripts are
compared with a model that plays out every run one at a time (src/model). Lowest terms, the printed
text and the reporting of mistakes are tested by examples.
