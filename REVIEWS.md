# Reviews

## 2027-01-07, after `--fold`

Tried, on the built program:
- About 1,700 made-up scripts against a separate model that merges only equal runs and forgets
  nothing. They had saved and mixed pools, every step, a procedure, loops, `given`, small limits and
  `--fold`. Every row, fraction and average agreed, and so did which scripts had a mistake.
- `--fold` with tails of exactly P, negative numbers, sides with no odds, a word that looks like a
  folded row, and wrong values of P.
- Odd words, 64-bit edges, deep nesting, the largest die, a link, a pipe, text that's cut short or
  isn't UTF-8, a full disk, and the program's own output as its script. Nothing panicked.
- Timing about 35 large rolls, ranges and fights, which found bugs 1 and 2.

### Bugs
1. **A short fight with an opposed roll takes two minutes.**

       hero = 40
       troll = 40
       while hero > 0 and troll > 0 {
         if 3d10 explode >= 3d10 explode { troll -= 2d6 } else { hero -= 2d6 }
       }
       show hero > 0

   It should take a second or so. README.md says that time goes by the number of states, and that a
   fight of 60 against 80 takes a few seconds. With the condition moved into
   `define wins() { return 3d10 explode >= 3d10 explode }`, the same output takes 0.4 s, and fits in
   `--max-states 5000`. As written, it took 118 s and 120 s, with nothing printed meanwhile. The
   answer, yes 55.43%, is the same. With `3d6 explode`, `d6` damage and 20 hit points, it's 12 s
   against 0.2 s.

2. **Passing one call's result to the next takes a minute for six attacks.**

       define attack(roll, hp) { if roll >= 12 { return hp - d8 }; return hp }
       show attack(d20, attack(d20, attack(d20, attack(d20, attack(d20, attack(d20, 30))))))

   It should be instant, as there are only 49 outcomes. `hp = 30; repeat 6 { hp = attack(d20, hp) };
   show hp` prints the same rows in 0.01 s. As written, it took 62 s and 67 s. Five attacks take 3 s,
   so each one more costs about 20 times as much.

3. **An earlier question can change a later question's odds.** This needs two kinds of custom dice
   that tie, so it's rare.

       show 1 given d[1,9] > 0
       show [d[1,2], d[1,9]] reroll lowest >= 10

   The second answer should be yes 5/8, as it is when it stands alone. Rule 5 in NOTES.md says that
   a question with `given` has no effect on later questions. The program gives 3/4. It also gives
   3/4 after a plain `show d[1,9]`, but 5/8 after `compare d[1,9]`. The rule in NOTES.md for ties
   ("in the order they're first written") does lead to 3/4, so the two rules disagree, and rule 5 is
   the one that must always hold.

### For the owner to decide
Each of these follows README.md or NOTES.md, but could mislead a game master.
- `show 4d6 explode count 6` is 0 in every run that finishes, with no warning. An exploded die stays
  one die, so it never shows 6. For the same reason, `6d10 explode count >= 8` never counts an extra
  roll as another success, as many games do.
- `show 6d10 count >= 9 - 1` counts nines and tens and then subtracts 1, so it has a row for -1.
  Someone who writes `count >= target - bonus` most likely means `count >= (target - bonus)`.
- With `p = d6`, `q keep highest(p)` quietly keeps that many dice. It's refused only if p can hold
  two or more.
- `--fold 99 --fold 1` is accepted, as only the last value is read.
- `show (d6 explode)d6 explode` hadn't finished after 100 s, and wasn't stopped for its size. It
  takes 5 s with `--limit 8`. Time has no cap, and nothing tells the user what to lower.
