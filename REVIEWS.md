# Reviews

## 2027-01-07, after `--fold`

Tried, on the built program:
- About 1,700 made-up scripts against a separate model that merges only equal runs and forgets
  nothing. They had saved and mixed pools, every step, a procedure, loops, `given`, small limits and
  `--fold`. Every row, fraction and average agreed, and so did which scripts had a mistake.
- `--fold` with tails of exactly P, negative numbers, sides with no odds, a word that looks like a
  folded row, and wrong values of P.
- Odd words, 64-bit edges, deep nesting, the largest die, a link, a pipe, text that's cut short or
  isn't UTF-8, a full disk, and the program's own output as its script. Nothing panicked.
- Timing about 35 large rolls, ranges and fights, which found bugs 1 and 2.

### Bugs
1. **A short fight with an opposed roll takes two minutes.**

       hero = 40
       troll = 40
       while hero > 0 and troll > 0 {
         if 3d10 explode >= 3d10 explode { troll -= 2d6 } else { hero -= 2d6 }
       }
       show hero > 0

   It should take a second or so. README.md says that time goes by the number of states, and that a
   fight of 60 against 80 takes a few seconds. With the condition moved into
   `define wins() { return 3d10 explode >= 3d10 explode }`, the same output takes 0.4 s, and fits in
   `--max-states 5000`. As written, it took 118 s and 120 s, with nothing printed meanwhile. The
   answer, yes 55.43%, is the same. With `3d6 explode`, `d6` damage and 20 hit points, it's 12 s
   against 0.2 s.

2. **Passing one call's result to the next takes a minute for six attacks.**

       define attack(roll, hp) { if roll >= 12 { return hp - d8 }; return hp }
       show attack(d20, attack(d20, attack(d20, attack(d20, attack(d20, attack(d20, 30))))))

   It should be instant, as there are only 49 outcomes. `hp = 30; repeat 6 { hp = attack(d20, hp) };
   show hp` prints the same rows in 0.01 s. As written, it took 62 s and 67 s. Five attacks take 3 s,
   so each one more costs about 20 times as much.

3. **An earlier question can change a later question's odds.** This needs two kinds of custom dice
   that tie, so it's rare.

       show 1 given d[1,9] > 0
       show [d[1,2], d[1,9]] reroll lowest >= 10

   The second answer should be yes 5/8, as it is when it stands alone. Rule 5 in NOTES.md says that
   a question with `given` has no effect on later questions. The program gives 3/4. It also gives
   3/4 after a plain `show d[1,9]`, but 5/8 after `compare d[1,9]`. The rule in NOTES.md for ties
   ("in the order they're first written") does lead to 3/4, so the two rules disagree, and rule 5 is
   the one that must always hold.

### For the owner to decide
Each of these follows README.md or NOTES.md, but could mislead a game master.
- `show 4d6 explode count 6` is 0 in every run that finishes, with no warning. An exploded die stays
  one die, so it never shows 6. For the same reason, `6d10 explode count >= 8` never counts an extra
  roll as another success, as many games do.
- `show 6d10 count >= 9 - 1` counts nines and tens and then subtracts 1, so it has a row for -1.
  Someone who writes `count >= target - bonus` most likely means `count >= (target - bonus)`.
- With `p = d6`, `q keep highest(p)` quietly keeps that many dice. It's refused only if p can hold
  two or more.
- `--fold 99 --fold 1` is accepted, as only the last value is read.
- `show (d6 explode)d6 explode` hadn't finished after 100 s, and wasn't stopped for its size. It
  takes 5 s with `--limit 8`. Time has no cap, and nothing tells the user what to lower.

## 2027-01-07, a second look

The program is the same as above, so those three bugs are still open. Tried, on the built program:
- 250 made-up mixed pools of up to 27 dice, with `reroll`, `explode`, `keep`, `drop` and `count`,
  against a separate model. Also `400d6`, `900d10 count >= 8` and a loop of 600 passes, against sums
  worked out separately. Every fraction agreed.
- 300 made-up ranges, with procedures, saved rolls, `given` and small limits. Each side's figure and
  cut-off share agreed with `show` at each value, and a later question was unchanged.
- Emoji, invisible letters and terminal codes in a script, an empty word, a folder, a closed input,
  odd limits, the widest range, and the deepest blocks around the deepest brackets. Nothing panicked.
- Timing about 60 scripts, many beside another way to write the same thing. That found the bugs
  below. I found no wrong odds.

### Bugs
1. **Rolling a pool again until it's good enough takes three minutes.**

       p = 7d10
       while highest(p) < 8 { p = 7d10 }
       show p count >= 8

   It should take about a second. README.md says that time goes by the number of states, and 7d10
   has 11,440. With `{ p = 0; p = 7d10 }` as the body, the same output takes 0.6 s. As written, it
   took 195 s. With 6d10, it's 37 s against 0.2 s. `repeat 2 { p = 7d10 }; show highest(p)` is slow
   too, and hadn't finished after 40 s.

2. **A range that starts at 0 can take 40 times as long as one that starts at 1.**

       define fight() {
         a = 60; b = 80
         while a > 0 and b > 0 {
           if d20 >= 8 { b -= 2d8 }
           if b > 0 and d20 >= 11 { a -= 2d6 }
         }
         return a > 0
       }
       define survive(n) { repeat n { if not fight() { return no } }; return yes }
       compare survive(n) for n from 0 to 40

   It should take a few seconds, since `from 1 to 40` takes 2.7 s, and the one further row has no
   fight in it. It took 104 s, and the other 40 rows are the same. Up to 30, it's 68 s against 2.5 s.

3. **Exploding a saved pool and keeping some of it takes minutes.**

       p = 8d10
       show p explode keep highest 4

   It should take seconds. `show 8d10 explode keep highest 4` prints the same rows in 0.2 s, and
   8d10 has only 24,310 states. It took 249 s. With 7d10 and the highest 3, it's 85 s against 0.1 s.
   README.md warns that saved pools cost the most, but it also advises saving a pool before it
   explodes. With no saved pool, `show 6d10 reroll lowest explode keep highest 3` hadn't finished
   after 100 s.

### For the owner to decide
Each of these follows README.md or NOTES.md, but could mislead a game master.
- A change of averages can have the wrong sign and no `?`. After
  `define wait() { n = 1; while d5 != 1 { n += 1 }; return n }`, the question
  `compare 4 + (d10 count <= 9), wait()` gives 4.90 vs 4.80 (-0.10), with 0.92% cut off. With
  `--limit 200`, it's 4.90 vs 5.00 (+0.10). README.md does call the 1% a rule of thumb.
- In `a = d6; b = d6; compare a, b given a + b >= 10`, only the last side has the assumption, so the
  averages are 3.50 vs 5.33 for two like dice. The title, `a vs b given a + b >= 10`, reads as if
  both had it.
- A loop that's cut off takes its share from every later question, even one that has nothing to do
  with it. After `n = 0; while d20 > 1 { n += 1 }`, `show d2` has 34.06% cut off.
- A word that's misspelt in a test, as in `w == "Hit"` where w is "hit" or "miss", is just no in
  every run.
- README.md's advice to save the pool before it explodes doesn't help its own second example.
  `p = 4d6; show p explode reroll lowest` is stopped too, after 16 s.
