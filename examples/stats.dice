# Is rerolling ones too generous, when we roll up an ability score?
show 4d6 drop lowest as "By the book"
show 4d6 reroll 1 drop lowest as "House rule: reroll ones"

# How often does a character start with an 18?
best = 0
repeat 6 { best = max(best, 4d6 reroll 1 drop lowest) }
show best == 18 as "An 18 among six scores, with the house rule"
