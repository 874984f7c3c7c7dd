# Roll five dice and take the best. House rule: push your luck to reroll the two lowest.
define outcome(pool) {
  if pool count 6 >= 2 { return "critical" }
  if highest(pool) == 6 { return "success" }
  if highest(pool) >= 4 { return "partial" }
  return "failure"
}

first = 5d6
pushed = first reroll lowest 2
show outcome(first) as "As rolled"
show outcome(pushed) given highest(first) < 6 as "Pushed, after rolling no six"
