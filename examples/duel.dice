# A fighter against an ogre. House rule: a natural 20 deals full damage, plus a roll.
define attack(bonus, armor, sides) {
  roll = d20
  if roll == 20 { return sides + d(sides) + 3 }
  if roll + bonus >= armor { return d(sides) + 3 }
  return 0
}

fighter = 20
ogre = 26
rounds = 0
while fighter > 0 and ogre > 0 {
  rounds += 1
  ogre -= attack(6, 11, 10)
  if ogre > 0 { fighter -= attack(5, 16, 12) }
}

if fighter <= 0 {
  result = "falls"
} else if fighter <= 10 {
  result = "wins, bloodied"
} else {
  result = "wins easily"
}

show result as "The fighter"
show rounds given ogre <= 0 as "Rounds, when the fighter wins"
