# Is flanking too generous? House rule: a flanker rolls two d20s, and keeps the higher.
define hits(flanking, ac) {
  if flanking { return 2d20 keep highest + 7 >= ac }
  return d20 + 7 >= ac
}

define rounds(flanking, ac) {
  wounds = 0
  taken = 0
  while wounds < 15 {
    taken += 1
    if hits(flanking, ac) { wounds += d8 + 4 }
  }

  return taken
}

compare hits(no, 18) as "book", hits(yes, 18) as "house"
compare rounds(no, ac) as "book", rounds(yes, ac) as "house" for ac from 12 to 24 by 2
