// The model's scripts seldom have enough outcomes to fold. So each side here is one die with many
// faces, whose chances come from counting them.
import big { Nat }
import random
import ../running
import ./compared { Trial }
import ./model { Ending, Endings }
import ./printed { Fold }

// Turns the faces above 4 into endings that aren't numbers.
const procedure = `define f(x) { while x == 5 {}; if x == 6 { return yes }`
  + `; if x == 7 { return "2 or more" }; if x == 8 { return "-3" }; return x }`

fn ending_of(face: Int) -> Ending {
  match face {
    5 => :cut_off
    6 => :shown(:truth(true))
    7 => :shown(:word("2 or more"))
    8 => :shown(:word("-3"))
    else => :shown(:number(face))
  }
}

data Side { text: Text, endings: Endings }

// With 20 or 40 faces, a tail often comes to exactly P. A side with few numbers has tails that
// overlap.
fn next_side(edit rng: random.Rng) -> Side {
  if rng.below(10) == 0 { return Side { text: "1 given no", endings: Endings() } }
  (numbers_in_ten, lowest) = ([1, 3, 8, 10, 10][rng.below(5)], rng.below(4) - 4)
  var faces = List<Text>(), endings = Endings()
  for _ in 0..[20, 37, 40][rng.below(3)] {
    is_number = rng.below(10) < numbers_in_ten
    face = if is_number { lowest + rng.below(4) + rng.below(3) } else { 5 + rng.below(4) }
    faces.push("{face}")
    edit weight = endings.get_or_insert(ending_of(face), Nat.zero())
    weight = weight.add(Nat.from_u64(1))
  }

  Side { text: "f(d[{faces.join(", ")}])", endings }
}

// Tries a `show` and a `compare`, and returns the lines of the `show`.
fn try_one(edit rng: random.Rng) -> List<Text> {
  fold = Fold(250 * (1 + rng.below(10)))
  sides = List.filled_by(Size(1 + rng.below(3)), _ => next_side(edit rng))
  titled = List.filled_by(sides.size, at => "{sides[at].text} as \"s{at}\"")
  trial = Trial {
    source: "{procedure}\ncompare {titled.join(", ")}",
    limit: 1,
    has_range: false,
    rows: [(0, sides.map(side => copy side.endings))],
    fold,
  }

  expect trial.disagreement() == ""

  source = "{procedure}\nshow {sides[0].text}"
  text = running.drawn(source, 1, fold: printed.threshold(fold))[0].text
  lines = printed.expected_lines(sides[0].endings, source, false, true, fold)
  expect printed.printed_lines(text) == lines
  lines
}

test "folded rows are what counting the faces gives" (seed: u64) {
  var rng = random.new(seed)
  for _ in 0..5 { _ = try_one(edit rng) }
}

// Otherwise a change above could leave that test with nothing to find.
test "made-up dice reach each kind of folded row" {
  var rng = random.new(1)
  answers = List.filled_by(300, _ => try_one(edit rng).join("\n"))
  expect answers.any(text => text.contains(" or less ") and text.contains("\n1 or more "))
  expect answers.any(text => text.contains("\n\"2 or more\" "))

  // Every number is folded here, so there's no "at least".
  expect answers.any(text => text.starts_with("chance exactly") and text.contains(" or less "))
}
