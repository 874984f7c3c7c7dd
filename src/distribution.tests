const room = 1000  // No test here needs this many states.

fn die(sides: Size) -> Distribution<Int> { uniform(List.filled_by(sides, at => at + 1), room) }

fn chances(odds: Distribution<Int>) -> Text {
  var parts = odds.weights.keys().sorted().map(n => "{n}:{odds.share(odds.weights[n]).text()}")
  if not odds.cut_off.is_zero() { parts.push("cut:{odds.share(odds.cut_off).text()}") }
  parts.join(" ")
}

test "an outcome that's listed twice is twice as likely" {
  expect chances(uniform([1, 2, 2, 3], room)) == "1:1/4 2:1/2 3:1/4"
}

test "an event can be given by its odds" {
  expect chances(yes_or_no(Nat.from_u64(2), Nat.from_u64(4)).map(is_so => Int(is_so)))
    == "0:2/3 1:1/3"
  expect chances(yes_or_no(Nat.from_u64(2), Nat.zero()).map(is_so => Int(is_so))) == "1:1"
}

test "equal outcomes merge" {
  expect chances(die(6).map(face => face / 3)) == "0:1/3 1:1/2 2:1/6"
  expect chances(die(2).then(room, a => die(3).map(b => a + b))) == "2:1/6 3:1/3 4:1/3 5:1/6"
}

test "parts with different denominators are mixed exactly" {
  expect chances(die(3).then(room, sides => die(Size(sides)))) == "1:11/18 2:5/18 3:1/9"
  expect chances(certain(2).then(room, sides => die(Size(sides)))) == "1:1/2 2:1/2"
}

test "runs that are cut off keep their share through later steps" {
  odds = die(3).then(room, face => if face == 3 { all_cut_off() } else { certain(face) })
  expect chances(odds) == "1:1/3 2:1/3 cut:1/3"
  expect chances(odds.then(room, sides => die(Size(sides)))) == "1:1/2 2:1/6 cut:1/3"
  expect chances(odds.by_cases(room, face => face, (_, group) => group)) == chances(odds)
}

test "each case is carried forward by itself" {
  odds = die(6).by_cases(
    room,
    face => face > 2,
    (is_high, group) => {
      expect chances(group) == if is_high { "3:1/4 4:1/4 5:1/4 6:1/4" } else { "1:1/2 2:1/2" }
      if is_high { group.map(face => face / 5) } else { group }
    },
  )

  expect chances(odds) == "0:1/3 1:1/2 2:1/6"
}

type Faces = List<u8> where 1 <= it.size <= 12

test "carrying each case forward by itself is the same as following each outcome" (faces: Faces) {
  odds = uniform(faces.map(face => Int(face)), room).then(room, follow_up)
  in_groups = odds.by_cases(room, face => face % 3, (_, group) => group.then(room, follow_up))
  expect chances(in_groups) == chances(odds.then(room, follow_up))
}

fn follow_up(face: Int) -> Distribution<Int> {
  if face % 7 == 6 { all_cut_off() } else { die(Size(face % 7 + 1)).map(more => face + more) }
}
