fn die(sides: Size) -> Distribution<Int> { uniform(List.filled_by(sides, at => at + 1)) }

fn chances(odds: Distribution<Int>) -> Text {
  var parts = odds.weights.keys().sorted().map(n => "{n}:{odds.share(odds.weights[n]).text()}")
  if not odds.cut_off.is_zero() { parts.push("cut:{odds.share(odds.cut_off).text()}") }
  parts.join(" ")
}

test "an outcome that's listed twice is twice as likely" {
  expect chances(uniform([1, 2, 2, 3])) == "1:1/4 2:1/2 3:1/4"
}

test "equal outcomes merge" {
  expect chances(die(6).map(face => face / 3)) == "0:1/3 1:1/2 2:1/6"
  expect chances(die(2).then(a => die(3).map(b => a + b))) == "2:1/6 3:1/3 4:1/3 5:1/6"
}

test "parts with different denominators are mixed exactly" {
  expect chances(die(3).then(sides => die(Size(sides)))) == "1:11/18 2:5/18 3:1/9"
  expect chances(certain(2).then(sides => die(Size(sides)))) == "1:1/2 2:1/2"
}
