// What a script means is tested in interpreter.tests. These are about the ones that are refused.
fn complaint(source: Str) -> Text {
  _ = parse(source) catch mistake { return "{mistake.at}: {mistake.message}" }
  "accepted"
}

test complaint {
  ""                               => "accepted"
  "\n# nothing yet\n\nx = -(1 + d6) * 2; x += 1; show not x > 3 or no" => "accepted"
  "3d6"                            => "0: expected a line such as `x = 2d6` or `show x`, but found `3`"
  "x == 3"                         => "2: expected `=`, `+=` or `-=`, but found `==`"
  "x = x"                          => "4: `x` hasn't been given a value above"
  "hp -= 1"                        => "0: `hp` hasn't been given a value above"
  "show 3d"                        => "7: expected a value, but found the end of the script"
  "show 1 +\n2"                    => "8: expected a value, but found the end of the line"
  "show (1"                        => "7: expected `)`, but found the end of the script"
  "show 1 2"                       => "7: expected the end of the line, but found `2`"
  "show 1 < d6 < 4"                => "12: join two comparisons with `and`"
  "show 1 as one"                  => "10: expected a title in quotes, but found `one`"
  "if yes \{ x = 1"                => "14: expected `}`, but found the end of the script"
  "while yes x = 1"                => "10: expected `\{`, but found `x`"
  "repeat 2 \{ show 1 }"           => "11: `show` can't be inside \{ }"
  "repeat 2 \{ compare 1 }"        => "11: `compare` can't be inside \{ }"
  "compare 1 given yes as \"a\", # why\n\n 2" => "accepted"
  "compare"                        => "7: expected a value, but found the end of the script"
  "compare 1,\nshow 2"             => "11: expected a value, but found `show`"
  "compare 1\n, 2"                 => "10: expected a line such as `x = 2d6` or `show x`, but found `,`"
  "compare = 0"                    => "0: `compare` is part of the language, so choose another name"
  "count = 0"                      => "0: `count` is part of the language, so choose another name"
  "show 4d6 keep 3"                => "14: expected `highest` or `lowest`, but found `3`"
  "show d[]"                       => "7: expected a number for a face, but found `]`"
  `return 1`                       => "0: `return` has to be inside a `define`"
  `x = 1; define f() { return x }` => "27: `x` hasn't been given a value in this procedure"
  `define f() { x = 1 }; show x`   => "27: `x` hasn't been given a value above"
  `define f() { return f() }`      => "20: `f` hasn't been defined above"
  `define f(a b) {}`               => "11: expected `,` or `)`, but found `b`"
  `define f(count) {}`             => "9: expected a name, but found `count`"
  `define f(a, a) {}`              => "12: the name `a` is taken"
  `define max(a) {}`               => "7: the name `max` is taken"
  `define f(a, b) {}; show f(1)`   => "24: `f` takes 2 values"
  "show best(1)"                   => "5: `best` hasn't been defined above"
  "show max(d6)"                   => "5: `max` takes 2 or more values"
  "show abs()"                     => "5: `abs` takes 1 value"
  "show min(1 2)"                  => "11: expected `,` or `)`, but found `2`"
}

test "`p keep highest(p)` is refused, and doesn't keep every die" {
  expect complaint("p = 4d6; show p keep highest(p)")
    == "29: `p` would be how many dice to take, so leave it out, or write `total(p)` if you mean that"
  expect complaint("p = 4d6; show p reroll lowest(p)").ends_with("write `reroll == lowest(p)`")
}

test "a step that takes dice from an end accepts any number but the pool's own name" {
  pool = each("p", "(p)", "p reroll 1", "(p drop lowest) explode")
  step = each("keep", "drop", "reroll") + " " + each("highest", "lowest")
  start = "p = 4d6; n = d2; show {pool} {step}"
  for own in ["(p)", " (p)", " p"] {
    expect complaint(start + own).contains("`p` would be how many dice to take")
  }

  for other in ["", "(2)", "(n)", " n", " total(p)", " lowest(p)", "(p count 1)", " + p"] {
    expect complaint(start + other) == "accepted"
  }
}

test "a face can come from the pool itself" {
  step = each("count", "count ==", "reroll ==", "explode on")
  expect complaint("p = 4d6; show p {step} {each("p", "lowest(p)", "highest(p)")}") == "accepted"
}

test "deep nesting is a mistake, and not a crash" {
  expect complaint("show " + each("(", "-", "not ", "abs(").repeat(5000))
    .ends_with("this is nested too deeply")
  expect complaint("if yes \{ ".repeat(5000)).ends_with("this is nested too deeply")
}

test "a question's title is its own text, unless it's given one" {
  script = parse("show (2d6  + # luck\n  1)\nshow d4 as \"Dagger\"")
  expect script.parts[0] is :question(first) and first.title == "(2d6 + 1)"
  expect script.parts[1] is :question(second) and second.title == "Dagger"
}

// Returns the values of a range, or else what's wrong with it.
fn range_of(text: Str) -> Text {
  script = parse("compare n for n {text}") catch mistake { return mistake.message }
  :compare(_, some(range)) = script.parts[0] else panic("it has a range")
  range.values.map(number => "{number}").join(" ")
}

test range_of {
  "from 1 to 3"       => "1 2 3"
  "from -4 to -4"     => "-4"
  "from -3 to 3 by 3" => "-3 0 3"
  "from -3 to 2 by 3" => "-3 0"
  "from -9223372036854775807 to 9223372036854775807 by 9223372036854775807" => "-9223372036854775807 0 9223372036854775807"
  "from 2 to 1 by 5"  => "this range has no values"
  "from 0 to 1000"    => "this range has more than 1,000 values"
  "from -9223372036854775807 to 9223372036854775807" => "this range has more than 1,000 values"
  "from 1 to 2 by 0"  => "the step has to be at least 1"
  "from 2 to 1 by -1" => "the step has to be at least 1"
  "from 1 to d6"      => "expected a whole number, but found `d`"
  "from 1 + 1 to 3"   => "expected `to`, but found `+`"
  "from 1 to 2 + 1"   => "expected the end of the line, but found `+`"
  "to 3"              => "expected `from`, but found `to`"
}

test "a range may have 1,000 values" {
  expect range_of("from 1 to 1000").words().count() == 1000
  expect range_of("from 0 to 1999 by 2").words().count() == 1000
}

test "a range's name is known in its own question, and has to be new" {
  range = "for n from 1 to 2"
  for above in ["n = 1", "if no \{ n = 1 }"] {
    expect complaint("{above}; compare n {range}").contains("`n` was given a value above")
  }

  for later in ["show n", "n += 1", "compare n"] {
    expect complaint("compare n {range}; {later}").contains("`n` hasn't been given a value")
  }

  expect complaint("compare n\ncompare 1 {range}") == "8: `n` hasn't been given a value above"
  expect complaint("define f(n) \{ n = 1 }; compare n,\n\n n {range}; compare n {range}; n = 1")
    == "accepted"
}

test "`for` can't be a name, but `from`, `to` and `by` can" {
  expect complaint("for = 1") == "0: `for` is part of the language, so choose another name"
  expect complaint("compare 1 for for from 1 to 2") == "14: expected a name, but found `for`"
  expect complaint("compare 1 2 for n from 1 to 2") == "10: expected `,` or `for`, but found `2`"
  expect complaint("show 1 for n from 1 to 2").starts_with("7: expected the end of the line")
  expect complaint(
    "to = 1; by = 1; compare 3d6 keep highest from + to + by for from from 1 to 2 by 1"
  ) == "accepted"
}

// The interpreter remembers a roll by its die's position.
test "questions share a custom die wherever the order of ties allows" {
  script = parse("show d[1, 2] + d[1, 9]; show d[9, 1]; compare d[1, 2], d[1, 9]; x = d[1, 9]")
  expect script.custom_dice == [[1, 2], [1, 9]]
}
