import ./parser

fn drawn(source: Str, limit: Size = 1) -> Text {
  script = parser.parse(source)
  :side_by_side(sides) = interpreter.run(script, limit)[0] else panic("it isn't a `compare`")
  side_by_side(sides, script.words).trim_end()
}

test "one side has its chances, running totals and average" {
  expect drawn("compare d2") == """
    d2
        chance       d2
             1   50.00%
             2   50.00%
      at least       d2
             1  100.00%
             2   50.00%
      Average: 1.50
    """
}

test "there is a row for each outcome of any side, and only numbers have running totals" {
  expect drawn(`compare "b", d2 == 1 as "coin", "yes"`) == """
    "b" vs coin vs "yes"
      chance      "b"    coin    "yes"
         yes    0.00%  50.00%    0.00%
          no    0.00%  50.00%    0.00%
           b  100.00%   0.00%    0.00%
       "yes"    0.00%   0.00%  100.00%
    """
}

test "a side with no figure has a dash" {
  expect drawn(`compare d1 explode as "stuck", 1 given no as "never", 2`) == """
    stuck vs never vs 2
         chance    stuck  never        2
              2    0.00%      -  100.00%
      (cut off)  100.00%      -    0.00%
       at least    stuck  never        2
              2    0.00%      -  100.00%
      Average of the runs that finished: - vs - vs 2.00
    """
  expect drawn(`compare 1 given no as "never"`) == "never\n  chance  never\n  Average: -"
}
