fn texts(source: Str) -> Text { split(source).map(token => token.text).join("|") }

test texts {
  "3d6+2"               => "3|d|6|+|2|"
  "hp-=n d8 # ouch"     => "hp|-=|n|d|8|"
  "d6x damage d(2)"     => "d6x|damage|d|(|2|)|"
  "a<=b;c\nd"           => "a|<=|b|;|c|\n|d|"
  "(1 + # why\n  2)\n3" => "(|1|+|2|)|\n|3|"
}

test "each token has its kind" {
  expect split(`show d20 as "é #1"; x=`).map(token => token.kind)
    == [:keyword, :keyword, :number(20), :keyword, :quoted("é #1"), :line_end, :name, :symbol, :end]
}

test "text that isn't a token is refused where it starts" {
  expect split("1 + ×") fails Mistake { at: 4, .. }
  expect split("x \"open\ny\"") fails Mistake { at: 2, .. }
  expect split("\"a\u{1b}[2J\"") fails Mistake { at: 2, .. }
  expect split(" 9223372036854775808") fails Mistake { at: 1, .. }
}
