import ./parser

// Names what's needed of each variable, just after the line that's marked by `mark = 0`. The mark
// has to be the last variable.
fn needed_at_mark(source: Str) -> Text {
  script = parser.parse(source)
  mark = script.parts.find_last_where(
    part => part is :statement(:assign(slot, _)) and slot == script.variable_count - 1
  ) else panic("the script has no mark")
  Planner(script.procedures)
    .after_each_part(script.parts, script.variable_count)[mark][1..script.variable_count - 1]
    .map(need => copy need.name)
    .join(" ")
}

test needed_at_mark {
  `define f(x) { return x }; a = d6; b = d6; mark = 0; show f(a) + size(f(b))` => "value dice"
  `a = 2d6; b = 2d6; c = 0; mark = 0; c = a; show b + highest(c)`     => "dice value nothing"
  `a = 1; b = 1; mark = 0; show a`                                    => "value nothing"
  `a = 1; b = 1; mark = 0; a = 2; show a given b > 0`                 => "nothing value"
  `a = 1; b = 1; mark = 0; if d2 == 1 { a = 2; b = 2 } else { b = 3 }; show a + b` => "value nothing"
  `a = 1; b = 1; c = 1; mark = 0; while a < 9 { c = d6; a += c + b }` => "value value nothing"
  `a = 1; b = 1; mark = 0; repeat b { a = 2 }; show a`                => "value value"
}
