// A mistake in a script, found while it's read or while it runs.
//
// If runs can reach several mistakes, the one that's reported is the first that's met, and its
// message may name a value, as in "can be -2". A Distribution lists its outcomes in the order that
// they first came up, and `map` and `then` go through them in that order. So the order never
// changes a chance, but it does choose the message, and a shortcut has to list its outcomes as the
// longer way would:
// - A pool's `sums.Route` is chosen for the whole pool, and kept when some dice are set aside.
// - `Route.can_join` says when two lots of like dice may be rolled as one.
// - `sums.compared` lists first whichever of yes and no the first pair gives.
// - `Machine.merge_alike_runs` lets the first of the runs stand for them all.
import scan

// `at` is a byte offset into the script.
pub data Mistake { at: Size, message: Text }

// Says where the mistake is, and points to it in a copy of its line.
pub fn Mistake.describe(self, script_name: Str, source: Str) -> Text {
  place = scan.position(source, @at)
  (line, _) = source[source[..@at].find_last('\n').map(at => at + 1) else 0..].cut('\n')
  shown_line = line.trim_end().replace("\t", " ")
  pointer = " ".repeat(Size(place.column - 1)) + "^"
  "{script_name}:{place.line}:{place.column}: {@message}\n  {shown_line}\n  {pointer}"
}

test "a mistake is shown under its line" {
  mistake = Mistake { at: 12, message: "oh dear" }
  expect mistake.describe("a.dice", "x = 1\r\n\ty = ?\r\nz = 3")
    == "a.dice:2:6: oh dear\n   y = ?\n       ^"
  expect Mistake { at: 2, message: "more" }.describe("-", "x\n") == "-:2:1: more\n  \n  ^"
}
