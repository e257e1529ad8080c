// How the screen is laid out. The tests of what the keys do are in view_tests/, by subject.
import ./grid { Grid }
import ./keyboard { down, right }
import ./view_tests/bench { Bench }

test "the grid grows to fill the terminal" {
  var bench = Bench(Grid(3, 3), size: (100, 30))
  lines = bench.press("").lines().map(line => Text(line))
  expect lines.count(line => line.contains("┼") or line.contains("   !   ")) == 5
  expect lines.count(line => line.contains("│" + " ".repeat(17) + "│")) >= 21
}

test "a grid that doesn't fit scrolls to the cursor" {
  var bench = Bench(Grid(99, 99), size: (80, 24))
  expect bench.press(right.repeat(98) + down.repeat(98) + "z").contains("Z")
}

test "any size of terminal can be drawn" (columns: u8, rows: u8) {
  var bench = Bench(Grid(15, 15), size: (Int(columns), Int(rows)))
  expect bench.press("a").lines().size <= rows
}

test "the list of keys fits a small terminal, and the key that closes it does nothing else" {
  var bench = Bench(Grid(3, 3), size: (80, 24))
  screen = bench.press("?")
  expect screen.contains("load a word list") and screen.contains("fits there")
  expect not screen.contains("…")
  expect not bench.press("a").contains("load a word list") and bench.rows() == ".../.../..."
}
