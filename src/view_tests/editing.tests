// Typing, moving, blocks, locks and undo.
import /src/drawn { grid_of }
import /src/grid { Grid }
import /src/keyboard {
  backspace, ctrl_h, delete, down, fill_key, left, redo_key, refill_key, right, shift_tab, undo_key,
  up,
}
import ./bench { Bench }

test "letters go across, and down after Space" {
  var bench = Bench(Grid(3, 3))
  _ = bench.press("caT ten")
  expect bench.rows() == "CAT/..E/..N"
}

test "the arrows stop at the edges" {
  var bench = Bench(Grid(3, 2))
  _ = bench.press("{up}{left}a{down}{down}{right}{right}b")
  expect bench.rows() == "A../..B"
}

test "Backspace takes back what was typed, and Delete stays where it is" {
  var bench = Bench(Grid(3, 2))
  _ = bench.press("cat{backspace}{backspace}")
  expect bench.rows() == "C../..."
  _ = bench.press("{left}{delete}{backspace}o")
  expect bench.rows() == "O../..."
}

test "Ctrl-H erases as Backspace does" {
  var bench = Bench(Grid(5, 5))
  _ = bench.press("ab{ctrl_h}")
  expect bench.rows() == "A..../...../...../...../....."
}

test "Tab and Shift-Tab go through the entries in the order of their clues" {
  var bench = Bench(grid_of("#at/one"))
  expect bench.press("").contains("no entry here")
  for name in ["1 Across (2)", "3 Across (3)", "1 Down (2)", "2 Down (2)", "1 Across (2)"] {
    expect bench.press("\t").contains(name)
  }

  expect bench.press(shift_tab).contains("2 Down")
}

test "a block is mirrored until the mirror is turned off" {
  var bench = Bench(Grid(4, 3))
  expect bench.press(".").contains("Mirror: half turn") and bench.rows() == "#.../..../...#"
  expect bench.press("%{down}.").contains("left to right") and bench.rows() == "#.../#..#/...#"
  expect bench.press("%#").contains("Mirror: off") and bench.rows() == "#.../...#/...#"
}

test "typing stops at a block, and doesn't replace one" {
  var bench = Bench(grid_of("..#./...."))
  expect bench.press("abc{right}d").contains("is a block") and bench.rows() == "AC#./...."
}

test "a locked entry can be typed through, but not over" {
  var bench = Bench(Grid(3, 3))
  expect bench.press("!").contains("no letters")
  expect bench.press("cat!").contains("Locked.")
  expect bench.press(" x").contains("locked letter is in the way")
  _ = bench.press("ten")
  expect bench.rows() == "CAT/..E/..N"
  _ = bench.press(backspace.repeat(4))
  expect bench.rows() == "CAT/.../..."
}

test "a lock stays on when its letter is typed again, or a word or a fill goes through it" {
  var bench = Bench(grid_of("c../###"), "cat")
  _ = bench.press("!")
  _ = bench.press(each("c{left}", "\r", "{fill_key}\r", "{refill_key}\r"))
  expect bench.press("x").contains("locked letter is in the way") and bench.rows().starts_with("C")
}

test "undo goes back to where the change was made, and a new change drops what was undone" {
  var bench = Bench(Grid(3, 2))
  expect bench.press(undo_key).contains("Nothing to undo")
  _ = bench.press("ab{down}{undo_key}")
  expect bench.rows() == "A../..."
  expect bench.press("x{redo_key}").contains("Nothing to redo") and bench.rows() == "AX./..."
}
