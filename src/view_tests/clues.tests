// What the panel says of a complete entry, and writing its clue and the heading.
import /src/drawn { grid_of }
import /src/grid { Grid }
import /src/keyboard { author_key, clear_line, down, left, save_key, title_key, undo_key }
import ./bench { Bench }

test "a complete entry shows its score" {
  var bench = Bench(Grid(3, 3), "cat;60")
  expect bench.press("cat").contains("Its score is 60.")
  expect bench.press("x").contains("isn't in your word lists")
}

test "a repeated entry is pointed out" {
  var bench = Bench(grid_of("cat/a##/t##"), "cat")
  expect bench.press("").contains("repeated")
}

test "clues are asked for one after another, until every complete entry has one" {
  var bench = Bench(grid_of("cat/o#./w#."))
  expect bench.press("'").contains("Clue for CAT:")
  expect bench.press("It purrs\r").contains("Clue for COW:")
  screen = bench.press("It moos\r")
  expect bench.app.prompt is none
    and screen.contains("It moos")
    and screen.contains("2 of 3 entries")
  expect bench.press("\t'").contains("needs all of its letters")
}

test "a clue stays with its answer, and can be changed, removed and brought back" {
  var bench = Bench(grid_of("###/cat"))
  _ = bench.press("{down}'Pet\r")
  expect not bench.press("b").contains("Pet")
  expect bench.press("{left}c").contains("Pet")
  expect bench.press("'s\r").contains("Pets")
  expect bench.press("'{clear_line}\r").contains("0 of 1 entries")
    and bench.press(undo_key).contains("Pets")
}

test "the title and the author are shown" {
  var bench = Bench(Grid(3, 3))
  screen = bench.press("{title_key}Farmyard\r{author_key}Ann\r")
  expect screen.contains("Farmyard") and screen.contains("by Ann")
}

test "Ctrl-S in a prompt says why it didn't save" {
  var bench = Bench(Grid(3, 3))
  expect bench.press("{title_key}Half a title{save_key}").contains("Press Enter or Esc first")
}
