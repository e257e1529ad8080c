// The shading and the suggestions, and the scores that rank them.
import extra/term_ui as ui
import /src/drawn { grid_of }
import /src/grid { Grid }
import /src/keyboard { backspace, escape, left, page_down, undo_key }
import ./bench { Bench }

test "the shading follows each change, and its undo" {
  var bench = Bench(grid_of("...#/####"), "cat cow dog emu")
  _ = bench.press(left)
  expect bench.top_row() == "---#"
  _ = bench.press("c")
  expect bench.top_row() == "C==#"
  _ = bench.press("a")
  expect bench.top_row() == "CAt#"
  _ = bench.press("{left}x")
  expect bench.top_row() == "CX!#"
  _ = bench.press(undo_key)
  expect bench.top_row() == "CAt#"
}

test "the suggestions follow the cursor and the letters" {
  var bench = Bench(grid_of(".../.##"), "cat dog do ca")
  expect bench.press(left).contains("DOG")
  screen = bench.press(" ")
  expect screen.contains("DO ") and not screen.contains("DOG")
  expect not bench.press("c").contains("DO ")
}

test "a long list of suggestions scrolls to the selection" {
  words = List.filled_by(26, at => "a{Char(u8(at + 'a'))}").join(" ")
  var bench = Bench(grid_of("a./##"), words, size: (80, 14))
  expect not bench.press(left).contains("AZ")
  _ = bench.press(page_down.repeat(3))
  expect ui.highlighted_text(bench.frame()).contains("AZ")
}

test "Enter places the selected suggestion, as one change" {
  var bench = Bench(grid_of("...#/####"), "cat;70 cow;60 dog")
  expect bench.press(left).contains("3 of 3 fit")
  _ = bench.press("]]]][\r")
  expect bench.rows() == "COW#/####"
  expect bench.press("\r").contains("no suggestion")
  _ = bench.press(undo_key)
  expect bench.rows() == "...#/####"
}

test "the best suggestion doesn't leave another entry with nothing" {
  var bench = Bench.with_starter(Grid(5, 5))
  expect bench.press("heart\t\t\r").contains("7 Across") and bench.app.editor.entry() is not none
  expect not bench.app.has_work() and bench.app.outlooks.all(each => each.pressure != :stuck)
}

test "a dead end isn't counted among the words that fit" {
  var bench = Bench(grid_of(".../.##/.##"), "zoo cat cow")
  expect bench.press("").contains("2 of 3 fit")
}

test "scoring a suggestion ranks it again, 0 bans it, and both can be undone" {
  var bench = Bench(grid_of("ca.#/####"), "cat;60 cab;50")
  expect bench.press("]=").contains("Word;score: CAB;")
  expect bench.press("90\r").contains("CAB scores 90.") and bench.app.word_at_hand() == "CAB"
  expect bench.press("=0\r").contains("isn't allowed") and bench.top_row() == "CAt#"
  expect bench.press(undo_key).contains("2 of 2 fit") and bench.app.word_at_hand() == "CAB"
  _ = bench.press(undo_key)
  expect bench.app.word_at_hand() == "CAT"
}

test "a new word can be added, and a bad answer can be corrected or dropped" {
  var bench = Bench(grid_of("qi.#/####"))
  expect bench.press("=qis;101\r").contains("from 0 to 100") and bench.app.prompt is not none
  expect bench.press("{backspace}\r").contains("QIS scores 10.") and bench.top_row() == "QIs#"
  _ = bench.press("=5{escape}")
  expect bench.app.prompt is none and bench.app.editor.lexicon().score("QIS") == 10
}
