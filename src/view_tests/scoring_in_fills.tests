// Giving a score while a fill is being looked for, or is on offer.
import /src/drawn { grid_of }
import /src/editor
import /src/keyboard {
  clear_line, ctrl_c, down, escape, fill_key, give, load_key, polish_key, redo_key, save_key,
  undo_key,
}
import ./bench { Bench, hard_search, nine_words }

// AB is on offer, and the cursor is in it.
fn offering_ab() -> Bench {
  var bench = Bench.with_top_row_locked("qz/..", "ab;40 qa;90 zb;90")
  expect bench.press("{fill_key}{down}").contains("40 AB")
  bench
}

fn Bench.answer(self) -> Text? { @app.prompt?.answer }

fn Bench.suggested_score(self) -> Int? { (try @app.selected_suggestion()).score }

// Opens the prompt before the search has done any work, and then lets the search end.
fn Bench.end_behind_prompt(edit self, polishes: Bool) -> Text {
  @app.start_fill(:unlocked_squares, 0s)
  if polishes { @app.polish_fill(0s) }
  screen = @settle("={clear_line}ab;")
  expect @answer() == "ab;"
  screen
}

test "a score that's given during a fill shows at once, and is undone after the fill" {
  var bench = offering_ab()
  expect bench.press("").contains("=  score") and bench.press("=").contains("Word;score: AB;")
  screen = bench.press("60\r")
  expect screen.contains("60 AB") and screen.contains("Weakest: 60 (1 entry)")
  expect screen.contains("Here's a fill") and bench.rows() == "QZ/.."
  expect bench.press("\r").contains("kept") and bench.rows() == "QZ/AB"
  _ = bench.press(undo_key)
  expect bench.rows() == "QZ/.." and bench.suggested_score() == 60
  _ = bench.press(undo_key)
  expect bench.suggested_score() == 40
  expect bench.press(redo_key + redo_key).contains("Its score is 60.") and bench.rows() == "QZ/AB"
}

test "a score that's given during a fill stays if the fill is rejected" {
  var bench = offering_ab()
  _ = bench.press("=60\r")
  expect bench.press(each(escape, undo_key, ctrl_c)).contains("rejected")
  expect bench.rows() == "QZ/.." and bench.suggested_score() == 60
}

test "a search can be scored in before it has found anything, and stopping it keeps the score" {
  var bench = hard_search()
  expected = each("Searching", "Ran out of time")
  _ = bench.press("=zzz;")
  if expected != "Searching" { bench.session.advance(5s) }
  expect bench.press("").contains(expected) and bench.answer() == "zzz;"
  expect bench.press("7\r").contains(expected)
  expect bench.press(escape).contains("Stopped") and bench.app.editor.lexicon().score("ZZZ") == 7
}

test "during a fill, the score prompt starts with the entry as it's shown, and other keys are refused" {
  var bench = offering_ab()
  expect bench.press(" =").contains("Word;score: QA;")
  _ = bench.press(escape)
  screen = bench.press(each(">", load_key, save_key, "x"))
  expect screen.contains("Finish with this fill first.") and bench.app.prompt is none
  expect screen.contains("40 AB") and bench.rows() == "QZ/.."
}

test "the score prompt starts empty at an entry that sticks out, and the marks and the cursor stay" {
  var bench = Bench(grid_of(".../.#."), "emu;70 eh;10 up;10")
  expect bench.press(";{fill_key} =").contains("70 EMU") and bench.answer() == ""
  screen = bench.press("emu;75\r")
  expect screen.contains("75 EMU") and screen.contains("3 squares marked")
  expect bench.app.editor.cursor == editor.Cursor { at: 0, direction: :down }
  _ = bench.press("\r")
  expect bench.rows() == "EMU/.#."
}

test "Esc, Ctrl-C and a bad answer act on the prompt, and not on the fill behind it" {
  var bench = offering_ab()
  if each(false, true) {
    expect bench.press("=101\r").contains("from 0 to 100") and bench.answer() == "AB;101"
  } else {
    _ = bench.press("=")
  }

  screen = bench.press(each(escape, ctrl_c))
  expect bench.app.prompt is none and screen.contains("40 AB") and bench.rows() == "QZ/.."
}

test "a fill is only the best by the latest scores" {
  var bench = Bench.with_top_row_locked("qz/..", nine_words)
  expect bench.settle("{polish_key}{down}").contains("the best") and bench.shown_rows() == "QZ/EF"
  expect bench.settle(give("ab;51")).contains("the best") and bench.shown_rows() == "QZ/AB"
  expect bench.settle("=0\r").contains("the best") and bench.shown_rows() == "QZ/EF"
}

test "scoring a word that fits no entry leaves the best fill on offer" {
  // Nine entries start with A and have eight words between them, which is slow to rule out.
  words = "ababababababababa;90 cbdbebfbgbhbibjbk ac ad ae af ag ah ai aj"
  var bench =
    Bench(grid_of("ababababababababa/.#.#.#.#.#.#.#.#."), "{words} co do eo fo go ho io jo ko")

  expect bench.settle(";{polish_key}").contains("This is the best fill")

  // The last three have the right length, but can't give the setter's letters another chance.
  for line in ["zebra;60", "zz;60", "ac;70", "al;0"] {
    expect bench.press(give(line)).contains("keep it")
  }

  expect bench.press("\r").contains("kept") and bench.rows().starts_with("CBDBEBFBGBHBIBJBK/")
}

test "giving the same score again is a step to undo, and doesn't reopen a verdict" {
  var bench = offering_ab()
  expect bench.settle("=60\r{fill_key}").contains("no other fill")
  expect bench.press("=60\r").contains("no other fill")
  _ = bench.press(escape)
  expect bench.press(undo_key).contains("Undone") and bench.suggested_score() == 60
  expect bench.press(undo_key).contains("Undone") and bench.suggested_score() == 40
}

test "banning the only fill says both that and the verdict" {
  var bench = offering_ab()
  screen = bench.settle("=0\r")
  expect screen.contains("AB scores 0, so it isn't allowed.") and screen.contains("Impossible: ")
  expect bench.app.fill is none and bench.rows() == "QZ/.."
}

test "a corner that's found impossible behind the prompt waits for the score" {
  var bench = Bench.with_top_row_locked("qz/..", "qa zb")
  screen = bench.end_behind_prompt(polishes: each(false, true))
  expect screen.contains("Impossible") and not screen.contains("no other")
  if each(false, true) {
    expect bench.settle("60\r").contains("60 AB") and bench.rows() == "QZ/.."
  } else {
    expect bench.press(escape).contains("Impossible: ") and bench.app.fill is none
  }
}

test "letters that are found to be the best behind the prompt wait for the score" {
  var bench = Bench.with_top_row_locked("qz/ef", nine_words)
  expect bench.end_behind_prompt(polishes: true).contains("the best fill")
  if each(false, true) {
    expect bench.settle("60\r").contains("60 AB") and bench.rows() == "QZ/EF"
  } else {
    expect bench.press(escape).contains("Your letters are the best") and bench.app.fill is none
  }
}
