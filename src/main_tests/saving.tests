// Saving the puzzle, and quitting.
import server/scenarios { becomes_true, read_file, write_file }
import /src/keyboard { escape, f1, fill_key, polish_key, quit_key, redraw_key, save_key, title_key }
import /src/main { play }
import ./program { press, quit, rename, screen, start, text_of }
import ./samples { nine_words, save_qz }

test "README.md's first puzzle runs as it's shown" with scenarios {
  play(() => {
    program = start("mini.txt --size 5")
    press(program, "piano!{fill_key}", "Here's a fill.")

    // It's the only one, so the example doesn't depend on luck.
    press(program, fill_key, "There's no other fill.")
    press(program, "\r'It has 88 keys\r", "Clue for ADIOS:")
    press(program, escape, "? keys")
    press(program, save_key, "Saved")
    quit(program)
    expect text_of("mini.txt").contains("Across:\n1. It has 88 keys (5)\n")
    expect text_of("mini.txt").contains("Solution:\nPIANO\nADIOS\nRADII\nTHESE\nSORER\n")
  })
}

test "a puzzle is saved, and opens again with its locks and clues" with scenarios {
  play(() => {
    first = start("farm.txt --size 3x2")
    press(first, "cat!'It purrs\r", "(unsaved)")
    press(first, save_key, "Saved")
    quit(first)
    expect text_of("farm.txt").contains("Across:\n1. It purrs (3)\n4. (3)\n")

    second = start("farm.txt")
    press(second, "", "It purrs")
    press(second, "x", "locked letter")
    quit(second)
  })
}

test "quitting with unsaved work takes two presses in a row" with scenarios {
  play(() => {
    program = start("")
    press(program, "a{quit_key}", "unsaved changes")
    press(program, "b{quit_key}", "AB.")
    quit(program)
    expect read_file("puzzle.txt") is none and read_file("rescued-puzzle-1.txt") is none
  })
}

test "F1 and \" do as ? and ' do, and Ctrl-L doesn't count between two presses of Ctrl-Q"
    with scenarios {
  play(() => {
    program = start("--size 3")
    press(program, f1, "load a word list")
    program.type_text("x")
    expect becomes_true(2s, () => not screen(program).contains("load a word list"))
    press(program, "cat\"", "Clue for CAT:")
    press(program, escape, "? keys")
    press(program, quit_key, "unsaved changes")

    drawn = program.terminal_output().size
    program.type_text(redraw_key)
    expect becomes_true(2s, () => program.terminal_output()[drawn..].contains("unsaved changes"))
    expect screen(program).contains("unsaved changes")
    quit(program)
  })
}

test "Ctrl-Q drops a fill that's on offer without asking, if all else is saved" with scenarios {
  play(() => {
    program = start("--size 5")
    press(program, "heart!{save_key}", "Saved")
    saved = text_of("puzzle.txt")
    press(program, fill_key, "keep it")
    quit(program)
    expect text_of("puzzle.txt") == saved and read_file("rescued-puzzle-1.txt") is none
  })
}

test "if a saved puzzle's letters are the best, polishing leaves nothing to save" with scenarios {
  letters = each("EF", "GH")
  play(() => {
    save_qz("{nine_words}gh;50\nqg;70\nzh;50\n", keys: letters)
    program = start("qz.txt")
    press(program, polish_key, "Your letters are the best")
    press(program, "\t\t\t\t\t", "│{letters} ")
    quit(program)
  })
}

test "of two sessions that save one puzzle at once, the later is warned" with scenarios {
  play(() => {
    both = [start("--size 3"), start("--size 3")]
    both[0].type_text("ab{save_key}")
    both[1].type_text("xy{save_key}")
    expect becomes_true(2s, () => both.all(program => screen(program).contains("aved")))
    expect becomes_true(2s, () => both.count(program => screen(program).contains("Not saved")) == 1)

    (later, letters) = if text_of("puzzle.txt").contains("AB.") { (1, "XY.") } else { (0, "AB.") }
    press(both[later], save_key, "Saved")
    expect text_of("puzzle.txt").contains(letters)
  })
}

test "a save that fails says so, and the work is still unsaved" with scenarios {
  play(() => {
    write_file("gone/diary.txt", "Dear diary")
    program = start("gone/puzzle.txt")
    rename("gone", "moved")
    press(program, "a{save_key}", "Not saved")
    press(program, quit_key, "unsaved changes")
  })
}

test "whatever fails during a save, the file is the old puzzle or the new, and the new once it's said so"
    with scenarios {
  play(() => {
    program = start("--size 3x2 --no-starter")
    press(program, "cat!'It purrs\r{save_key}", "Saved")
    before = text_of("puzzle.txt")
    press(program, "{title_key}Pets\r", "(unsaved)")

    is_saved = simulate(() => {
      program.type_text(save_key)
      becomes_true(2s, () => screen(program).contains("Saved"))
    })

    scenarios.power_loss()
    after = text_of("puzzle.txt")
    expect after == before.replace("Title:", "Title: Pets") or (after == before and not is_saved)
  })
}
