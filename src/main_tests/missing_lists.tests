// A list that a puzzle remembers, but that can't be loaded.
import server/scenarios { becomes_true, write_file }
import /src/keyboard { escape, fill_key, load, polish_key, save_key, title_key, undo_key }
import /src/main { play }
import ./program { interrupt, lists_in, press, quit, rename, screen, start, text_of, write_puzzle }
import ./samples { expect_only_xj, nine_words, save_qz, save_two }

test "a list that can't be loaded is reported, and saving keeps its name and its place"
    with scenarios {
  name = each("gone.txt", "gone/w.txt", "empty.txt", "/dev/words", "/dev")
  play(() => {
    save_two(".")
    write_file("empty.txt", "")
    write_file("/dev/words", "emu\n")
    write_file("two.txt", "Word list: {name}\n{text_of("two.txt")}")
    program = start("two.txt")
    press(program, "", "{name} couldn't be loaded")
    press(program, "", "6 words, min score 55")
    press(program, save_key, "Saved")
    expect lists_in("two.txt") == "{name} w.txt"
  })
}

test "while a list is missing, a fill is only called impossible without it" with scenarios {
  play(() => {
    save_two(".")
    rename("w.txt", "away.txt")
    program = start("two.txt")
    press(program, "", "w.txt couldn't be loaded")
    press(program, "x", "locked letter")
    press(program, fill_key, "Impossible without w.txt")
    press(program, "{title_key}Two\r{save_key}", "Saved")
    quit(program)

    rename("away.txt", "w.txt")
    expect_only_xj(start("two.txt"))
  })
}

test "a verdict names every list that's missing" with scenarios {
  play(() => {
    write_puzzle("puzzle.txt", ".../###")
    settings = "Starter list: off\nWord list: a.txt\nWord list: b.txt\n"
    write_file("puzzle.txt", text_of("puzzle.txt") + settings)
    program = start("")
    press(program, fill_key, "Impossible")
    expect screen(program)
      .words()
      .list()
      .join(" ")
      .contains(
        "Impossible without a.txt and b.txt, which couldn't be loaded: "
          + "no allowed words fill that around your letters. 1 Across runs out of words."
      )
  })
}

test "while a list is missing, a fill is only the best, or the last, without it" with scenarios {
  play(() => {
    save_qz(nine_words)
    write_file("qz.txt", "Word list: gone.txt\n{text_of("qz.txt")}")
    program = start("qz.txt")
    press(program, polish_key, "This is the best fill without")
    press(program, "", "gone.txt, which couldn't be")
    press(program, "", "50 EF")
    press(program, escape, "rejected")

    var offered = Set<Text>()
    for _ in 0..3 {
      program.type_text(fill_key)
      expect becomes_true(2s, () => {
        ["40 AB", "50 CD", "50 EF"].any(
          entry => screen(program).contains(entry) and offered.add(entry)
        )
      })
    }

    press(program, fill_key, "There's no other fill without")
    press(program, "", "gone.txt, which couldn't be")
  })
}

test "a missing list stops being missing once it's loaded, until that's undone" with scenarios {
  play(() => {
    save_two("a")
    spelling = each("w.txt", "./w.txt", "../a/w.txt", "/here/a/w.txt")
    write_file("a/two.txt", text_of("a/two.txt").replace("w.txt", spelling))
    rename("a/w.txt", "away.txt")
    program = start("a/two.txt")
    rename("away.txt", "a/w.txt")
    press(program, load("a/w.txt") + ">61\r{fill_key}", "Impossible: no allowed words")
    press(program, save_key, "Saved")
    expect lists_in("a/two.txt") == "w.txt"
    press(program, "{undo_key}{undo_key}{fill_key}", "Impossible without {spelling},")
  })
}

test "a rescued puzzle still names a missing list, from its own folder" with scenarios {
  play(() => {
    save_two("a")
    rename("a/w.txt", "away.txt")
    program = start("a/two.txt")
    press(program, ">50\r", "min score 50")
    interrupt(program)
    expect lists_in("rescued-puzzle-1.txt") == "a/w.txt"
  })
}
