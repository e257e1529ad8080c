// A scores file that other sessions, or an editor, change too.
import server/scenarios { write_file }
import /src/keyboard { give, quit_key, redo_key, save_key, undo_key }
import /src/main { play }
import ./program { interrupt, press, quit, save_after, screen, start, start_two, text_of }

test "sessions that save scores at once lose none of them" with scenarios {
  play(() => {
    names = ["ant", "bee", "cow"]
    programs = names.map(name => start("{name}.txt"))
    for at, program in programs { program.type_text(give("{names[at]};7") + save_key) }
    for program in programs { press(program, "", "Saved") }
    saved = text_of("my-words.txt")
    expect saved.lines().sorted() == ["ANT;7", "BEE;7", "COW;7"]
  })
}

test "a score is unsaved work and is written, even if the word had it at the start" with scenarios {
  is_interrupted = each(false, true)
  play(() => {
    write_file("my-words.txt", "CAT;60\n")
    (a, b) = start_two()
    save_after(b, give("cat;0"))
    press(a, give("cat;60"), "CAT scores 60.")
    if is_interrupted {
      interrupt(a)
    } else {
      press(a, quit_key, "unsaved changes")
      press(a, save_key, "Saved")
    }

    expect text_of("my-words.txt") == "CAT;60\n"
  })
}

test "a saved score is only written again if it's given again" with scenarios {
  play(() => {
    (a, b) = start_two()
    save_after(a, give("cat;70"))
    save_after(b, give("cat;0"))
    save_after(a, give("emu;70"))
    expect text_of("my-words.txt") == "CAT;0\nEMU;70\n"
    save_after(a, give("cat;70"))
    expect text_of("my-words.txt") == "CAT;70\nEMU;70\n"
  })
}

test "undo and redo leave a score that another session has saved since, and say so" with scenarios {
  play(() => {
    (a, b) = start_two()
    save_after(a, give("cat;70"))
    save_after(b, give("cat;0"))
    for key in [undo_key, redo_key] {
      save_after(a, key)
      expect text_of("my-words.txt") == "CAT;0\n" and screen(a).contains("CAT")
    }

    quit(a)
  })
}

test "undo leaves each line that has changed, but not one that was saved with the very same score"
    with scenarios {
  play(() => {
    (a, b) = start_two()
    save_after(a, give("cat;70") + give("emu;70") + give("owl;70"))
    save_after(b, give("cat;0") + give("emu;0") + give("owl;70"))
    save_after(a, undo_key.repeat(3))
    press(a, "", "Saved a.txt. Left the lines for CAT, EMU, which had changed elsewhere.")
    expect text_of("my-words.txt") == "CAT;0\nEMU;0\n"
  })
}

test "Ctrl-C after an undo leaves a score that another session has saved since" with scenarios {
  play(() => {
    (a, b) = start_two()
    save_after(a, give("cat;70"))
    save_after(b, give("cat;0"))
    press(a, undo_key, "Undone")
    interrupt(a)
    expect text_of("my-words.txt") == "CAT;0\n" and a.terminal_output().contains("line for CAT")
  })
}

test "undoing a score that replaced another session's puts that one back" with scenarios {
  play(() => {
    (a, b) = start_two()
    save_after(b, give("cat;0"))
    save_after(a, give("cat;70"))
    save_after(a, undo_key)
    expect text_of("my-words.txt") == "CAT;0\n"
  })
}

test "undo and redo change a saved line, unless it has been changed by hand" with scenarios {
  by_hand = each("cat;0;overused\n", "cat;0;overused", "CAT;70;a favorite\n", "")
  play(() => {
    program = start("--size 2 --no-starter")
    save_after(program, give("cat;70"))
    save_after(program, undo_key)
    expect text_of("my-words.txt") == ""
    save_after(program, redo_key)
    expect text_of("my-words.txt") == "CAT;70\n" and not screen(program).contains("CAT")

    write_file("my-words.txt", by_hand)
    for key in [undo_key, redo_key] {
      save_after(program, key)
      expect text_of("my-words.txt") == by_hand
    }
  })
}

test "a line is still the session's own after an editor changes its ending" with scenarios {
  play(() => {
    program = start("--size 2 --no-starter")
    save_after(program, give("cat;70"))
    write_file("my-words.txt", "emu;5\r\nCAT;70\r\n")
    save_after(program, undo_key)
    expect text_of("my-words.txt") == "emu;5\r\n"
  })
}
