// The file that keeps the setter's scores, and the files that are refused as it.
import server/scenarios { run_command, write_file }
import /src/keyboard { down, escape, fill_key, give, quit_key, save_key, undo_key }
import /src/main { play }
import ./program { expect_refusal, interrupt, press, quit, save_after, start, text_of }

test "scores are saved apart from the lists, and override them next time" with scenarios {
  play(() => {
    write_file("pets.txt", "cat;90\n")
    first = start("--size 3x2 --words pets.txt")
    press(first, "cat{save_key}=15\r{quit_key}", "unsaved changes")
    press(first, save_key, "Saved")
    quit(first)
    expect text_of("my-words.txt") == "CAT;15\n" and text_of("pets.txt") == "cat;90\n"
    press(start("--words pets.txt"), "", "Its score is 15.")
  })
}

test "a score that's given during a fill is saved like any other" with scenarios {
  play(() => {
    write_file("list.txt", "ab;40\nqa;90\nzb;90\n")
    program = start("--size 2 --no-starter --words list.txt")
    press(program, "qz!{save_key}", "Saved")
    press(program, "{fill_key}{down}=60\r", "60 AB")
    press(program, escape, "rejected")
    press(program, quit_key, "unsaved changes")
    press(program, save_key, "Saved")
    quit(program)
    expect text_of("my-words.txt") == "AB;60\n" and text_of("puzzle.txt").contains("QZ\n..\n")
  })
}

test "a score that's saved and then undone goes back in the file too" with scenarios {
  play(() => {
    write_file("mine.txt", "cat;15\n")
    program = start("--scores mine.txt")
    press(program, give("cat;70") + give("qzx;5") + save_key, "Saved")
    expect text_of("mine.txt") == "cat;70\nQZX;5\n"
    press(program, "{undo_key}{undo_key}", "(unsaved)")
    press(program, save_key, "Saved")
    expect text_of("mine.txt") == "cat;15\n"
  })
}

test "a score's line keeps its comment when it's saved, and when that's undone" with scenarios {
  play(() => {
    write_file("my-words.txt", "dog;40;pet\n")
    program = start("--size 3")
    save_after(program, give("dog;70"))
    expect text_of("my-words.txt") == "dog;70;pet\n"
    save_after(program, undo_key)
    expect text_of("my-words.txt") == "dog;40;pet\n"
  })
}

test "the scores can't be kept in the puzzle's file" with scenarios {
  play(() => {
    press(start("my-words.txt"), give("cat;7") + save_key, "not your scores")
    expect not text_of("my-words.txt").contains("CAT;7")
    expect run_command("my-words.txt").stderr.contains("different files")
  })
}

test "a saved puzzle is refused as the scores file, and left as it was" with scenarios {
  play(() => {
    first = start("old.txt --size 5 --no-starter")
    press(first, "heart{save_key}", "Saved")
    quit(first)
    before = text_of("old.txt")
    expect_refusal("new.txt --scores old.txt", naming: "old.txt")
    expect text_of("old.txt") == before
  })
}

test "a puzzle that another session saves in the scores' place is left alone" with scenarios {
  play(() => {
    scorer = start("new.txt --scores old.txt --no-starter")
    press(start("old.txt --size 5 --no-starter"), "heart{save_key}", "Saved")
    before = text_of("old.txt")
    press(scorer, "=heart;70\r{save_key}", "Saved new.txt, but not your scores: most of old.txt")
    press(scorer, quit_key, "unsaved changes")
    interrupt(scorer)
    expect scorer.terminal_output().contains("scores are lost")
    expect text_of("old.txt") == before
  })
}

test "scores are added to a file with nine notes, or with as many words as notes" with scenarios {
  (notes, words) = each((9, 0), (10, 10))
  play(() => {
    before = "# note\n\n".repeat(notes) + "cat;5\n".repeat(words)
    write_file("s.txt", before)
    press(start("new.txt --scores s.txt --no-starter"), "=emu;70\r{save_key}", "Saved new.txt.")
    expect text_of("s.txt") == "{before}EMU;70\n"
  })
}

test "ten notes or more are refused as the scores, if they outnumber the words" with scenarios {
  (notes, words) = each((10, 0), (10, 9), (11, 10))
  play(() => {
    write_file("s.txt", "# note\n".repeat(notes) + "cat;5\n".repeat(words))
    expect_refusal("new.txt --scores s.txt", naming: "s.txt")
  })
}
