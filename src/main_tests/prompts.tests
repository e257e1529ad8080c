// An open prompt keeps the keys.
import server/scenarios
import /src/keyboard {
  alt, author_key, clear_line, ctrl_c, end_of_line, load_key, quit_key, save_key, stray_keys,
  title_key,
}
import /src/main { play }
import ./program { press, quit, start, text_of }

test "Ctrl-Q doesn't quit on a clue that's still being typed" with scenarios {
  play(() => {
    program = start("--size 3x2 --no-starter")
    press(program, "cat{save_key}", "Saved")
    press(program, "'It purrs{quit_key}", "Press Enter or Esc first")
    press(program, "\r{save_key}", "Saved")
    expect text_of("puzzle.txt").contains("1. It purrs (3)")
  })
}

// That's also what a Mac's terminal sends for Option-Left.
test "Alt-B goes back a word in a clue, and doesn't type in the grid" with scenarios {
  play(() => {
    program = start("--size 3x2 --no-starter")
    press(program, "cat'It purrs{alt('b')}often \r{save_key}", "Saved")
    expect text_of("puzzle.txt").contains("1. It often purrs (3)")
  })
}

test "no stray key leaves a prompt, or reaches the grid behind it" with scenarios {
  set_time_limit(120s)
  (opener, label) = each(
    ("'", "Clue for CAT"),
    (title_key, "Title"),
    (author_key, "Author"),
    ("=", "Word;score"),
    (">", "Lowest score allowed"),
    (load_key, "Word list to load"),
  )

  play(() => {
    program = start("--size 3x2 --no-starter")
    press(program, "cat{save_key}{opener}", "{label}:")

    // Replacing the answer with a number shows that the prompt still has the keys.
    for number, key in stray_keys() {
      press(program, "{key}{end_of_line}{clear_line}{number}.", "{label}: {number}.")
    }

    // It only quits at the first press if nothing has changed since the save.
    press(program, ctrl_c, "? keys")
    quit(program)
  })
}
