// What becomes of unsaved work when the setter can't be asked.
import server/scenarios { read_file, write_file }
import /src/keyboard { ctrl_c, save_key }
import /src/main { play }
import ./program { interrupt, is_terminal_restored, make_read_only, press, rename, start, text_of }

type Obstacle = lost_folder | read_only_folder | changed_file

test "unsaved work is rescued after Ctrl-C or a signal, and replaces nothing" with scenarios {
  play(() => {
    first = start("--size 3")
    press(first, "ab", "AB.")
    first.type_text(ctrl_c)
    expect first.wait_for_exit(2s) == 130

    second = start("--size 3")
    press(second, "xy", "XY.")
    second.signal(each(:term, :hup))
    expect second.wait_for_exit(10s) != 0 and is_terminal_restored(second)
    expect text_of("rescued-puzzle-1.txt").contains("AB.")
    expect text_of("rescued-puzzle-2.txt").contains("XY.") and read_file("puzzle.txt") is none
  })
}

test "a signal rescues the grid, but not a clue that's still being typed" with scenarios {
  play(() => {
    program = start("--size 5")
    press(program, "heart!'Ticker", "Ticker")
    program.signal(:hup)
    expect program.wait_for_exit(10s) != 0
    rescued = text_of("rescued-puzzle-1.txt")
    expect rescued.contains("HEART") and not rescued.contains("Ticker")
  })
}

test "a save that fails offers Ctrl-C, which leaves a copy even if nothing was typed"
    with scenarios {
  (obstacle, (typed, top_row)) = (each(Obstacle.all), each(("", ".."), ("ab", "AB")))
  play(() => {
    write_file("a/diary.txt", "Dear diary")
    program = start("a/mon.txt --size 2 --no-starter")
    match obstacle {
      :lost_folder => rename("a", "b")
      :read_only_folder => make_read_only("a")
      :changed_file => write_file("a/mon.txt", "Dear diary")
    }

    press(program, "{typed}{save_key}", "Ctrl-C quits and leaves a rescued copy.")
    interrupt(program)
    expect text_of("rescued-puzzle-1.txt").contains("Solution:\n{top_row}\n")
  })
}

test "once a save has succeeded, Ctrl-C has nothing to rescue" with scenarios {
  play(() => {
    program = start("--size 2 --no-starter")
    write_file("puzzle.txt", "Dear diary")
    press(program, "ab{save_key}", "Not saved")
    press(program, save_key, "Saved")
    interrupt(program)
    expect read_file("rescued-puzzle-1.txt") is none
  })
}

test "if neither a save nor a rescued copy can be written, the puzzle is printed" with scenarios {
  play(() => {
    program = start("--size 2 --no-starter")
    make_read_only(".")
    press(program, "ab{save_key}", "Not saved")
    interrupt(program)
    expect program.terminal_output().contains("Solution:\r\nAB\r\n")
  })
}
