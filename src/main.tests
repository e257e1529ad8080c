// What stops the program starting. The other tests that run it are in main_tests/, by subject.
import server/scenarios { run_command, write_file }
import ./keyboard { save_key }
import ./main_tests/program { press, quit, start }

// Runs a scene in which `start` and `run_command` run the program.
pub fn play(scene: fn()) { scenarios.run(main, autostart: false, scene) }

test "the program won't start on a file that isn't a puzzle, or with the wrong size"
    with scenarios {
  play(() => {
    write_file("diary.txt", "Dear diary")
    refused = run_command("diary.txt")
    expect refused.exit_code == 1 and refused.stderr.contains("can't open diary.txt")
    for size in ["1", "100", "5x", "big"] { expect run_command("--size {size}").exit_code == 2 }

    program = start("--size 3")
    press(program, save_key, "Saved")
    quit(program)
    expect run_command("--size 4").stderr.contains("another size")
  })
}

test "the program won't start with a time limit of 0s" with scenarios {
  play(() => {
    refused = run_command("--time-limit 0s")
    expect refused.exit_code == 2 and refused.stderr.contains("has to be more than 0s")
  })
}

test "the program says so if there's no terminal" with scenarios {
  play(() => {
    refused = run_command("")
    expect refused.exit_code == 1 and refused.stderr.contains("can't use the terminal")
  })
}
