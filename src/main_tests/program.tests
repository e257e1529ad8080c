// Runs the real program on a simulated machine, where waiting takes no time, for the tests in this
// folder. A test wraps these steps in `play`.
import file_details
import io
import extra/tui
import server/scenarios {
  HostProcess, becomes_true, main_host, read_file, start_command, write_file,
}
import /src/drawn { grid_of }
import /src/keyboard { ctrl_c, quit_key, save_key }
import /src/sheet
import /src/writing { Writing }

pub fn start(arguments: Str) -> HostProcess {
  program = start_command(arguments, has_terminal: true)
  press(program, "", "quit")
  program
}

// Starts two sessions that share a scores file.
pub fn start_two() -> (HostProcess, HostProcess) {
  (start("a.txt --size 2 --no-starter"), start("b.txt --size 2 --no-starter"))
}

pub fn expect_refusal(arguments: Str, naming: Str) {
  program = start_command(arguments, has_terminal: true)
  expect program.wait_for_exit(2s) == 1 and program.terminal_output().contains(naming)
}

pub fn screen(program: HostProcess) -> Text {
  var pane = tui.Pane.new(80, 24, 0)
  _ = pane.push(program.terminal_output().bytes)
  pane.frame(0).text()
}

// Types the keys, and waits for the screen to show the text.
pub fn press(program: HostProcess, keys: Str, expected: Str) {
  program.type_text(keys)
  expect becomes_true(2s, () => screen(program).contains(expected))
}

// Types the keys and saves. It first clears the notice, which may be that of an earlier save.
pub fn save_after(program: HostProcess, keys: Str) {
  program.type_text("{keys}[")
  expect becomes_true(2s, () => not screen(program).contains("Saved"))
  press(program, save_key, "Saved")
}

// Waits for the suggestions to be just these, such as "CAT 90 DOG 10".
pub fn expect_suggestions(program: HostProcess, expected: Str) {
  expect becomes_true(2s, () => {
    rows = screen(program).lines().filter_map(line => {
      [word, score, ..] =
        line.trim_suffix("│").split_text("│").last()?.words().list() else return none
      if word == word.upper_ascii() and score.to_int() is not none {
        "{word} {score}"
      } else {
        none
      }
    })

    rows.sorted().join(" ") == expected
  })
}

pub fn is_terminal_restored(program: HostProcess) -> Bool {
  program.terminal_output().contains("\x1b[?1049l")
}

pub fn quit(program: HostProcess) {
  program.type_text(quit_key)
  expect program.wait_for_exit(2s) == 0 and is_terminal_restored(program)
}

pub fn interrupt(program: HostProcess) {
  program.type_text(ctrl_c)
  expect program.wait_for_exit(2s) == 130
}

pub fn text_of(path: Str) -> Text { read_file(path) else panic("{path} is missing") }

// Returns the names of the lists that a saved puzzle remembers.
pub fn lists_in(puzzle: Str) -> Text {
  text_of(puzzle).lines().filter_map(line => line.strip_prefix("Word list: ")).join(" ")
}

// Saves a puzzle with rows such as "ca./###".
pub fn write_puzzle(path: Str, picture: Str) {
  write_file(path, sheet.Puzzle { grid: grid_of(picture), writing: Writing {} }.text())
}

pub fn rename(from: Path, to: Path) {
  main_host().run_function(() => io.rename(from, to) catch e { panic("{e}") })
}

// This edits the disk directly, so the target can be outside the working folder.
pub fn link(name: Path, target: Path) {
  main_host().edit_disk(disk => with Fs, Disk, FileInfo, FileControl = edit disk {
    file_details.make_symlink(target, name) catch e { panic("{e}") }
  })
}

pub fn make_read_only(folder: Path) {
  main_host().run_function(() => file_details.chmod(folder, 0o555) catch e { panic("{e}") })
}
