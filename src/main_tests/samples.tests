// Small puzzles and lists that several of this folder's files start from.
import server/scenarios { HostProcess, write_file }
import /src/keyboard { down, fill_key, left, save_key }
import ./program { press, quit, start }

// Below QZ, these give the fills XJ and XK.
pub const six_words = "qz;60\nqx;60\nzj;60\nxj;60\nzk;40\nxk;40\n"

// Saves a 2 by 2 with QZ on top. Its list fills it with XJ, or below its lowest score with XK.
pub fn save_two(folder: Str) {
  write_file("{folder}/w.txt", six_words)
  program = start("{folder}/two.txt --size 2 --no-starter --words {folder}/w.txt --min-score 55")
  press(program, "qz!{save_key}", "Saved")
  quit(program)
}

pub fn expect_only_xj(program: HostProcess) {
  press(program, fill_key, "60 XJ")
  press(program, fill_key, "There's no other fill.")
}

pub const nine_words = "ab;40\nqa;90\nzb;90\ncd;50\nqc;50\nzd;50\nef;50\nqe;50\nzf;70\n"

// Saves a 2 by 2 with QZ locked on top, and types these keys at its bottom left first.
pub fn save_qz(words: Str, keys: Str = "") {
  write_file("w.txt", words)
  program = start("qz.txt --size 2 --no-starter --words w.txt")
  press(program, "qz!{down}{left}{keys}{save_key}", "Saved")
  quit(program)
}
