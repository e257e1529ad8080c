// What a terminal sends for the keys that the tests press. Enter is \r, and Tab is \t.

pub const up = "\x1b[A"
pub const down = "\x1b[B"
pub const right = "\x1b[C"
pub const left = "\x1b[D"
pub const page_down = "\x1b[6~"
pub const shift_tab = "\x1b[Z"
pub const delete = "\x1b[3~"
pub const backspace = "\x7f"
pub const escape = "\x1b"
pub const f1 = "\x1bOP"
pub const ctrl_c = "\x03"
pub const ctrl_h = "\x08"

pub const fill_key = "\x06"
pub const refill_key = "\x12"
pub const polish_key = "\x10"
pub const undo_key = "\x1a"
pub const redo_key = "\x19"
pub const save_key = "\x13"
pub const quit_key = "\x11"
pub const redraw_key = "\x0c"
pub const load_key = "\x0f"
pub const title_key = "\x14"
pub const author_key = "\x01"

// These edit the answer in a prompt.
pub const end_of_line = "\x05"
pub const clear_line = "\x15"

pub fn alt(letter: Char) -> Text { "{escape}{letter}" }

// Returns the keys that give a score, such as cat;70.
pub fn give(line: Str) -> Text { "={clear_line}{line}\r" }

// Returns the keys that load a list.
pub fn load(name: Str) -> Text { "{load_key}{name}\r" }

// Returns each key with Ctrl or Alt, and the special keys with any of Shift, Alt and Ctrl. It
// leaves out Enter, Esc and Ctrl-C, which are meant to close a prompt.
pub fn stray_keys() -> List<Text> {
  var keys: List<Text> = [backspace, escape + backspace, shift_tab]
  for letter in "abcdefghijklmnopqrstuvwxyz".bytes {
    keys.push(alt(Char(letter)))
    if letter is not ('c' | 'm') { keys.push("{Char(letter - 'a' + 1)}") }
  }

  for mods in 1..=8 {
    for last in "ABCDFHP".chars { keys.push("\x1b[1;{mods}{last}") }
    for number in [2, 3, 5, 6] { keys.push("\x1b[{number};{mods}~") }
  }

  keys
}
