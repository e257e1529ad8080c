// The clues and the heading of a puzzle.
import ./grid { Grid }
import ./slots { Slot }

// One line of the setter's text, with no space around it.
pub type Line = Text where it == it.trim() and not it.chars.any(char => is_control(char))

fn is_control(char: Char) -> Bool { Int(char) is 0..=0x1f | 0x7f..=0x9f }

pub fn line_of(typed: Str) -> Line {
  var text = ""
  for char in typed.chars {
    text.push_char(if is_control(char) { ' ' } else { char })
  }

  text.trim()
}

pub data Writing {
  title: Line = "",
  author: Line = "",
  // A clue belongs to an answer, and not to a number or a square. So it follows its answer when the
  // grid is numbered again, and never ends up on another word.
  clues: Map<Text, Line> = Map(),
}

pub fn Writing.clue(self, start: Grid, slot: Slot) -> Line? { try @clues.get(slot.pattern(start)) }

// An empty clue removes the one that was there.
pub fn Writing.set_clue(edit self, answer: Text, clue: Line) {
  if clue.is_empty() { @clues.retain((each, _) => each != answer) } else { @clues[answer] = clue }
}

test line_of {
  "  A clue \t"      => "A clue"
  "Two\r\nlines\x1b" => "Two  lines"
  "Café"             => "Café"
}
