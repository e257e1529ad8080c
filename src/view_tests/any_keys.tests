// Rules that hold whichever keys are pressed.
import random
import /src/editor
import /src/grid { Grid }
import /src/keyboard {
  backspace, delete, down, escape, fill_key, give, left, redo_key, refill_key, right, title_key,
  undo_key, up,
}
import /src/sheet
import /src/slots
import ./bench { Bench }

// Every word of two or three As and Bs.
const small_words = "aa ab ba bb aaa aab aba abb baa bab bba bbb"

const editing_keys = ["a", "b", ".", "!", "%", " ", "\t", up, down, left, right, delete, backspace]

// Each of these makes one change at most: a word, a fill, a score, a minimum score or a title.
const commands = ["\r", "{refill_key}\r{escape}", give("aba;7"), ">9\r", "{title_key}x\r"]

const other_keys = [
  "\r",
  escape,
  fill_key,
  refill_key,
  undo_key,
  redo_key,
  ",",
  ";",
  "[",
  "]",
  "=",
  ">",
  "'",
  "?",
  "5",
]

test "every change can be undone in turn, and then redone" (choices: List<u8>) {
  var bench = Bench(Grid(3, 3), small_words, size: (50, 12))
  steps = editing_keys.map(key => Text(key)) + commands.map(key => Text(key))
  var versions: List<editor.Document> = [bench.app.editor.document]
  for choice in choices.first_items(40) {
    _ = bench.press(steps[choice % steps.size])
    if versions.last() != bench.app.editor.document { versions.push(bench.app.editor.document) }
  }

  for version in reverse versions {
    expect bench.app.editor.document == version
    _ = bench.press(undo_key)
  }

  for version in versions {
    expect bench.app.editor.document == version
    _ = bench.press(redo_key)
  }
}

test "whatever is pressed, a fill on offer keeps the rules and can be saved" (seed: u64) {
  var rng = random.new(seed), bench = Bench(Grid(4, 3), small_words, size: (50, 12))
  choices = editing_keys.map(key => Text(key)) + other_keys.map(key => Text(key))
  for _ in 0..150 {
    _ = bench.press(choices[rng.below(choices.size)])
    (before, after) = (bench.app.editor.grid(), bench.app.shown_grid())
    marked = bench.app.marked()
    for at, square in before.squares {
      is_fixed = square is :block or square.is_locked() or not (marked.is_empty() or marked.has(at))
      if is_fixed { expect after.squares[at] == square }
    }

    entries = slots.of(after).map(slot => slot.pattern(after))
    for slot in slots.of(after) {
      entry = slot.pattern(after)
      if entry != slot.pattern(before) and not entry.has('.') {
        expect bench.app.editor.lexicon().allows(entry)
          and entries.count(each => each == entry) == 1
      }
    }
  }

  puzzle = sheet.Puzzle { grid: bench.app.shown_grid(), writing: bench.app.editor.writing() }
  expect sheet.parse(puzzle.text()) == puzzle
}
