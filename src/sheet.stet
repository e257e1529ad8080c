// A puzzle as text: the numbered grid and the clues for a solver, and then the solution and all
// else that's needed to carry on with it.
import ./grid { Direction, Grid, Letter, Lock, Side, Square }
import ./slots { Slot }
import ./word_list
import ./word_settings { Setting, WordSettings }
import ./writing { Writing }

pub data Puzzle { grid: Grid, writing: Writing, words: WordSettings = WordSettings {} }

pub type Unreadable = no_solution | unexpected_line(Int) | ends_early

Unreadable is Shown {
  fn text(self) -> LogLine {
    match self {
      :no_solution => "it has no solution that's a rectangle of capitals, dots and #"
      :unexpected_line(number) => "line {number} doesn't agree with the rest of the puzzle"
      :ends_early => "it ends too soon"
    }
  }
}

table lock_mark(lock: Lock) -> u8 {
  :unlocked => '.'
  :across   => '-'
  :down     => '|'
  :both     => '+'
}

pub fn Puzzle.text(self) -> Text {
  all = slots.of(@grid)
  var text = "Title: {@writing.title}".trim() + "\n" + "Author: {@writing.author}".trim() + "\n\n"
  text.add(numbered_grid(@grid, all))
  for direction in Direction.all {
    text.add("\n{direction.title}:\n")
    for slot in all.filter(slot => slot.direction == direction) {
      clue = if @writing.clue(@grid, slot) is some(written) { "{written} " } else { "" }
      text.add("{slot.number}. {clue}({slot.squares.size})\n")
    }
  }

  text.add("\nSolution:\n{@grid.rows().join("\n")}\n")
  if @grid.squares.any(square => square.is_locked()) { text.add("\nLocks:\n{lock_rows(@grid)}") }

  if @words != WordSettings {} { text.add("\n{@words.text()}") }

  // These answers have left the grid, but may come back.
  entries = Set.of(all.map(slot => slot.pattern(@grid)))
  spare = @writing.clues.keys().filter(answer => not entries.has(answer))
  if not spare.is_empty() { text.add("\nSpare clues:\n") }
  for answer in spare { text.add("{answer}: {@writing.clues[answer]}\n") }

  text
}

fn numbered_grid(shown: Grid, all: [Slot]) -> Text {
  numbers = Map.of(all, slot => (slot.squares[0], "{slot.number}"))
  rule = "+----".repeat(shown.width) + "+\n"
  var text = copy rule
  for row in 0..shown.height {
    var upper = "", lower = ""
    for at in row * shown.width..(row + 1) * shown.width {
      blank = if shown.squares[at] is :block { "####" } else { "    " }
      upper.add("|{numbers.get(at)?.pad_end(4) else blank}")
      lower.add("|{blank}")
    }

    text.add("{upper}|\n{lower}|\n{rule}")
  }

  text
}

fn lock_rows(shown: Grid) -> Text {
  var text = ""
  for at, square in shown.squares {
    text.push(lock_mark(if square is :filled(_, lock) { lock } else { :unlocked }))
    if (at + 1) % shown.width == 0 { text.push('\n') }
  }

  text
}

// Reads a puzzle, which may have been edited by hand. Apart from spacing and its word settings, it
// has to be what `text` would write, so that saving it again can't drop what wasn't understood.
pub fn parse(text: Str) -> Puzzle fails Unreadable {
  all = numbered_lines(text.trim_prefix("\u{feff}"))
  given = all.filter(((_, line)) => word_settings.setting_of(line) is none)
  lines = given.map(((_, line)) => line)
  solution = read_grid(section(lines, "Solution:"), section(lines, "Locks:"))
    else fail Unreadable.no_solution
  puzzle = Puzzle { writing: read_writing(lines, solution), grid: solution }

  rewritten = puzzle.text()
  expected = numbered_lines(rewritten)
  for at, (number, line) in given {
    if at >= expected.size or line != expected[at].1 { fail Unreadable.unexpected_line(number) }
  }

  if given.size < expected.size { fail Unreadable.ends_early }
  Puzzle { ..puzzle, words: read_word_settings(all) }
}

fn read_word_settings(lines: [(Int, Str)]) -> WordSettings fails Unreadable {
  var words = WordSettings {}, seen = Set<Setting>()
  for (number, line) in lines {
    setting = word_settings.setting_of(line) else continue
    is_repeated = setting != :list and seen.has(setting)
    if is_repeated or not words.read(setting, line) { fail Unreadable.unexpected_line(number) }
    seen.add(setting)
  }

  words
}

// Returns the lines that aren't blank, with their numbers.
fn numbered_lines(text: Str) -> List<(Int, Str)> {
  var lines = List<(Int, Str)>()
  for at, line in text.lines() {
    if not line.is_blank() { lines.push((at + 1, line.trim())) }
  }

  lines
}

const headings = ["Across:", "Down:", "Solution:", "Locks:", "Spare clues:"]

// Returns the lines from a heading to the next one.
fn section(lines: [Str], heading: Str) -> List<Str> {
  start = lines.find(heading) else return []
  rest = lines[start + 1..]
  copy rest[..rest.find_where(line => headings.has(line)) else rest.size]
}

// This passes over a lock that it doesn't understand, which `parse` then reports.
fn read_grid(rows: [Str], locks: [Str]) -> Grid? {
  (width, height) = (try Side.of((try rows.first()).size), try Side.of(rows.size))
  if rows.any(row => row.size != width) { return none }
  var squares = List<Square>()
  for row, line in rows {
    for column, byte in line.bytes {
      mark = locks.get(row)?.get(column)
      lock = Lock.all.first_where(each => lock_mark(each) == mark) else :unlocked
      squares.push(match Letter.of(byte) {
        some(letter) => :filled(letter, lock)
        none if byte == '#' => :block
        none if byte == '.' => :empty
        none => return none
      })
    }
  }

  Grid.of(width, height, squares)
}

// Likewise, this passes over a clue that isn't where it should be.
fn read_writing(lines: [Str], solution: Grid) -> Writing {
  var written = Writing { title: field(lines, "Title:"), author: field(lines, "Author:") }
  all = slots.of(solution)
  for direction in Direction.all {
    clues = section(lines, "{direction.title}:")
    for at, slot in all.filter(slot => slot.direction == direction) {
      answer = slot.entry(solution) else continue
      clue = clues.get(at)?.strip_prefix("{slot.number}.")?.strip_suffix("({answer.size})")
      if clue is some(text) { written.set_clue(answer, writing.line_of(text)) }
    }
  }

  for line in section(lines, "Spare clues:") {
    (phrase, some(clue)) = line.cut(':') else continue
    if word_list.word_of(phrase) is some(answer) { written.set_clue(answer, writing.line_of(clue)) }
  }

  written
}

fn field(lines: [Str], label: Str) -> writing.Line {
  writing.line_of(lines.filter_map(line => line.strip_prefix(label)).first() else "")
}
