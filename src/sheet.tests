import random
import ./drawn { grid_of }

const sample = """
  Title: Farmyard
  Author:

  +----+----+----+
  |1   |    |2   |
  |    |    |    |
  +----+----+----+
  |    |####|    |
  |    |####|    |
  +----+----+----+
  |    |####|    |
  |    |####|    |
  +----+----+----+

  Across:
  1. It purrs (3)

  Down:
  1. It moos (3)
  2. (3)

  Solution:
  CAT
  O#.
  W#.

  Locks:
  ---
  ...
  ...

  Spare clues:
  PIG: It oinks

  """

fn farmyard() -> Puzzle {
  var drawn = grid_of("cat/o#./w#."), written = Writing { title: "Farmyard" }
  _ = drawn.toggle_lock(0, :across) catch _ { panic("it has letters") }
  for (answer, clue) in [("PIG", "It oinks"), ("COW", "It moos"), ("CAT", "It purrs")] {
    written.set_clue(answer, clue)
  }

  Puzzle { grid: drawn, writing: written }
}

test "a puzzle is written with its numbers, its clues and its solution" {
  expect farmyard().text() == sample and parse(sample) == farmyard()
}

test "clues, letters and line ends can be edited by hand" {
  edited = parse(sample.replace("It purrs", "Pet").replace("CAT", "CUB").replace("\n", " \r\n"))
  expect edited.writing.clues["CUB"] == "Pet"
}

test "whatever a save would lose is refused, with its line" {
  expect parse("Dear diary") fails :no_solution
  expect parse(sample.replace("W#.", "W#")) fails :no_solution
  expect parse("My notes\n{sample}") fails :unexpected_line(1)
  expect parse(sample.replace("2. (3)", "2. Too soon (3)")) fails :unexpected_line(20)
  expect parse(sample.replace("1. It moos", "7. It moos")) fails :unexpected_line(19)
  expect parse(sample.replace("O#.", "O..")) fails :unexpected_line(5)
  expect parse(sample.replace("O#.", "o#.")) fails :no_solution
  expect parse(sample + "More notes") fails :unexpected_line(34)
  expect parse(
    sample[..sample.size - "...\n\nSpare clues:\nPIG: It oinks\n".size]
  ) fails :ends_early
}

const settings = "Lowest score: 55\nStarter list: off\nWord list: w.txt\nWord list: /my lists/b\n"

test "word settings are written after the solution, unless they're the usual ones" {
  words = WordSettings { min_score: 55, has_starter: false, lists: ["w.txt", "/my lists/b"] }
  puzzle = Puzzle { ..farmyard(), words }
  expect puzzle.text() == sample.replace("Spare clues:", "{settings}\nSpare clues:")
  expect parse(puzzle.text()) == puzzle and parse(sample).words == WordSettings {}
}

test "word settings can be added, moved, left out or made the usual ones by hand" {
  expect parse("Word list:b \r\n{sample}Lowest score:  7\nWord list: \"a\"").words
    == WordSettings { min_score: 7, lists: ["b", "a"] }
  expect parse("{sample}Starter list: on\nLowest score: 1\n") == farmyard()
}

test "a word setting that's not understood, or is given twice, is refused with its line" {
  line =
    each("Lowest score: 0", "Lowest score: x", "Starter list: no", "Word list:", `Word list: "a`)
  expect parse(sample + line) fails :unexpected_line(34)
  expect parse(
    sample + settings + each("Lowest score: 9", "Starter list: on")
  ) fails :unexpected_line(38)
}

test "any word settings read back as they were" (words: WordSettings) {
  puzzle = Puzzle { ..farmyard(), words }
  expect parse(puzzle.text()) == puzzle
}

test "a list whose name could pass for something else reads back as it was" {
  name: Text = each(" a", "a\t", "a\nSolution:", "a\r", `"a"`, `a\b`, "Across:", "\u{85}", "é")
  puzzle = Puzzle { ..farmyard(), words: WordSettings { lists: [name] } }
  expect parse(puzzle.text()) == puzzle
}

type Mark = block | empty | a | b | locked(Lock)
type Phrase = heading | length | numbered | spaced | other(Text)

fn Phrase.line(self) -> writing.Line {
  writing.line_of(match self {
    :heading => "Solution:"
    :length => "(2) (3)"
    :numbered => "1. Title: Down:"
    :spaced => "\u{a0}wide\u{2028}"
    :other(text) => text
  })
}

test "any puzzle reads back as it was" (marks: [Mark; 6], title: Phrase, clues: List<Phrase>) {
  drawn = Grid.of(3, 2, marks.map(mark => match mark {
    :block => Square.block
    :empty => :empty
    :a => :filled('A', :unlocked)
    :b => :filled('B', :unlocked)
    :locked(lock) => :filled('A', lock)
  }))

  var written = Writing { title: title.line(), author: clues.last()?.line() else "" }
  answers = ["AA", "AB", "BA", "AAA", "BB", "AAB"]
  for at, clue in clues { written.set_clue(answers[at % answers.size], clue.line()) }

  puzzle = Puzzle { grid: drawn, writing: written }
  expect parse(puzzle.text()) == puzzle
}

// Most of its answers have a clue, which names that answer. There are spare clues too.
fn random_puzzle(edit rng: random.Rng, width: Side, height: Side, phrases: [Phrase]) -> Puzzle {
  (blocks, gaps, locks) = (rng.float() / 2.0, rng.float().powi(4), rng.float().powi(4))
  letters = if rng.chance(0.5) { 2 } else { 26 }
  drawn = Grid.of(width, height, List.filled_by(width * height, _ => {
    if rng.chance(blocks) { return Square.block }
    if rng.chance(gaps) { return :empty }
    lock = if rng.chance(locks) { Lock.all[rng.below(4)] } else { :unlocked }
    :filled(u8(rng.below(letters)) + 'A', lock)
  }))

  var written = Writing {}
  answers = slots.of(drawn).map(slot => slot.pattern(drawn)) + ["AB", "SOLUTION", "Z".repeat(99)]
  for answer in answers {
    if answer.has('.') or rng.chance(0.2) { continue }
    written.set_clue(answer, writing.line_of("{rng.choice(phrases)?.line() else ""} is {answer}"))
  }

  Puzzle { grid: drawn, writing: written }
}

fn starts_entry_in(rows: [Str], row: Int, column: Int) -> Bool {
  is_open(rows, row, column)
    and ((not is_open(rows, row, column - 1) and is_open(rows, row, column + 1))
      or (not is_open(rows, row - 1, column) and is_open(rows, row + 1, column)))
}

fn is_open(rows: [Str], row: Int, column: Int) -> Bool {
  rows.get(row)?.get(column) is some(byte) and byte != '#'
}

// Reads the page as a solver would, and so shares nothing with `parse` or with the numbering.
fn expect_clues_at_their_numbers(text: Str, puzzle: Puzzle) {
  lines = text.lines()
  rows = lines[(lines.find("Solution:") else panic("it has one")) + 1..][..puzzle.grid.height]
  var numbered = List<(Int, Int)>()
  for row, line in rows {
    for column in 0..line.size {
      label = lines[4 + 3 * row][5 * column + 1..][..4].trim()
      expect (label == "####") == (line[column] == '#')
      expect (label != "####" and label != "") == starts_entry_in(rows, row, column)
      if label == "####" or label.is_empty() { continue }
      numbered.push((row, column))
      expect label == "{numbered.size}"
    }
  }

  for heading in ["Across:", "Down:"] {
    var expected = List<Text>()
    for index, (row, column) in numbered {
      line: List<u8> = if heading == "Across:" {
        copy rows[row].bytes
      } else {
        rows.map(each => each[column])
      }

      start = if heading == "Across:" { column } else { row }
      answer = line[start..].cut('#').0.utf8_lossy()
      if answer.size < 2 or (start > 0 and line[start - 1] != '#') { continue }
      clue = if puzzle.writing.clues.get(answer) is some(written) { "{written} " } else { "" }
      expected.push("{index + 1}. {clue}({answer.size})")
    }

    listed = lines[(lines.find(heading) else panic("it has both")) + 1..]
    expect listed[..listed.find("") else listed.size].join("\n") == expected.join("\n")
  }
}

fn expect_round_trip(puzzle: Puzzle) {
  text = puzzle.text()
  expect parse(text) == puzzle
  expect_clues_at_their_numbers(text, puzzle)
}

test "a puzzle of any shape reads back, with each clue at its answer's number" (
  seed: u64,
  phrases: List<Phrase>,
) {
  var rng = random.new(seed)
  (width, height) = (rng.between(2, 21), rng.between(2, 21))
  expect_round_trip(random_puzzle(edit rng, width, height, phrases))
}

test "a puzzle with the longest or the shortest sides reads back" {
  set_time_limit(120s)
  var rng = random.new(each(u64(1), 2, 3))
  expect_round_trip(random_puzzle(edit rng, each(2, 99), each(2, 99), [
    :heading,
    :length,
    :numbered,
  ]))
}

test "the largest grid reads back, with its longest numbers in their squares" {
  var drawn = Grid.new(99, 99)
  for at in 0..99 * 99 {
    if (at % 99 + at / 99) % 3 == 0 { drawn.toggle_block(at, :off) }
  }

  puzzle = Puzzle { grid: drawn, writing: Writing {} }
  text = puzzle.text()
  expect parse(text) == puzzle and slots.of(drawn).any(slot => slot.number > 999)
  expect text.lines().all(line => not line.starts_with("|") or line.size == 99 * 5 + 1)
}
