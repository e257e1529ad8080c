import ./drawn { grid_of }

const sample = """
  Title: Farmyard
  Author:

  +----+----+----+
  |1   |    |2   |
  |    |    |    |
  +----+----+----+
  |    |####|    |
  |    |####|    |
  +----+----+----+
  |    |####|    |
  |    |####|    |
  +----+----+----+

  Across:
  1. It purrs (3)

  Down:
  1. It moos (3)
  2. (3)

  Solution:
  CAT
  O#.
  W#.

  Locks:
  ---
  ...
  ...

  Spare clues:
  PIG: It oinks

  """

fn farmyard() -> Puzzle {
  var drawn = grid_of("cat/o#./w#."), written = Writing { title: "Farmyard" }
  _ = drawn.toggle_lock(0, :across) catch _ { panic("it has letters") }
  for (answer, clue) in [("PIG", "It oinks"), ("COW", "It moos"), ("CAT", "It purrs")] {
    written.set_clue(answer, clue)
  }

  Puzzle { grid: drawn, writing: written }
}

test "a puzzle is written with its numbers, its clues and its solution" {
  expect farmyard().text() == sample and parse(sample) == farmyard()
}

test "clues, letters and line ends can be edited by hand" {
  edited = parse(sample.replace("It purrs", "Pet").replace("CAT", "CUB").replace("\n", " \r\n"))
  expect edited.writing.clues["CUB"] == "Pet"
}

test "whatever a save would lose is refused, with its line" {
  expect parse("Dear diary") fails :no_solution
  expect parse(sample.replace("W#.", "W#")) fails :no_solution
  expect parse("My notes\n{sample}") fails :unexpected_line(1)
  expect parse(sample.replace("2. (3)", "2. Too soon (3)")) fails :unexpected_line(20)
  expect parse(sample.replace("1. It moos", "7. It moos")) fails :unexpected_line(19)
  expect parse(sample.replace("O#.", "O..")) fails :unexpected_line(5)
  expect parse(sample.replace("O#.", "o#.")) fails :no_solution
  expect parse(sample + "More notes") fails :unexpected_line(34)
  expect parse(
    sample[..sample.size - "...\n\nSpare clues:\nPIG: It oinks\n".size]
  ) fails :ends_early
}

type Mark = block | empty | a | b | locked(Lock)
type Phrase = heading | length | numbered | spaced | other(Text)

fn Phrase.line(self) -> writing.Line {
  writing.line_of(match self {
    :heading => "Solution:"
    :length => "(2) (3)"
    :numbered => "1. Title: Down:"
    :spaced => "\u{a0}wide\u{2028}"
    :other(text) => text
  })
}

test "any puzzle reads back as it was" (marks: [Mark; 6], title: Phrase, clues: List<Phrase>) {
  drawn = Grid.of(3, 2, marks.map(mark => match mark {
    :block => Square.block
    :empty => :empty
    :a => :filled('A', :unlocked)
    :b => :filled('B', :unlocked)
    :locked(lock) => :filled('A', lock)
  }))

  var written = Writing { title: title.line(), author: clues.last()?.line() else "" }
  answers = ["AA", "AB", "BA", "AAA", "BB", "AAB"]
  for at, clue in clues { written.set_clue(answers[at % answers.size], clue.line()) }

  puzzle = Puzzle { grid: drawn, writing: written }
  expect parse(puzzle.text()) == puzzle
}

test "the largest grid reads back, with its longest numbers in their squares" {
  var drawn = Grid.new(99, 99)
  for at in 0..99 * 99 {
    if (at % 99 + at / 99) % 3 == 0 { drawn.toggle_block(at, :off) }
  }

  puzzle = Puzzle { grid: drawn, writing: Writing {} }
  text = puzzle.text()
  expect parse(text) == puzzle and slots.of(drawn).any(slot => slot.number > 999)
  expect text.lines().all(line => not line.starts_with("|") or line.size == 99 * 5 + 1)
}
