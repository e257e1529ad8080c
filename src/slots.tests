import ./drawn { grid_of }

fn listed(picture: Str) -> List<Text> {
  drawn = grid_of(picture)
  in_clue_order(of(drawn)).map(slot => "{slot.name()} {slot.pattern(drawn)}")
}

test "entries are numbered in reading order, and share a number where they start together" {
  expect listed("#at/one/x.#")
    == ["1 Across AT", "3 Across ONE", "4 Across X.", "1 Down AN.", "2 Down TE", "3 Down OX"]
}

test "a single square isn't an entry, and an entry doesn't wrap round the edge" {
  expect listed("#.#/.#./#.#").is_empty()
  expect listed("#ab/cd#") == ["1 Across AB", "2 Across CD", "1 Down AD"]
}

test "the slots are exactly the longest runs of open squares" (blocks: [Bool; 20]) {
  var drawn = Grid.new(5, 4)
  for at, is_block in blocks {
    if is_block { drawn.toggle_block(at, :off) }
  }

  var expected = List<List<Size>>()
  lines = List.filled_by(4, row => List.filled_by(5, column => Size(row * 5 + column)))
    + List.filled_by(5, column => List.filled_by(4, row => Size(row * 5 + column)))
  for line in lines {
    for run in line.split_where(at => blocks[at]) {
      if run.size > 1 { expected.push(copy run) }
    }
  }

  expect of(drawn).map(slot => slot.squares).sorted() == expected.sorted()
}
