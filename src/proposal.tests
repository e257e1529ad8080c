import ./drawn { grid_of, lexicon_of }

// Tries every way to give the other empty squares one of the words' letters, so a fill is only
// refused if nothing could show that it's good.
fn is_accepted(start: Grid, open: [Size], letters: Str, words: Str) -> Bool {
  request = Request { before: Frozen.of(start), open, lexicon: Frozen.of(lexicon_of(words)) }
  alphabet = Set.of(words.upper_ascii().bytes.filter_map(byte => Letter.of(byte))).keys()
  var tries: List<List<Letter>> = [[]]
  for at, square in start.squares {
    choices: List<Letter> = match open.find(at) {
      some(index) => [Letter(letters[index])]
      none if square is :empty => alphabet
      none => [square.letter() else 'A']
    }

    tries = tries.flat_map(tried => choices.map(letter => tried + [letter]))
  }

  tries.any(tried => Proposal.checked(request, tried) is not none)
}

test "every entry through a new letter has to be an allowed word" {
  start = grid_of("ca./##o/##p")
  expect is_accepted(start, [2], "T", "cat top")
  expect not is_accepted(start, [2], "T", "cat")
  expect not is_accepted(start, [2], "T", "top")
  expect not is_accepted(start, [2], "T", "cat top;0")
}

test "an entry that's left unfinished has to have a word left" {
  start = grid_of("ca./##./##.")
  expect is_accepted(start, [2], "T", "cat top")
  expect not is_accepted(start, [2], "T", "cat pot")
  expect not is_accepted(grid_of("ca./##./##./###/top"), [2], "T", "cat top")
}

test "an entry can't be repeated" {
  expect not is_accepted(grid_of("ca./###/cat"), [2], "T", "cat")
  expect not is_accepted(grid_of("ca./###/ca."), [2, 8], "TT", "cat cab")
  expect is_accepted(grid_of("ca./###/ca."), [2, 8], "TB", "cat cab")
}

test "the setter's own entries needn't be listed, or different" {
  expect is_accepted(grid_of("ca./###/qzx/###/qzx"), [2], "T", "cat")
}

test "an unlocked letter may be replaced, but not a locked one or a block" {
  var start = grid_of("cab/###")
  expect is_accepted(start, [2], "T", "cat")
  expect not is_accepted(start, [2, 3], "TA", "cat ca")
  _ = start.toggle_lock(0, :across)
  expect not is_accepted(start, [2], "T", "cat")
}

test "entries that stick out of the region can't count on the same word" {
  start = grid_of(".a./###/.a.")
  expect not is_accepted(start, [0, 6], "CC", "cat")
  expect is_accepted(start, [0, 6], "CC", "cat cab")
}

test "entries that stick out can't count on different letters where they cross outside the region" {
  start = grid_of("##./##u/.a.")
  expect not is_accepted(start, [2, 6], "BC", "cat bus")
  expect is_accepted(start, [2, 6], "BC", "cat but")
}

test "a solution needs a letter for each square, and has to keep those that aren't open" {
  request = Request {
    before: Frozen.of(grid_of("c../###")),
    open: [1, 2],
    lexicon: Frozen.of(lexicon_of("cat bat")),
  }

  for (letters, is_good) in [("CATAAA", true), ("CA", false), ("BATAAA", false)] {
    checked = Proposal.checked(request, letters.bytes.map(byte => Letter(byte)))
    expect (checked is not none) == is_good
  }
}
