import ./drawn { grid_of, lexicon_of }

fn is_accepted(start: Grid, open: [Size], letters: Str, words: Str) -> Bool {
  request = Request { before: Frozen.of(start), open, lexicon: Frozen.of(lexicon_of(words)) }
  Proposal.checked(request, letters.bytes.map(byte => Letter(byte))) is not none
}

test "every entry through a new letter has to be an allowed word" {
  start = grid_of("ca./##o/##p")
  expect is_accepted(start, [2], "T", "cat top")
  expect not is_accepted(start, [2], "T", "cat")
  expect not is_accepted(start, [2], "T", "top")
  expect not is_accepted(start, [2], "T", "cat top;0")
}

test "an entry that's left unfinished has to have a word left" {
  start = grid_of("ca./##./##.")
  expect is_accepted(start, [2], "T", "cat top")
  expect not is_accepted(start, [2], "T", "cat pot")
  expect not is_accepted(grid_of("ca./##./##./###/top"), [2], "T", "cat top")
}

test "an entry can't be repeated" {
  expect not is_accepted(grid_of("ca./###/cat"), [2], "T", "cat")
  expect not is_accepted(grid_of("ca./###/ca."), [2, 8], "TT", "cat cab")
  expect is_accepted(grid_of("ca./###/ca."), [2, 8], "TB", "cat cab")
}

test "the setter's own entries needn't be listed, or different" {
  expect is_accepted(grid_of("ca./###/qzx/###/qzx"), [2], "T", "cat")
}

test "an unlocked letter may be replaced, but not a locked one or a block" {
  var start = grid_of("cab/###")
  expect is_accepted(start, [2], "T", "cat")
  expect not is_accepted(start, [2, 3], "TA", "cat ca")
  _ = start.toggle_lock(0, :across)
  expect not is_accepted(start, [2], "T", "cat")
}

test "each open square needs a letter" {
  expect not is_accepted(grid_of("c../###"), [1, 2], "A", "cat")
}
