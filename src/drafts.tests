import ./drawn { grid_of, lexicon_of, picture_of }

// The top row is to be filled, and 1 Down sticks out of it.
fn request_with(words: Str) -> Request {
  Request {
    before: Frozen.of(grid_of(".../.##")),
    open: [0, 1, 2],
    lexicon: Frozen.of(lexicon_of(words)),
  }
}

// Stacks these top rows, the last on top. None of them says how to complete 1 Down.
fn stacked(rows: [Str], request: Request) -> Drafts {
  var had = Drafts.new()
  for row in rows {
    typed = Request { ..request, before: Frozen.of(grid_of("{row}/.##")) }
    had.push(own_letters(typed, typed.entries()) else panic("it's a word"))
  }

  had
}

fn Drafts.first_allowed(edit self, request: Request) -> Text? {
  while not @stack.is_empty() {
    if @check(request, 1) is some(allowed) { return picture_of(allowed.after) }
  }

  none
}

test "a draft is dropped if an entry that sticks out of it can't be completed" {
  request = request_with("cat dog emu do")
  var had = stacked(["cat", "dog", "emu"], request)
  expect had.first_allowed(request) == "DOG/.##" and had.stack.size == 2

  // Once it's known how, that needs no search.
  expect had.check_top(request) is not none

  had = stacked(["cat", "emu"], request)
  expect had.first_allowed(request) is none
}

test "ranking puts the best on top, and of equal ones, the later" {
  request = request_with("cat;60 cow;60 cub;10 co")
  var had = stacked(["cow", "cat", "cub"], request)
  had.rank()
  expect had.stack.size == 3 and had.first_allowed(request) == "CAT/.##"
}
