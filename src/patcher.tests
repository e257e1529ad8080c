import ./drawn { grid_of, lexicon_of, paper_of, picture_of }
import ./fill { Fill }
import ./small_puzzles { small_puzzle }

// Returns the first fill of these squares that a plain search finds.
fn first_fill(picture: Str, marked: [Size], words: Str) -> Proposal? {
  var first = try Fill.start(
    Frozen.of(grid_of(picture)),
    Frozen.of(lexicon_of(words)),
    Set.of(marked),
    :empty_squares,
    0s,
  )
  while first.status is :searching(_) { first.work(1_000, 0s, 1s) }
  first.proposal
}

// Patches a fill of a random puzzle, and returns the number of gains.
fn patch_up(seed: u64) -> Int {
  var rng = random.new(seed), gains = 0
  puzzle = small_puzzle(edit rng)
  marked = List.filled_by(puzzle.paper.squares.size, at => Size(at)).filter(_ => rng.chance(0.9))
  var best = first_fill(puzzle.paper.picture(), marked, puzzle.words()) else return 0
  var patcher = Patcher.new(best.after, seed)
  open = best.request.open.map(at => Int(at))
  for _ in 0..8 {
    letters = patcher.improve(best, 2 * step_effort) else continue
    better = Proposal.checked(best.request, letters) else panic("it broke a rule of fills")
    expect paper_of(better.after)
      .merit(open, puzzle.scores)
      .beats(paper_of(best.after).merit(open, puzzle.scores))
    (best, gains) = (better, gains + 1)
  }

  gains
}

test "whatever the patcher finds keeps the rules of fills, and is better" (seed: u64) {
  _ = patch_up(seed)
}

test "the patcher makes gains in many random puzzles" {
  expect List.filled_by(400, seed => patch_up(u64(seed))).count(gains => gains > 0) > 50
}

test "the patcher makes gains elsewhere when the weakest entry can't be avoided" {
  words = "qzx;1 cat;40 dog;41 emu;42 owl;43 yak;44 hen;45"
  start = grid_of("qzx/###/cat/###/dog")
  request = Request {
    before: Frozen.of(start),
    open: [2, 6, 7, 8, 12, 13, 14],
    lexicon: Frozen.of(lexicon_of(words)),
  }

  var best = Proposal.checked(request, start.squares.map(square => square.letter() else 'A'))
    else panic("it's a fill")
  var patcher = Patcher.new(start, 1)
  for _ in 0..100 {
    if patcher.improve(best, 2 * step_effort) is some(letters) {
      best = Proposal.checked(request, letters) else panic("it broke a rule of fills")
    }
  }

  expect picture_of(best.after) is "QZX/###/HEN/###/YAK" | "QZX/###/YAK/###/HEN"
}
