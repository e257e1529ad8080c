import ./drawn { grid_of, lexicon_of, starter_lexicon }
import ./plain_setter { Merit }
import ./slots { Slot }
import ./small_puzzles { small_puzzle }

fn Search.finish(edit self) {
  while @progress is :searching { @work(1_000) }
}

// Returns every answer, in the order that they're found.
fn all_answers(start: Grid, open: [Size], words: Lexicon, seed: u64 = 0) -> List<Text> {
  var search = Search.new(start, open, Frozen.of(words), seed), answers = List<Text>()
  loop {
    search.finish()
    :found(letters) = search.progress else return answers
    answers.push(letters.map(letter => "{Char(letter)}").join(""))
    search.look_again()
  }
}

fn empty_squares(start: Grid) -> List<Size> {
  Set.of(slots.of(start).flat_map(slot => slot.squares))
    .keys()
    .filter(at => start.squares[at] is :empty)
    .sorted()
}

fn answers_for(picture: Str, words: Str) -> List<Text> {
  start = grid_of(picture)
  all_answers(start, empty_squares(start), lexicon_of(words))
}

test "a square whose rows and columns would be the same words has no answer" {
  expect answers_for("../..", "at to").is_empty()
  expect answers_for("../..", "at no an to").sorted() == ["ANTO", "ATNO"]
}

test "the word with the higher score is found first" {
  expect answers_for("ca./###", "cab;20 cat;80") == ["T", "B"]
}

test "a neighbor is spared if it can be, but doesn't make a corner impossible" {
  // Only the first square is open. The entry down from the third needs a T.
  start = grid_of(".a./##./##.")
  expect all_answers(start, [0], lexicon_of("cab;90 hat;10 toe;10")) == ["H", "C"]
  expect all_answers(start, [0], lexicon_of("cab zoo")) == ["C"]
}

test "a dead entry elsewhere doesn't make a corner impossible" {
  expect all_answers(grid_of("ca./###/qz."), [2], lexicon_of("cat")) == ["T"]
}

// The model tries each word in each slot through an open square, and collects what those then hold.
fn model_answers(
  squares: [u8],
  waiting: [Slot],
  open: [Size],
  unused: [Text],
  edit answers: Set<Text>,
) {
  slot = waiting.first() else {
    answers.add(open.map(at => "{Char(squares[at])}").join(""))
    return
  }

  for word in unused {
    if word.size != slot.squares.size { continue }
    if any position, at in slot.squares { squares[at] != '.' and squares[at] != word[position] } {
      continue
    }

    var written = copy squares
    for position, at in slot.squares { written[at] = word[position] }
    model_answers(written, waiting[1..], open, unused.filter(each => each != word), edit answers)
  }
}

// Returns the number of answers, once it has checked that the search and the model agree.
fn compare_with_model(seed: u64) -> Int {
  var rng = random.new(seed), rows = List<Text>(), listed = Set<Text>()
  width = rng.between(2, 4)
  for _ in 0..rng.between(2, 4) {
    rows.push(List.filled_by(width, _ => "{Char("........##AB"[rng.below(12)])}").join(""))
  }

  for _ in 0..rng.between(10, 50) {
    listed.add(List.filled_by(rng.between(2, 4), _ => "{Char("ABC"[rng.below(3)])}").join(""))
  }

  start = grid_of(rows.join("/"))
  share = if rng.chance(0.5) { 1.0 } else { 0.3 }
  open = empty_squares(start).filter(_ => rng.chance(share))
  var words = lexicon_of(listed.keys().map(word => "{word};{rng.below(30)}").join(" "))
  words.min_score = 3

  all = slots.of(start)
  unused = listed.keys().filter(word => {
    words.allows(word) and not all.any(slot => slot.pattern(start) == word)
  })

  var expected = Set<Text>()
  through_open = all.filter(slot => slot.squares.any(at => open.has(at)))
  model_answers(rows.join("").bytes, through_open, open, unused, edit expected)
  expect all_answers(start, open, words, seed).sorted() == expected.keys().sorted()
  expected.size
}

test "the search finds exactly the answers that trying every word finds" (seed: u64) {
  _ = compare_with_model(seed)
}

test "the random searches meet grids with no answer, with one and with many" {
  set_time_limit(120s)
  counts = List.filled_by(1000, seed => compare_with_model(u64(seed)))
  expect counts.count(count => count == 0) > 100 and counts.count(count => count == 1) > 30
  expect counts.count(count => count > 10) > 30 and counts.any(count => count > first_run)
}

test "the starter list fills an open corner" {
  words = starter_lexicon()
  start = grid_of("#..../...../...../...../....#")
  var search = Search.new(start, empty_squares(start), Frozen.of(words), 1)
  search.finish()
  expect search.progress is :found(_)
}

test "the search gives up on neighbors that are hard to spare, and still finds the answer" {
  set_time_limit(120s)
  words = starter_lexicon()

  // The starter list can't fill all six columns, and it takes a long search to find that out.
  start = Grid.new(6, 6)
  var search = Search.new(start, empty_squares(start).filter(at => at % 6 < 3), Frozen.of(words), 1)
  search.finish()
  expect search.progress is :found(_) and search.dead_ends > neighbor_patience
}

// Raises the bar to each answer in turn, and checks that each is better than the last, and that no
// answer at all is better than the final one. Returns what the plain setter makes of them.
fn climb(seed: u64) -> List<Merit> {
  var rng = random.new(seed)
  puzzle = small_puzzle(edit rng)
  (paper, scores) = (puzzle.paper, puzzle.scores)
  start = grid_of(paper.picture())
  open = empty_squares(start).filter(_ => rng.chance(0.9))
  words = lexicon_of(puzzle.words())
  entries = Entries.of(start, open)
  var search = Search.new(start, open, Frozen.of(words), seed, entries), merits = List<Merit>()
  loop {
    search.finish()
    :found(letters) = search.progress else break
    var filled = copy paper
    for index, at in open { filled.squares[at] = letters[index] }
    merit = filled.merit(open.map(at => Int(at)), scores)
    expect merits.all(earlier => merit.beats(earlier))
    merits.push(merit)
    search.raise_bar(
      Quality.of(grid_of(filled.picture()), entries, words) else panic("it's allowed")
    )
  }

  expect merits.last() == paper.best_merit(open.map(at => Int(at)), scores)
  merits
}

test "raising the bar to each answer ends at the best of them all" (seed: u64) { _ = climb(seed) }

test "the random climbs gain by losing near repeats and by scores, and some can't lose them all" {
  set_time_limit(120s)
  climbs = List.filled_by(600, seed => climb(u64(seed))).filter(merits => not merits.is_empty())
  expect climbs.count(merits => merits.size > 2) > 20
  expect climbs.count(merits => merits[0].repeats > merits[merits.size - 1].repeats) > 10
  expect climbs.count(merits => merits[merits.size - 1].repeats > 0) > 5
}
