// Scores words during random fills, and compares each offer and verdict with trying every fill.
import random
import /src/drawn { grid_of, paper_of }
import /src/keyboard { escape, fill_key, give, polish_key, refill_key }
import /src/plain_setter { Merit, Paper }
import /src/small_puzzles { small_puzzle }
import ./bench { Bench }

// What the plain setter knows about a fill during which words are being scored.
type Reading {
  paper: Paper,
  open: List<Int>,
  // Only the words that are allowed are here.
  scores: Map<Text, Int>,
  // The fills that have been on offer, and have been allowed ever since.
  had: List<Paper> = [],
  is_polishing: Bool = false,
}

fn Reading.allows(self, filled: Paper) -> Bool { filled.is_fill(@open, @scores.keys()) }

fn Reading.merit(self, filled: Paper) -> Merit { filled.merit(@open, @scores) }

fn Bench.offer(self) -> Paper? { paper_of((try @app.fill?.proposal).after) }

// Checks whatever is on offer, and what the panel says of it.
fn Reading.look(edit self, edit bench: Bench) {
  expect paper_of(bench.app.editor.grid()) == @paper
  filled = bench.offer() else return
  expect @allows(filled)
  expect every at, byte in filled.squares { @open.has(at) or byte == @paper.squares[at] }
  merit = @merit(filled)
  if merit.scores.first() is some(weakest) {
    count = merit.scores.count(score => score == weakest)
    expect bench.press("").contains("Weakest: {weakest} ({count} entr")
  }

  if @is_polishing {
    expect @had.all(earlier => not @merit(earlier).beats(merit))
    expect not @allows(@paper) or filled == @paper or merit.beats(@merit(@paper))
  }

  @had.push_unique(filled)
}

fn Reading.watch(edit self, edit bench: Bench) -> Text {
  loop {
    @look(edit bench)
    if not bench.app.has_work() { return bench.press("") }
    _ = bench.tick()
  }
}

// Scores a word of the fill on offer, or any that's listed, or a new one.
fn Reading.score(edit self, edit bench: Bench, edit rng: random.Rng, listed: [Text], lowest: Int) {
  shown = bench.offer()
  fitting = if shown is some(filled) {
    listed.filter(word => filled.entries().any(entry => filled.fits(entry, word)))
  } else {
    List<Text>()
  }

  fresh = List.filled_by(rng.between(2, 5), _ => "EDS"[rng.below(3)]).utf8_lossy()
  word: Text = rng.choice(if rng.chance(0.6) { fitting[..] } else { listed }) else fresh
  (scored, score) =
    (if rng.chance(0.2) { fresh } else { word }, [0, 1, 2, 3, 98, 100][rng.below(6)])
  if score >= lowest { @scores[scored] = score } else { _ = @scores.swap_remove(scored) }
  @had = @had.filter(earlier => @allows(earlier))

  place = (bench.app.editor.cursor, bench.app.marked())
  expect bench.press(give("{scored};{score}")).contains("{scored} scores {score}")
  expect (bench.app.editor.cursor, bench.app.marked()) == place
  _ = @watch(edit bench)
  expect bench.app.editor.lexicon().score(scored) == score
  if shown is some(filled) and @allows(filled) and not @is_polishing {
    expect bench.offer() == filled
  }
}

// Scores words during a fill of a random puzzle, and then checks its verdict against the plain
// setter. Returns the words of that verdict.
fn compare_scoring_with_plain_setter(seed: u64) -> Text {
  var rng = random.new(seed)
  puzzle = small_puzzle(edit rng)
  var bench = Bench(grid_of(puzzle.paper.picture()), puzzle.words(), size: (110, 24))
  lowest = rng.between(1, 2)
  _ = bench.press(">{lowest}\r")
  if rng.chance(0.5) and bench.settle(fill_key).contains("Here's a fill") { _ = bench.press("\r") }

  paper = paper_of(bench.app.editor.grid())
  marked = bench.mark_some(edit rng, paper)
  if not bench.settle(refill_key).contains("Here's a fill") { return "" }
  var reading = Reading {
    paper,
    open: paper.open_squares(marked, replaces: true, locked: Set()),
    scores: Map.of_pairs(puzzle.scores.filter_map((word, score) => {
      if score >= lowest { some((word, score)) } else { none }
    })),
  }

  reading.look(edit bench)
  for _ in 0..rng.between(1, 10) {
    if bench.app.fill is none { break }
    if rng.chance(0.6) {
      reading.score(edit bench, edit rng, puzzle.scores.keys(), lowest)
      continue
    }

    (seen, polishes) = (copy reading.had, rng.chance(0.3))
    reading.is_polishing = reading.is_polishing or polishes
    _ = bench.press(if polishes { polish_key } else { fill_key })
    if reading.watch(edit bench).contains("Here's a fill") {
      expect bench.offer() is some(another) and not seen.has(another)
    }
  }

  fills = Set.of(paper.fills(reading.open, reading.scores.keys()).map(each => each.picture()))
  best = paper.best_merit(reading.open, reading.scores)
  verdict = match best {
    none => "Impossible"
    some(_) if not reading.is_polishing => if fills.size > 20 { return "" } else { "no other fill" }
    some(merit) if reading.allows(paper) and reading.merit(paper) == merit =>
      "Your letters are the best"
    some(_) => "This is the best fill"
  }

  while reading.watch(edit bench).contains("Here's a fill") { _ = bench.press(fill_key) }
  expect bench.press("").contains(verdict)
  if verdict == "no other fill" {
    expect Set.of(reading.had.map(each => each.picture())) == fills
  }

  if bench.offer() is some(last) {
    expect not reading.is_polishing or reading.merit(last) == best
    before = copy bench.app.editor.document
    keeps = rng.chance(0.5)
    _ = bench.press(if keeps { "\r" } else { escape })
    expect paper_of(bench.app.editor.grid()) == if keeps { last } else { paper }
    after = bench.app.editor.document
    expect after.lexicon == before.lexicon and after.own_scores == before.own_scores
  }

  verdict
}

test "whatever is scored during a fill, its offers and its verdict go by the new scores" (
  seed: u64,
) {
  _ = compare_scoring_with_plain_setter(seed)
}

test "the random fills with scores meet each verdict many times" {
  set_time_limit(120s)
  verdicts = List.filled_by(300, seed => compare_scoring_with_plain_setter(u64(seed)))
  for verdict in [
    "Impossible",
    "no other fill",
    "Your letters are the best",
    "This is the best fill",
  ] {
    expect verdicts.count(each => each == verdict) > 10
  }
}
