// These tests press keys in a Session, which runs the view with no terminal.
import random
import ./drawn { grid_of, paper_of }
import ./editor
import ./grid { Grid }
import ./keyboard {
  clear_line, ctrl_c, down, escape, fill_key, give, load_key, polish_key, redo_key, refill_key,
  right, save_key, undo_key,
}
import ./plain_setter { Merit, Paper }
import ./small_puzzles { small_puzzle }
import ./view_tests/bench { Bench, hard_search, nine_words }

test "the grid grows to fill the terminal" {
  var bench = Bench(Grid(3, 3), size: (100, 30))
  lines = bench.press("").lines().map(line => Text(line))
  expect lines.count(line => line.contains("┼") or line.contains("   !   ")) == 5
  expect lines.count(line => line.contains("│" + " ".repeat(17) + "│")) >= 21
}

test "a grid that doesn't fit scrolls to the cursor" {
  var bench = Bench(Grid(99, 99), size: (80, 24))
  expect bench.press(right.repeat(98) + down.repeat(98) + "z").contains("Z")
}

test "any size of terminal can be drawn" (columns: u8, rows: u8) {
  var bench = Bench(Grid(15, 15), size: (Int(columns), Int(rows)))
  expect bench.press("a").lines().size <= rows
}

test "the list of keys fits a small terminal, and the key that closes it does nothing else" {
  var bench = Bench(Grid(3, 3), size: (80, 24))
  screen = bench.press("?")
  expect screen.contains("load a word list") and screen.contains("fits there")
  expect not screen.contains("…")
  expect not bench.press("a").contains("load a word list") and bench.rows() == ".../.../..."
}

// AB is on offer, and the cursor is in it.
fn offering_ab() -> Bench {
  var bench = Bench.with_top_row_locked("qz/..", "ab;40 qa;90 zb;90")
  expect bench.press("{fill_key}{down}").contains("40 AB")
  bench
}

fn Bench.answer(self) -> Text? { @app.prompt?.answer }

fn Bench.suggested_score(self) -> Int? { (try @app.selected_suggestion()).score }

test "a score that's given during a fill shows at once, and is undone after the fill" {
  var bench = offering_ab()
  expect bench.press("").contains("=  score") and bench.press("=").contains("Word;score: AB;")
  screen = bench.press("60\r")
  expect screen.contains("60 AB") and screen.contains("Weakest: 60 (1 entry)")
  expect screen.contains("Here's a fill") and bench.rows() == "QZ/.."
  expect bench.press("\r").contains("kept") and bench.rows() == "QZ/AB"
  _ = bench.press(undo_key)
  expect bench.rows() == "QZ/.." and bench.suggested_score() == 60
  _ = bench.press(undo_key)
  expect bench.suggested_score() == 40
  expect bench.press(redo_key + redo_key).contains("Its score is 60.") and bench.rows() == "QZ/AB"
}

test "a score that's given during a fill stays if the fill is rejected" {
  var bench = offering_ab()
  _ = bench.press("=60\r")
  expect bench.press(each(escape, undo_key, ctrl_c)).contains("rejected")
  expect bench.rows() == "QZ/.." and bench.suggested_score() == 60
}

test "Esc, Ctrl-C and a bad answer act on the prompt, and not on the fill behind it" {
  var bench = offering_ab()
  if each(false, true) {
    expect bench.press("=101\r").contains("from 0 to 100") and bench.answer() == "AB;101"
  } else {
    _ = bench.press("=")
  }

  screen = bench.press(each(escape, ctrl_c))
  expect bench.app.prompt is none and screen.contains("40 AB") and bench.rows() == "QZ/.."
}

test "during a fill, the score prompt starts with the entry as it's shown, and other keys are refused" {
  var bench = offering_ab()
  expect bench.press(" =").contains("Word;score: QA;")
  _ = bench.press(escape)
  screen = bench.press(each(">", load_key, save_key, "x"))
  expect screen.contains("Finish with this fill first.") and bench.app.prompt is none
  expect screen.contains("40 AB") and bench.rows() == "QZ/.."
}

test "the score prompt starts empty at an entry that sticks out, and the marks and the cursor stay" {
  var bench = Bench(grid_of(".../.#."), "emu;70 eh;10 up;10")
  expect bench.press(";{fill_key} =").contains("70 EMU") and bench.answer() == ""
  screen = bench.press("emu;75\r")
  expect screen.contains("75 EMU") and screen.contains("3 squares marked")
  expect bench.app.editor.cursor == editor.Cursor { at: 0, direction: :down }
  _ = bench.press("\r")
  expect bench.rows() == "EMU/.#."
}

test "a search can be scored in before it has found anything, and stopping it keeps the score" {
  var bench = hard_search()
  expected = each("Searching", "Ran out of time")
  _ = bench.press("=zzz;")
  if expected != "Searching" { bench.session.advance(5s) }
  expect bench.press("").contains(expected) and bench.answer() == "zzz;"
  expect bench.press("7\r").contains(expected)
  expect bench.press(escape).contains("Stopped") and bench.app.editor.lexicon().score("ZZZ") == 7
}

test "a fill is only the best by the latest scores" {
  var bench = Bench.with_top_row_locked("qz/..", nine_words)
  expect bench.settle("{polish_key}{down}").contains("the best") and bench.shown_rows() == "QZ/EF"
  expect bench.settle(give("ab;51")).contains("the best") and bench.shown_rows() == "QZ/AB"
  expect bench.settle("=0\r").contains("the best") and bench.shown_rows() == "QZ/EF"
}

test "giving the same score again is a step to undo, and doesn't reopen a verdict" {
  var bench = offering_ab()
  expect bench.settle("=60\r{fill_key}").contains("no other fill")
  expect bench.press("=60\r").contains("no other fill")
  _ = bench.press(escape)
  expect bench.press(undo_key).contains("Undone") and bench.suggested_score() == 60
  expect bench.press(undo_key).contains("Undone") and bench.suggested_score() == 40
}

test "banning the only fill says both that and the verdict" {
  var bench = offering_ab()
  screen = bench.settle("=0\r")
  expect screen.contains("AB scores 0, so it isn't allowed.") and screen.contains("Impossible: ")
  expect bench.app.fill is none and bench.rows() == "QZ/.."
}

// Opens the prompt before the search has done any work, and then lets the search end.
fn Bench.end_behind_prompt(edit self, polishes: Bool) -> Text {
  @app.start_fill(:unlocked_squares, 0s)
  if polishes { @app.polish_fill(0s) }
  screen = @settle("={clear_line}ab;")
  expect @answer() == "ab;"
  screen
}

test "a corner that's found impossible behind the prompt waits for the score" {
  var bench = Bench.with_top_row_locked("qz/..", "qa zb")
  screen = bench.end_behind_prompt(polishes: each(false, true))
  expect screen.contains("Impossible") and not screen.contains("no other")
  if each(false, true) {
    expect bench.settle("60\r").contains("60 AB") and bench.rows() == "QZ/.."
  } else {
    expect bench.press(escape).contains("Impossible: ") and bench.app.fill is none
  }
}

test "letters that are found to be the best behind the prompt wait for the score" {
  var bench = Bench.with_top_row_locked("qz/ef", nine_words)
  expect bench.end_behind_prompt(polishes: true).contains("the best fill")
  if each(false, true) {
    expect bench.settle("60\r").contains("60 AB") and bench.rows() == "QZ/EF"
  } else {
    expect bench.press(escape).contains("Your letters are the best") and bench.app.fill is none
  }
}

// What the plain setter knows about a fill during which words are being scored.
type Reading {
  paper: Paper,
  open: List<Int>,
  // Only the words that are allowed are here.
  scores: Map<Text, Int>,
  // The fills that have been on offer, and have been allowed ever since.
  had: List<Paper> = [],
  is_polishing: Bool = false,
}

fn Reading.allows(self, filled: Paper) -> Bool { filled.is_fill(@open, @scores.keys()) }

fn Reading.merit(self, filled: Paper) -> Merit { filled.merit(@open, @scores) }

fn Bench.offer(self) -> Paper? { paper_of((try @app.fill?.proposal).after) }

// Checks whatever is on offer, and what the panel says of it.
fn Reading.look(edit self, edit bench: Bench) {
  expect paper_of(bench.app.editor.grid()) == @paper
  filled = bench.offer() else return
  expect @allows(filled)
  expect every at, byte in filled.squares { @open.has(at) or byte == @paper.squares[at] }
  merit = @merit(filled)
  if merit.scores.first() is some(weakest) {
    count = merit.scores.count(score => score == weakest)
    expect bench.press("").contains("Weakest: {weakest} ({count} entr")
  }

  if @is_polishing {
    expect @had.all(earlier => not @merit(earlier).beats(merit))
    expect not @allows(@paper) or filled == @paper or merit.beats(@merit(@paper))
  }

  @had.push_unique(filled)
}

fn Reading.watch(edit self, edit bench: Bench) -> Text {
  loop {
    @look(edit bench)
    if not bench.app.has_work() { return bench.press("") }
    _ = bench.tick()
  }
}

// Scores a word of the fill on offer, or any that's listed, or a new one.
fn Reading.score(edit self, edit bench: Bench, edit rng: random.Rng, listed: [Text], lowest: Int) {
  shown = bench.offer()
  fitting = if shown is some(filled) {
    listed.filter(word => filled.entries().any(entry => filled.fits(entry, word)))
  } else {
    List<Text>()
  }

  fresh = List.filled_by(rng.between(2, 5), _ => "EDS"[rng.below(3)]).utf8_lossy()
  word: Text = rng.choice(if rng.chance(0.6) { fitting[..] } else { listed }) else fresh
  (scored, score) =
    (if rng.chance(0.2) { fresh } else { word }, [0, 1, 2, 3, 98, 100][rng.below(6)])
  if score >= lowest { @scores[scored] = score } else { _ = @scores.swap_remove(scored) }
  @had = @had.filter(earlier => @allows(earlier))

  place = (bench.app.editor.cursor, bench.app.marked())
  expect bench.press(give("{scored};{score}")).contains("{scored} scores {score}")
  expect (bench.app.editor.cursor, bench.app.marked()) == place
  _ = @watch(edit bench)
  expect bench.app.editor.lexicon().score(scored) == score
  if shown is some(filled) and @allows(filled) and not @is_polishing {
    expect bench.offer() == filled
  }
}

// Scores words during a fill of a random puzzle, and then checks its verdict against the plain
// setter. Returns the words of that verdict.
fn compare_scoring_with_plain_setter(seed: u64) -> Text {
  var rng = random.new(seed)
  puzzle = small_puzzle(edit rng)
  var bench = Bench(grid_of(puzzle.paper.picture()), puzzle.words(), size: (110, 24))
  lowest = rng.between(1, 2)
  _ = bench.press(">{lowest}\r")
  if rng.chance(0.5) and bench.settle(fill_key).contains("Here's a fill") { _ = bench.press("\r") }

  paper = paper_of(bench.app.editor.grid())
  marked = bench.mark_some(edit rng, paper)
  if not bench.settle(refill_key).contains("Here's a fill") { return "" }
  var reading = Reading {
    paper,
    open: paper.open_squares(marked, replaces: true, locked: Set()),
    scores: Map.of_pairs(puzzle.scores.filter_map((word, score) => {
      if score >= lowest { some((word, score)) } else { none }
    })),
  }

  reading.look(edit bench)
  for _ in 0..rng.between(1, 10) {
    if bench.app.fill is none { break }
    if rng.chance(0.6) {
      reading.score(edit bench, edit rng, puzzle.scores.keys(), lowest)
      continue
    }

    (seen, polishes) = (copy reading.had, rng.chance(0.3))
    reading.is_polishing = reading.is_polishing or polishes
    _ = bench.press(if polishes { polish_key } else { fill_key })
    if reading.watch(edit bench).contains("Here's a fill") {
      expect bench.offer() is some(another) and not seen.has(another)
    }
  }

  fills = Set.of(paper.fills(reading.open, reading.scores.keys()).map(each => each.picture()))
  best = paper.best_merit(reading.open, reading.scores)
  verdict = match best {
    none => "Impossible"
    some(_) if not reading.is_polishing => if fills.size > 20 { return "" } else { "no other fill" }
    some(merit) if reading.allows(paper) and reading.merit(paper) == merit =>
      "Your letters are the best"
    some(_) => "This is the best fill"
  }

  while reading.watch(edit bench).contains("Here's a fill") { _ = bench.press(fill_key) }
  expect bench.press("").contains(verdict)
  if verdict == "no other fill" {
    expect Set.of(reading.had.map(each => each.picture())) == fills
  }

  if bench.offer() is some(last) {
    expect not reading.is_polishing or reading.merit(last) == best
    words = copy bench.app.editor.lexicon()
    keeps = rng.chance(0.5)
    _ = bench.press(if keeps { "\r" } else { escape })
    expect paper_of(bench.app.editor.grid()) == if keeps { last } else { paper }
    expect bench.app.editor.lexicon() == words
  }

  verdict
}

test "whatever is scored during a fill, its offers and its verdict go by the new scores" (
  seed: u64,
) {
  _ = compare_scoring_with_plain_setter(seed)
}

test "the random fills with scores meet each verdict many times" {
  set_time_limit(120s)
  verdicts = List.filled_by(300, seed => compare_scoring_with_plain_setter(u64(seed)))
  for verdict in [
    "Impossible",
    "no other fill",
    "Your letters are the best",
    "This is the best fill",
  ] {
    expect verdicts.count(each => each == verdict) > 10
  }
}

test "scoring a word that fits no entry leaves the best fill on offer" {
  // Nine entries start with A and have eight words between them, which is slow to rule out.
  words = "ababababababababa;90 cbdbebfbgbhbibjbk ac ad ae af ag ah ai aj"
  var bench =
    Bench(grid_of("ababababababababa/.#.#.#.#.#.#.#.#."), "{words} co do eo fo go ho io jo ko")

  expect bench.settle(";{polish_key}").contains("This is the best fill")

  // The last three have the right length, but can't give the setter's letters another chance.
  for line in ["zebra;60", "zz;60", "ac;70", "al;0"] {
    expect bench.press(give(line)).contains("keep it")
  }

  expect bench.press("\r").contains("kept") and bench.rows().starts_with("CBDBEBFBGBHBIBJBK/")
}
