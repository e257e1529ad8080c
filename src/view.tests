// These tests press keys in a Session, which runs the view with no terminal.
import random
import ./drawn { grid_of, lexicon_of, paper_of, words_of }
import ./editor
import ./grid { Grid }
import ./keyboard {
  author_key, backspace, clear_line, ctrl_c, delete, down, escape, fill_key, give, load_key,
  polish_key, redo_key, refill_key, right, save_key, title_key, undo_key,
}
import ./plain_setter { Merit, Paper }
import ./small_puzzles { small_puzzle }
import ./sources
import ./view_tests/bench { Bench, hard_search, nine_words }

test "the grid grows to fill the terminal" {
  var bench = Bench(Grid(3, 3), size: (100, 30))
  lines = bench.press("").lines().map(line => Text(line))
  expect lines.count(line => line.contains("┼") or line.contains("   !   ")) == 5
  expect lines.count(line => line.contains("│" + " ".repeat(17) + "│")) >= 21
}

test "a grid that doesn't fit scrolls to the cursor" {
  var bench = Bench(Grid(99, 99), size: (80, 24))
  expect bench.press(right.repeat(98) + down.repeat(98) + "z").contains("Z")
}

test "any size of terminal can be drawn" (columns: u8, rows: u8) {
  var bench = Bench(Grid(15, 15), size: (Int(columns), Int(rows)))
  expect bench.press("a").lines().size <= rows
}

test "a fill is shown first, and is one change once it's kept" {
  var bench = Bench(grid_of("c..#/##.#/##.#"), "cat;70 top;20")
  screen = bench.press(",{right}{right}{fill_key}")
  expect screen.contains("Here's a fill") and screen.contains("70 CAT")
  expect bench.top_row() == "CAT#" and bench.rows() == "C..#/##.#/##.#"
  expect bench.press("x").contains("Finish with this fill")
  expect not bench.press("\r").contains("marked") and bench.rows() == "CAT#/##.#/##.#"
  _ = bench.press(undo_key)
  expect bench.rows() == "C..#/##.#/##.#"
}

test "nothing but a score can be changed under a fill that's on offer" {
  var bench = Bench(grid_of("ca./###"), "cat;40")
  _ = bench.press(fill_key)
  before = copy bench.app.editor.document
  key = each("x", ".", "!", delete, backspace, redo_key, ">", load_key, "'", ",", ";")
  expect bench.press(key).contains("Finish with this fill") and bench.app.prompt is none
  expect bench.app.editor.document == before
  _ = bench.press("\r")
  expect bench.rows() == "CAT/###"
}

test "a rejected fill leaves the grid as it was, and nothing to undo" {
  var bench = Bench(grid_of("dog#/####"), "cat")
  expect bench.press(fill_key).contains("no empty squares")
  _ = bench.press(refill_key)
  expect bench.top_row() == "CAT#"
  expect bench.press(escape).contains("rejected") and bench.top_row() == "DOG#"
  expect bench.press(undo_key).contains("Nothing to undo")
}

test "other fills are offered until there are none, and the last can still be kept" {
  var bench = Bench(grid_of("ca./###"), "cat;90 cab;10")
  expect bench.press(fill_key).contains("90 CAT") and bench.press(fill_key).contains("10 CAB")
  screen = bench.press(fill_key)
  expect screen.contains("no other fill") and not screen.contains("Impossible")
  _ = bench.press("\r")
  expect bench.rows() == "CAB/###"
}

test "the panel names a fill's near repeats, and gives its weakest score" {
  var bench = Bench(grid_of("rats/####/...#"), "rat;90", size: (80, 24))
  screen = bench.press(fill_key)
  expect screen.contains("1 near repeat: RAT/RATS") and screen.contains("Weakest: 90 (1 entry)")

  bench = Bench(grid_of("qz/.."), "ef;50 qe;50 zf;70", size: (80, 24))
  screen_without = bench.press(fill_key)
  expect screen_without.contains("No near repeats")
    and screen_without.contains("Weakest: 50 (2 entries)")
}

test "a corner with no fill is called impossible" {
  var bench = Bench(grid_of("qz./###"), "cat")
  screen = bench.press(fill_key)
  expect screen.contains("Impossible") and screen.contains("1 Across runs out of words")
  expect bench.app.fill is none
}

test "Esc or Ctrl-C stops a search, and not the program" {
  var bench = hard_search()
  expect bench.press(each(escape, ctrl_c)).contains("Stopped, with nothing decided")
  expect not bench.app.has_work() and not bench.session.has_quit()
  expect bench.app.editor.grid() == Grid(6, 6)
}

// Two presses can arrive together while the search is busy, and then look like Alt-Esc.
test "Esc stops a search when it's pressed twice in a hurry" {
  var bench = hard_search()
  _ = bench.press(escape + escape)
  expect bench.app.fill is none
}

test "a search that runs out of time says so, and can be given more" {
  var bench = hard_search()
  bench.session.advance(5s)
  screen = bench.press("")
  expect screen.contains("Ran out of time") and screen.contains("may still exist")
  expect not screen.contains("Impossible") and not bench.app.has_work()
  expect bench.press(fill_key).contains("Searching, 0s")
}

test "a fill uses no word below the minimum score" {
  var bench = Bench(grid_of("ca./###"), "cat;40")
  expect bench.press(">0\r").contains("from 1 to 100")
  expect bench.press("{backspace}41\r{fill_key}").contains("Impossible")
  expect bench.press("{undo_key}{fill_key}").contains("40 CAT")
}

test "the list of keys fits a small terminal, and the key that closes it does nothing else" {
  var bench = Bench(Grid(3, 3), size: (80, 24))
  screen = bench.press("?")
  expect screen.contains("load a word list") and screen.contains("fits there")
  expect not screen.contains("…")
  expect not bench.press("a").contains("load a word list") and bench.rows() == ".../.../..."
}

test "a verdict stays on the screen while the cursor moves" {
  var bench = Bench(grid_of("qz./###"), "cat")
  expect bench.press("{fill_key}{right}{right}\t").contains("Impossible")
  expect not bench.press("a").contains("Impossible")
}

type Verdict = nothing_to_fill | impossible | filled

// Asks for a fill of a random puzzle by the keys, and checks what the screen says against the plain
// setter. The lists are long enough to span several of a shelf's groups.
fn compare_with_plain_setter(seed: u64) -> Verdict {
  var rng = random.new(seed), scores = Map<Text, Int>()
  (width, height) = (rng.between(3, 7), rng.between(2, 6))
  alphabet = "AZBYMCXDWEVF"[..rng.between(4, 12)]
  symbols = "{".".repeat(rng.between(10, 100))}{"#".repeat(rng.between(2, 16))}{alphabet}"
  paper = Paper {
    width,
    squares: List.filled_by(width * height, _ => symbols[rng.below(symbols.size)]),
  }

  for _ in 0..rng.between(30, 900) {
    word =
      List.filled_by(rng.between(2, max(width, height)), _ => alphabet[rng.below(alphabet.size)])
    scores[word.utf8_lossy()] = rng.below(30)
  }

  var bench = Bench(grid_of(paper.picture()), words_of(scores), size: (90, 16))
  locked = bench.lock_some(edit rng, paper)

  // The words that count are those in force when the fill is asked for.
  (min_score, rescored) = (rng.between(1, 12), scores.keys()[0])
  scores[rescored] = rng.below(30)
  _ = bench.press(">{min_score}\r" + give("{rescored};{scores[rescored]}") + ">100\r{undo_key}")
  allowed = scores.keys().filter(word => scores[word] >= min_score)

  marked = bench.mark_some(edit rng, paper)
  replaces = rng.chance(0.5)
  open = paper.open_squares(marked, replaces, locked)

  before = copy bench.app.editor.document
  var screen = bench.press(if replaces { refill_key } else { fill_key })
  while screen.contains("Searching") { screen = bench.tick() }
  verdict: Verdict = if open.is_empty() {
    :nothing_to_fill
  } else if paper.has_fill(open, allowed) {
    :filled
  } else {
    :impossible
  }

  expect screen.contains("squares there to fill") == (verdict == :nothing_to_fill)
  expect screen.contains("Impossible") == (verdict == :impossible)
  expect screen.contains("Here's a fill") == (verdict == :filled)
  expect bench.app.editor.document == before
  if verdict != :filled { return verdict }

  _ = bench.press("\r")
  kept = Paper { width, squares: bench.rows().replace("/", "").into_bytes() }
  for at, byte in kept.squares {
    expect if open.has(at) { byte.is_letter() } else { byte == paper.squares[at] }
    expect bench.app.editor.grid().squares[at].is_locked() == locked.has(at)
  }

  whole = kept.entries().filter(entry => not kept.pattern(entry).has('.'))
  for entry in whole.filter(entry => entry.any(at => open.has(at))) {
    word = kept.pattern(entry)
    expect allowed.has(word) and whole.count(other => kept.pattern(other) == word) == 1
  }

  verdict
}

test "a fill's verdict on the screen is the one that trying every word gives" (seed: u64) {
  _ = compare_with_plain_setter(seed)
}

test "the random fills meet each verdict many times" {
  set_time_limit(120s)
  verdicts = List.filled_by(300, seed => compare_with_plain_setter(u64(seed)))
  expect verdicts.count(verdict => verdict == :impossible) > 60
  expect verdicts.count(verdict => verdict == :filled) > 80 and verdicts.has(:nothing_to_fill)
}

test "polishing ends on the best fill, even one that was passed over" {
  var bench = Bench.with_top_row_locked("qz/..", nine_words)
  for _ in 0..each(0..=3) { expect bench.press(fill_key).contains("^P     polish") }
  if each(false, true) { _ = bench.press(fill_key) }
  screen = bench.settle(polish_key)
  expect bench.shown_rows() == "QZ/EF" and screen.contains("This is the best fill.")
  expect screen.contains("Weakest: 50 (2 entries)")
}

test "polishing a corner with no fill calls it impossible" {
  var bench = Bench.with_top_row_locked("qz/..", nine_words)
  expect bench.settle(">80\r{polish_key}").contains("Impossible") and bench.app.fill is none
}

test "a polished fill can be rejected, or kept as one change" {
  var bench = Bench.with_top_row_locked("qz/cd", nine_words)
  _ = bench.settle(polish_key)
  expect bench.shown_rows() == "QZ/EF"
  expect bench.press(escape).contains("rejected") and bench.shown_rows() == "QZ/CD"
  _ = bench.settle(polish_key)
  expect bench.press("\r").contains("kept") and bench.rows() == "QZ/EF"
  _ = bench.press(undo_key)
  expect bench.rows() == "QZ/CD"
}

test "during a fill, polishing keeps to that fill's squares" {
  var bench = Bench.with_top_row_locked("qz/c.", nine_words)
  expect bench.press(fill_key).contains("Here's a fill") and bench.shown_rows() == "QZ/CD"
  expect bench.settle(polish_key).contains("the best fill") and bench.shown_rows() == "QZ/CD"
  _ = bench.press(escape)
  expect bench.settle(polish_key).contains("the best fill") and bench.shown_rows() == "QZ/EF"
}

test "a near repeat is worse than a weak entry, but is still allowed" {
  var avoidable = Bench.with_top_row_locked("rats/####/...#", "rat;90 emu;30")
  expect avoidable.settle(polish_key).contains("30 EMU")

  var forced = Bench.with_top_row_locked("rats/####/...#", "rat;90")
  expect forced.press(fill_key).contains("RAT/RATS")
  expect forced.settle(polish_key).contains("the best fill")
    and forced.shown_rows() == "RATS/####/RAT#"

  var unrelated = Bench.with_top_row_locked("band/####/...#", "ban;90 emu;30")
  screen = unrelated.settle(polish_key)
  expect screen.contains("90 BAN") and screen.contains("No near repeats")
}

test "in polishing, entries that stick out have to be completable, but their scores don't count" {
  var bench = Bench(grid_of(".../.#."), "cat;90 emu;70 dog;50 do;60 go;60 eh;10 up;10")
  expect bench.settle(";{polish_key}").contains("the best fill")
  _ = bench.press("\r")
  expect bench.rows() == "EMU/.#."
}

test "polishing takes the best fill, even if that leaves an entry next door with no word" {
  // The bottom row needs an O, which only HAT leads to.
  var bench = Bench(grid_of(".../.##/..#"), "cat;90 hat;10 cub hoo ox")
  expect bench.press(";{fill_key}").contains("10 HAT")
  expect bench.settle(polish_key).contains("the best fill") and bench.shown_rows() == "CAT/.##/..#"
}

const twelve_words = "{nine_words} gh;50 qg;70 zh;50"

test "the setter's letters win a tie, even with a fill that's on offer" {
  letters = each("EF", "GH")
  var bench = Bench.with_top_row_locked("qz/{letters}", twelve_words)
  for _ in 0..each(0..=5) { _ = bench.press(refill_key) }
  expect bench.settle(polish_key).contains("Your letters are the best fill.")
  expect bench.app.fill is none and bench.rows() == "QZ/{letters}"
  expect bench.press(undo_key).contains("Nothing to undo")
}

test "the panel gives the figures of the better of the setter's letters and the fill on offer" {
  var bench = Bench.with_top_row_locked("qz/ab", nine_words)
  screen = bench.settle(polish_key)
  expect screen.cut_text("It started from") is (now, some(before))
    and now.contains("Weakest: 50 (2 entries)")
    and before.contains("Weakest: 40 (1 entry)")

  var refilled = Bench.with_top_row_locked("qz/cd", nine_words)
  while refilled.shown_rows() != "QZ/AB" { _ = refilled.press(refill_key) }
  expect refilled.settle(polish_key).contains("Weakest: 50 (3 entries)")
}

test "letters that aren't an allowed fill aren't the one to beat" {
  // They're unlisted or banned, or repeat an entry, or leave 1 Down with no word.
  picture = each("qzx/.##/###/dog", "cow/.##/###/dog", "dog/.##/###/dog", "cat/.##/###/dog")
  var bench = Bench(grid_of(picture), "cat;90 cow;0 dog;90 emu;10 do eh qi")
  expect bench.settle(";{polish_key}").contains("This is the best fill.")
  expect bench.shown_rows() == "EMU/.##/###/DOG"
}

// Polishes a random puzzle by the keys, and checks each offer and the verdict against the plain
// setter. Returns the words of that verdict.
fn compare_polish_with_plain_setter(seed: u64) -> Text {
  var rng = random.new(seed)
  puzzle = small_puzzle(edit rng)
  var bench = Bench(grid_of(puzzle.paper.picture()), puzzle.words(), size: (90, 16))
  locked = bench.lock_some(edit rng, puzzle.paper)
  if rng.chance(0.5) and bench.settle(fill_key).contains("Here's a fill") { _ = bench.press("\r") }

  paper = paper_of(bench.app.editor.grid())
  marked = bench.mark_some(edit rng, paper)
  first_key = [fill_key, refill_key, ""][rng.below(3)]
  for _ in 0..rng.between(1, 4) { _ = bench.settle(first_key) }
  replaces = first_key != fill_key or bench.app.fill is none
  open = paper.open_squares(marked, replaces, locked)

  best = paper.best_merit(open, puzzle.scores)
  own = if paper.is_fill(open, puzzle.scores.keys()) {
    some(paper.merit(open, puzzle.scores))
  } else {
    none
  }

  var had = List<Merit>(), shown: Paper? = none
  if own is some(merit) { had.push(merit) }
  if bench.app.fill?.proposal is some(offered) {
    shown = paper_of(offered.after)
    had.push(paper_of(offered.after).merit(open, puzzle.scores))
  }

  before = copy bench.app.editor.document
  var screen = bench.press(polish_key)
  loop {
    if bench.app.fill?.proposal is some(offered) {
      filled = paper_of(offered.after)
      merit = filled.merit(open, puzzle.scores)
      expect filled.is_fill(open, puzzle.scores.keys())
      expect every at, byte in filled.squares { open.has(at) or byte == paper.squares[at] }
      expect had.all(earlier => not earlier.beats(merit))
      expect filled == shown or filled == paper or had.all(earlier => merit.beats(earlier))
      shown = filled
      had.push(merit)
    }

    if not screen.contains("Polishing") { break }
    screen = bench.tick()
  }

  expect bench.app.editor.document == before
  verdict = match best {
    _ if open.is_empty() => "no unlocked squares"
    none => "Impossible"
    some(_) if own == best => "Your letters are the best"
    some(_) => "This is the best fill"
  }

  expect screen.contains(verdict) and (open.is_empty() or own == best or had.last() == best)
  verdict
}

test "polishing only gets better, and ends where trying every fill does" (seed: u64) {
  _ = compare_polish_with_plain_setter(seed)
}

test "the random polishes meet each verdict many times" {
  set_time_limit(120s)
  verdicts = List.filled_by(300, seed => compare_polish_with_plain_setter(u64(seed)))
  for verdict in ["Impossible", "Your letters are the best", "This is the best fill"] {
    expect verdicts.count(each => each == verdict) > 20
  }
}

test "polishing that runs out of time keeps its offer, and can be given more" {
  var bench = Bench.with_starter(Grid(5, 5))
  var screen = bench.press(polish_key)
  while not screen.contains("keep it") { screen = bench.tick() }
  expect screen.contains("Polishing") and not screen.contains("best")
  bench.session.advance(5s)
  screen = bench.press("")
  expect screen.contains("A better fill may exist") and not screen.contains("best")
  expect screen.contains("^P ^F  search for longer")
  had = bench.app.fill?.proposal else panic("it's still on offer")
  dead_ends = bench.app.fill?.search.dead_ends else 0

  expect bench.press(each(polish_key, fill_key)).contains("Polishing, 0s")
  expect bench.app.fill is some(resumed)
    and resumed.search.dead_ends > dead_ends
    and not had.beats(resumed.proposal)
  _ = bench.press("\r")
  expect not bench.rows().has('.')
    and bench.press(undo_key).contains("Undone")
    and bench.app.editor.grid() == Grid(5, 5)
}

test "the figures stay in view on 80 by 24, however much else there is to show" {
  // Each of the six stems makes a near repeat with the setter's entry below it.
  stems = List.filled_by(6, at => "stem{Char(u8(at + 'a'))}")
  rows = stems.map(stem => ".....#/######/{stem}s").join("/######/")
  var words = lexicon_of(stems.join(" ") + " other;7")
  for at in 0..each(0, 1, 9) {
    words.load([], sources.Source { name: "lists/gone-{at}.txt", path: "/{at}", is_missing: true })
  }

  var bench = Bench.of(grid_of(rows), words, size: (80, 24))
  _ = bench.press("{title_key}Title\r{author_key}Author\r,{right.repeat(5)}{down.repeat(22)},")
  first = bench.settle(fill_key)
  expect first.contains(" near repeats: STEM")
    and first.contains("Weakest: ")
    and first.contains("Esc    reject")

  for typed in [polish_key, give("new;101"), "{backspace}\r"] {
    screen = bench.settle(typed)
    expect screen.contains("This is the best fill") and screen.contains("by Author")
    expect screen.cut_text("It started from") is (now, some(before))
      and now.contains("Weakest: 7 (1 entry)")
      and now.contains("5 near repeats: STEM")
      and before.contains("Weakest: ")
      and before.contains(" near repeats:")
  }
}

// AB is on offer, and the cursor is in it.
fn offering_ab() -> Bench {
  var bench = Bench.with_top_row_locked("qz/..", "ab;40 qa;90 zb;90")
  expect bench.press("{fill_key}{down}").contains("40 AB")
  bench
}

fn Bench.answer(self) -> Text? { @app.prompt?.answer }

fn Bench.suggested_score(self) -> Int? { (try @app.selected_suggestion()).score }

test "a score that's given during a fill shows at once, and is undone after the fill" {
  var bench = offering_ab()
  expect bench.press("").contains("=  score") and bench.press("=").contains("Word;score: AB;")
  screen = bench.press("60\r")
  expect screen.contains("60 AB") and screen.contains("Weakest: 60 (1 entry)")
  expect screen.contains("Here's a fill") and bench.rows() == "QZ/.."
  expect bench.press("\r").contains("kept") and bench.rows() == "QZ/AB"
  _ = bench.press(undo_key)
  expect bench.rows() == "QZ/.." and bench.suggested_score() == 60
  _ = bench.press(undo_key)
  expect bench.suggested_score() == 40
  expect bench.press(redo_key + redo_key).contains("Its score is 60.") and bench.rows() == "QZ/AB"
}

test "a score that's given during a fill stays if the fill is rejected" {
  var bench = offering_ab()
  _ = bench.press("=60\r")
  expect bench.press(each(escape, undo_key, ctrl_c)).contains("rejected")
  expect bench.rows() == "QZ/.." and bench.suggested_score() == 60
}

test "Esc, Ctrl-C and a bad answer act on the prompt, and not on the fill behind it" {
  var bench = offering_ab()
  if each(false, true) {
    expect bench.press("=101\r").contains("from 0 to 100") and bench.answer() == "AB;101"
  } else {
    _ = bench.press("=")
  }

  screen = bench.press(each(escape, ctrl_c))
  expect bench.app.prompt is none and screen.contains("40 AB") and bench.rows() == "QZ/.."
}

test "during a fill, the score prompt starts with the entry as it's shown, and other keys are refused" {
  var bench = offering_ab()
  expect bench.press(" =").contains("Word;score: QA;")
  _ = bench.press(escape)
  screen = bench.press(each(">", load_key, save_key, "x"))
  expect screen.contains("Finish with this fill first.") and bench.app.prompt is none
  expect screen.contains("40 AB") and bench.rows() == "QZ/.."
}

test "the score prompt starts empty at an entry that sticks out, and the marks and the cursor stay" {
  var bench = Bench(grid_of(".../.#."), "emu;70 eh;10 up;10")
  expect bench.press(";{fill_key} =").contains("70 EMU") and bench.answer() == ""
  screen = bench.press("emu;75\r")
  expect screen.contains("75 EMU") and screen.contains("3 squares marked")
  expect bench.app.editor.cursor == editor.Cursor { at: 0, direction: :down }
  _ = bench.press("\r")
  expect bench.rows() == "EMU/.#."
}

test "a search can be scored in before it has found anything, and stopping it keeps the score" {
  var bench = hard_search()
  expected = each("Searching", "Ran out of time")
  _ = bench.press("=zzz;")
  if expected != "Searching" { bench.session.advance(5s) }
  expect bench.press("").contains(expected) and bench.answer() == "zzz;"
  expect bench.press("7\r").contains(expected)
  expect bench.press(escape).contains("Stopped") and bench.app.editor.lexicon().score("ZZZ") == 7
}

test "a fill is only the best by the latest scores" {
  var bench = Bench.with_top_row_locked("qz/..", nine_words)
  expect bench.settle("{polish_key}{down}").contains("the best") and bench.shown_rows() == "QZ/EF"
  expect bench.settle(give("ab;51")).contains("the best") and bench.shown_rows() == "QZ/AB"
  expect bench.settle("=0\r").contains("the best") and bench.shown_rows() == "QZ/EF"
}

test "giving the same score again is a step to undo, and doesn't reopen a verdict" {
  var bench = offering_ab()
  expect bench.settle("=60\r{fill_key}").contains("no other fill")
  expect bench.press("=60\r").contains("no other fill")
  _ = bench.press(escape)
  expect bench.press(undo_key).contains("Undone") and bench.suggested_score() == 60
  expect bench.press(undo_key).contains("Undone") and bench.suggested_score() == 40
}

test "banning the only fill says both that and the verdict" {
  var bench = offering_ab()
  screen = bench.settle("=0\r")
  expect screen.contains("AB scores 0, so it isn't allowed.") and screen.contains("Impossible: ")
  expect bench.app.fill is none and bench.rows() == "QZ/.."
}

// Opens the prompt before the search has done any work, and then lets the search end.
fn Bench.end_behind_prompt(edit self, polishes: Bool) -> Text {
  @app.start_fill(:unlocked_squares, 0s)
  if polishes { @app.polish_fill(0s) }
  screen = @settle("={clear_line}ab;")
  expect @answer() == "ab;"
  screen
}

test "a corner that's found impossible behind the prompt waits for the score" {
  var bench = Bench.with_top_row_locked("qz/..", "qa zb")
  screen = bench.end_behind_prompt(polishes: each(false, true))
  expect screen.contains("Impossible") and not screen.contains("no other")
  if each(false, true) {
    expect bench.settle("60\r").contains("60 AB") and bench.rows() == "QZ/.."
  } else {
    expect bench.press(escape).contains("Impossible: ") and bench.app.fill is none
  }
}

test "letters that are found to be the best behind the prompt wait for the score" {
  var bench = Bench.with_top_row_locked("qz/ef", nine_words)
  expect bench.end_behind_prompt(polishes: true).contains("the best fill")
  if each(false, true) {
    expect bench.settle("60\r").contains("60 AB") and bench.rows() == "QZ/EF"
  } else {
    expect bench.press(escape).contains("Your letters are the best") and bench.app.fill is none
  }
}

// What the plain setter knows about a fill during which words are being scored.
type Reading {
  paper: Paper,
  open: List<Int>,
  // Only the words that are allowed are here.
  scores: Map<Text, Int>,
  // The fills that have been on offer, and have been allowed ever since.
  had: List<Paper> = [],
  is_polishing: Bool = false,
}

fn Reading.allows(self, filled: Paper) -> Bool { filled.is_fill(@open, @scores.keys()) }

fn Reading.merit(self, filled: Paper) -> Merit { filled.merit(@open, @scores) }

fn Bench.offer(self) -> Paper? { paper_of((try @app.fill?.proposal).after) }

// Checks whatever is on offer, and what the panel says of it.
fn Reading.look(edit self, edit bench: Bench) {
  expect paper_of(bench.app.editor.grid()) == @paper
  filled = bench.offer() else return
  expect @allows(filled)
  expect every at, byte in filled.squares { @open.has(at) or byte == @paper.squares[at] }
  merit = @merit(filled)
  if merit.scores.first() is some(weakest) {
    count = merit.scores.count(score => score == weakest)
    expect bench.press("").contains("Weakest: {weakest} ({count} entr")
  }

  if @is_polishing {
    expect @had.all(earlier => not @merit(earlier).beats(merit))
    expect not @allows(@paper) or filled == @paper or merit.beats(@merit(@paper))
  }

  @had.push_unique(filled)
}

fn Reading.watch(edit self, edit bench: Bench) -> Text {
  loop {
    @look(edit bench)
    if not bench.app.has_work() { return bench.press("") }
    _ = bench.tick()
  }
}

// Scores a word of the fill on offer, or any that's listed, or a new one.
fn Reading.score(edit self, edit bench: Bench, edit rng: random.Rng, listed: [Text], lowest: Int) {
  shown = bench.offer()
  fitting = if shown is some(filled) {
    listed.filter(word => filled.entries().any(entry => filled.fits(entry, word)))
  } else {
    List<Text>()
  }

  fresh = List.filled_by(rng.between(2, 5), _ => "EDS"[rng.below(3)]).utf8_lossy()
  word: Text = rng.choice(if rng.chance(0.6) { fitting[..] } else { listed }) else fresh
  (scored, score) =
    (if rng.chance(0.2) { fresh } else { word }, [0, 1, 2, 3, 98, 100][rng.below(6)])
  if score >= lowest { @scores[scored] = score } else { _ = @scores.swap_remove(scored) }
  @had = @had.filter(earlier => @allows(earlier))

  place = (bench.app.editor.cursor, bench.app.marked())
  expect bench.press(give("{scored};{score}")).contains("{scored} scores {score}")
  expect (bench.app.editor.cursor, bench.app.marked()) == place
  _ = @watch(edit bench)
  expect bench.app.editor.lexicon().score(scored) == score
  if shown is some(filled) and @allows(filled) and not @is_polishing {
    expect bench.offer() == filled
  }
}

// Scores words during a fill of a random puzzle, and then checks its verdict against the plain
// setter. Returns the words of that verdict.
fn compare_scoring_with_plain_setter(seed: u64) -> Text {
  var rng = random.new(seed)
  puzzle = small_puzzle(edit rng)
  var bench = Bench(grid_of(puzzle.paper.picture()), puzzle.words(), size: (110, 24))
  lowest = rng.between(1, 2)
  _ = bench.press(">{lowest}\r")
  if rng.chance(0.5) and bench.settle(fill_key).contains("Here's a fill") { _ = bench.press("\r") }

  paper = paper_of(bench.app.editor.grid())
  marked = bench.mark_some(edit rng, paper)
  if not bench.settle(refill_key).contains("Here's a fill") { return "" }
  var reading = Reading {
    paper,
    open: paper.open_squares(marked, replaces: true, locked: Set()),
    scores: Map.of_pairs(puzzle.scores.filter_map((word, score) => {
      if score >= lowest { some((word, score)) } else { none }
    })),
  }

  reading.look(edit bench)
  for _ in 0..rng.between(1, 10) {
    if bench.app.fill is none { break }
    if rng.chance(0.6) {
      reading.score(edit bench, edit rng, puzzle.scores.keys(), lowest)
      continue
    }

    (seen, polishes) = (copy reading.had, rng.chance(0.3))
    reading.is_polishing = reading.is_polishing or polishes
    _ = bench.press(if polishes { polish_key } else { fill_key })
    if reading.watch(edit bench).contains("Here's a fill") {
      expect bench.offer() is some(another) and not seen.has(another)
    }
  }

  fills = Set.of(paper.fills(reading.open, reading.scores.keys()).map(each => each.picture()))
  best = paper.best_merit(reading.open, reading.scores)
  verdict = match best {
    none => "Impossible"
    some(_) if not reading.is_polishing => if fills.size > 20 { return "" } else { "no other fill" }
    some(merit) if reading.allows(paper) and reading.merit(paper) == merit =>
      "Your letters are the best"
    some(_) => "This is the best fill"
  }

  while reading.watch(edit bench).contains("Here's a fill") { _ = bench.press(fill_key) }
  expect bench.press("").contains(verdict)
  if verdict == "no other fill" {
    expect Set.of(reading.had.map(each => each.picture())) == fills
  }

  if bench.offer() is some(last) {
    expect not reading.is_polishing or reading.merit(last) == best
    words = copy bench.app.editor.lexicon()
    keeps = rng.chance(0.5)
    _ = bench.press(if keeps { "\r" } else { escape })
    expect paper_of(bench.app.editor.grid()) == if keeps { last } else { paper }
    expect bench.app.editor.lexicon() == words
  }

  verdict
}

test "whatever is scored during a fill, its offers and its verdict go by the new scores" (
  seed: u64,
) {
  _ = compare_scoring_with_plain_setter(seed)
}

test "the random fills with scores meet each verdict many times" {
  set_time_limit(120s)
  verdicts = List.filled_by(300, seed => compare_scoring_with_plain_setter(u64(seed)))
  for verdict in [
    "Impossible",
    "no other fill",
    "Your letters are the best",
    "This is the best fill",
  ] {
    expect verdicts.count(each => each == verdict) > 10
  }
}

test "scoring a word that fits no entry leaves the best fill on offer" {
  // Nine entries start with A and have eight words between them, which is slow to rule out.
  words = "ababababababababa;90 cbdbebfbgbhbibjbk ac ad ae af ag ah ai aj"
  var bench =
    Bench(grid_of("ababababababababa/.#.#.#.#.#.#.#.#."), "{words} co do eo fo go ho io jo ko")

  expect bench.settle(";{polish_key}").contains("This is the best fill")

  // The last three have the right length, but can't give the setter's letters another chance.
  for line in ["zebra;60", "zz;60", "ac;70", "al;0"] {
    expect bench.press(give(line)).contains("keep it")
  }

  expect bench.press("\r").contains("kept") and bench.rows().starts_with("CBDBEBFBGBHBIBJBK/")
}

test "Enter says so if nothing is on offer, and the search goes on" {
  var bench = hard_search()
  screen = bench.press("\r")
  expect screen.contains("Nothing was kept, since no fill was on offer.")
  expect screen.contains("Searching") and bench.app.editor.grid() == Grid(6, 6)
}
