// Looking for the best fill.
import random
import /src/drawn { grid_of, lexicon_of, paper_of }
import /src/grid { Grid }
import /src/keyboard {
  author_key, backspace, down, escape, fill_key, give, polish_key, refill_key, right, title_key,
  undo_key,
}
import /src/lists { Source }
import /src/plain_setter { Merit, Paper }
import /src/small_puzzles { small_puzzle }
import ./bench { Bench, nine_words }

const twelve_words = "{nine_words} gh;50 qg;70 zh;50"

// Polishes a random puzzle by the keys, and checks each offer and the verdict against the plain
// setter. Returns the words of that verdict.
fn compare_polish_with_plain_setter(seed: u64) -> Text {
  var rng = random.new(seed)
  puzzle = small_puzzle(edit rng)
  var bench = Bench(grid_of(puzzle.paper.picture()), puzzle.words(), size: (90, 16))
  locked = bench.lock_some(edit rng, puzzle.paper)
  if rng.chance(0.5) and bench.settle(fill_key).contains("Here's a fill") { _ = bench.press("\r") }

  paper = paper_of(bench.app.editor.grid())
  marked = bench.mark_some(edit rng, paper)
  first_key = [fill_key, refill_key, ""][rng.below(3)]
  for _ in 0..rng.between(1, 4) { _ = bench.settle(first_key) }
  replaces = first_key != fill_key or bench.app.fill is none
  open = paper.open_squares(marked, replaces, locked)

  best = paper.best_merit(open, puzzle.scores)
  own = if paper.is_fill(open, puzzle.scores.keys()) {
    some(paper.merit(open, puzzle.scores))
  } else {
    none
  }

  var had = List<Merit>(), shown: Paper? = none
  if own is some(merit) { had.push(merit) }
  if bench.app.fill?.proposal is some(offered) {
    shown = paper_of(offered.after)
    had.push(paper_of(offered.after).merit(open, puzzle.scores))
  }

  before = copy bench.app.editor.document
  var screen = bench.press(polish_key)
  loop {
    if bench.app.fill?.proposal is some(offered) {
      filled = paper_of(offered.after)
      merit = filled.merit(open, puzzle.scores)
      expect filled.is_fill(open, puzzle.scores.keys())
      expect every at, byte in filled.squares { open.has(at) or byte == paper.squares[at] }
      expect had.all(earlier => not earlier.beats(merit))
      expect filled == shown or filled == paper or had.all(earlier => merit.beats(earlier))
      shown = filled
      had.push(merit)
    }

    if not screen.contains("Polishing") { break }
    screen = bench.tick()
  }

  expect bench.app.editor.document == before
  verdict = match best {
    _ if open.is_empty() => "no unlocked squares"
    none => "Impossible"
    some(_) if own == best => "Your letters are the best"
    some(_) => "This is the best fill"
  }

  expect screen.contains(verdict) and (open.is_empty() or own == best or had.last() == best)
  verdict
}

test "polishing ends on the best fill, even one that was passed over" {
  var bench = Bench.with_top_row_locked("qz/..", nine_words)
  for _ in 0..each(0..=3) { expect bench.press(fill_key).contains("^P     polish") }
  if each(false, true) { _ = bench.press(fill_key) }
  screen = bench.settle(polish_key)
  expect bench.shown_rows() == "QZ/EF" and screen.contains("This is the best fill.")
  expect screen.contains("Weakest: 50 (2 entries)")
}

test "polishing a corner with no fill calls it impossible" {
  var bench = Bench.with_top_row_locked("qz/..", nine_words)
  expect bench.settle(">80\r{polish_key}").contains("Impossible") and bench.app.fill is none
}

test "a polished fill can be rejected, or kept as one change" {
  var bench = Bench.with_top_row_locked("qz/cd", nine_words)
  _ = bench.settle(polish_key)
  expect bench.shown_rows() == "QZ/EF"
  expect bench.press(escape).contains("rejected") and bench.shown_rows() == "QZ/CD"
  _ = bench.settle(polish_key)
  expect bench.press("\r").contains("kept") and bench.rows() == "QZ/EF"
  _ = bench.press(undo_key)
  expect bench.rows() == "QZ/CD"
}

test "during a fill, polishing keeps to that fill's squares" {
  var bench = Bench.with_top_row_locked("qz/c.", nine_words)
  expect bench.press(fill_key).contains("Here's a fill") and bench.shown_rows() == "QZ/CD"
  expect bench.settle(polish_key).contains("the best fill") and bench.shown_rows() == "QZ/CD"
  _ = bench.press(escape)
  expect bench.settle(polish_key).contains("the best fill") and bench.shown_rows() == "QZ/EF"
}

test "polishing that runs out of time keeps its offer, and can be given more" {
  var bench = Bench.with_starter(Grid(5, 5))
  var screen = bench.press(polish_key)
  while not screen.contains("keep it") { screen = bench.tick() }
  expect screen.contains("Polishing") and not screen.contains("best")
  bench.session.advance(5s)
  screen = bench.press("")
  expect screen.contains("A better fill may exist") and not screen.contains("best")
  expect screen.contains("^P ^F  search for longer")
  had = bench.app.fill?.proposal else panic("it's still on offer")
  dead_ends = bench.app.fill?.search.dead_ends else 0

  expect bench.press(each(polish_key, fill_key)).contains("Polishing, 0s")
  expect bench.app.fill is some(resumed)
    and resumed.search.dead_ends > dead_ends
    and not had.beats(resumed.proposal)
  _ = bench.press("\r")
  expect not bench.rows().has('.')
    and bench.press(undo_key).contains("Undone")
    and bench.app.editor.grid() == Grid(5, 5)
}

test "a near repeat is worse than a weak entry, but is still allowed" {
  var avoidable = Bench.with_top_row_locked("rats/####/...#", "rat;90 emu;30")
  expect avoidable.settle(polish_key).contains("30 EMU")

  var forced = Bench.with_top_row_locked("rats/####/...#", "rat;90")
  expect forced.press(fill_key).contains("RAT/RATS")
  expect forced.settle(polish_key).contains("the best fill")
    and forced.shown_rows() == "RATS/####/RAT#"

  var unrelated = Bench.with_top_row_locked("band/####/...#", "ban;90 emu;30")
  screen = unrelated.settle(polish_key)
  expect screen.contains("90 BAN") and screen.contains("No near repeats")
}

test "in polishing, entries that stick out have to be completable, but their scores don't count" {
  var bench = Bench(grid_of(".../.#."), "cat;90 emu;70 dog;50 do;60 go;60 eh;10 up;10")
  expect bench.settle(";{polish_key}").contains("the best fill")
  _ = bench.press("\r")
  expect bench.rows() == "EMU/.#."
}

test "polishing takes the best fill, even if that leaves an entry next door with no word" {
  // The bottom row needs an O, which only HAT leads to.
  var bench = Bench(grid_of(".../.##/..#"), "cat;90 hat;10 cub hoo ox")
  expect bench.press(";{fill_key}").contains("10 HAT")
  expect bench.settle(polish_key).contains("the best fill") and bench.shown_rows() == "CAT/.##/..#"
}

test "the setter's letters win a tie, even with a fill that's on offer" {
  letters = each("EF", "GH")
  var bench = Bench.with_top_row_locked("qz/{letters}", twelve_words)
  for _ in 0..each(0..=5) { _ = bench.press(refill_key) }
  expect bench.settle(polish_key).contains("Your letters are the best fill.")
  expect bench.app.fill is none and bench.rows() == "QZ/{letters}"
  expect bench.press(undo_key).contains("Nothing to undo")
}

test "letters that aren't an allowed fill aren't the one to beat" {
  // They're unlisted or banned, or repeat an entry, or leave 1 Down with no word.
  picture = each("qzx/.##/###/dog", "cow/.##/###/dog", "dog/.##/###/dog", "cat/.##/###/dog")
  var bench = Bench(grid_of(picture), "cat;90 cow;0 dog;90 emu;10 do eh qi")
  expect bench.settle(";{polish_key}").contains("This is the best fill.")
  expect bench.shown_rows() == "EMU/.##/###/DOG"
}

test "the panel gives the figures of the better of the setter's letters and the fill on offer" {
  var bench = Bench.with_top_row_locked("qz/ab", nine_words)
  screen = bench.settle(polish_key)
  expect screen.cut_text("It started from") is (now, some(before))
    and now.contains("Weakest: 50 (2 entries)")
    and before.contains("Weakest: 40 (1 entry)")

  var refilled = Bench.with_top_row_locked("qz/cd", nine_words)
  while refilled.shown_rows() != "QZ/AB" { _ = refilled.press(refill_key) }
  expect refilled.settle(polish_key).contains("Weakest: 50 (3 entries)")
}

test "the figures stay in view on 80 by 24, however much else there is to show" {
  // Each of the six stems makes a near repeat with the setter's entry below it.
  stems = List.filled_by(6, at => "stem{Char(u8(at + 'a'))}")
  rows = stems.map(stem => ".....#/######/{stem}s").join("/######/")
  var words = lexicon_of(stems.join(" ") + " other;7")
  for at in 0..each(0, 1, 9) {
    words.load([], Source { name: "lists/gone-{at}.txt", path: "/{at}", is_missing: true })
  }

  var bench = Bench.of(grid_of(rows), words, size: (80, 24))
  _ = bench.press("{title_key}Title\r{author_key}Author\r,{right.repeat(5)}{down.repeat(22)},")
  first = bench.settle(fill_key)
  expect first.contains(" near repeats: STEM")
    and first.contains("Weakest: ")
    and first.contains("Esc    reject")

  for typed in [polish_key, give("new;101"), "{backspace}\r"] {
    screen = bench.settle(typed)
    expect screen.contains("This is the best fill") and screen.contains("by Author")
    expect screen.cut_text("It started from") is (now, some(before))
      and now.contains("Weakest: 7 (1 entry)")
      and now.contains("5 near repeats: STEM")
      and before.contains("Weakest: ")
      and before.contains(" near repeats:")
  }
}

test "polishing only gets better, and ends where trying every fill does" (seed: u64) {
  _ = compare_polish_with_plain_setter(seed)
}

test "the random polishes meet each verdict many times" {
  set_time_limit(120s)
  verdicts = List.filled_by(300, seed => compare_polish_with_plain_setter(u64(seed)))
  for verdict in ["Impossible", "Your letters are the best", "This is the best fill"] {
    expect verdicts.count(each => each == verdict) > 20
  }
}
