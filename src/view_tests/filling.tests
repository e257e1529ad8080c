// Asking for a fill, and keeping, rejecting or stopping it.
import random
import /src/drawn { grid_of, words_of }
import /src/grid { Grid }
import /src/keyboard {
  backspace, ctrl_c, delete, escape, fill_key, give, load_key, redo_key, refill_key, right,
  undo_key,
}
import /src/plain_setter { Paper }
import ./bench { Bench, hard_search }

type Verdict = nothing_to_fill | impossible | filled

// Asks for a fill of a random puzzle by the keys, and checks what the screen says against the plain
// setter. The lists are long enough to span several of a shelf's groups.
fn compare_with_plain_setter(seed: u64) -> Verdict {
  var rng = random.new(seed), scores = Map<Text, Int>()
  (width, height) = (rng.between(3, 7), rng.between(2, 6))
  alphabet = "AZBYMCXDWEVF"[..rng.between(4, 12)]
  symbols = "{".".repeat(rng.between(10, 100))}{"#".repeat(rng.between(2, 16))}{alphabet}"
  paper = Paper {
    width,
    squares: List.filled_by(width * height, _ => symbols[rng.below(symbols.size)]),
  }

  for _ in 0..rng.between(30, 900) {
    word =
      List.filled_by(rng.between(2, max(width, height)), _ => alphabet[rng.below(alphabet.size)])
    scores[word.utf8_lossy()] = rng.below(30)
  }

  var bench = Bench(grid_of(paper.picture()), words_of(scores), size: (90, 16))
  locked = bench.lock_some(edit rng, paper)

  // The words that count are those in force when the fill is asked for.
  (min_score, rescored) = (rng.between(1, 12), scores.keys()[0])
  scores[rescored] = rng.below(30)
  _ = bench.press(">{min_score}\r" + give("{rescored};{scores[rescored]}") + ">100\r{undo_key}")
  allowed = scores.keys().filter(word => scores[word] >= min_score)

  marked = bench.mark_some(edit rng, paper)
  replaces = rng.chance(0.5)
  open = paper.open_squares(marked, replaces, locked)

  before = copy bench.app.editor.document
  var screen = bench.press(if replaces { refill_key } else { fill_key })
  while screen.contains("Searching") { screen = bench.tick() }
  verdict: Verdict = if open.is_empty() {
    :nothing_to_fill
  } else if paper.has_fill(open, allowed) {
    :filled
  } else {
    :impossible
  }

  expect screen.contains("squares there to fill") == (verdict == :nothing_to_fill)
  expect screen.contains("Impossible") == (verdict == :impossible)
  expect screen.contains("Here's a fill") == (verdict == :filled)
  expect bench.app.editor.document == before
  if verdict != :filled { return verdict }

  _ = bench.press("\r")
  kept = Paper { width, squares: bench.rows().replace("/", "").into_bytes() }
  for at, byte in kept.squares {
    expect if open.has(at) { byte.is_letter() } else { byte == paper.squares[at] }
    expect bench.app.editor.grid().squares[at].is_locked() == locked.has(at)
  }

  whole = kept.entries().filter(entry => not kept.pattern(entry).has('.'))
  for entry in whole.filter(entry => entry.any(at => open.has(at))) {
    word = kept.pattern(entry)
    expect allowed.has(word) and whole.count(other => kept.pattern(other) == word) == 1
  }

  verdict
}

test "a fill is shown first, and is one change once it's kept" {
  var bench = Bench(grid_of("c..#/##.#/##.#"), "cat;70 top;20")
  screen = bench.press(",{right}{right}{fill_key}")
  expect screen.contains("Here's a fill") and screen.contains("70 CAT")
  expect bench.top_row() == "CAT#" and bench.rows() == "C..#/##.#/##.#"
  expect bench.press("x").contains("Finish with this fill")
  expect not bench.press("\r").contains("marked") and bench.rows() == "CAT#/##.#/##.#"
  _ = bench.press(undo_key)
  expect bench.rows() == "C..#/##.#/##.#"
}

test "a rejected fill leaves the grid as it was, and nothing to undo" {
  var bench = Bench(grid_of("dog#/####"), "cat")
  expect bench.press(fill_key).contains("no empty squares")
  _ = bench.press(refill_key)
  expect bench.top_row() == "CAT#"
  expect bench.press(escape).contains("rejected") and bench.top_row() == "DOG#"
  expect bench.press(undo_key).contains("Nothing to undo")
}

test "nothing but a score can be changed under a fill that's on offer" {
  var bench = Bench(grid_of("ca./###"), "cat;40")
  _ = bench.press(fill_key)
  before = copy bench.app.editor.document
  key = each("x", ".", "!", delete, backspace, redo_key, ">", load_key, "'", ",", ";")
  expect bench.press(key).contains("Finish with this fill") and bench.app.prompt is none
  expect bench.app.editor.document == before
  _ = bench.press("\r")
  expect bench.rows() == "CAT/###"
}

test "other fills are offered until there are none, and the last can still be kept" {
  var bench = Bench(grid_of("ca./###"), "cat;90 cab;10")
  expect bench.press(fill_key).contains("90 CAT") and bench.press(fill_key).contains("10 CAB")
  screen = bench.press(fill_key)
  expect screen.contains("no other fill") and not screen.contains("Impossible")
  _ = bench.press("\r")
  expect bench.rows() == "CAB/###"
}

test "the panel names a fill's near repeats, and gives its weakest score" {
  var bench = Bench(grid_of("rats/####/...#"), "rat;90", size: (80, 24))
  screen = bench.press(fill_key)
  expect screen.contains("1 near repeat: RAT/RATS") and screen.contains("Weakest: 90 (1 entry)")

  bench = Bench(grid_of("qz/.."), "ef;50 qe;50 zf;70", size: (80, 24))
  screen_without = bench.press(fill_key)
  expect screen_without.contains("No near repeats")
    and screen_without.contains("Weakest: 50 (2 entries)")
}

test "a fill uses no word below the minimum score" {
  var bench = Bench(grid_of("ca./###"), "cat;40")
  expect bench.press(">0\r").contains("from 1 to 100")
  expect bench.press("{backspace}41\r{fill_key}").contains("Impossible")
  expect bench.press("{undo_key}{fill_key}").contains("40 CAT")
}

test "a corner with no fill is called impossible" {
  var bench = Bench(grid_of("qz./###"), "cat")
  screen = bench.press(fill_key)
  expect screen.contains("Impossible") and screen.contains("1 Across runs out of words")
  expect bench.app.fill is none
}

test "a verdict stays on the screen while the cursor moves" {
  var bench = Bench(grid_of("qz./###"), "cat")
  expect bench.press("{fill_key}{right}{right}\t").contains("Impossible")
  expect not bench.press("a").contains("Impossible")
}

test "Esc or Ctrl-C stops a search, and not the program" {
  var bench = hard_search()
  expect bench.press(each(escape, ctrl_c)).contains("Stopped, with nothing decided")
  expect not bench.app.has_work() and not bench.session.has_quit()
  expect bench.app.editor.grid() == Grid(6, 6)
}

// Two presses can arrive together while the search is busy, and then look like Alt-Esc.
test "Esc stops a search when it's pressed twice in a hurry" {
  var bench = hard_search()
  _ = bench.press(escape + escape)
  expect bench.app.fill is none
}

test "Enter says so if nothing is on offer, and the search goes on" {
  var bench = hard_search()
  screen = bench.press("\r")
  expect screen.contains("Nothing was kept, since no fill was on offer.")
  expect screen.contains("Searching") and bench.app.editor.grid() == Grid(6, 6)
}

test "a search that runs out of time says so, and can be given more" {
  var bench = hard_search()
  bench.session.advance(5s)
  screen = bench.press("")
  expect screen.contains("Ran out of time") and screen.contains("may still exist")
  expect not screen.contains("Impossible") and not bench.app.has_work()
  expect bench.press(fill_key).contains("Searching, 0s")
}

test "a fill's verdict on the screen is the one that trying every word gives" (seed: u64) {
  _ = compare_with_plain_setter(seed)
}

test "the random fills meet each verdict many times" {
  set_time_limit(120s)
  verdicts = List.filled_by(300, seed => compare_with_plain_setter(u64(seed)))
  expect verdicts.count(verdict => verdict == :impossible) > 60
  expect verdicts.count(verdict => verdict == :filled) > 80 and verdicts.has(:nothing_to_fill)
}
