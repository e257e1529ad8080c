// Marking the squares to fill.
import random
import /src/drawn { grid_of }
import /src/grid { Grid }
import /src/keyboard { down, escape, fill_key, left, right, undo_key, up }
import /src/tiles
import ./bench { Bench }

test "marks are shown until Esc clears them" {
  var bench = Bench(grid_of(".../.#./..."))
  expect bench.press(",{down}{right}").contains("3 squares marked")
  expect bench.press(",{down};").contains("6 squares marked")
  expect bench.press("").contains("▌") and not bench.press(escape).contains("▌")
}

test "a mark that's only on a block is shown too" {
  var bench = Bench(grid_of("#../..."))
  screen = bench.press(",,{fill_key}")
  expect screen.contains("no empty squares there") and screen.contains("▌")
}

test "whatever is marked or blocked, the screen shows each mark that a fill goes by" (seed: u64) {
  var rng = random.new(seed), bench = Bench(Grid(3, 2), size: (50, 14))
  choices = [",", ";", ".", ".", " ", up, down, left, right, escape, undo_key]
  for _ in 0..40 {
    screen = bench.press(choices[rng.below(choices.size)])
    marked = bench.app.marked()
    expect screen.contains(" marked") == not marked.is_empty()
    for at, tile in tiles.of(bench.app) { expect tile.is_marked == marked.has(at) }
  }
}
