// Runs the view with no terminal and no disk, for the tests in this folder to press keys in.
import random
import extra/term_ui as ui
import extra/tui
import /src/app { App }
import /src/drawn { grid_of, lexicon_of, picture_of, starter_lexicon }
import /src/editor { Editor }
import /src/files { Files }
import /src/grid { Grid }
import /src/keyboard { down, fill_key, left, right, up }
import /src/lexicon { Lexicon }
import /src/plain_setter { Paper }
import /src/view
import /src/writing { Writing }

// Below QZ, these give three fills. EF is the best, then CD, and then AB.
pub const nine_words = "ab;40 qa;90 zb;90 cd;50 qc;50 zd;50 ef;50 qe;50 zf;70"

const roomy = (100, 30)

pub data Bench { app: App, session: ui.Session }

pub fn Bench.new(take grid: Grid, words: Str = "", size: (Int, Int) = roomy) -> Bench {
  Bench.of(grid, lexicon_of(words), size)
}

pub fn Bench.with_starter(take grid: Grid, size: (Int, Int) = roomy) -> Bench {
  Bench.of(grid, starter_lexicon(), size)
}

pub fn Bench.with_top_row_locked(picture: Str, words: Str) -> Bench {
  var start = grid_of(picture)
  _ = start.toggle_lock(0, :across) catch _ { panic("the top row has letters") }
  Bench(start, words, size: (80, 24))
}

pub fn Bench.of(take grid: Grid, take words: Lexicon, size: (Int, Int)) -> Bench {
  Bench {
    app: App.new(
      Editor.new(grid, Writing {}, words),
      Files.new("puzzle.txt", "/here", "my-words.txt", grid),
      5s,
    ),
    session: ui.Session.new(size),
  }
}

// The starter list has no fill for this grid, and takes many slices of work to show it.
pub fn hard_search() -> Bench {
  var bench = Bench.with_starter(Grid(6, 6))
  expect bench.press(fill_key).contains("Searching")
  bench
}

pub fn Bench.frame(edit self) -> tui.Frame {
  @session.render((edit provider) => with ui.View = edit provider { view.show(edit @app) })
}

// Types the keys, and returns the text on the screen.
pub fn Bench.press(edit self, typed: Str) -> Text {
  @session.send_keys(typed)
  @frame().text()
}

// Lets the program do its next slice of work, and returns the text on the screen.
pub fn Bench.tick(edit self) -> Text {
  @session.advance(1ms)
  @press("")
}

// Types the keys, and returns the screen once the search has ended.
pub fn Bench.settle(edit self, typed: Str) -> Text {
  var screen = @press(typed)
  while @app.has_work() { screen = @tick() }
  screen
}

// Returns the setter's own grid, and `shown_rows` the one with any fill that's on offer.
pub fn Bench.rows(self) -> Text { picture_of(@app.editor.grid()) }

pub fn Bench.shown_rows(self) -> Text { picture_of(@app.shown_grid()) }

// Returns what's drawn in the squares of the top row, which has to have a block.
pub fn Bench.top_row(edit self) -> Text {
  screen = @frame().text()
  row = screen.lines().first_where(line => line.contains("#")) else panic("there's no block")
  row.split_text("│")
    .list()[1..=@app.editor.grid().width]
    .map(square => square.replace("▌", "").replace("▐", "").replace(" ", ""))
    .join("")
}

// Returns what the panel says, as one line.
pub fn Bench.panel_text(edit self) -> Text {
  screen = @frame().text()
  rows = screen.lines().filter_map(line => line.strip_suffix("│")?.split_text("│").last())
  rows.join(" ").words().list().join(" ")
}

// Moves the cursor there by the keys.
pub fn Bench.go_to(edit self, at: Int, is_down: Bool = false) {
  (width, cursor) = (@app.editor.grid().width, @app.editor.cursor)
  (columns, rows) = (at % width - cursor.at % width, at / width - cursor.at / width)
  across_keys = if columns > 0 { right.repeat(columns) } else { left.repeat(-columns) }
  down_keys = if rows > 0 { down.repeat(rows) } else { up.repeat(-rows) }
  turn_key = if is_down == (cursor.direction == :down) { "" } else { " " }
  _ = @press(across_keys + down_keys + turn_key)
}

// Locks a few entries, and returns the squares that are then locked.
pub fn Bench.lock_some(edit self, edit rng: random.Rng, paper: Paper) -> Set<Int> {
  var locked = Set<Int>()
  for entry in paper.entries() {
    if not rng.chance(0.15) { continue }
    @go_to(entry[0], is_down: entry[1] > entry[0] + 1)
    _ = @press("!")
    locked.extend(entry.filter(at => paper.squares[at] != '.'))
  }

  locked
}

// Marks an entry, a box, both or neither, and returns the squares that a fill is then asked for.
pub fn Bench.mark_some(edit self, edit rng: random.Rng, paper: Paper) -> List<Int> {
  (width, size, entries) = (paper.width, paper.squares.size, paper.entries())
  var marked = List<Int>()
  if rng.chance(0.4) and rng.choice(entries) is some(entry) {
    @go_to(entry[0], is_down: entry[1] > entry[0] + 1)
    _ = @press(";")
    marked.extend(entry)
  }

  all = List.filled_by(size, at => Int(at))
  if rng.chance(0.6) {
    (one, other) = (rng.below(size), rng.below(size))
    @go_to(one)
    _ = @press(",")
    @go_to(other)

    // A fill finishes a box that's still being marked.
    if rng.chance(0.5) { _ = @press(",") }
    marked.extend(all.filter(at => {
      (at / width - one / width) * (at / width - other / width) <= 0
        and (at % width - one % width) * (at % width - other % width) <= 0
    }))
  }

  if marked.is_empty() { all } else { marked }
}
