// crossword
//
// A workbench for setting crosswords, which fills the terminal.
import cli
import io
import screen_io { ScreenIo }
import terminal
import extra/term_ui as ui
import ./app { App }
import ./editor { Editor }
import ./files { Files, Problem }
import ./grid { Grid, Side }
import ./lexicon { Lexicon, MinScore }
import ./starter
import ./view
import ./word_list { WordList }

// Builds a crossword around your theme entries. Press ? in it for the keys.
// A saved puzzle loads its own lists, unless you give --words or --no-starter.
data Options {
  puzzle: cli.File?,  // the puzzle to open or create, puzzle.txt if it's left out
  size: GridSize?,  // columns and rows for a new puzzle, such as 21 or 15x16. The default is 15
  words: List<cli.File>,  // a word list to load, with lines such as ice cream;60. Later lists win
  scores: cli.File?,  // the list that keeps the scores you give, my-words.txt if it's left out
  no_starter: Bool,  // leave out the word list that's built in
  min_score: MinScore?,  // the lowest score of an allowed word, or else the puzzle's own, or 1
  time_limit: TimeLimit = 20s,  // how long a search runs before it asks whether to go on
}

Options is cli.Cli { puzzle as "PUZZLE" }

type TimeLimit = Duration where it > 0s, "has to be more than 0s"

data GridSize { width: Side = 15, height: Side = 15 }

GridSize is Shown {
  fn text(self) -> Text { "{@width}x{@height}" }
}

GridSize is FromText {
  misfit = "must be like 15 or 15x16, with sides from 2 to 99"

  fn read(text: Str) -> GridSize? {
    (columns, rows) = text.cut('x')
    GridSize {
      width: try Side.of(try columns.to_int()),
      height: try Side.of(try (rows else columns).to_int()),
    }
  }
}

// How long the program has to finish after a signal such as SIGTERM.
const time_to_stop = 5s

const screen_options = ui.Options { uses_mouse: false }

fn open(options: Options) -> App {
  size = options.size else GridSize {}
  puzzle_path: Path = if options.puzzle is some(file) { file.path() } else { "puzzle.txt" }
  scores_path: Path = if options.scores is some(file) { file.path() } else { "my-words.txt" }
  var opened = Files.open(puzzle_path, scores_path, Grid.new(size.width, size.height))
  found = GridSize { width: opened.saved.grid.width, height: opened.saved.grid.height }
  if options.size is not none and found != size {
    fail Problem { message: "{puzzle_path.display()} already has a grid of another size" }
  }

  var reports = List<Text>()
  words = load_lists(options, opened, edit reports)
  opened.settle_choice(words)

  own = opened.read_scores()
  if own != WordList {} { reports.push(own.report("{opened.scores_path.display()}")) }
  editor = Editor.new(opened.saved.grid, opened.saved.writing, words, own.words)
  var app = App.new(editor, opened, options.time_limit)
  app.tell(reports.join(" "))
  app
}

// Returns the words, and adds what to tell the setter about each list to `reports`.
fn load_lists(options: Options, opened: Files, edit reports: List<Text>) -> Lexicon {
  var words = Lexicon.new()
  saved = opened.saved.words
  uses_saved_lists = options.words.is_empty() and not options.no_starter
  words.min_score = options.min_score else saved.min_score
  words.lists.has_starter = if uses_saved_lists {
    saved.has_starter
  } else {
    not options.no_starter
  }

  if words.lists.has_starter { words.add(starter.words()) }
  if uses_saved_lists { reports.append(load_remembered(edit words, opened)) }
  for file in options.words {
    loaded = opened.read_list_or_pipe(file.path(), words.lists)
    reports.push(loaded.report(file.text()))
    words.load(loaded.list.words, loaded.source)
  }

  words
}

// Returns what to tell the setter, starting with what's missing.
fn load_remembered(edit words: Lexicon, opened: Files) -> List<Text> {
  var problems = List<Text>(), reports = List<Text>()
  for name in opened.saved.words.lists {
    loaded = opened.read_list_file(opened.remembered_path(name), words.lists) catch problem {
      problems.push("{name} couldn't be loaded: {problem.message}.")
      words.load([], opened.missing_source(name))
      continue
    }

    reports.push(loaded.report(name))
    words.load(loaded.list.words, loaded.source)
  }

  problems + reports
}

// Takes over the terminal, runs the view until it ends, and then puts the terminal back.
fn run_on_screen(edit app: App) -> ui.Ending {
  (ending, received) = terminal.full_screen(time_to_stop, screen => with ScreenIo = screen.io() {
    ui.run(edit app, screen_options, (edit draft, edit provider) => with ui.View = edit provider {
      view.show(edit draft)
    })
  })

  // If a signal stopped the program, it exits by that signal once main has returned.
  if received is some(signal) { Signals.exit_with_signal(signal) }
  ending
}

// The setter wasn't asked about their unsaved work, so it's kept, but not over their puzzle.
fn rescue(edit app: App) {
  caveat = app.files.save_scores(app.editor) catch e {
    Log.line("crossword: your new scores are lost: {e.message}")
    none
  }

  if caveat is some(text) { io.print_error("crossword: {text}") }
  if not app.files.needs_rescue(app.editor.document) { return }
  text = files.rescued_text(app.editor.document)
  path = files.rescue(text) catch e {
    // Whatever stopped the save, such as a full disk, may stop this too.
    io.print_error(text)
    return Log.line("crossword: your unsaved work is only printed above, so copy it: {e}")
  }

  Log.line("crossword: your unsaved work is in {path.display()}")
}

fn main() -> u8 {
  options = cli.read<Options>("crossword") catch e { return cli.report(e) }
  var app = open(options) catch problem { return io.report(1, "crossword: {problem.message}") }
  ending = run_on_screen(edit app) catch e {
    rescue(edit app)
    return io.report(1, "crossword: can't use the terminal: {e}")
  }

  match ending {
    :quit => 0
    :interrupted => {
      rescue(edit app)
      130  // as a shell reports Ctrl-C
    }
  }
}
