// crossword
//
// A workbench for setting crosswords, which fills the terminal.
import cli
import io
import screen_io { ScreenIo }
import terminal
import extra/term_ui as ui
import ./app { App }
import ./editor { Editor }
import ./grid { Grid }
import ./lexicon { Lexicon }
import ./starter
import ./view
import ./writing { Writing }

// Builds a crossword around your theme entries.
data Options is cli.Cli {}

// How long the program has to finish after a signal such as SIGTERM.
const time_to_stop = 5s

// Esc and a quick letter are two keys here, and never Alt.
const screen_options = ui.Options { uses_mouse: false, uses_alt: false }

// Takes over the terminal, runs the view until it ends, and then puts the terminal back.
fn run_on_screen(edit app: App) -> ui.Ending {
  (ending, received) = terminal.full_screen(time_to_stop, screen => with ScreenIo = screen.io() {
    ui.run(edit app, screen_options, (edit draft, edit provider) => with ui.View = edit provider {
      view.show(edit draft)
    })
  })

  // If a signal stopped the program, it exits by that signal once main has returned.
  if received is some(signal) { Signals.exit_with_signal(signal) }
  ending
}

fn main() -> u8 {
  _ = cli.read<Options>("crossword") catch e { return cli.report(e) }
  var words = Lexicon.new()
  words.add(starter.words())
  var app = App.new(Editor.new(Grid.new(15, 15), Writing {}, words), 20s)
  ending = run_on_screen(edit app) catch e {
    return io.report(1, "crossword: can't use the terminal: {e}")
  }

  match ending {
    :quit => 0
    :interrupted => 130  // as a shell reports Ctrl-C
  }
}
