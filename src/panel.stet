// The panel beside the grid.
import extra/term_ui as ui
import extra/tui { Style }
import ./app { App }
import ./survey
import ./tiles

const heading = Style { bold: true }
const muted = Style { dim: true }

pub fn show(app: App) {
  ui.panel("Entry", height: :fill, () => current_entry(app))
  legend()
  ui.label(" {app.editor.lexicon().size().with_commas()} words", style: muted)
  ui.label(" Mirror: {app.editor.mirror.title}", style: muted)
}

fn current_entry(app: App) {
  slot = app.editor.slot() else return ui.text("There's no entry here.", style: muted)
  ui.label("{slot.name()} ({slot.squares.size})", style: heading)
  pattern = slot.pattern(app.editor.grid())
  ui.label(pattern)
  if not pattern.has('.') {
    ui.text(match app.editor.lexicon().score(pattern) {
      some(score) => "Its score is {score}."
      none => "It isn't in your word lists."
    })
  }
}

// Says what the shading means.
fn legend() {
  meanings: List<(survey.Pressure, Text)> = [
    (:thin, "≤{survey.thin_words}"),
    (:tight, "≤{survey.tight_words}"),
    (:stuck, "0 words fit"),
  ]
  var runs = List<tui.Run>()
  for (pressure, meaning) in meanings {
    tile = tiles.shade(pressure)
    runs.push(tui.Run { text: " " })
    runs.push(tui.Run { text: " {tile.text} ", style: tile.style })
    runs.push(tui.Run { text: meaning, style: muted })
  }

  ui.styled_text(runs, wraps: false)
}
