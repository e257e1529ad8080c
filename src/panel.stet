// The panel beside the grid.
import extra/term_ui as ui
import extra/tui { Style }
import ./app { App }

const heading = Style { bold: true }
const muted = Style { dim: true }

pub fn show(app: App) {
  ui.panel("Entry", height: :fill, () => current_entry(app))
  ui.label(" {app.editor.lexicon().size().with_commas()} words", style: muted)
  ui.label(" Mirror: {app.editor.mirror.title}", style: muted)
}

fn current_entry(app: App) {
  slot = app.editor.slot() else return ui.text("There's no entry here.", style: muted)
  ui.label("{slot.name()} ({slot.squares.size})", style: heading)
  pattern = slot.pattern(app.editor.grid())
  ui.label(pattern)
  if not pattern.has('.') {
    ui.text(match app.editor.lexicon().score(pattern) {
      some(score) => "Its score is {score}."
      none => "It isn't in your word lists."
    })
  }
}
