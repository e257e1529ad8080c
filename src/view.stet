// What the screen shows.
import extra/term_ui as ui
import extra/tui { Style }
import ./app { App }
import ./board
import ./help
import ./keys
import ./panel
import ./prompts
import ./tiles

const panel_width = 32
const hints = "? keys  . block  ! lock  [ ] Enter word  , mark  ^F fill  ^S save  ^Q quit"

// This runs again after every key or timer, so the state only changes inside a handler.
pub fn show(edit app: App) {
  ui.on_event(event => {
    is_handled = event is :key(key, mods) and keys.press(edit app, key, mods)
    app.work(ui.elapsed())
    is_handled
  })

  if app.has_work() and ui.every("work", 1ms) { app.work(ui.elapsed()) }

  ui.row(height: :fill, gap: 1, () => {
    ui.canvas((edit frame) => {
      board.draw(edit frame, tiles.of(app), app.editor.grid().width, app.editor.cursor.at)
      if app.prompt is not none { frame.cursor = none }
    })

    ui.column(width: :fixed(panel_width), () => panel.show(app))
  })

  ui.text(app.notice.text, style: Style { bold: true })
  if app.prompt is not none {
    prompt_line(edit app)
  } else {
    ui.label(hints, style: Style { dim: true })
  }

  if app.shows_help { help_dialog(edit app) }
}

// Any key closes it, apart from those that scroll it on a small terminal.
fn help_dialog(edit app: App) {
  ui.intercept_keys(event => {
    app.shows_help = event is :key(:page_up | :page_down, _)
    not app.shows_help
  })

  help.show()
}

fn prompt_line(edit app: App) {
  edit prompt = app.prompt else return
  var is_submitted = false
  ui.row(gap: 1, () => {
    ui.label("{prompt.question.label()}:", style: Style { bold: true })
    is_submitted = ui.text_input("prompt {prompt.question}", edit prompt.answer)
  })

  if is_submitted {
    prompts.submit(edit app, copy prompt, ui.elapsed())
    app.work(ui.elapsed())
  }
}
