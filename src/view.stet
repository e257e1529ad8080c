// What the screen shows.
import extra/term_ui as ui
import extra/tui { Style }
import ./app { App }
import ./board { Tile }
import ./keys

// This runs again after every key or timer, so the state only changes inside a handler.
pub fn show(edit app: App) {
  ui.on_event(event => event is :key(key, mods) and keys.press(edit app, key, mods))
  ui.canvas((edit frame) => {
    board.draw(edit frame, tiles(app), app.editor.grid.width, app.editor.cursor.at)
  })

  ui.label("Space turn  ^Q quit", style: Style { dim: true })
}

fn tiles(app: App) -> List<Tile> {
  app.editor.grid.squares.map(square => match square {
    :empty => Tile { text: "·", style: board.plain_style }
    :filled(letter) => Tile { text: "{Char(letter)}", style: board.plain_style }
  })
}
