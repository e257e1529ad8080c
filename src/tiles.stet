// How each square of the grid looks.
import extra/tui { Color, Style }
import ./app { App }
import ./board { Tile }
import ./grid { Square }
import ./slots

const cursor_color: Color = :numbered(75)
const slot_color: Color = :numbered(195)

const locked_style = Style {
  ..board.plain_style,
  color: :numbered(19),
  bold: true,
  underline: true,
}

pub fn of(app: App) -> List<Tile> {
  (shown, cursor) = (app.editor.grid(), app.editor.cursor)
  var tiles = shown.squares.map(square => tile_for(square))
  for slot in slots.of(shown) { tiles[slot.squares[0]].number = slot.number }
  for at in shown.run_through(cursor.at, cursor.direction) {
    tiles[at].style.background = slot_color
  }

  tiles[cursor.at].style.background = cursor_color
  tiles
}

fn tile_for(square: Square) -> Tile {
  match square {
    :block => Tile { text: "#", style: board.block_style }
    :empty => Tile { text: "·", style: board.plain_style }
    :filled(letter, :unlocked) => Tile { text: "{Char(letter)}", style: board.plain_style }
    :filled(letter, _) => Tile { text: "{Char(letter)}", style: locked_style }
  }
}
