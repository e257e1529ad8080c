// How each square of the grid looks.
import extra/tui { Color, Style }
import ./app { App }
import ./board { Tile }
import ./grid { Square }
import ./slots
import ./survey { Outlook, Pressure }

const cursor_color: Color = :numbered(75)
const slot_color: Color = :numbered(195)

const offered_style = Style { color: :numbered(22), background: :numbered(194), italic: true }

const locked_style = Style {
  ..board.plain_style,
  color: :numbered(19),
  bold: true,
  underline: true,
}

pub fn of(app: App) -> List<Tile> {
  (shown, cursor) = (app.shown_grid(), app.editor.cursor)
  var tiles =
    List.filled_by(shown.squares.size, at => tile_for(shown.squares[at], app.outlooks[at]))
  for slot in slots.of(shown) { tiles[slot.squares[0]].number = slot.number }
  for at in shown.run_through(cursor.at, cursor.direction) {
    // A warning of a hard corner keeps its color, so only its mark is highlighted.
    if shown.squares[at] is :empty and app.outlooks[at].pressure is :thin | :tight | :stuck {
      tiles[at].style = Style { ..tiles[at].style, color: :numbered(21), bold: true }
    } else {
      tiles[at].style.background = slot_color
    }
  }

  if app.fill?.proposal is some(offered) {
    for at in offered.request.open { tiles[at].style = offered_style }
  }

  for at in app.marked() { tiles[at].is_marked = true }
  tiles[cursor.at].style.background = cursor_color
  tiles
}

// Each pressure has a mark as well as a color, for terminals that have no colors.
pub table shade(pressure: Pressure) -> Tile {
  :easy        => Tile { text: "·", style: shade_style(231) }
  :thin        => Tile { text: "-", style: shade_style(229) }
  :tight       => Tile { text: "=", style: shade_style(215) }
  :needs_block => Tile { text: ":", style: shade_style(253) }
  :stuck       => Tile { text: "!", style: shade_style(210) }
}

fn shade_style(background: u8) -> Style {
  Style { color: :numbered(240), background: :numbered(background) }
}

fn tile_for(square: Square, outlook: Outlook) -> Tile {
  match square {
    :block => Tile { text: "#", style: board.block_style }
    :empty if outlook.forced is some(letter) => Tile {
      ..shade(outlook.pressure),
      text: "{Char(letter.lower_ascii())}",
    }
    :empty => shade(outlook.pressure)
    :filled(letter, :unlocked) => Tile { text: "{Char(letter)}", style: board.plain_style }
    :filled(letter, _) => Tile { text: "{Char(letter)}", style: locked_style }
  }
}
