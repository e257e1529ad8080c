// Draws the grid as large as its part of the screen allows.
import extra/tui { Color, Frame, Style }

// How one square is drawn.
pub data Tile { text: Text, style: Style, number: Int? = none, is_marked: Bool = false }

// The rows and columns of the screen that each square takes.
data Scale { columns: Int, rows: Int }

const paper: Color = :numbered(231)
const ink: Color = :numbered(16)
const mark_color: Color = :numbered(141)
const line_style = Style { color: :numbered(245), background: paper }
const number_style = Style { color: :numbered(238), background: paper }

pub const block_style = Style { color: :numbered(238), background: :numbered(234) }
pub const plain_style = Style { color: ink, background: paper }

// Squares of more than one row have lines between them, and one more line closes the grid.
fn Scale.line_size(self) -> Int {
  if @rows > 1 { 1 } else { 0 }
}

// Returns the largest scale at which the whole grid fits, or else the smallest.
fn choose_scale(frame: Frame, width: Int, height: Int) -> Scale {
  rows = min((frame.rows - 1) / height, (frame.columns - 1) / (2 * width))
  if rows > 1 { return Scale { columns: 2 * rows, rows } }
  Scale { columns: if 3 * width <= frame.columns { 3 } else { 2 }, rows: 1 }
}

// Returns where the grid starts on one axis. It's centered if it fits, and else follows the cursor.
fn origin(room: Int, size: Int, cursor: Int) -> Int {
  if size <= room { (room - size) / 2 } else { (room / 2 - cursor).clamp(room - size, 0) }
}

// `tiles` are in reading order, with `width` in each row.
pub fn draw(edit frame: Frame, tiles: [Tile], width: Int, cursor: Size) {
  height = tiles.size / width
  scale = choose_scale(frame, width, height)
  line = scale.line_size()
  left = origin(frame.columns, width * scale.columns + line, cursor % width * scale.columns)
  top = origin(frame.rows, height * scale.rows + line, cursor / width * scale.rows)
  if line > 0 { draw_lines(edit frame, left, top, width, height, scale) }

  for at, tile in tiles {
    x = left + at % width * scale.columns + line
    y = top + at / width * scale.rows + line
    (columns, rows) = (scale.columns - line, scale.rows - line)
    for row in 0..rows { frame.put(x, y + row, " ".repeat(columns), tile.style) }
    frame.put(x + columns / 2, y + rows / 2, tile.text, tile.style)
    if tile.is_marked {
      style = Style { color: mark_color, background: tile.style.background }
      for row in 0..rows {
        frame.put(x, y + row, "▌", style)
        if columns > 2 { frame.put(x + columns - 1, y + row, "▐", style) }
      }
    }

    if line > 0 and tile.number is some(number) { frame.put(x, y - 1, "{number}", number_style) }
    if at == cursor { frame.cursor = (x + columns / 2, y + rows / 2) }
  }
}

fn draw_lines(edit frame: Frame, left: Int, top: Int, width: Int, height: Int, scale: Scale) {
  for row in 0..=height * scale.rows {
    [first, fill, joint, last] = match row {
      0 => ["┌", "─", "┬", "┐"]
      _ if row == height * scale.rows => ["└", "─", "┴", "┘"]
      _ if row % scale.rows == 0 => ["├", "─", "┼", "┤"]
      else => ["│", " ", "│", "│"]
    }

    edge = fill.repeat(scale.columns - 1)
    inner = "{edge}{joint}".repeat(width - 1)
    frame.put(left, top + row, "{first}{inner}{edge}{last}", line_style)
  }
}
