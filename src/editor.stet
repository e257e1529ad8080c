// The crossword that's being edited, the cursor in it, and the edits that a setter can make.
import ./grid { Direction, Grid, Letter }

pub data Cursor { at: Size = 0, direction: Direction = :across }

pub type Editor { pub readonly grid: Grid, pub readonly cursor: Cursor = Cursor {} }

pub fn Editor.new(take grid: Grid) -> Editor { Editor { grid } }

pub fn Editor.move(edit self, columns: Int, rows: Int) {
  if @grid.offset(@cursor.at, columns, rows) is some(to) { @cursor.at = to }
}

pub fn Editor.turn(edit self) { @cursor.direction = @cursor.direction.turned() }

pub fn Editor.type_letter(edit self, letter: Letter) {
  @grid.write(@cursor.at, letter)
  if @grid.after(@cursor.at, @cursor.direction) is some(next) { @cursor.at = next }
}

pub fn Editor.erase(edit self) { @grid.write(@cursor.at, none) }

// Erases the letter under the cursor, or if there's none, the one before it.
pub fn Editor.backspace(edit self) {
  if @grid.squares[@cursor.at].letter() is none {
    @cursor.at = @grid.before(@cursor.at, @cursor.direction) else return
  }

  @erase()
}
