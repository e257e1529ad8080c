// The crossword that's being edited, the cursor in it, and the edits that a setter can make.
import ./grid { Direction, Grid, Letter, Mirror }
import ./slots { Slot }

pub data Cursor { at: Size = 0, direction: Direction = :across }

pub type Editor {
  pub readonly grid: Grid,
  pub readonly cursor: Cursor = Cursor {},
  pub readonly mirror: Mirror = :half_turn,
}

pub fn Editor.new(take grid: Grid) -> Editor { Editor { grid } }

// Returns the slot that the cursor is in.
pub fn Editor.slot(self) -> Slot? {
  all = slots.of(@grid)
  all[try slots.find(all, @cursor.at, @cursor.direction)]
}

pub fn Editor.move(edit self, columns: Int, rows: Int) {
  if @grid.offset(@cursor.at, columns, rows) is some(to) { @cursor.at = to }
}

pub fn Editor.turn(edit self) { @cursor.direction = @cursor.direction.turned() }

// Moves to the start of the slot that's this many later in the order of the clues, wrapping round.
pub fn Editor.skip_slots(edit self, count: Int) {
  all = slots.in_clue_order(slots.of(@grid))
  if all.is_empty() { return }
  next = match slots.find(all, @cursor.at, @cursor.direction) {
    some(current) => all[(current + count).floor_mod(all.size)]
    none => all[0]
  }

  @cursor = Cursor { at: next.squares[0], direction: next.direction }
}

pub fn Editor.change_mirror(edit self) { @mirror = @mirror.next }

pub fn Editor.toggle_block(edit self) { @grid.toggle_block(@cursor.at, @mirror) }

// Returns true if the entry is now locked.
pub fn Editor.toggle_lock(edit self) -> Bool { @grid.toggle_lock(@cursor.at, @cursor.direction) }

pub fn Editor.type_letter(edit self, letter: Letter) {
  @grid.write(@cursor.at, letter)
  if @grid.open_after(@cursor.at, @cursor.direction) is some(next) { @cursor.at = next }
}

pub fn Editor.erase(edit self) { @grid.write(@cursor.at, none) }

// Erases the letter under the cursor. If there's none that can be erased, it steps back first.
pub fn Editor.backspace(edit self) {
  if @grid.squares[@cursor.at] is not :filled(_, :unlocked) {
    @cursor.at = @grid.open_before(@cursor.at, @cursor.direction) else return
  }

  @erase()
}
