// The places in a grid where entries go, and their numbers.
import ./grid { Direction, Grid }

// A run of two or more squares between blocks or edges.
pub data Slot { number: Int, direction: Direction, squares: List<Size> }

// Returns the slots in the order of their numbers.
pub fn of(grid: Grid) -> List<Slot> {
  var slots = List<Slot>(), number = 1
  for at in 0..grid.squares.size {
    found = slots.size
    for direction in Direction.all {
      if grid.open_before(at, direction) is not none { continue }
      squares = grid.run_through(at, direction)
      if squares.size > 1 { slots.push(Slot { number, direction, squares }) }
    }

    if slots.size > found { number += 1 }
  }

  slots
}

// Returns the position in `slots` of the one that passes through this square in this direction.
pub fn find(slots: [Slot], at: Size, direction: Direction) -> Size? {
  slots.find_where(slot => slot.direction == direction and slot.squares.has(at))
}

// Returns the slots as their clues are listed: all those across, and then all those down.
pub fn in_clue_order(slots: [Slot]) -> List<Slot> { slots.sorted_by(slot => Int(slot.direction)) }

pub fn Slot.name(self) -> Text { "{@number} {@direction.title}" }

// Returns the slot's letters, with a dot for each empty square.
pub fn Slot.pattern(self, grid: Grid) -> Text {
  var pattern = ""
  for at in @squares { pattern.push(grid.squares[at].letter() else '.') }
  pattern
}
