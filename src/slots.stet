// The places in a grid where entries go, and their numbers.
import ./grid { Direction, Grid, Letter, Shape }

// A run of two or more squares between blocks or edges.
pub data Slot { number: Int, direction: Direction, squares: List<Size> }

spec fn starts_entry(shape: Shape, at: Int, direction: Direction) -> Bool {
  shape.joins_next(at, direction) and not shape.joins_next(at - shape.stride(direction), direction)
}

// Each square where an entry starts takes the next number, in reading order.
spec fn number_at(shape: Shape, at: Int) -> Int {
  if at <= 0 { return 1 }
  is_numbered = starts_entry(shape, at - 1, :across) or starts_entry(shape, at - 1, :down)
  number_at(shape, at - 1) + Int(is_numbered)
}

pub spec fn is_entry(shape: Shape, slot: Slot) -> Bool {
  opaque

  slot.squares.size >= 2
    and shape.is_run(slot.squares, slot.direction)
    and slot.number == number_at(shape, slot.squares[0])
}

// Where a slot comes in the order of the numbers, with Across before Down.
spec fn rank(slot: Slot) -> Int { 2 * (slot.squares.first() else 0) + Int(slot.direction) }

// Returns the slots in the order of their numbers.
pub fn of(grid: Grid) -> List<Slot> {
  spec shape = grid.shape()
  claim every slot in result { is_entry(shape, slot) }
  claim every slot: Slot {
    if is_entry(shape, slot) { result.has(slot) }
  }

  claim every j in 0..result.size {
    every i in 0..j { rank(result[i]) < rank(result[j]) }
  }

  var slots = List<Slot>(), number = 1
  for at in 0..grid.squares.size {
    invariant number == number_at(shape, at) and has_entries_below(shape, slots, 2 * at)

    found = slots.size
    for index, direction in Direction.all {
      invariant has_entries_below(shape, slots, 2 * at + index) and slots.size >= found
      invariant (slots.size > found)
        == ((index > 0 and starts_entry(shape, at, :across))
          or (index > 1 and starts_entry(shape, at, :down)))

      if grid.open_before(at, direction) is not none { continue }
      squares = grid.run_through(at, direction)
      prove every slot: Slot {
        if is_entry(shape, slot) and rank(slot) == 2 * at + index {
          slot == Slot { number, direction, squares }
        }
      } by {
        runs_agree(shape, slot.squares, squares, direction)
      }

      if squares.size > 1 { slots.push(Slot { number, direction, squares }) }
    }

    if slots.size > found { number += 1 }
  }

  slots
}

spec fn has_entries_below(shape: Shape, slots: [Slot], end: Int) -> Bool {
  (every slot in slots { is_entry(shape, slot) and rank(slot) < end })
    and (every slot: Slot {
      if is_entry(shape, slot) and rank(slot) < end { slots.has(slot) }
    })
    and every j in 0..slots.size {
      every i in 0..j { rank(slots[i]) < rank(slots[j]) }
    }
}

proof fn runs_agree(shape: Shape, one: [Size], other: [Size], direction: Direction) {
  require shape.is_run(one, direction), shape.is_run(other, direction), one[0] == other[0]
  claim one == other
}

// Returns the position in `slots` of the one that passes through this square in this direction.
pub fn find(slots: [Slot], at: Size, direction: Direction) -> Size? {
  slots.find_where(slot => slot.direction == direction and slot.squares.has(at))
}

// Returns the slots as their clues are listed: all those across, and then all those down.
pub fn in_clue_order(slots: [Slot]) -> List<Slot> { slots.sorted_by(slot => Int(slot.direction)) }

pub fn Slot.name(self) -> Text { "{@number} {@direction.title}" }

// Returns the word that the slot would have, given a letter for each of the grid's squares.
pub spec fn Slot.word_in(self, letters: [Letter]) -> [u8] {
  @squares.map(at => if letters.get(at) is some(letter) { u8(letter) } else { 0 })
}

pub spec fn Slot.is_complete(self, grid: Grid) -> Bool {
  every at in @squares { grid.squares.get(at) is some(:filled(_, _)) }
}

// Returns the slot's letters, with a dot for each empty square.
pub fn Slot.pattern(self, grid: Grid) -> Text {
  claim result.bytes == @squares.map(at => grid.squares.get(at)?.letter() else '.')

  var pattern = ""
  for at in @squares { pattern.push(grid.squares[at].letter() else '.') }
  pattern
}

// Returns the slot's letters, or none if it has an empty square.
pub fn Slot.entry(self, grid: Grid) -> Text? {
  pattern = @pattern(grid)
  if pattern.has('.') { none } else { pattern }
}
