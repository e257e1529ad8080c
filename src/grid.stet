// The grid's squares. A square is known by its position in reading order.

// The largest side keeps the number of every entry to four digits.
pub type Side = Int where 2 <= it <= 99

pub type Letter = u8 where 'A' <= it <= 'Z'
pub type Square = block | empty | filled(Letter)

pub table Direction | columns: Int | rows: Int | title: Str {
  across            | 1            | 0         | "Across"
  down              | 0            | 1         | "Down"
}

// Where a block's twin goes.
pub table Mirror | title: Str      | next: Mirror {
  half_turn      | "half turn"     | :left_right
  left_right     | "left to right" | :off
  off            | "off"           | :half_turn
}

pub fn Direction.turned(self) -> Direction {
  if self == :across { :down } else { :across }
}

pub fn Square.letter(self) -> Letter? {
  if self is :filled(letter) { letter } else { none }
}

// Why an edit wasn't made.
pub table Refusal | message: Str {
  is_block        | "That square is a block. Press . to remove it."
}

pub type Grid {
  pub readonly width: Side,
  pub readonly height: Side,
  pub readonly squares: List<Square>,
} where squares.size == width * height

pub fn Grid.new(width: Side, height: Side) -> Grid {
  Grid { width, height, squares: List.filled(width * height, Square.empty) }
}

// Returns the square that's this far to the right of `at` and below it, or none past the edge.
pub fn Grid.offset(self, at: Size, columns: Int, rows: Int) -> Size? {
  (column, row) = (at % @width + columns, at / @width + rows)
  if 0 <= column < @width and 0 <= row < @height { row * @width + column } else { none }
}

// Returns the next square, unless there's a block or the edge there.
pub fn Grid.open_after(self, at: Size, direction: Direction) -> Size? {
  next = try @offset(at, direction.columns, direction.rows)
  if @squares[next] is :block { none } else { next }
}

pub fn Grid.open_before(self, at: Size, direction: Direction) -> Size? {
  previous = try @offset(at, -direction.columns, -direction.rows)
  if @squares[previous] is :block { none } else { previous }
}

// Returns the squares from block to block that include `at`. There are none if it's a block itself.
pub fn Grid.run_through(self, at: Size, direction: Direction) -> List<Size> {
  if @squares[at] is :block { return [] }
  var end = at
  while @open_before(end, direction) is some(previous) { end = previous }

  var run: List<Size> = [end]
  while @open_after(end, direction) is some(next) {
    run.push(next)
    end = next
  }

  run
}

pub fn Grid.twin(self, at: Size, mirror: Mirror) -> Size {
  match mirror {
    :half_turn => @squares.size - 1 - at
    :left_right => at / @width * @width + (@width - 1 - at % @width)
    :off => at
  }
}

// Adds or removes a block, and makes its twin match.
pub fn Grid.toggle_block(edit self, at: Size, mirror: Mirror) {
  is_adding = @squares[at] is not :block
  for each in [at, @twin(at, mirror)] {
    if is_adding {
      @squares[each] = :block
    } else if @squares[each] is :block {
      @squares[each] = :empty
    }
  }
}

// Puts a letter in a square, or with none, empties it.
pub fn Grid.write(edit self, at: Size, letter: Letter?) {
  if @squares[at] is :block { fail Refusal.is_block }
  @squares[at] = if letter is some(written) { :filled(written) } else { :empty }
}

// Returns a line for each row, with # for a block and a dot for an empty square.
pub fn Grid.rows(self) -> List<Text> {
  var rows = List<Text>()
  for row in @squares.chunks(@width) {
    var line = ""
    for square in row {
      line.push(if square is :block { '#' } else { square.letter() else '.' })
    }

    rows.push(line)
  }

  rows
}
