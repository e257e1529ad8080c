// The grid's squares. A square is known by its position in reading order.

// The largest side keeps the number of every entry to four digits.
pub type Side = Int where 2 <= it <= 99

pub type Letter = u8 where 'A' <= it <= 'Z'
pub type Square = empty | filled(Letter)

pub table Direction | columns: Int | rows: Int | title: Str {
  across            | 1            | 0         | "Across"
  down              | 0            | 1         | "Down"
}

pub fn Direction.turned(self) -> Direction {
  if self == :across { :down } else { :across }
}

pub fn Square.letter(self) -> Letter? {
  if self is :filled(letter) { letter } else { none }
}

pub type Grid {
  pub readonly width: Side,
  pub readonly height: Side,
  pub readonly squares: List<Square>,
} where squares.size == width * height

pub fn Grid.new(width: Side, height: Side) -> Grid {
  Grid { width, height, squares: List.filled(width * height, Square.empty) }
}

// Returns the square that's this far to the right of `at` and below it, or none past the edge.
pub fn Grid.offset(self, at: Size, columns: Int, rows: Int) -> Size? {
  (column, row) = (at % @width + columns, at / @width + rows)
  if 0 <= column < @width and 0 <= row < @height { row * @width + column } else { none }
}

pub fn Grid.after(self, at: Size, direction: Direction) -> Size? {
  @offset(at, direction.columns, direction.rows)
}

pub fn Grid.before(self, at: Size, direction: Direction) -> Size? {
  @offset(at, -direction.columns, -direction.rows)
}

// Puts a letter in a square, or with none, empties it.
pub fn Grid.write(edit self, at: Size, letter: Letter?) {
  @squares[at] = if letter is some(written) { :filled(written) } else { :empty }
}

// Returns a line for each row, with a dot for an empty square.
pub fn Grid.rows(self) -> List<Text> {
  var rows = List<Text>()
  for row in @squares.chunks(@width) {
    var line = ""
    for square in row { line.push(square.letter() else '.') }
    rows.push(line)
  }

  rows
}
