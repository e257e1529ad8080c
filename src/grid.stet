// The grid's squares. A square is known by its position in reading order.

// The largest side keeps the number of every entry to four digits.
pub const max_side = 99

pub type Side = Int where 2 <= it <= max_side

pub type Letter = u8 where 'A' <= it <= 'Z'
pub type Square = block | empty | filled(Letter, Lock)

// Which of a square's entries have locked it. Unlocking one entry mustn't free a letter that a
// locked entry crosses.
pub table Lock | holds_across: Bool | holds_down: Bool {
  unlocked     | false              | false
  across       | true               | false
  down         | false              | true
  both         | true               | true
}

fn Lock.holds(self, direction: Direction) -> Bool {
  if direction == :across { @holds_across } else { @holds_down }
}

table Lock.changed(self, direction: Direction, is_locking: Bool) -> Lock {
  :unlocked or :across | :across | true  => :across
  :unlocked or :across | :across | false => :unlocked
  :down or :both       | :across | true  => :both
  :down or :both       | :across | false => :down
  :unlocked or :down   | :down   | true  => :down
  :unlocked or :down   | :down   | false => :unlocked
  :across or :both     | :down   | true  => :both
  :across or :both     | :down   | false => :across
}

pub table Direction | columns: Int | rows: Int | title: Str {
  across            | 1            | 0         | "Across"
  down              | 0            | 1         | "Down"
}

// Where a block's twin goes.
pub table Mirror | title: Str      | next: Mirror {
  half_turn      | "half turn"     | :left_right
  left_right     | "left to right" | :off
  off            | "off"           | :half_turn
}

pub fn Direction.turned(self) -> Direction {
  if self == :across { :down } else { :across }
}

pub fn Square.letter(self) -> Letter? {
  if self is :filled(letter, _) { letter } else { none }
}

pub fn Square.is_locked(self) -> Bool { self is :filled(_, lock) and lock != :unlocked }

// Why an edit wasn't made.
pub table Refusal | message: Str {
  is_block        | "That square is a block. Press . to remove it."
  is_locked       | "A locked letter is in the way. Press ! on its entry to unlock it."
  nothing_to_lock | "There are no letters here to lock."
}

pub type Grid {
  pub readonly width: Side,
  pub readonly height: Side,
  pub readonly squares: List<Square>,
} where squares.size == width * height
  // No edit changes a locked letter, and only `toggle_lock` changes its lock.
  claim every method { keeps_locked_letters(old @squares, @squares) }
  claim every method except [toggle_lock] { has_same_locked_squares(old @squares, @squares) }

pub spec fn keeps_locked_letters(before: [Square], after: [Square]) -> Bool {
  after.size == before.size and every at in 0..before.size {
    if before[at] is :filled(letter, lock) and lock != :unlocked {
      after[at] is :filled(kept, _) and kept == letter
    }
  }
}

// This says more, since the locks stay on too, and so it holds over a series of edits.
pub spec fn has_same_locked_squares(before: [Square], after: [Square]) -> Bool {
  after.size == before.size and every at in 0..before.size {
    if before[at] is :filled(_, lock) and lock != :unlocked { after[at] == before[at] }
  }
}

// The squares are the same, except perhaps for whether the entry in this direction locks them.
pub spec fn differs_only_by_lock(before: Square, after: Square, direction: Direction) -> Bool {
  match (before, after) {
    (:filled(letter, lock), :filled(kept, changed)) => kept == letter and match direction {
      :across => (lock is :down | :both) == (changed is :down | :both)
      :down => (lock is :across | :both) == (changed is :across | :both)
    }
    else => after == before
  }
}

// Only the locks that the entry through `at` has on its own letters have changed.
pub spec fn changes_only_locks_of(
  before: Grid,
  after: Grid,
  at: Size,
  direction: Direction,
) -> Bool {
  after.squares.size == before.squares.size and every each, square in before.squares {
    after.squares[each] == square
      or (before.run_through(at, direction).has(each)
        and differs_only_by_lock(square, after.squares[each], direction))
  }
}

// Where a grid's blocks are, which is all that its entries and their numbers depend on.
pub spec data Shape { width: Side, blocks: List<Bool> }

pub spec fn Grid.shape(self) -> Shape {
  Shape { width: @width, blocks: @squares.map(square => square is :block) }
}

pub spec fn Shape.is_open(self, at: Int) -> Bool { 0 <= at < @blocks.size and not @blocks[at] }

// How far apart, in reading order, the squares of an entry are.
pub spec fn Shape.stride(self, direction: Direction) -> Int {
  if direction == :across { 1 } else { @width }
}

// This square and the next are in one entry, which can't wrap round the edge.
pub spec fn Shape.joins_next(self, at: Int, direction: Direction) -> Bool {
  @is_open(at)
    and @is_open(at + @stride(direction))
    and (direction == :down or at % @width < @width - 1)
}

// These squares go in a line from a block or an edge to the next one.
pub spec fn Shape.is_run(self, squares: [Size], direction: Direction) -> Bool {
  squares.size > 0
    and (every at in squares { @is_open(at) })
    and not @joins_next(squares[0] - @stride(direction), direction)
    and not @joins_next(squares[squares.size - 1], direction)
    and every i in 1..squares.size {
      @joins_next(squares[i - 1], direction) and squares[i] == squares[i - 1] + @stride(direction)
    }
}

pub fn Grid.new(width: Side, height: Side) -> Grid {
  Grid { width, height, squares: List.filled(width * height, Square.empty) }
}

pub fn Grid.of(width: Side, height: Side, take squares: List<Square>) -> Grid {
  require squares.size == width * height

  Grid { width, height, squares }
}

// Returns the square that's this far to the right of `at` and below it, or none past the edge.
pub fn Grid.offset(self, at: Size, columns: Int, rows: Int) -> Size? {
  (column, row) = (at % @width + columns, at / @width + rows)
  if 0 <= column < @width and 0 <= row < @height { row * @width + column } else { none }
}

// Returns the next square, unless there's a block or the edge there.
pub fn Grid.open_after(self, at: Size, direction: Direction) -> Size? {
  claim if @shape().is_open(at) { (result is not none) == @shape().joins_next(at, direction) }
  claim if result is some(found) { found == at + @shape().stride(direction) }

  next = try @offset(at, direction.columns, direction.rows)
  if @squares[next] is :block { none } else { next }
}

pub fn Grid.open_before(self, at: Size, direction: Direction) -> Size? {
  spec before = at - @shape().stride(direction)
  claim if @shape().is_open(at) {
    (result is not none) == @shape().joins_next(before, direction)
  }

  claim if result is some(found) { found == before }

  previous = try @offset(at, -direction.columns, -direction.rows)
  if @squares[previous] is :block { none } else { previous }
}

// Returns the squares from block to block that include `at`. There are none if it's a block itself.
pub fn Grid.run_through(self, at: Size, direction: Direction) -> List<Size> {
  spec shape = @shape()
  spec stride = shape.stride(direction)
  claim if shape.is_open(at) {
    shape.is_run(result, direction) and result.has(at)
  } else {
    result.is_empty()
  }

  claim if shape.is_open(at) and not shape.joins_next(at - stride, direction) { result[0] == at }

  if @squares[at] is :block { return [] }
  var end = at
  spec var passed: List<Size> = [at]
  while @open_before(end, direction) is some(previous) {
    invariant passed.size > 0 and passed[0] == end and passed[passed.size - 1] == at
    invariant every i in 1..passed.size {
      shape.joins_next(passed[i - 1], direction) and passed[i] == passed[i - 1] + stride
    }

    end = previous
    spec passed = [end] + passed
  }

  var run: List<Size> = [end]
  while @open_after(end, direction) is some(next) {
    invariant run.size > 0 and run[0] == passed[0] and run[run.size - 1] == end
    invariant every i in 1..run.size {
      shape.joins_next(run[i - 1], direction) and run[i] == run[i - 1] + stride
    }

    invariant every i in 0..min(run.size, passed.size) { run[i] == passed[i] }

    run.push(next)
    end = next
  }

  // Going forward retraces the squares that were passed on the way back.
  prove run.size >= passed.size and run[passed.size - 1] == at
  run
}

pub fn Grid.twin(self, at: Size, mirror: Mirror) -> Size {
  match mirror {
    :half_turn => @squares.size - 1 - at
    :left_right => at / @width * @width + (@width - 1 - at % @width)
    :off => at
  }
}

// Adds or removes a block, and makes its twin match.
pub fn Grid.toggle_block(edit self, at: Size, mirror: Mirror) {
  claim if fails { @squares == old @squares }
  claim if succeeds { (@squares[at] is :block) != (old @squares[at] is :block) }
  claim if succeeds {
    (@squares[@twin(at, mirror)] is :block) == (@squares[at] is :block)
  }

  twin = @twin(at, mirror)
  if @squares[at] is :block {
    @squares[at] = :empty
    if @squares[twin] is :block { @squares[twin] = :empty }
  } else {
    if @squares[at].is_locked() or @squares[twin].is_locked() { fail Refusal.is_locked }
    (@squares[at], @squares[twin]) = (:block, :block)
  }
}

// Puts a letter in a square, or with none, empties it.
pub fn Grid.write(edit self, at: Size, letter: Letter?) {
  spec was = old @squares[at]
  claim fails == (was is :block or (was.is_locked() and was.letter() != letter))
  claim if fails { @squares == old @squares }
  claim if succeeds {
    @squares[at] is not :block and @squares[at].letter() == letter
  }

  claim every other, square in old @squares { other == at or @squares[other] == square }

  if @squares[at] is :block { fail Refusal.is_block }
  if @squares[at].letter() == letter { return }
  if @squares[at].is_locked() { fail Refusal.is_locked }
  @squares[at] = if letter is some(written) { :filled(written, :unlocked) } else { :empty }
}

// Gives each open square its letter from `letters`, which has one for every square of the grid.
// With none, it empties them.
pub fn Grid.write_open(edit self, open: [Size], letters: [Letter]?) {
  claim @width == old @width and @squares.size == (old @squares).size
  claim every at, square in @squares {
    if open.has(at) {
      square is not :block
        and (old @squares)[at] is not :block
        and square.letter() == letters?.get(at)
    } else {
      square == (old @squares)[at]
    }
  }

  for index, at in open {
    invariant every each, square in @squares {
      if open[..index].has(each) {
        square is not :block
          and (old @squares)[each] is not :block
          and square.letter() == letters?.get(each)
      } else {
        square == (old @squares)[each]
      }
    }

    @write(at, letters.map(all => all[at])) catch _ {
      panic("an open square is neither a block nor locked")
    }
  }
}

// Locks the letters of the entry through `at`, or unlocks them if it has locked them all already.
// Returns true if it locked them.
pub fn Grid.toggle_lock(edit self, at: Size, direction: Direction) -> Bool {
  claim changes_only_locks_of(old self, self, at, direction)
  claim if succeeds {
    every each in (old self).run_through(at, direction) {
      if @squares[each] is :filled(_, lock) { lock.holds(direction) == result }
    }
  }

  run = @run_through(at, direction)
  if run.all(each => @squares[each].letter() is none) { fail Refusal.nothing_to_lock }
  is_locking = run.any(each => @squares[each] is :filled(_, lock) and not lock.holds(direction))
  for each in run {
    if @squares[each] is :filled(letter, lock) {
      @squares[each] = :filled(letter, lock.changed(direction, is_locking))
    }
  }

  is_locking
}

// Returns a line for each row, with # for a block and a dot for an empty square.
pub fn Grid.rows(self) -> List<Text> {
  var rows = List<Text>()
  for row in @squares.chunks(@width) {
    var line = ""
    for square in row {
      line.push(if square is :block { '#' } else { square.letter() else '.' })
    }

    rows.push(line)
  }

  rows
}
