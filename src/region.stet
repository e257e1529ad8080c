// The squares that the setter has marked for a fill.
import ./grid { Side }

pub type Region {
  marked: Set<Size> = Set(),
  // One corner of a box that's being marked. The other is at the cursor.
  pub readonly anchor: Size? = none,
}

pub fn Region.new() -> Region { Region {} }

spec fn is_in_box(at: Int, corner: Int, opposite: Int, width: Side) -> Bool {
  is_between(at / width, corner / width, opposite / width)
    and is_between(at % width, corner % width, opposite % width)
}

spec fn is_between(line: Int, one: Int, other: Int) -> Bool {
  one <= line <= other or other <= line <= one
}

// Returns the marked squares, including those of a box that isn't finished.
pub fn Region.squares(self, width: Side, cursor: Size) -> Set<Size> {
  claim every at: Size {
    result.has(at)
      == (@marked.has(at) or (@anchor is some(corner) and is_in_box(at, corner, cursor, width)))
  }

  var squares = copy @marked
  corner = @anchor else return squares
  (top, bottom) = (min(corner, cursor) / width, max(corner, cursor) / width)
  (left, right) = (min(corner % width, cursor % width), max(corner % width, cursor % width))
  for row in top..bottom + 1 {
    invariant every at: Size {
      squares.has(at)
        == (@marked.has(at) or (top <= at / width < row and left <= at % width <= right))
    }

    for column in left..right + 1 {
      invariant every at: Size {
        squares.has(at)
          == (@marked.has(at)
            or (top <= at / width < row and left <= at % width <= right)
            or (at / width == row and left <= at % width < column))
      }

      squares.add(row * width + column)
    }
  }

  squares
}

// Starts a box at the cursor, or finishes it there.
pub fn Region.mark_corner(edit self, width: Side, cursor: Size) {
  @marked = @squares(width, cursor)
  @anchor = if @anchor is none { cursor } else { none }
}

// Marks these squares, or unmarks them if they're all marked already.
pub fn Region.toggle(edit self, squares: [Size]) {
  if squares.all(at => @marked.has(at)) {
    @marked.retain(at => not squares.has(at))
  } else {
    @marked.extend(squares)
  }
}
