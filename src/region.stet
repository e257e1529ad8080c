// The squares that the setter has marked for a fill.
import ./grid { Side }

pub type Region {
  marked: Set<Size> = Set(),
  // One corner of a box that's being marked. The other is at the cursor.
  pub readonly anchor: Size? = none,
}

pub fn Region.new() -> Region { Region {} }

// Returns the marked squares, including those of a box that isn't finished.
pub fn Region.squares(self, width: Side, cursor: Size) -> Set<Size> {
  var squares = copy @marked
  corner = @anchor else return squares
  for row in min(corner, cursor) / width..=max(corner, cursor) / width {
    for column in min(corner % width, cursor % width)..=max(corner % width, cursor % width) {
      squares.add(row * width + column)
    }
  }

  squares
}

// Starts a box at the cursor, or finishes it there.
pub fn Region.mark_corner(edit self, width: Side, cursor: Size) {
  @marked = @squares(width, cursor)
  @anchor = if @anchor is none { cursor } else { none }
}

// Marks these squares, or unmarks them if they're all marked already.
pub fn Region.toggle(edit self, squares: [Size]) {
  if squares.all(at => @marked.has(at)) {
    @marked.retain(at => not squares.has(at))
  } else {
    @marked.extend(squares)
  }
}
