import ./drawn { grid_of, picture_of }

fn after_block(picture: Str, at: Size, mirror: Mirror) -> Text {
  var drawn = grid_of(picture)
  drawn.toggle_block(at, mirror)
  picture_of(drawn)
}

test after_block {
  ".../.../...", 0, :half_turn => "#../.../..#"
  ".../.../...", 4, :half_turn => ".../.#./..."
  "..../....", 1, :left_right  => ".##./...."
  "..../....", 1, :off         => ".#../...."
  "#../.../..#", 8, :half_turn => ".../.../..."
  "a../.../..b", 0, :half_turn => "#../.../..#"
  "#../.../..b", 0, :half_turn => ".../.../..B"
}

test "neither a letter nor a block replaces a locked letter" {
  var drawn = grid_of("cat/.../...")
  expect drawn.toggle_lock(1, :across)
  locked = copy drawn
  expect drawn.write(0, 'B') fails :is_locked
  expect drawn.write(0, none) fails :is_locked
  expect drawn.toggle_block(0, :off) fails :is_locked
  expect drawn.toggle_block(8, :half_turn) fails :is_locked
  drawn.write(0, 'C')
  expect drawn == locked
}

test "a letter stays locked until both of its entries are unlocked" {
  var drawn = grid_of("cat/o../w..")
  expect drawn.toggle_lock(0, :across) and drawn.toggle_lock(0, :down)
  expect not drawn.toggle_lock(0, :across)
  expect drawn.squares[0].is_locked() and not drawn.squares[1].is_locked()
  expect not drawn.toggle_lock(6, :down) and not drawn.squares.any(square => square.is_locked())
}

test "a locked letter that blocks have cut off can still be unlocked" {
  var drawn = grid_of("a../...")
  expect drawn.toggle_lock(0, :across)
  drawn.toggle_block(1, :off)
  expect not drawn.toggle_lock(0, :across) and not drawn.squares[0].is_locked()
}
