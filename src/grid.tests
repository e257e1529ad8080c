import ./drawn { grid_of, picture_of }

fn after_block(picture: Str, at: Size, mirror: Mirror) -> Text {
  var drawn = grid_of(picture)
  drawn.toggle_block(at, mirror)
  picture_of(drawn)
}

test after_block {
  ".../.../...", 0, :half_turn => "#../.../..#"
  ".../.../...", 4, :half_turn => ".../.#./..."
  "..../....", 1, :left_right  => ".##./...."
  "..../....", 1, :off         => ".#../...."
  "#../.../..#", 8, :half_turn => ".../.../..."
  "a../.../..b", 0, :half_turn => "#../.../..#"
  "#../.../..b", 0, :half_turn => ".../.../..B"
}
