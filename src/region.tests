test "a box runs between its corners, whichever way it's drawn" {
  (first, second) = each((1, 6), (6, 1), (2, 5), (5, 2))
  var region = Region.new()
  region.mark_corner(4, first)
  expect region.squares(4, second) == Set.of([1, 2, 5, 6])
  region.mark_corner(4, second)
  expect region.squares(4, 15) == Set.of([1, 2, 5, 6])
}

test "boxes and entries add up to any shape, and an entry can be taken out again" {
  var region = Region.new()
  for cursor in [0, 0, 15, 14] { region.mark_corner(4, cursor) }
  region.toggle([0, 1, 2])
  expect region.squares(4, 0) == Set.of([0, 1, 2, 14, 15])
  region.toggle([14, 15])
  expect region.squares(4, 0) == Set.of([0, 1, 2])
}
