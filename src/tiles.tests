import ./drawn { grid_of, lexicon_of }
import ./editor { Editor }
import ./files { Files }
import ./writing { Writing }

fn styles(picture: Str) -> List<Style> {
  start = grid_of(picture)
  opened = Files.new("puzzle.txt", "/here", "my-words.txt", start)
  of(App.new(Editor.new(start, Writing {}, lexicon_of("")), opened, 1s)).map(tile => tile.style)
}

test "the current entry stands out in a new grid" {
  drawn = styles(List.filled(8, "........").join("/"))
  expect drawn[0].background == cursor_color and drawn[1].background == slot_color
  expect drawn[8] == shade(:needs_block).style
}

test "the current entry stands out in a stuck corner, without hiding the warning" {
  drawn = styles(".../...")
  expect drawn[1] != drawn[4] and drawn[1].background == shade(:stuck).style.background
}
