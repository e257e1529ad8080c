// What's said of a crossing that has no word, or that a suggestion completes as a non-word.
import random
import /src/drawn { grid_of, words_of }
import /src/grid { Grid }
import /src/plain_setter { Paper }
import /src/slots
import ./bench { Bench }

// Places a suggestion in a random grid, and checks what's said of the crossings before and after.
// Returns how many were red, and how many became words that aren't allowed.
fn compare_crossings(seed: u64) -> (Int, Int) {
  var rng = random.new(seed), scores = Map<Text, Int>()
  (width, height) = (rng.between(2, 4), [2, 2, 3, 3, 10][rng.below(5)])

  // The top row is emptier, so that a word there can complete several crossings.
  below = ["........AB#", "...ABQ#", "ABQ"][rng.below(3)]
  paper = Paper {
    width,
    squares: List.filled_by(width * height, at => {
      symbols = if at < width { "......A#" } else { below }
      symbols[rng.below(symbols.size)]
    }),
  }

  for _ in 0..20 {
    scores[List.filled_by(rng.between(2, 4), _ => "AB"[rng.below(2)]).utf8_lossy()] = rng.below(5)
  }

  var bench = Bench(grid_of(paper.picture()), words_of(scores), size: (100, 24))
  all = slots.of(bench.app.editor.grid())
  slot = rng.choice(if rng.chance(0.5) { all.first_items(1) } else { all[..] }) else return (0, 0)
  _ = bench.press(">2\r")
  bench.go_to(slot.squares[0], is_down: slot.direction == :down)
  crossings = slot.squares
    .filter(at => paper.squares[at] == '.')
    .flat_map(at => { all.filter(other => other != slot and other.squares.has(at)) })

  network = copy bench.app.survey.network
  red = crossings.filter(other => {
    network.slots.find(other) is some(index)
      and network.words[index] is none
      and other.squares.count(at => paper.squares[at] == '.') < 8
  })

  expect bench.panel_text().contains(match red {
    [] => ""
    [only] => " {only.name()} has no word"
    [first, ..] => " {first.name()} and {red.size - 1} more have no word"
  })

  expect bench.panel_text().contains("The figures leave") == not red.is_empty()

  chosen = bench.app.selected_suggestion() else return (red.size, 0)
  _ = bench.press("\r")
  after = bench.app.editor.grid()
  made = crossings.filter(other => {
    not other.pattern(after).has('.') and (scores.get(other.pattern(after)) else 0) < 2
  })

  expect slot.pattern(after) == chosen.word and bench.app.notice.text.is_empty() == made.is_empty()
  if made.first() is some(first) {
    expect bench.app.notice.text.starts_with("{first.name()} is now {first.pattern(after)},")
    expect bench.app.notice.text.contains(" {made.size - 1} more") == (made.size > 1)
  }

  (red.size, made.size)
}

test "a red crossing is named beside the suggestions, and again once one completes it" {
  var bench = Bench.with_starter(grid_of(".../q#./z.."), size: (80, 24))
  _ = bench.settle("")
  expect bench.panel_text().contains("1 Down has no word. The figures leave it out.")
  expect bench.panel_text().contains("752 of 767 fit score room ACT 60 23 ")
  expect bench.settle("\r").contains("1 Down is now AQZ, which isn't an allowed word.")
  expect bench.rows() == "ACT/Q#./Z.."
}

test "of several crossings that are red or become non-words, the first is named and the rest counted" {
  var bench = Bench(grid_of("..../qxzj"), "cats cq ax;0", size: (80, 24))
  expect bench.panel_text().contains("2 Down and 2 more have no word. The figures leave them out.")
  expect bench.press("\r")
    .contains("2 Down is now AX, which isn't an allowed word. Nor are 2 more crossings.")
}

test "a gray crossing isn't named" {
  var bench = Bench.with_starter(Grid(15, 15), size: (80, 24))
  _ = bench.settle("")
  expect bench.app.outlooks.any(each => each.pressure is :needs_block)
  expect bench.panel_text().contains("1 Across") and not bench.panel_text().contains("Down")
}

test "whatever the grid, the setter is told of each crossing that's red or becomes a non-word" (
  seed: u64,
) {
  _ = compare_crossings(seed)
}

test "the random grids often have none, one and several crossings that are red or become non-words" {
  counts = List.filled_by(300, seed => compare_crossings(u64(seed)))
  for wanted in 0..=2 {
    expect counts.count(((red, _)) => red == wanted) > 5
    expect counts.count(((_, made)) => made == wanted) > 5
  }
}
