// Makes puzzles that are small enough to try every fill, and are prone to near repeats.
import random
import ./plain_setter { Paper }

pub data SmallPuzzle { paper: Paper, scores: Map<Text, Int> }

const gaps = ["...##", "...#.", "....#", "....#", "#....", ".....", "##...", "..E.#"]
const links = ["#####", "#####", "#####", "#####", ".####", "##.##", "#..##", ".#.##"]

pub fn small_puzzle(edit rng: random.Rng) -> SmallPuzzle {
  // The search tries high scores first, so it has more to climb if they're close.
  levels = if rng.chance(0.5) { [1, 2, 3, 4] } else { [97, 98, 99, 100] }
  var scores = Map<Text, Int>(), rows = List<Text>()
  for _ in 0..rng.between(1, 6) {
    stem = List.filled_by(if rng.chance(0.2) { 2 } else { 3 }, _ => "EDS"[rng.below(3)])
    for ending in ["", "S", "D", "ES", "ED"] {
      if rng.chance(0.8) {
        scores[stem.utf8_lossy() + ending] = levels[rng.below(levels.size)]
      }
    }
  }

  listed = scores.keys()
  for index in 0..rng.between(2, 3) {
    if index > 0 { rows.push(links[rng.below(links.size)]) }
    if rng.chance(0.25) and rng.choice(listed) is some(word) {
      rows.push(word.pad_end(5, '#'))
    } else {
      rows.push(gaps[rng.below(gaps.size)])
    }
  }

  SmallPuzzle { paper: Paper { width: 5, squares: rows.join("").into_bytes() }, scores }
}

pub fn SmallPuzzle.words(self) -> Text { @scores.map((word, score) => "{word};{score}").join(" ") }
