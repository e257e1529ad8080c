import random
import system { FakeDisk }
import ./drawn { grid_of }
import ./word_list { Scored }

with Fs, Disk, FileInfo, FileControl = FakeDisk.new()

// A row that's all letters reads as a word, so these are the puzzles that look most like a list.
fn full_puzzle(edit rng: random.Rng, width: Int, height: Int) -> Puzzle {
  rows = List.filled_by(height, _ => {
    List.filled_by(width, _ => u8(rng.below(26)) + 'A').utf8_lossy()
  })

  var written = Writing { title: "Farm;50" }
  for row in rows {
    if rng.chance(0.5) { written.set_clue(row, "A clue") }
  }

  words = WordSettings { lists: List.filled(rng.below(2) * 500, "words;50") }
  Puzzle { grid: grid_of(rows.join("/")), writing: written, words }
}

test "saving scores never changes a saved puzzle, whenever it took their file's place" (seed: u64) {
  var rng = random.new(seed)
  sides = [2, 2, 3, 5, 15, 99]
  other = full_puzzle(edit rng, sides[rng.below(5)], sides[rng.below(6)])
  is_there_at_start = rng.chance(0.5)
  if is_there_at_start { io.save("old.txt", other.text()) }
  var opened = Files.open("new.txt", "old.txt", Grid(2, 2))
  if not is_there_at_start { io.save("old.txt", other.text()) }

  word: Text = if rng.chance(0.5) { other.grid.rows()[0] } else { "EMU" }
  var edited = Editor.new(Grid(2, 2), Writing {}, Lexicon.new())
  _ = edited.give_score(Scored { word, score: 70 })
  expect opened.save_scores(edited) fails Problem { .. }
  expect io.read_text("old.txt") == other.text()
}
