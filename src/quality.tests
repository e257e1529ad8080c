import ./drawn { grid_of, lexicon_of }

fn quality_of(picture: Str, open: [Size], words: Str) -> Quality? {
  after = grid_of(picture)
  Quality.of(after, Entries.of(after, open), lexicon_of(words))
}

// The fill writes in the top row.
fn pairs_in(picture: Str, words: Str) -> List<Text> {
  found = quality_of(picture, [0], words) else panic("its entries are allowed")
  found.near_repeats.map(pair => "{pair.shorter.utf8_lossy()} {pair.longer.utf8_lossy()}")
}

test has_ending {
  "RATS", "RAT"    => true
  "BOXES", "BOX"   => true
  "RATED", "RAT"   => true
  "RATED", "RATE"  => true
  "RATING", "RAT"  => true
  "RATING", "RATE" => false
  "BAND", "BAN"    => false
  "ASS", "AS"      => false
  "RAT", "RAT"     => false
  "RAT", "RATS"    => false
  "RATINGS", "RAT" => false
  "RATTED", "RAT"  => false
  "BRATS", "RAT"   => false
  "ROTS", "RAT"    => false
}

test "a near repeat has one of the fill's own entries, as the shorter or the longer" {
  expect pairs_in("rat#/####/rats", "rat") == ["RAT RATS"]
  expect pairs_in("rats/####/rat#", "rats") == ["RAT RATS"]
  expect pairs_in("emu#/####/rats/####/rat#", "emu").is_empty()
}

test "each pair of complete entries counts once" {
  expect pairs_in("rats/a###/t###", "rat rats") == ["RAT RATS"]
  expect pairs_in("rat#/####/rats/####/rats", "rat") == ["RAT RATS", "RAT RATS"]
  expect pairs_in("rat##/#####/rats.", "rat").is_empty()
}

test "only the entries that a fill writes in and completes have their scores counted" {
  words = "cat;90 cow;70 top;10"
  expect quality_of("cat/o#./w#.", [0, 2], words)?.weakest() == (70, 1)
  expect quality_of("cat/o#o/w#p", [1], words)?.weakest() == (90, 1)
  expect quality_of("c../###", [0], words) is some(unfinished) and unfinished.weakest() is none
  expect quality_of("cat/###", [0], each("cow", "cat;0")) is none
}

fn rated(repeats: Size, scores: [Score]) -> Quality {
  Quality {
    near_repeats: List.filled(repeats, NearRepeat { shorter: [], longer: [] }),
    at_most: List.filled_by(101, level => scores.count(score => score <= level)),
  }
}

test "fewer near repeats come first, and then the weakest scores" {
  expect rated(0, [1, 1, 1]).is_better_than(rated(1, [100, 100, 100]))
  expect rated(0, [50, 50, 50]).is_better_than(rated(0, [40, 90, 90]))
  expect not rated(0, [50, 70, 50]).is_better_than(rated(0, [70, 50, 50]))
}

test "counting the scores orders fills as listing them does" (pairs: List<(Score, Score)>) {
  (ours, theirs) = (pairs.map(pair => pair.0), pairs.map(pair => pair.1))
  expect rated(1, ours).is_better_than(rated(1, theirs)) == (ours.sorted() > theirs.sorted())
}
