// All the words that the setter has loaded, and which of them are allowed.
import ./grid { max_side }
import ./shelf { Shelf }
import ./word_list { Score, Scored }

// A score of 0 always bans a word.
pub type MinScore = Int where 1 <= it <= 100

pub type Lexicon {
  // There's one for each length, from 0 up.
  pub readonly shelves: List<Frozen<Shelf>>,
  pub min_score: MinScore = 1,
}

pub fn Lexicon.new() -> Lexicon {
  Lexicon { shelves: List.filled_by(max_side + 1, length => Frozen.of(Shelf.new(length))) }
}

// A word that's already here takes its new score.
pub fn Lexicon.add(edit self, take words: List<Scored>) {
  var by_length = List.filled(@shelves.size, List<Scored>())
  for scored in take words { by_length[scored.word.size].push(scored) }
  for length, added in by_length {
    if not added.is_empty() { @shelves[length].edit_value(each => each.add(added)) }
  }
}

// Returns none for a word that isn't in any list.
pub fn Lexicon.score(self, word: [u8]) -> Score? {
  same_length = try @shelves.get(word.size)
  same_length.scores[try same_length.find(word)]
}

pub fn Lexicon.allows(self, word: [u8]) -> Bool {
  @score(word) is some(score) and score >= @min_score
}

pub fn Lexicon.size(self) -> Int { @shelves.sum(each => each.scores.size) }
