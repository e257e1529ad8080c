// All the words that the setter has loaded, and which of them are allowed.
import ./grid { max_side }
import ./shelf { Shelf }
import ./sources { Source, Sources }
import ./word_list { Score, Scored, Word }

// A score of 0 always bans a word.
pub type MinScore = Int where 1 <= it <= 100

pub type Lexicon {
  // There's one for each length, from 0 up.
  pub readonly shelves: List<Frozen<Shelf>>,
  pub min_score: MinScore = 1,
  pub sources: Sources = Sources {},
  // The scores that the setter has given in this session, and in earlier ones. No list overrides
  // them.
  new_scores: Map<Word, Score> = Map(),
  earlier_scores: Frozen<Map<Word, Score>> = Frozen.of(Map()),
}

pub fn Lexicon.new() -> Lexicon {
  Lexicon { shelves: List.filled_by(max_side + 1, length => Frozen.of(Shelf.new(length))) }
}

// A word that's already here takes its new score, unless the setter has scored it.
pub fn Lexicon.add(edit self, take words: List<Scored>) {
  words.retain(scored => @own_score(scored.word) is none)
  @put(words)
}

// Adds a list's words. It has no source if it can't be loaded again.
pub fn Lexicon.load(edit self, take words: List<Scored>, take source: Source?) {
  @add(words)
  if source is some(known) { @sources.loads.push(known) }
}

// Scores a word, and adds it if it's new.
pub fn Lexicon.rescore(edit self, scored: Scored) {
  @new_scores[scored.word] = scored.score
  @put([scored])
}

// Brings in the scores that were saved by earlier sessions.
pub fn Lexicon.restore_scores(edit self, take words: List<Scored>) {
  @earlier_scores = Frozen.of(Map.of(words, scored => (scored.word, scored.score)))
  @put(words)
}

pub fn Lexicon.own_score(self, word: Word) -> Score? {
  @new_scores.get(word) else @earlier_scores.value.get(word)
}

fn Lexicon.put(edit self, take words: List<Scored>) {
  var by_length = List.filled(@shelves.size, List<Scored>())
  for scored in take words { by_length[scored.word.size].push(scored) }
  for length, added in by_length {
    if not added.is_empty() { @shelves[length].edit_value(each => each.add(added)) }
  }
}

// Returns none for a word that isn't in any list.
pub fn Lexicon.score(self, word: [u8]) -> Score? {
  same_length = try @shelves.get(word.size)
  same_length.scores[try same_length.find(word)]
}

// The word has this id on its shelf, and at least the lowest score that's allowed.
pub spec fn Lexicon.allows_at(self, id: Int, word: [u8]) -> Bool {
  @shelves.get(word.size) is some(words)
    and words.value.has_at(id, word)
    and words.scores[id] >= @min_score
}

pub spec fn Lexicon.is_allowed(self, word: [u8]) -> Bool {
  any id: Int { @allows_at(id, word) }
}

// The score that claims go by. It doesn't rely on a shelf having each word only once.
pub spec fn Lexicon.score_of(self, word: [u8]) -> Int {
  opaque

  claim result >= 0
  claim every id: Int {
    if @shelves.get(word.size) is some(words) and words.value.has_at(id, word) {
      result <= words.scores[id]
    }
  }

  words = @shelves.get(word.size) else return 0
  lowest_score(words.value, word, words.scores.size)
}

// Returns the word's lowest score among the shelf's first `count`, or 100 if it isn't one of them.
spec fn lowest_score(words: Shelf, word: [u8], count: Int) -> Int {
  claim result >= 0 and every id in 0..count {
    if words.has_at(id, word) { result <= words.scores[id] }
  }

  if count <= 0 { return 100 }
  earlier = lowest_score(words, word, count - 1)
  if words.has_at(count - 1, word) { min(earlier, words.scores[count - 1]) } else { earlier }
}

pub fn Lexicon.allows(self, word: [u8]) -> Bool {
  claim if result { @is_allowed(word) }

  @score(word) is some(score) and score >= @min_score
}

pub fn Lexicon.size(self) -> Int { @shelves.sum(each => each.scores.size) }
