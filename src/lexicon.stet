// All the words that the setter has loaded, and which of them are allowed.
import ./grid { max_side }
import ./lists { ByLength, Lists, Source }
import ./own_scores { OwnScores }
import ./shelf { Shelf }
import ./word_list { Score, Scored }

// A score of 0 always bans a word.
pub type MinScore = Int where 1 <= it <= 100

pub type Lexicon {
  // There's one for each length, from 0 up.
  pub readonly shelves: List<Frozen<Shelf>>,
  pub min_score: MinScore = 1,
  pub lists: Lists = Lists.new(),
}

pub fn Lexicon.new() -> Lexicon {
  Lexicon { shelves: List.filled_by(max_side + 1, length => Frozen.of(Shelf.new(length))) }
}

// Adds a list that can't be loaded again.
pub fn Lexicon.add(edit self, take words: List<Scored>) { @load(words, none) }

// Adds a list's words, in place of any that it gave before. A word that's already here takes its
// new score, unless it has one of the setter's `own`.
pub fn Lexicon.load(
  edit self,
  take words: List<Scored>,
  take source: Source?,
  own: OwnScores = OwnScores.new(),
) {
  words.retain(scored => own.get(scored.word) is none)
  latest = Frozen.of(split_by_length(words))
  replaced = @lists.add(source, latest)
  for length, added in latest.value {
    if replaced.all(earlier => has_all(added, earlier.value[length])) {
      @put(length, added)
    } else {
      @restock(length, own)
    }
  }
}

fn has_all(words: [Scored], wanted: [Scored]) -> Bool {
  present = Set.of(words.map(scored => scored.word))
  wanted.all(scored => present.has(scored.word))
}

// Builds a shelf afresh, from the lists in their order and then the setter's scores.
fn Lexicon.restock(edit self, length: Size, own: OwnScores) {
  @shelves[length] = Frozen.of(Shelf.new(length))
  @put(length, @lists.words(length) + own.of_length(length))
}

// Gives the words these scores, and adds any that are new.
pub fn Lexicon.set_scores(edit self, take words: List<Scored>) {
  for length, added in split_by_length(words) { @put(length, added) }
}

fn split_by_length(take words: List<Scored>) -> ByLength {
  var by_length = List.filled(max_side + 1, List<Scored>())
  for scored in take words { by_length[scored.word.size].push(scored) }
  by_length
}

fn Lexicon.put(edit self, length: Size, words: [Scored]) {
  if not words.is_empty() { @shelves[length].edit_value(each => each.add(words)) }
}

// Returns none for a word that isn't in any list.
pub fn Lexicon.score(self, word: [u8]) -> Score? {
  same_length = try @shelves.get(word.size)
  same_length.scores[try same_length.find(word)]
}

// The word has this id on its shelf, and at least the lowest score that's allowed.
pub spec fn Lexicon.allows_at(self, id: Int, word: [u8]) -> Bool {
  @shelves.get(word.size) is some(words)
    and words.value.has_at(id, word)
    and words.scores[id] >= @min_score
}

pub spec fn Lexicon.is_allowed(self, word: [u8]) -> Bool {
  any id: Int { @allows_at(id, word) }
}

// The score that claims go by. It doesn't rely on a shelf having each word only once.
pub spec fn Lexicon.score_of(self, word: [u8]) -> Int {
  opaque

  claim result >= 0
  claim every id: Int {
    if @shelves.get(word.size) is some(words) and words.value.has_at(id, word) {
      result <= words.scores[id]
    }
  }

  words = @shelves.get(word.size) else return 0
  lowest_score(words.value, word, words.scores.size)
}

// Returns the word's lowest score among the shelf's first `count`, or 100 if it isn't one of them.
spec fn lowest_score(words: Shelf, word: [u8], count: Int) -> Int {
  claim result >= 0 and every id in 0..count {
    if words.has_at(id, word) { result <= words.scores[id] }
  }

  if count <= 0 { return 100 }
  earlier = lowest_score(words, word, count - 1)
  if words.has_at(count - 1, word) { min(earlier, words.scores[count - 1]) } else { earlier }
}

pub fn Lexicon.allows(self, word: [u8]) -> Bool {
  claim if result { @is_allowed(word) }

  @score(word) is some(score) and score >= @min_score
}

pub fn Lexicon.size(self) -> Int { @shelves.sum(each => each.scores.size) }
