// The words of one length in alphabetical order, indexed by the letter in each position. A word's
// id is its place in that order.
import ./word_list { Score, Scored }

pub const alphabet_size = 26

// The index has a u64 for each group of this many words.
pub const group_size = 64

// These are apart from the scores, so that a shelf with a new score can share them with the old
// one.
type Spellings { letters: List<u8> = [], index: List<u64> = [] }

pub type Shelf {
  pub readonly length: Size,
  pub readonly scores: List<Score> = [],
  spellings: Frozen<Spellings> = Frozen.of(Spellings {}),
}

pub fn Shelf.new(length: Size) -> Shelf { Shelf { length } }

pub spec fn Shelf.letter_at(self, id: Int, position: Int) -> u8 {
  opaque

  @spellings.letters.get(id * @length + position) else 0
}

pub spec fn Shelf.has_at(self, id: Int, word: [u8]) -> Bool {
  0 <= id < @scores.size
    and word.size == @length
    and every position, letter in word { @letter_at(id, position) == letter }
}

pub fn Shelf.word(self, id: Int) -> [u8] {
  claim result.size == @length
  claim every position, letter in result { @letter_at(id, position) == letter }

  @spellings.letters[id * @length..(id + 1) * @length]
}

// Item `position * alphabet_size + letter` has a bit for each word of the group that has that
// letter there, where A is 0.
pub fn Shelf.group_index(self, group: Int) -> [u64] {
  size = @length * alphabet_size
  @spellings.index[group * size..(group + 1) * size]
}

pub fn Shelf.find(self, word: [u8]) -> Size? {
  claim if result is some(id) {
    id < @scores.size and @word(id) == word and @has_at(id, word)
  }

  var low = 0, high = @scores.size
  while low < high {
    middle = (low + high) / 2
    if @word(middle) < word { low = middle + 1 } else { high = middle }
  }

  if low < @scores.size and @word(low) == word { low } else { none }
}

// Adds words of this shelf's length. If a word is given more than once, its last score counts.
pub fn Shelf.add(edit self, words: [Scored]) {
  var added = List<Scored>()
  for scored in reverse words {
    if @find(scored.word) is none { added.push(scored) }
  }

  for scored in words {
    if @find(scored.word) is some(id) { @scores[id] = scored.score }
  }

  if added.is_empty() { return }
  added.sort_by(scored => scored.word[..])
  added.dedup_by(scored => scored.word[..])
  self = @merged_with(added)
}

// `added` is in alphabetical order, and has only words that are new.
fn Shelf.merged_with(self, added: [Scored]) -> Shelf {
  var letters = List<u8>(), scores = List<Score>(), id = 0, next = 0
  while id < @scores.size or next < added.size {
    if next == added.size or (id < @scores.size and @word(id) < added[next].word.bytes) {
      letters.extend(@word(id))
      scores.push(@scores[id])
      id += 1
    } else {
      letters.extend(added[next].word)
      scores.push(added[next].score)
      next += 1
    }
  }

  index = index_of(letters, @length)
  Shelf { length: @length, scores, spellings: Frozen.of(Spellings { letters, index }) }
}

fn index_of(letters: [u8], length: Size) -> List<u64> {
  count = letters.size / length
  var index = List.filled(count.ceil_div(group_size) * length * alphabet_size, u64(0))
  for id in 0..count {
    for position in 0..length {
      row = id / group_size * length + position
      index[row * alphabet_size + letters[id * length + position] - 'A'] |= u64(1)
        << (id % group_size)
    }
  }

  index
}
