// The words of one length in alphabetical order, indexed by the letter in each position. A word's
// id is its place in that order.
import ./grid { Letter }
import ./word_list { Score, Scored }

pub const alphabet_size = 26

// The index has a u64 for each group of this many words.
pub const group_size = 64

// These are apart from the scores, so that a shelf with a new score can share them with the old
// one.
type Spellings { letters: List<u8> = [], index: List<u64> = [] }

pub type Shelf {
  pub readonly length: Size,
  pub readonly scores: List<Score> = [],
  spellings: Frozen<Spellings> = Frozen.of(Spellings {}),
}
  claim is_index_of(@spellings.index, @spellings.letters, @length, @scores.size)

spec fn letter_in(letters: [u8], length: Int, id: Int, position: Int) -> u8 {
  opaque

  letters.get(id * length + position) else 0
}

spec fn row_of(length: Int, group: Int, position: Int) -> Int {
  opaque

  group * length + position
}

// The index says that this word has this letter, where A is 0, at this position.
spec fn is_marked(index: [u64], length: Int, id: Int, position: Int, letter: Int) -> Bool {
  row = row_of(length, id / group_size, position)
  has_bit(index.get(row * alphabet_size + letter) else 0, id % group_size)
}

spec fn is_index_of(index: [u64], letters: [u8], length: Int, count: Int) -> Bool {
  opaque

  every id in 0..count {
    every position in 0..length {
      every letter in 0..alphabet_size {
        is_marked(index, length, id, position, letter)
          == (letter_in(letters, length, id, position) == 'A' + letter)
      }
    }
  }
}

pub fn Shelf.new(length: Size) -> Shelf { Shelf { length } }

pub spec fn Shelf.letter_at(self, id: Int, position: Int) -> u8 {
  letter_in(@spellings.letters, @length, id, position)
}

pub spec fn Shelf.is_spelled(self, id: Int) -> Bool {
  0 <= id < @scores.size and every position in 0..@length { 'A' <= @letter_at(id, position) <= 'Z' }
}

pub spec fn Shelf.has_at(self, id: Int, word: [u8]) -> Bool {
  0 <= id < @scores.size
    and word.size == @length
    and every position, letter in word { @letter_at(id, position) == letter }
}

pub fn Shelf.word(self, id: Int) -> [u8] {
  claim result.size == @length
  claim every position, letter in result { @letter_at(id, position) == letter }

  @spellings.letters[id * @length..(id + 1) * @length]
}

// Item `position * alphabet_size + letter` has a bit for each word of the group that has that
// letter there, where A is 0.
pub fn Shelf.group_index(self, group: Int) -> [u64] {
  claim @is_group_index(result, group)

  size = @length * alphabet_size
  rows = @spellings.index[group * size..(group + 1) * size]

  rows
}

pub spec fn Shelf.is_group_index(self, rows: [u64], group: Int) -> Bool {
  rows.size == @length * alphabet_size and every id in 0..@scores.size {
    every position in 0..@length {
      every letter in 0..alphabet_size {
        if id / group_size == group {
          has_bit(rows[position * alphabet_size + letter], id % group_size)
            == (@letter_at(id, position) == 'A' + letter)
        }
      }
    }
  }
}

pub fn Shelf.find(self, word: [u8]) -> Size? {
  claim if result is some(id) {
    id < @scores.size and @word(id) == word and @has_at(id, word)
  }

  var low = 0, high = @scores.size
  while low < high {
    middle = (low + high) / 2
    if @word(middle) < word { low = middle + 1 } else { high = middle }
  }

  if low < @scores.size and @word(low) == word { low } else { none }
}

// Adds words of this shelf's length. If a word is given more than once, its last score counts.
pub fn Shelf.add(edit self, words: [Scored]) {
  var added = List<Scored>()
  for scored in reverse words {
    if @find(scored.word) is none { added.push(scored) }
  }

  for scored in words {
    if @find(scored.word) is some(id) { @scores[id] = scored.score }
  }

  if added.is_empty() { return }
  added.sort_by(scored => scored.word[..])
  added.dedup_by(scored => scored.word[..])
  self = @merged_with(added)
}

// `added` is in alphabetical order, and has only words that are new.
fn Shelf.merged_with(self, added: [Scored]) -> Shelf {
  var letters = List<u8>(), scores = List<Score>(), id = 0, next = 0
  while id < @scores.size or next < added.size {
    if next == added.size or (id < @scores.size and @word(id) < added[next].word.bytes) {
      letters.extend(@word(id))
      scores.push(@scores[id])
      id += 1
    } else {
      letters.extend(added[next].word)
      scores.push(added[next].score)
      next += 1
    }
  }

  index = index_of(letters, @length, scores.size)
  Shelf { length: @length, scores, spellings: Frozen.of(Spellings { letters, index }) }
}

fn index_of(letters: [u8], length: Size, count: Size) -> List<u64> {
  require letters.size == count * length
  claim is_index_of(result, letters, length, count)

  var index = List.filled(count.ceil_div(group_size) * length * alphabet_size, u64(0))
  for id in 0..count {
    for position in 0..length {
      invariant is_indexed_up_to(index, letters, length, id, position)

      row = id / group_size * length + position
      letter = Letter(letters[id * length + position]) - 'A'
      spec earlier = index
      index[row * alphabet_size + letter] |= u64(1) << (id % group_size)
      prove letter_in(letters, length, id, position) == 'A' + letter
      proof marks_one_letter(earlier, index, length, id, position, letter)
    }
  }

  index
}

spec fn is_indexed_up_to(index: [u64], letters: [u8], length: Int, end: Int, last: Int) -> Bool {
  every id: Size {
    every position in 0..length {
      every letter in 0..alphabet_size {
        is_marked(index, length, id, position, letter)
          == ((id < end or (id == end and position < last))
            and letter_in(letters, length, id, position) == 'A' + letter)
      }
    }
  }
}

proof fn marks_one_letter(
  before: [u64],
  after: [u64],
  length: Int,
  id: Int,
  position: Int,
  letter: Int,
) {
  spec at = row_of(length, id / group_size, position) * alphabet_size + letter

  require id >= 0, 0 <= position < length, 0 <= letter < alphabet_size, 0 <= at < before.size
  require after == before.with_item_at(at, before[at] | (u64(1) <<% (id % group_size)))

  claim every other: Size {
    every place in 0..length {
      every each in 0..alphabet_size {
        is_marked(after, length, other, place, each)
          == (is_marked(before, length, other, place, each)
            or (other == id and place == position and each == letter))
      }
    }
  }
}
