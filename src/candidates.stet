// A set of words from one shelf. Narrowing these is where nearly all of a search's time goes, so
// they're kept as bits, and tested 64 at a time against the shelf's index.
import ./grid { Letter }
import ./shelf { Shelf, alphabet_size, group_size }
import ./word_list { Score }

// Bit 0 is A, and bit 25 is Z.
pub type LetterSet = u32

pub const any_letter: LetterSet = (1 << alphabet_size) - 1

pub spec fn has_letter(letters: LetterSet, letter: u8) -> Bool {
  'A' <= letter <= 'Z' and has_bit32(letters, Int(letter) - 'A')
}

pub fn only(letter: Letter) -> LetterSet {
  claim every bit in 0..32 { has_bit32(result, bit) == (bit == letter - 'A') }

  u32(1) << (letter - 'A')
}

// Returns the first letter of a set that isn't empty.
pub fn first_letter(letters: LetterSet) -> Letter {
  claim every letter: u8 {
    if letters.count_ones() == 1 and has_letter(letters, letter) { result == letter }
  }

  u8(letters.trailing_zeros()) + 'A'
}

// Gives the position of each bit that's set.
data Bits { left: u64 }

Bits is Iterator {
  fn next(edit self) -> Int? {
    claim (result is none) == (old @left == 0)
    claim if result is some(bit) { has_bit(old @left, bit) }
    claim every bit in 0..64 {
      has_bit(@left, bit) == (has_bit(old @left, bit) and result != bit)
    }

    if @left == 0 { return none }
    bit = @left.trailing_zeros()
    @left &= @left - 1
    bit
  }
}

fn bits_of(bits: u64) -> Bits { Bits { left: bits } }

// With this few words in a group, reading them is quicker than asking the index about each letter.
const few_words = 3

// The members among one of the shelf's groups.
data Group { index: Int, bits: u64 }

// Keeps the words that have one of `letters` at `position`, or else drops them.
data Filter { position: Int, letters: LetterSet, keeps: Bool }

pub type Candidates {
  // These are in order, and none is empty.
  groups: List<Group>,
  pub readonly count: Int,
  // For each position, the letters that some member has there.
  pub readonly letters: List<LetterSet>,
}
  claim @count == size_of(@groups) and every group in @groups { group.bits != 0 }
  claim every letters in @letters { letters <= any_letter }

spec fn size_of(groups: [Group]) -> Int { groups.sum(group => group.bits.count_ones()) }

spec fn Group.has(self, id: Int) -> Bool {
  id >= 0 and @index == id / group_size and has_bit(@bits, id % group_size)
}

spec fn is_in(groups: [Group], id: Int) -> Bool {
  any group in groups { group.has(id) }
}

// The shelf has this word, and it has one of the `letters` at each position.
pub spec fn fits(words: Shelf, id: Int, letters: [LetterSet]) -> Bool {
  0 <= id < words.scores.size
    and letters.size == words.length
    and every position, each in letters { has_letter(each, words.letter_at(id, position)) }
}

// The word is a member, and is counted in `letters`. The claims below say that no word is dropped
// without a reason, which is what "impossible" relies on.
pub spec fn Candidates.has(self, words: Shelf, id: Int) -> Bool {
  is_in(@groups, id) and fits(words, id, @letters)
}

// Returns the words whose ids are flagged.
pub fn Candidates.of(words: Shelf, is_member: [Bool]) -> Candidates {
  claim every id, flag in is_member {
    if flag and words.is_spelled(id) { result.has(words, id) }
  }

  var groups = List<Group>()
  for index in 0..words.scores.size.ceil_div(group_size) {
    invariant every id, flag in is_member {
      if flag and id < words.scores.size and id / group_size < index { is_in(groups, id) }
    }

    first = index * group_size
    var bits: u64 = 0
    for id in first..min(first + group_size, words.scores.size) {
      invariant every done, flag in is_member {
        if flag and first <= done < id { has_bit(bits, done % group_size) }
      }

      if is_member[id] { bits |= u64(1) << (id - first) }
    }

    if bits != 0 { groups.push(Group { index, bits }) }
  }

  summarize(words, groups, List.filled(words.length, any_letter))
}

// `possible` has at least the letters that the groups' words have at each position.
fn summarize(words: Shelf, take groups: List<Group>, take possible: List<LetterSet>) -> Candidates {
  proved require every group in groups { group.bits != 0 }
  proved require every letters in possible { letters <= any_letter }
  claim every id: Int {
    if is_in(old groups, id) and fits(words, id, old possible) { result.has(words, id) }
  }

  var unseen = copy possible, count = 0
  for at, group in groups {
    invariant every id: Int {
      if is_in(groups[..at], id) and fits(words, id, possible) { is_seen(words, id, unseen) }
    }

    size = group.bits.count_ones()
    count += size
    if size <= few_words {
      read_letters(words, group, edit unseen)
    } else {
      look_up_letters(words, group, edit unseen)
    }
  }

  for position, letters in unseen {
    invariant every each in possible { each <= any_letter }
    invariant every id: Int {
      if is_in(groups, id) and fits(words, id, old possible) { fits(words, id, possible) }
    }

    possible[position] &= ~letters
  }

  Candidates { groups, count, letters: possible }
}

spec fn is_seen(words: Shelf, id: Int, unseen: [LetterSet]) -> Bool {
  every position, letters in unseen { not has_letter(letters, words.letter_at(id, position)) }
}

spec fn has_shrunk(before: [LetterSet], after: [LetterSet]) -> Bool {
  after.size == before.size and every position, letters in after {
    every bit in 0..32 {
      if has_bit32(letters, bit) { has_bit32(before[position], bit) }
    }
  }
}

spec fn has_seen_group(words: Shelf, group: Group, unseen: [LetterSet]) -> Bool {
  every id in 0..words.scores.size {
    if group.has(id) and unseen.size == words.length { is_seen(words, id, unseen) }
  }
}

// Takes the group's letters out of `unseen`, by reading its words.
fn read_letters(words: Shelf, group: Group, edit unseen: [LetterSet]) {
  claim has_shrunk(old unseen, unseen) and has_seen_group(words, group, unseen)

  for bit in bits_of(group.bits) {
    invariant has_seen_group(words, Group { ..group, bits: group.bits & ~_rest.left }, unseen)

    spec earlier = unseen
    word = words.word(group.index * group_size + bit)
    for position, letter in word {
      invariant has_shrunk(earlier, unseen)

      unseen[position] &= ~only(letter)
    }
  }
}

// Does the same by asking the index about each letter that hasn't been seen yet.
fn look_up_letters(words: Shelf, group: Group, edit unseen: [LetterSet]) {
  claim has_shrunk(old unseen, unseen) and has_seen_group(words, group, unseen)

  index = words.group_index(group.index)
  for position in 0..unseen.size {
    unseen[position] = absent_letters(index, position, group.bits, unseen[position])
  }
}

// Returns those of the letters that none of these words has at this position.
fn absent_letters(index: [u64], position: Size, members: u64, letters: LetterSet) -> LetterSet {
  claim every letter in 0..32 {
    if has_bit32(result, letter) {
      has_bit32(letters, letter) and (row(index, position, letter) & members) == 0
    }
  }

  var absent: LetterSet = 0
  for letter in bits_of(letters) {
    invariant every each in 0..64 {
      if has_bit(_rest.left, each) { has_bit32(letters, each) }
    }

    is_absent = (index[position * alphabet_size + letter] & members) == 0
    absent |= u32(Int(is_absent)) << letter
  }

  absent
}

spec fn row(index: [u64], position: Int, letter: Int) -> u64 {
  index.get(position * alphabet_size + letter) else 0
}

// Returns the group's words that have one of the letters at this position.
fn words_with(index: [u64], position: Int, letters: LetterSet) -> u64 {
  claim every bit in 0..64 {
    has_bit(result, bit) == any letter in 0..32 {
      has_bit32(letters, letter) and has_bit(row(index, position, letter), bit)
    }
  }

  var matching: u64 = 0
  for letter in bits_of(letters) {
    invariant every each in 0..64 {
      if has_bit(_rest.left, each) { has_bit32(letters, each) }
    }

    invariant every bit in 0..64 {
      has_bit(matching, bit) == any each in 0..32 {
        has_bit32(letters, each)
          and not has_bit(_rest.left, each)
          and has_bit(row(index, position, each), bit)
      }
    }

    matching |= index[position * alphabet_size + letter]
  }

  matching
}

spec fn Filter.passes(self, words: Shelf, id: Int) -> Bool {
  0 <= @position < words.length
    and @letters <= any_letter
    and has_letter(@letters, words.letter_at(id, @position)) == @keeps
}

spec fn passes_all(filters: [Filter], words: Shelf, id: Int) -> Bool {
  0 <= id < words.scores.size and every filter in filters { filter.passes(words, id) }
}

// Returns the bits of the group's words that pass every filter.
fn filtered(words: Shelf, group: Group, filters: [Filter]) -> u64 {
  claim every id: Int {
    if group.has(id) and passes_all(filters, words, id) { has_bit(result, id % group_size) }
  }

  index = words.group_index(group.index)
  var bits = group.bits
  for filter in filters {
    invariant every id: Int {
      if group.has(id) and passes_all(filters, words, id) { has_bit(bits, id % group_size) }
    }

    matching = words_with(index, filter.position, filter.letters)
    prove every id: Int {
      if group.has(id) and passes_all(filters, words, id) {
        has_bit(matching, id % group_size) == filter.keeps
      }
    } by {
      prove filter.passes(words, id)
      prove every letter in alphabet_size..32 { not has_bit32(filter.letters, letter) }
      prove every letter in 0..alphabet_size {
        has_bit(row(index, filter.position, letter), id % group_size)
          == (words.letter_at(id, filter.position) == 'A' + letter)
      }
    }

    bits &= if filter.keeps { matching } else { ~matching }
    if bits == 0 { break }
  }

  bits
}

// Returns the members that have one of the `wanted` letters at each position, or none if all do.
pub fn Candidates.narrowed(self, words: Shelf, take wanted: List<LetterSet>) -> Candidates? {
  require wanted.size == @letters.size
  claim if result is some(fewer) {
    every id: Int {
      if @has(words, id) and fits(words, id, old wanted) { fewer.has(words, id) }
    }
  }

  var filters = List<Filter>()
  for position, present in @letters {
    invariant every id: Int {
      if @has(words, id) and fits(words, id, old wanted) {
        fits(words, id, wanted) and passes_all(filters, words, id)
      }
    }

    wanted[position] &= present
    (kept, dropped) = (wanted[position], present & ~wanted[position])
    if dropped == 0 { continue }
    keeps = kept.count_ones() < dropped.count_ones()
    filters.push(Filter { position, letters: if keeps { kept } else { dropped }, keeps })
  }

  if filters.is_empty() { return none }
  var groups = List<Group>()
  for at, group in @groups {
    invariant every id: Int {
      if is_in(@groups[..at], id) and passes_all(filters, words, id) { is_in(groups, id) }
    }

    bits = filtered(words, group, filters)
    if bits != 0 { groups.push(Group { index: group.index, bits }) }
  }

  summarize(words, groups, wanted)
}

// Returns the other members, or none if this word isn't one.
pub fn Candidates.without(self, words: Shelf, id: Int) -> Candidates? {
  claim if result is some(fewer) {
    every other: Int {
      if other != id and @has(words, other) { fewer.has(words, other) }
    }
  }

  (index, bit) = (id / group_size, u64(1) << (id % group_size))
  at = @groups.partition_point(group => group.index < index)
  found = try @groups.get(at)
  if found.index != index or (found.bits & bit) == 0 { return none }

  var groups = copy @groups
  groups[at].bits &= ~bit
  prove every other: Int {
    if other != id and found.has(other) { groups[at].has(other) }
  }

  if groups[at].bits == 0 { groups.remove(at) }
  summarize(words, groups, @letters)
}

// Returns the members that have at least this score.
pub fn Candidates.scoring(self, words: Shelf, floor: Int) -> Candidates {
  claim every id: Int {
    if @has(words, id) and words.scores[id] >= floor { result.has(words, id) }
  }

  var groups = List<Group>()
  for at, group in @groups {
    invariant every id in 0..words.scores.size {
      if is_in(@groups[..at], id) and words.scores[id] >= floor { is_in(groups, id) }
    }

    bits = bits_scoring(words, group, floor)
    if bits != 0 { groups.push(Group { index: group.index, bits }) }
  }

  summarize(words, groups, @letters)
}

fn bits_scoring(words: Shelf, group: Group, floor: Int) -> u64 {
  claim every id in 0..words.scores.size {
    if group.has(id) and words.scores[id] >= floor { has_bit(result, id % group_size) }
  }

  var bits = group.bits
  for bit in bits_of(group.bits) {
    if words.scores[group.index * group_size + bit] < floor { bits &= ~(u64(1) << bit) }
  }

  bits
}

pub spec fn Candidates.has_none_above(self, words: Shelf, score: Int) -> Bool {
  every id in 0..words.scores.size {
    if is_in(@groups, id) { words.scores[id] <= score }
  }
}

// Returns the lowest and the highest score in a set that isn't empty.
pub fn Candidates.score_range(self, words: Shelf) -> (Score, Score) {
  claim @has_none_above(words, result.1)

  var lowest: Score = 100, highest: Score = 0
  for group in @groups {
    spec earlier = highest
    for bit in bits_of(group.bits) {
      invariant highest >= earlier and every id in 0..words.scores.size {
        if group.has(id) and not has_bit(_rest.left, id % group_size) {
          words.scores[id] <= highest
        }
      }

      score = words.scores[group.index * group_size + bit]
      (lowest, highest) = (min(lowest, score), max(highest, score))
    }
  }

  (lowest, highest)
}

proof fn groups_are_counted(groups: [Group]) {
  require every group in groups { group.bits != 0 }
  claim size_of(groups) >= groups.size

  if groups.size > 0 { groups_are_counted(groups[..groups.size - 1]) }
}

// A set that has a word isn't counted as empty.
pub proof fn member_is_counted(set: Candidates, words: Shelf, id: Int) {
  require set.has(words, id)
  claim set.count > 0
}

// Returns the id of the only member, or none if there isn't exactly one.
pub fn Candidates.single(self) -> Int? {
  claim if result is some(sole) {
    every id: Int {
      if is_in(@groups, id) { id == sole }
    }
  }

  if @count != 1 { return none }
  proof groups_are_counted(@groups)
  prove @groups.size == 1 and @groups[0].bits.count_ones() == 1
  @groups[0].index * group_size + @groups[0].bits.trailing_zeros()
}

pub fn Candidates.each_id(self, visit: fn(Int)) {
  for group in @groups {
    for bit in bits_of(group.bits) { visit(group.index * group_size + bit) }
  }
}

// A rough measure of the work that it takes to narrow this set.
pub fn Candidates.effort(self) -> Int { (@groups.size + 4) * @letters.size }
