// A set of words from one shelf. Narrowing these is where nearly all of a search's time goes, so
// they're kept as bits, and tested 64 at a time against the shelf's index.
import ./grid { Letter }
import ./shelf { Shelf, alphabet_size, group_size }

// Bit 0 is A, and bit 25 is Z.
pub type LetterSet = u32

pub const any_letter: LetterSet = (1 << alphabet_size) - 1

pub fn only(letter: Letter) -> LetterSet { u32(1) << (letter - 'A') }

// Returns the first letter of a set that isn't empty.
pub fn first_letter(letters: LetterSet) -> Letter { u8(letters.trailing_zeros()) + 'A' }

// Calls `visit` with the position of each bit that's set.
pub fn each_bit(bits: u64, visit: fn(Int)) {
  var left = bits
  while left != 0 {
    visit(left.trailing_zeros())
    left &= left - 1
  }
}

// With this few words in a group, reading them is quicker than asking the index about each letter.
const few_words = 3

// The members among one of the shelf's groups.
data Group { index: Int, bits: u64 }

// Keeps the words that have one of `letters` at `position`, or else drops them.
data Filter { position: Int, letters: LetterSet, keeps: Bool }

pub type Candidates {
  // These are in order, and none is empty.
  groups: List<Group>,
  pub readonly count: Int,
  // For each position, the letters that some member has there.
  pub readonly letters: List<LetterSet>,
}

// Returns the words whose ids pass a test.
pub fn Candidates.of(words: Shelf, is_member: fn(Int) -> Bool) -> Candidates {
  var groups = List<Group>()
  for first in 0..words.scores.size by group_size {
    var bits: u64 = 0
    for id in first..min(first + group_size, words.scores.size) {
      if is_member(id) { bits |= u64(1) << (id - first) }
    }

    if bits != 0 { groups.push(Group { index: first / group_size, bits }) }
  }

  summarize(words, groups, List.filled(words.length, any_letter))
}

// `possible` has at least the letters that the groups' words have at each position.
fn summarize(words: Shelf, take groups: List<Group>, take possible: List<LetterSet>) -> Candidates {
  var unseen = copy possible, count = 0
  for group in groups {
    size = group.bits.count_ones()
    count += size
    if size <= few_words {
      each_bit(group.bits, bit => {
        for position, letter in words.word(group.index * group_size + bit) {
          unseen[position] &= ~only(letter)
        }
      })

      continue
    }

    index = words.group_index(group.index)
    for position in 0..unseen.size {
      each_bit(unseen[position], letter => {
        is_seen = (index[position * alphabet_size + letter] & group.bits) != 0
        unseen[position] &= ~(u32(Int(is_seen)) << letter)
      })
    }
  }

  for position, letters in unseen { possible[position] &= ~letters }

  Candidates { groups, count, letters: possible }
}

// Returns the members that have one of the `wanted` letters at each position, or none if all do.
pub fn Candidates.narrowed(self, words: Shelf, take wanted: List<LetterSet>) -> Candidates? {
  var filters = List<Filter>()
  for position, present in @letters {
    wanted[position] &= present
    (kept, dropped) = (wanted[position], present & ~wanted[position])
    if dropped == 0 { continue }
    keeps = kept.count_ones() < dropped.count_ones()
    filters.push(Filter { position, letters: if keeps { kept } else { dropped }, keeps })
  }

  if filters.is_empty() { return none }
  var groups = List<Group>()
  for group in @groups {
    index = words.group_index(group.index)
    var bits = group.bits
    for filter in filters {
      var matching: u64 = 0
      each_bit(
        filter.letters,
        letter => matching |= index[filter.position * alphabet_size + letter],
      )
      bits &= if filter.keeps { matching } else { ~matching }
      if bits == 0 { break }
    }

    if bits != 0 { groups.push(Group { index: group.index, bits }) }
  }

  summarize(words, groups, wanted)
}

// Returns the other members, or none if this word isn't one.
pub fn Candidates.without(self, words: Shelf, id: Int) -> Candidates? {
  (index, bit) = (id / group_size, u64(1) << (id % group_size))
  at = @groups.partition_point(group => group.index < index)
  found = try @groups.get(at)
  if found.index != index or (found.bits & bit) == 0 { return none }

  var groups = copy @groups
  groups[at].bits &= ~bit
  if groups[at].bits == 0 { groups.remove(at) }
  summarize(words, groups, @letters)
}

// Returns the id of the only member, or none if there isn't exactly one.
pub fn Candidates.single(self) -> Int? {
  if @count != 1 { return none }
  @groups[0].index * group_size + @groups[0].bits.trailing_zeros()
}

pub fn Candidates.each_id(self, visit: fn(Int)) {
  for group in @groups {
    each_bit(group.bits, bit => visit(group.index * group_size + bit))
  }
}

// A rough measure of the work that it takes to narrow this set.
pub fn Candidates.effort(self) -> Int { (@groups.size + 4) * @letters.size }
