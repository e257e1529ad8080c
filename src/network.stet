// What can still go in each slot and each square, given what can go in those that cross it.
//
// Only the slots that have been included count. A word or a letter is dropped only if there's no
// way to use it and still give all of those slots different allowed words. The claims say that in
// the terms of plans.stet.
part plans

import ./candidates { Candidates, LetterSet, has_letter }
import ./grid { Grid, Letter }
import ./lexicon { Lexicon }
import ./shelf { Shelf }
import ./slots { Slot }
import ./word_list { Score }

// This slot has no words left. Roll the network back before using it again.
pub data Conflict { slot: Size }

// A word's length, and its id on that shelf.
type WordKey = (Int, Int)

// What a square or a slot had before a change, or a word that was free before it.
type Change = letters(Size, LetterSet) | words(Size, Frozen<Candidates>?) | owner(WordKey)

// No entry may be repeated, so a word that one slot needs is dropped from the others. But that
// waits until they have this few words. Before then it tells us little, and in a large grid it
// would mean copying every slot's words for each word that's decided.
const short_list = 16

// A point that a network can be rolled back to.
pub type Checkpoint { pub readonly changes: Size }

pub type Network {
  pub readonly lexicon: Frozen<Lexicon>,
  // The slots that have an empty square. Everywhere else, a slot is its position in this list.
  pub readonly slots: Frozen<List<Slot>>,
  // For each square, the slots through it.
  pub readonly slots_at: Frozen<List<List<Size>>>,
  // For each slot, the allowed words that match its letters and aren't in the grid already.
  pub readonly matching: List<Frozen<Candidates>>,
  // For each slot that's included, the words that still fit.
  pub readonly words: List<Frozen<Candidates>?>,
  // For each square, the letters that still fit.
  pub readonly letters: List<LetterSet>,
  // The work done so far. Unlike the time, it's the same on every run.
  pub readonly effort: Int = 0,
  // For each word that's all that some slot has left, that slot.
  owners: Map<WordKey, Size> = Map(),
  trail: List<Change> = [],
  // The slots that may disagree with their squares.
  pending: List<Size> = [],
}

// No slot is included at first.
pub fn Network.new(start: Grid, words: Frozen<Lexicon>) -> Network {
  claim identical(result.lexicon, words) and result.changes() == 0
  claim are_entries(start, result.slots.value)
    and are_through(result.slots_at.value, result.slots.value)
  claim every plan: Plan {
    if plan.completes(start, words.value, result.slots.value) { result.allows(plan) }
  }

  (open, used) = split_entries(start)
  letters = start.squares.map(square => match square.letter() {
    some(letter) => candidates.only(letter)
    none => candidates.any_letter
  })

  matching = matching_words(words.value, open, used, letters)
  prove every plan: Plan {
    every index, slot in open {
      if plan.completes(start, words.value, open) and plan.id(index) is some(id) {
        matching[index].value.has(words.shelves[slot.squares.size].value, id)
      }
    }
  } by {
    planned_word_matches(plan, start, words.value, open, used, letters, index)
  }

  Network {
    lexicon: words,
    words: List.filled(open.size, none),
    slots_at: Frozen.of(slots_by_square(open, letters.size)),
    slots: Frozen.of(open),
    matching,
    letters,
  }
}

// Returns the slots that have an empty square, and the words in the others.
fn split_entries(start: Grid) -> (List<Slot>, List<Text>) {
  claim are_entries(start, result.0) and are_in_grid(start, result.1)

  var open = List<Slot>(), used = List<Text>()
  all = slots.of(start)
  for index, slot in all {
    invariant every later in index..all.size { not open.has(all[later]) }

    if slot.entry(start) is some(word) { used.push(word) } else { open.push(slot) }
  }

  (open, used)
}

fn slots_by_square(open: [Slot], square_count: Size) -> List<List<Size>> {
  claim are_through(result, open)

  var slots_at = List.filled(square_count, List<Size>())
  for index, slot in open {
    for at in slot.squares { slots_at[at].push(index) }
  }

  slots_at
}

// For each slot, returns the allowed words that fit its squares' letters and aren't `used`.
fn matching_words(
  words: Lexicon,
  open: [Slot],
  used: [Text],
  letters: [LetterSet],
) -> List<Frozen<Candidates>> {
  claim result.size == open.size and every index, slot in open {
    has_all_matches(result[index].value, words, slot, used, letters)
  }

  var by_length = Map<Int, Frozen<Candidates>>(), matching = List<Frozen<Candidates>>()
  for index, slot in open {
    invariant matching.size == index and every done in 0..index {
      has_all_matches(matching[done].value, words, open[done], used, letters)
    }

    invariant every length, all in by_length {
      words.shelves.get(length) is some(listed)
        and has_all_unused(all.value, listed.value, words.min_score, used)
    }

    same_length = words.shelves[slot.squares.size].value
    all = by_length.get_or_insert_by(slot.squares.size, () => {
      Frozen.of(unused_words(same_length, words.min_score, used))
    })

    wanted = slot.squares.map(at => letters[at])
    narrowed = all.narrowed(same_length, wanted)
    matching.push(narrowed.map(fewer => Frozen.of(fewer)) else all)
  }

  matching
}

fn unused_words(words: Shelf, min_score: Int, used: [Text]) -> Candidates {
  claim has_all_unused(result, words, min_score, used)

  var is_usable = words.scores.map(score => score >= min_score)
  for word in used {
    invariant every id, flag in is_usable {
      if is_unused(words, min_score, used, id) { flag }
    }

    if words.find(word) is some(id) { is_usable[id] = false }
  }

  Candidates.of(words, is_usable)
}

pub fn Network.shelf(self, slot: Size) -> read Shelf {
  @lexicon.shelves[@slots[slot].squares.size].value
}

// Returns the words that still fit a slot, which has to be included.
pub fn Network.included(self, slot: Size) -> read Frozen<Candidates> {
  @words[slot] else panic("the slot is included")
}

// Returns the one word that still fits a slot, which has to be included, or no letters if more do.
pub fn Network.only_word(self, slot: Size) -> List<u8> {
  claim every plan: Plan {
    if @allows(plan) {
      result.is_empty() or result == @slots.value.get(slot)?.word_in(plan.letters)
    }
  }

  id = @included(slot).single() else return []
  copy @shelf(slot).word(id)
}

// For each word that still fits a slot, calls `visit` with its letter in square `at`, and its
// score.
pub fn Network.each_word_at(self, slot: Size, at: Size, visit: fn(Letter, Score)) {
  position = @slots[slot].squares.find(at) else panic("the square is in the slot")
  words = @shelf(slot)
  @included(slot).each_id(id => visit(words.word(id)[position], words.scores[id]))
}

// Returns whether a word of this slot's length is all that another slot has left.
pub fn Network.is_taken(self, slot: Size, id: Int) -> Bool {
  @owners.get((@slots[slot].squares.size, id)) is some(owner) and owner != slot
}

pub fn Network.checkpoint(self) -> Checkpoint {
  claim result.changes == @changes()

  Checkpoint { changes: @trail.size }
}

pub fn Network.roll_back(edit self, to: Checkpoint) {
  claim @changes() == min(to.changes, (old self).changes())
  claim @shares_history(old self, @changes())

  @pending.clear()
  while @trail.size > to.changes and @trail.pop() is some(change) {
    invariant min(to.changes, (old self).changes()) <= @changes() <= (old self).changes()
    invariant @shares_history(old self, @changes())

    match change {
      :letters(at, letters) => @letters[at] = letters
      :words(slot, words) => @words[slot] = words
      :owner(word) => _ = @owners.swap_remove(word)
    }
  }
}

// Makes the changes so far permanent, which frees their memory. Earlier checkpoints are spoiled.
pub fn Network.commit(edit self) {
  claim @changes() == 0 and @has_setting_of(old self)
  claim every plan: Plan { @allows(plan) == (old self).allows(plan) }

  @trail.clear()
}

// From now on, this slot needs a word.
pub fn Network.include(edit self, slot: Size) fails Conflict {
  claim @follows(old self)
  claim every plan: Plan {
    if (old self).allows(plan) and plan.id(slot) is not none { @allows(plan) }
  }

  claim if fails { @allows_nothing() }

  @set_words(slot, @matching[slot])
  @pending.push_unique(slot)
  @settle()
}

// Includes a slot unless that leads to a conflict, in which case nothing changes.
pub fn Network.try_include(edit self, slot: Size) {
  claim @follows(old self)

  before = @checkpoint()
  @include(slot) catch _ { @roll_back(before) }
}

// Returns false if giving a slot this word leads to a conflict. Either way, the word is taken back.
pub fn Network.has_room_for(edit self, slot: Size, word: [u8]) -> Bool {
  before = @checkpoint()
  for position, at in copy @slots[slot].squares {
    @narrow_square(at, candidates.only(word[position]), by: none)
  }

  var has_room = true
  @settle() catch _ { has_room = false }
  @roll_back(before)
  has_room
}

// From now on, this square needs one of these letters.
pub fn Network.restrict(edit self, at: Size, letters: LetterSet) fails Conflict {
  claim @follows(old self)
  claim every plan: Plan {
    if (old self).allows(plan) and not plan.lacks(at, letters) { @allows(plan) }
  }

  claim if fails { @allows_nothing() }

  @narrow_square(at, letters, by: none)
  @settle()
}

// From now on, this slot needs a word with at least this score. It has to be included.
pub fn Network.require_score(edit self, slot: Size, floor: Score) fails Conflict {
  claim @follows(old self)
  claim every plan: Plan {
    if (old self).allows(plan) and (old self).has_score(plan, slot, floor) { @allows(plan) }
  }

  claim if fails { @allows_nothing() }

  fewer = @included(slot).scoring(@shelf(slot), floor)
  prove every plan: Plan {
    if @allows(plan) and @has_score(plan, slot, floor) { @has_word_in(plan, slot, fewer) }
  }

  @effort += @included(slot).count
  @set_words(slot, Frozen.of(fewer))
  @pending.push_unique(slot)
  @settle()
}

// Revises slots until all agree. Those with the fewest words go first, since they're the quickest
// and say the most.
fn Network.settle(edit self) {
  claim @follows(old self) and @allows_all_of(old self)
  claim if fails { @allows_nothing() }

  while @pending.find_min_by(slot => @included(slot).count) is some(next) {
    invariant @follows(old self) and @allows_all_of(old self)

    @revise(@pending.swap_remove(next))
  }
}

fn Network.revise(edit self, slot: Size) {
  claim @follows(old self) and @allows_all_of(old self)
  claim if fails { @allows_nothing() }

  @effort += @included(slot).effort()
  @match_squares(slot)
  if @included(slot).count <= short_list { @drop_taken_words(slot) }

  fitting = copy @included(slot)
  prove every plan: Plan {
    if @allows(plan) {
      @has_word_in(plan, slot, fitting.value) and fitting.count > 0
    }
  } by {
    candidates.member_is_counted(fitting.value, @shelf(slot), plan.id(slot) else 0)
  }

  if fitting.count == 0 { fail Conflict { slot } }
  spec narrowed = self
  for position, letters in fitting.letters {
    prove every plan: Plan {
      if narrowed.allows(plan) and position < @slots[slot].squares.size {
        plan.has_one_of(@slots[slot].squares[position], letters)
      }
    }

    @narrow_square(@slots[slot].squares[position], letters, by: slot)
  }

  if fitting.single() is some(id) { @take_word(slot, id) }
}

// Drops the slot's words that need a letter which one of its squares has lost.
fn Network.match_squares(edit self, slot: Size) {
  claim @follows(old self) and @allows_all_of(old self)

  wanted = @slots[slot].squares.map(at => @letters[at])
  spec square_letters = wanted
  fewer = @included(slot).narrowed(@shelf(slot), wanted) else return
  prove every plan: Plan {
    if @allows(plan) {
      plan.id(slot) is some(id)
        and candidates.fits(@shelf(slot), id, square_letters)
        and @has_word_in(plan, slot, fewer)
    }
  }

  @set_words(slot, Frozen.of(fewer))
}

fn Network.drop_taken_words(edit self, slot: Size) {
  claim @follows(old self) and @allows_all_of(old self)

  var taken = List<Int>()
  @included(slot).each_id(id => {
    invariant every each in taken { @is_taken(slot, each) }

    if @is_taken(slot, id) { taken.push(id) }
  })

  prove every plan: Plan {
    every id in taken {
      if @allows(plan) { plan.id(slot) != id }
    }
  }

  for id in taken {
    invariant @follows(old self) and @allows_all_of(old self)

    _ = @drop_word(slot, id)
  }
}

fn Network.take_word(edit self, slot: Size, id: Int) {
  claim @follows(old self)
  claim every plan: Plan {
    if (old self).allows(plan) and plan.id(slot) == id { @allows(plan) }
  }

  length = @slots[slot].squares.size
  if @owners.has((length, id)) { return }
  @owners[(length, id)] = slot
  @trail.push(:owner((length, id)))
  @effort += @slots.size
  proof one_change_follows(old self, self)
  for other in 0..@slots.size {
    invariant @follows(old self)
    invariant every plan: Plan {
      if (old self).allows(plan) and plan.id(slot) == id { @allows(plan) }
    }

    is_rival = other != slot and @slots[other].squares.size == length
    if is_rival and @words[other]?.count is some(count) and count <= short_list {
      prove every plan: Plan {
        if @allows(plan) and plan.id(slot) == id { plan.id(other) != id }
      }

      if @drop_word(other, id) { @pending.push_unique(other) }
    }
  }
}

// Returns false if the slot didn't have the word.
fn Network.drop_word(edit self, slot: Size, id: Int) -> Bool {
  claim @follows(old self)
  claim every plan: Plan {
    if (old self).allows(plan) and plan.id(slot) != id { @allows(plan) }
  }

  fewer = @included(slot).without(@shelf(slot), id) else return false
  prove every plan: Plan {
    if @allows(plan) and plan.id(slot) != id { @has_word_in(plan, slot, fewer) }
  }

  @set_words(slot, Frozen.of(fewer))
  true
}

fn Network.set_words(edit self, slot: Size, take fitting: Frozen<Candidates>) {
  claim @follows(old self)
  claim every plan: Plan {
    if (old self).allows(plan) and @has_word_in(plan, slot, (old fitting).value) { @allows(plan) }
  }

  @trail.push(:words(slot, replace(edit @words[slot], fitting)))
}

// `by` is the slot that asks for this, which needn't be revised again.
fn Network.narrow_square(edit self, at: Size, letters: LetterSet, by: Size?) {
  claim @follows(old self)
  claim every plan: Plan {
    if (old self).allows(plan) and not plan.lacks(at, letters) { @allows(plan) }
  }

  if (@letters[at] & ~letters) == 0 { return }
  @trail.push(:letters(at, @letters[at]))
  @letters[at] &= letters
  proof one_change_follows(old self, self)
  for slot in @slots_at[at] {
    if slot != by and @words[slot] is not none { @pending.push_unique(slot) }
  }
}
