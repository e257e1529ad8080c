// The terms in which a network claims never to rule out a way of filling its slots. None of this
// is built into the program.
part of network

// A letter for each square, and for each slot that's to be filled, the id of its word.
pub spec data Plan { letters: List<Letter>, ids: List<Int?> }

pub spec fn Plan.id(self, slot: Int) -> Int? { @ids.get(slot) else none }

pub spec fn Plan.has_one_of(self, at: Int, letters: LetterSet) -> Bool {
  @letters.get(at) is some(letter) and has_letter(letters, letter)
}

pub spec fn Plan.lacks(self, at: Int, letters: LetterSet) -> Bool {
  @letters.get(at) is some(letter) and not has_letter(letters, letter)
}

// The plan keeps the grid's letters, and gives some of the `open` slots allowed words that differ
// from each other and from the grid's complete entries.
pub spec fn Plan.completes(self, start: Grid, words: Lexicon, open: [Slot]) -> Bool {
  @letters.size == start.squares.size
    and (every at, square in start.squares {
      if square is :filled(letter, _) { @letters[at] == letter }
    })
    and @ids.size == open.size
    and every index, slot in open {
      if @id(index) is some(id) {
        words.allows_at(id, slot.word_in(@letters))
          and (every other: Slot {
            if slots.is_entry(start.shape(), other) and other.is_complete(start) {
              other.word_in(@letters) != slot.word_in(@letters)
            }
          })
          and every other, rival in open {
            other == index or rival.squares.size != slot.squares.size or @id(other) != id
          }
      }
    }
}

// Each of these is one of the grid's entries, and none is here twice.
pub spec fn are_entries(start: Grid, open: [Slot]) -> Bool {
  every index, slot in open {
    slots.is_entry(start.shape(), slot) and every other in 0..index { open[other] != slot }
  }
}

pub spec fn are_through(slots_at: [List<Size>], open: [Slot]) -> Bool {
  every at, through in slots_at {
    every index in through { index < open.size and open[index].squares.has(at) }
  }
}

spec fn are_in_grid(start: Grid, used: [Text]) -> Bool {
  every word in used {
    any slot: Slot {
      slots.is_entry(start.shape(), slot)
        and word.size == slot.squares.size
        and every position, at in slot.squares {
          start.squares.get(at) is some(:filled(letter, _)) and letter == word.bytes[position]
        }
    }
  }
}

spec fn is_unused(words: Shelf, min_score: Int, used: [Text], id: Int) -> Bool {
  words.is_spelled(id)
    and words.scores[id] >= min_score
    and every word in used { not words.has_at(id, word.bytes) }
}

spec fn has_all_unused(set: Candidates, words: Shelf, min_score: Int, used: [Text]) -> Bool {
  every id: Int {
    if is_unused(words, min_score, used, id) { set.has(words, id) }
  }
}

spec fn letters_of(slot: Slot, letters: [LetterSet]) -> [LetterSet] {
  slot.squares.map(at => letters.get(at) else 0)
}

spec fn is_match(words: Lexicon, slot: Slot, used: [Text], letters: [LetterSet], id: Int) -> Bool {
  words.shelves.get(slot.squares.size) is some(listed)
    and is_unused(listed.value, words.min_score, used, id)
    and candidates.fits(listed.value, id, letters_of(slot, letters))
}

spec fn has_all_matches(
  set: Candidates,
  words: Lexicon,
  slot: Slot,
  used: [Text],
  letters: [LetterSet],
) -> Bool {
  every id: Int {
    if is_match(words, slot, used, letters, id) {
      set.has(words.shelves[slot.squares.size].value, id)
    }
  }
}

proof fn planned_word_matches(
  plan: Plan,
  start: Grid,
  words: Lexicon,
  open: [Slot],
  used: [Text],
  letters: [LetterSet],
  index: Int,
) {
  require plan.completes(start, words, open), are_entries(start, open), are_in_grid(start, used)
  require letters.size == start.squares.size,
    every at, each in letters { plan.has_one_of(at, each) }
  require 0 <= index < open.size, plan.id(index) is not none
  claim is_match(words, open[index], used, letters, plan.id(index) else 0)

  spec slot = open[index]
  spec id = plan.id(index) else 0
  spec listed = words.shelves[slot.squares.size].value
  prove every at in slot.squares { at < letters.size }
  prove listed.is_spelled(id)
  prove every word in used { word.bytes != slot.word_in(plan.letters) }
}

// The parts of a network that never change.
spec data Setting {
  lexicon: Frozen<Lexicon>,
  slots: Frozen<List<Slot>>,
  matching: List<Frozen<Candidates>>,
}

// The parts that a rollback restores.
spec data State {
  letters: List<LetterSet>,
  words: List<Frozen<Candidates>?>,
  owners: SpecMap<WordKey, Size>,
}

spec fn Network.setting(self) -> Setting {
  Setting { lexicon: @lexicon, slots: @slots, matching: @matching }
}

spec fn Network.state(self) -> State {
  State { letters: @letters, words: @words, owners: SpecMap.of(@owners) }
}

spec fn Setting.length(self, slot: Int) -> Int { @slots.value.get(slot)?.squares.size else 0 }

// The plan gives the slot a word, and it's one of these.
spec fn Setting.has_word_in(self, plan: Plan, slot: Int, fitting: Candidates) -> Bool {
  plan.id(slot) is some(id)
    and @lexicon.shelves.get(@length(slot)) is some(words)
    and fitting.has(words.value, id)
}

// The plan's words are among those that matched at first, agree with its letters, and all differ.
spec fn Setting.is_valid(self, plan: Plan) -> Bool {
  opaque

  plan.ids.size == @slots.size and every index, slot in @slots.value {
    if plan.id(index) is some(id) {
      @matching.get(index) is some(fitting)
        and @has_word_in(plan, index, fitting.value)
        and @lexicon.shelves[slot.squares.size].value.has_at(id, slot.word_in(plan.letters))
        and every other in 0..@slots.size {
          other == index or @length(other) != @length(index) or plan.id(other) != id
        }
    }
  }
}

spec fn State.allows(self, setting: Setting, plan: Plan) -> Bool {
  opaque

  setting.is_valid(plan)
    and (every at, letters in @letters { plan.has_one_of(at, letters) })
    and (every slot, words in @words {
      if words is some(fitting) { setting.has_word_in(plan, slot, fitting.value) }
    })
    and every word: WordKey {
      if @owners.get(word) is some(slot) {
        setting.length(slot) == word.0 and plan.id(slot) == word.1
      }
    }
}

spec fn State.undone(self, change: Change) -> State {
  match change {
    :letters(at, letters) if at < @letters.size => State {
      ..self,
      letters: @letters.with_item_at(at, letters),
    }
    :words(slot, words) if slot < @words.size => State {
      ..self,
      words: @words.with_item_at(slot, words),
    }
    :owner(word) => State { ..self, owners: @owners.without(word) }
    else => self
  }
}

// Returns the state as it was when the trail had this many changes.
spec fn State.rolled_back(self, trail: [Change], changes: Int) -> State {
  decreases trail.size

  if trail.size <= max(changes, 0) { return self }
  @undone(trail[trail.size - 1]).rolled_back(trail[..trail.size - 1], changes)
}

pub spec fn Network.changes(self) -> Int { @trail.size }

// The plan is valid, and nothing had ruled it out when there had been this many changes.
pub spec fn Network.allowed_at(self, changes: Int, plan: Plan) -> Bool {
  @state().rolled_back(@trail, changes).allows(@setting(), plan)
}

pub spec fn Network.allows(self, plan: Plan) -> Bool { @allowed_at(@changes(), plan) }

pub spec fn Network.allows_nothing(self) -> Bool {
  every plan: Plan { not @allows(plan) }
}

spec fn Network.allows_all_of(self, earlier: Network) -> Bool {
  every plan: Plan {
    if earlier.allows(plan) { @allows(plan) }
  }
}

spec fn Network.has_word_in(self, plan: Plan, slot: Int, fitting: Candidates) -> Bool {
  @setting().has_word_in(plan, slot, fitting)
}

// The plan gives the slot one of these words, and its letters spell that word.
pub spec fn Network.gives_word(self, plan: Plan, slot: Int, fitting: Candidates) -> Bool {
  @slots.value.get(slot) is some(place)
    and plan.id(slot) is some(id)
    and @lexicon.shelves.get(place.squares.size) is some(words)
    and fitting.has(words.value, id)
    and words.value.has_at(id, place.word_in(plan.letters))
}

// The word that the plan's letters spell in the slot has at least this score.
pub spec fn Network.has_score(self, plan: Plan, slot: Int, floor: Int) -> Bool {
  @slots.value.get(slot) is some(place)
    and @lexicon.value.score_of(place.word_in(plan.letters)) >= floor
}

pub spec fn Network.has_setting_of(self, other: Network) -> Bool {
  identical(@setting(), other.setting())
}

// Rolling back to any of the first `changes` would leave both networks in the same state.
pub spec fn Network.shares_history(self, other: Network, changes: Int) -> Bool {
  @has_setting_of(other) and every count in 0..=changes {
    identical(@state().rolled_back(@trail, count), other.state().rolled_back(other.trail, count))
  }
}

// All that has changed since `earlier` can be rolled back.
pub spec fn Network.follows(self, earlier: Network) -> Bool {
  @changes() >= earlier.changes() and @shares_history(earlier, earlier.changes())
}

proof fn one_change_follows(before: Network, after: Network) {
  spec count = before.trail.size

  require after.has_setting_of(before), after.trail.size == count + 1
  require identical(after.trail[..count], before.trail)
  require identical(after.state().undone(after.trail[count]), before.state())

  claim after.follows(before)
}
