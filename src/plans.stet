// The terms in which a network claims never to rule out a way of filling its slots. None of this
// is built into the program.
part of network

// A letter for each square, and for each slot that's to be filled, the id of its word.
pub spec data Plan { letters: List<Letter>, ids: List<Int?> }

pub spec fn Plan.id(self, slot: Int) -> Int? { @ids.get(slot) else none }

pub spec fn Plan.has_one_of(self, at: Int, letters: LetterSet) -> Bool {
  @letters.get(at) is some(letter) and has_letter(letters, letter)
}

// The parts of a network that never change.
spec data Setting {
  lexicon: Frozen<Lexicon>,
  slots: Frozen<List<Slot>>,
  matching: List<Frozen<Candidates>>,
}

// The parts that a rollback restores.
spec data State {
  letters: List<LetterSet>,
  words: List<Frozen<Candidates>?>,
  owners: SpecMap<WordKey, Size>,
}

spec fn Network.setting(self) -> Setting {
  Setting { lexicon: @lexicon, slots: @slots, matching: @matching }
}

spec fn Network.state(self) -> State {
  State { letters: @letters, words: @words, owners: SpecMap.of(@owners) }
}

spec fn Setting.length(self, slot: Int) -> Int { @slots.value.get(slot)?.squares.size else 0 }

// The plan gives the slot a word, and it's one of these.
spec fn Setting.has_word_in(self, plan: Plan, slot: Int, fitting: Candidates) -> Bool {
  plan.id(slot) is some(id)
    and @lexicon.shelves.get(@length(slot)) is some(words)
    and fitting.has(words.value, id)
}

// The plan's words are among those that matched at first, agree with its letters, and all differ.
spec fn Setting.is_valid(self, plan: Plan) -> Bool {
  opaque

  plan.ids.size == @slots.size and every index, slot in @slots.value {
    if plan.id(index) is some(id) {
      @matching.get(index) is some(fitting)
        and @has_word_in(plan, index, fitting.value)
        and @lexicon.shelves[slot.squares.size].value.has_at(id, slot.word_in(plan.letters))
        and every other in 0..@slots.size {
          other == index or @length(other) != @length(index) or plan.id(other) != id
        }
    }
  }
}

spec fn State.allows(self, setting: Setting, plan: Plan) -> Bool {
  opaque

  setting.is_valid(plan)
    and (every at, letters in @letters { plan.has_one_of(at, letters) })
    and (every slot, words in @words {
      if words is some(fitting) { setting.has_word_in(plan, slot, fitting.value) }
    })
    and every word: WordKey {
      if @owners.get(word) is some(slot) {
        setting.length(slot) == word.0 and plan.id(slot) == word.1
      }
    }
}

spec fn State.undone(self, change: Change) -> State {
  match change {
    :letters(at, letters) if at < @letters.size => State {
      ..self,
      letters: @letters.with_item_at(at, letters),
    }
    :words(slot, words) if slot < @words.size => State {
      ..self,
      words: @words.with_item_at(slot, words),
    }
    :owner(word) => State { ..self, owners: @owners.without(word) }
    else => self
  }
}

// Returns the state as it was when the trail had this many changes.
spec fn State.rolled_back(self, trail: [Change], changes: Int) -> State {
  decreases trail.size

  if trail.size <= max(changes, 0) { return self }
  @undone(trail[trail.size - 1]).rolled_back(trail[..trail.size - 1], changes)
}

pub spec fn Network.changes(self) -> Int { @trail.size }

// The plan is valid, and nothing had ruled it out when there had been this many changes.
pub spec fn Network.allowed_at(self, changes: Int, plan: Plan) -> Bool {
  @state().rolled_back(@trail, changes).allows(@setting(), plan)
}

pub spec fn Network.allows(self, plan: Plan) -> Bool { @allowed_at(@changes(), plan) }

pub spec fn Network.allows_nothing(self) -> Bool {
  every plan: Plan { not @allows(plan) }
}

spec fn Network.allows_all_of(self, earlier: Network) -> Bool {
  every plan: Plan {
    if earlier.allows(plan) { @allows(plan) }
  }
}

spec fn Network.has_word_in(self, plan: Plan, slot: Int, fitting: Candidates) -> Bool {
  @setting().has_word_in(plan, slot, fitting)
}

pub spec fn Network.has_setting_of(self, other: Network) -> Bool {
  identical(@setting(), other.setting())
}

// Rolling back to any of the first `changes` would leave both networks in the same state.
pub spec fn Network.shares_history(self, other: Network, changes: Int) -> Bool {
  @has_setting_of(other) and every count in 0..=changes {
    identical(@state().rolled_back(@trail, count), other.state().rolled_back(other.trail, count))
  }
}

// All that has changed since `earlier` can be rolled back.
pub spec fn Network.follows(self, earlier: Network) -> Bool {
  @changes() >= earlier.changes() and @shares_history(earlier, earlier.changes())
}

proof fn one_change_follows(before: Network, after: Network) {
  spec count = before.trail.size

  require after.has_setting_of(before), after.trail.size == count + 1
  require identical(after.trail[..count], before.trail)
  require identical(after.state().undone(after.trail[count]), before.state())

  claim after.follows(before)
}
