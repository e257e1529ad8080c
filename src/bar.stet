// The quality that a search has to beat, and what that rules out.
//
// It supposes that each entry will get the best word that it has left, and that no more near
// repeats will turn up. If even that wouldn't be better, nothing would.
import ./candidates { Candidates }
import ./grid { Letter }
import ./lexicon { Lexicon }
import ./network { Network, Plan }
import ./quality { Entries, Quality }
import ./word_list { Score }

pub type Ruling =
  | no_objection
  | out_of_reach
  // A better fill can't give this slot a word with a lower score than this, and it has some.
  | needs_score(Size, Score)

// The lowest and the highest score among some words.
data Range { words: Frozen<Candidates>, lowest: Score, highest: Score }

pub data Goal {
  entries: Entries,
  lexicon: Frozen<Lexicon>,
  // Anything will do until there's a fill to beat.
  to_beat: Quality? = none,
}

pub spec fn Goal.is_met_by(self, letters: [Letter]) -> Bool {
  if @to_beat is some(rival) { rival.is_beaten_by(letters, @entries, @lexicon.value) } else { true }
}

pub type Bar {
  pub readonly goal: Goal,
  // The work done so far, in the network's units.
  pub readonly effort: Int = 0,
  // The network's slot for each of the fill's own entries.
  own: List<Size>,
  // What each of those had when it was last looked at. Few of them change between looks.
  ranges: List<Range?>,
}
  claim @own.size == @goal.entries.own.size and @ranges.size == @own.size
  claim every index, known in @ranges {
    if known is some(range)
        and @goal.lexicon.shelves.get(@goal.entries.own[index].squares.size) is some(listed) {
      range.words.value.has_none_above(listed.value, range.highest)
    }
  }
  claim every method {
    @own == old @own
      and @goal.entries == (old @goal).entries
      and identical(@goal.lexicon, (old @goal).lexicon)
  }
  claim every method except [raise] { identical(@goal, old @goal) }

pub spec fn Bar.is_for(self, network: Network) -> Bool {
  identical(@goal.lexicon, network.lexicon) and every index, slot in @own {
    network.slots.value.get(slot) == @goal.entries.own.get(index)
  }
}

// Each of the fill's own entries has to have an empty square in the network's grid.
pub fn Bar.new(entries: Entries, network: Network) -> Bar {
  claim result.is_for(network) and result.goal.entries == entries and result.goal.to_beat is none

  var own = List<Size>()
  for slot in entries.own {
    own.push(network.slots.find(slot) else panic("it has an empty square"))
  }

  Bar {
    goal: Goal { entries, lexicon: network.lexicon },
    own,
    ranges: List.filled(entries.own.size, none),
  }
}

pub fn Bar.raise(edit self, take to_beat: Quality) { @goal.to_beat = to_beat }

// Each of the fill's own entries has to be included in the network.
pub fn Bar.judge(edit self, network: Network) -> Ruling {
  proved require @is_for(network)
  claim every plan: Plan {
    if network.allows(plan) and @goal.is_met_by(plan.letters) {
      match result {
        :no_objection => true
        :out_of_reach => false
        :needs_score(slot, floor) => network.has_score(plan, slot, floor)
      }
    }
  }

  to_beat = copy @goal.to_beat else return :no_objection
  repeats = @count_repeats(network)
  if repeats < to_beat.near_repeats.size { return :no_objection }
  if repeats > to_beat.near_repeats.size { return :out_of_reach }

  (bottoms, tops) = @update_ranges(network)
  level = to_beat.first_room(tops) else return :out_of_reach
  for index, top in tops {
    floor = min(top, level)
    if bottoms[index] < floor { return :needs_score(@own[index], floor) }
  }

  :no_objection
}

// Counts the near repeats among the entries that are down to one word.
fn Bar.count_repeats(edit self, network: Network) -> Int {
  proved require @is_for(network)
  claim every plan: Plan {
    if network.allows(plan) {
      result <= quality.count_repeats(@goal.entries.words_in(plan.letters), @goal.entries.others)
    }
  }

  var known = List<List<u8>>()
  for index, slot in @own {
    invariant known.size == index and every plan: Plan {
      every done, word in known {
        if network.allows(plan) {
          word.is_empty() or word == @goal.entries.own[done].word_in(plan.letters)
        }
      }
    }

    known.push(network.only_word(slot))
  }

  prove every plan: Plan {
    if network.allows(plan) {
      quality.count_repeats(known, @goal.entries.others)
        <= quality.count_repeats(@goal.entries.words_in(plan.letters), @goal.entries.others)
    }
  } by {
    quality.repeats_stay(known, @goal.entries.words_in(plan.letters), @goal.entries.others)
  }

  @effort += known.size * (known.size + @goal.entries.others.size) / 4
  quality.near_repeats(known, @goal.entries.others).size
}

// Returns the lowest score that each of the fill's own entries could have, and the highest.
fn Bar.update_ranges(edit self, network: Network) -> (List<Int>, List<Int>) {
  proved require @is_for(network)
  claim result.1.size == @own.size
  claim every plan: Plan {
    if network.allows(plan) {
      quality.are_within(@goal.entries.scores_in(plan.letters, @goal.lexicon.value), result.1)
    }
  }

  var bottoms = List<Int>(), tops = List<Int>()
  for index in 0..@own.size {
    invariant tops.size == index and every plan: Plan {
      every done, top in tops {
        if network.allows(plan) {
          @goal.lexicon.value.score_of(@goal.entries.own[done].word_in(plan.letters)) <= top
        }
      }
    }

    (lowest, highest) = @range_of(index, network)
    bottoms.push(lowest)
    tops.push(highest)
  }

  (bottoms, tops)
}

fn Bar.range_of(edit self, index: Size, network: Network) -> (Score, Score) {
  proved require @is_for(network) and index < @own.size
  claim every plan: Plan {
    if network.allows(plan) {
      @goal.lexicon.value.score_of(@goal.entries.own[index].word_in(plan.letters)) <= result.1
    }
  }

  slot = @own[index]
  words = network.included(slot)
  prove every plan: Plan {
    if network.allows(plan) { network.gives_word(plan, slot, words.value) }
  }

  if @ranges[index] is some(known) and known.words == words { return (known.lowest, known.highest) }
  (lowest, highest) = words.score_range(network.shelf(slot))
  @effort += words.count / 4
  @ranges[index] = Range { words, lowest, highest }
  (lowest, highest)
}
