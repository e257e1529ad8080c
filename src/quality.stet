// How good a fill is, and which of two fills of the same squares is better.
part merit

import ./grid { Grid, Letter }
import ./lexicon { Lexicon }
import ./slots { Slot }
import ./word_list { Score }

pub const max_score = 100

// The entries that are complete once some squares have been filled.
pub data Entries {
  // Those that the fill writes in.
  own: List<Slot>,
  // The words in the rest.
  others: List<List<u8>>,
}

pub fn Entries.of(before: Grid, open: [Size]) -> Entries {
  claim every slot: Slot {
    result.own.has(slot)
      == (is_completed(before, open, slot) and any at in slot.squares { open.has(at) })
  }

  written = Set.of(open)
  var own = List<Slot>(), others = List<List<u8>>()
  all = slots.of(before)
  for index, slot in all {
    invariant every each: Slot {
      own.has(each)
        == (all[..index].has(each)
          and is_completed(before, open, each)
          and any at in each.squares { open.has(at) })
    }

    if slot.squares.any(at => before.squares[at] is :empty and not written.has(at)) { continue }
    if slot.squares.any(at => written.has(at)) {
      own.push(slot)
    } else {
      others.push(slot.pattern(before).into_bytes())
    }
  }

  Entries { own, others }
}

pub data NearRepeat { shorter: List<u8>, longer: List<u8> }

pub data Quality {
  near_repeats: List<NearRepeat>,
  // For each score, how many of the fill's own entries have that or less.
  at_most: List<Int>,
} where at_most.size == max_score + 1

// Returns none unless each of the fill's own entries is an allowed word.
pub fn Quality.of(after: Grid, entries: Entries, words: Lexicon) -> Quality? {
  own = entries.own.map(slot => slot.pattern(after).into_bytes())
  var scores = List<Score>()
  for word in own {
    score = try words.score(word)
    if score < words.min_score { return none }
    scores.push(score)
  }

  Quality { near_repeats: near_repeats(own, entries.others), at_most: tally(scores) }
}

// Judges the same fill by other scores, even if they don't allow it.
pub fn Quality.rejudge(edit self, letters: [Letter], entries: Entries, words: Lexicon) {
  scores = entries.own.map(slot => {
    words.score(slot.squares.map(at => u8(letters[at]))) else panic("a score removes no word")
  })

  @at_most = tally(scores)
}

fn tally(scores: [Score]) -> List<Int> {
  List.filled_by(max_score + 1, level => scores.count(score => score <= level))
}

// Returns the pairs that have at least one of the `own` words.
pub fn near_repeats(own: [List<u8>], others: [List<u8>]) -> List<NearRepeat> {
  claim result.size == count_repeats(own, others)

  var pairs = List<NearRepeat>()
  for index, word in own {
    invariant pairs.size == own[..index].sum(each => repeats_of(each, own, others))

    spec earlier = pairs.size
    for at, other in own {
      invariant pairs.size == earlier + own[..at].count(each => is_near_repeat(each, word))

      if has_ending(other, word) { pairs.push(NearRepeat { shorter: word, longer: other }) }
    }

    spec with_own = pairs.size
    for at, other in others {
      invariant pairs.size
        == with_own
          + others[..at].count(each => is_near_repeat(each, word))
          + others[..at].count(each => is_near_repeat(word, each))

      if has_ending(other, word) { pairs.push(NearRepeat { shorter: word, longer: other }) }
      if has_ending(word, other) { pairs.push(NearRepeat { shorter: other, longer: word }) }
    }
  }

  pairs
}

fn has_ending(longer: [u8], shorter: [u8]) -> Bool {
  claim result == is_near_repeat(longer, shorter)

  if shorter.size < 3 or longer.size <= shorter.size or longer[0] != shorter[0] { return false }
  ending = longer.strip_prefix(shorter) else return false
  ending == "S"
    or ending == "ES"
    or ending == "ED"
    or ending == "ING"
    or (ending == "D" and shorter.ends_with("E"))
}

// With the scores listed from the weakest up, the fill that's higher at the first difference is
// the one with fewer entries at the lowest score where the counts differ.
pub fn Quality.is_better_than(self, other: Quality) -> Bool {
  claim result == @outranks(other)

  if @near_repeats.size != other.near_repeats.size {
    return @near_repeats.size < other.near_repeats.size
  }

  for level, count in @at_most {
    if count != other.at_most[level] { return count < other.at_most[level] }
  }

  false
}

// Given the highest score that each entry could have, returns the lowest level where that would
// leave fewer entries than this fill has. To do better, no entry can drop to a score below that
// level. Returns none if even those scores wouldn't do better.
pub fn Quality.first_room(self, tops: [Int]) -> Int? {
  claim every scores: List<Int> {
    if are_within(scores, tops) and are_higher(scores, @at_most) {
      result is some(level) and every index, score in scores { score >= min(tops[index], level) }
    }
  }

  var level = 0
  while level <= max_score and tops.count(top => top <= level) == @at_most[level] {
    // So far, the highest scores only tie with this fill.
    invariant 0 <= level <= max_score + 1
      and every lower in 0..level { count_at_most(tops, lower) == @at_most[lower] }

    level += 1
  }

  prove every scores: List<Int> {
    if are_within(scores, tops) and are_higher(scores, @at_most) {
      level <= max_score
        and count_at_most(tops, level) <= @at_most[level]
        and every index, score in scores { score >= min(tops[index], level) }
    }
  } by {
    ties_leave_no_room(scores, tops, @at_most, level)
  }

  if level <= max_score and tops.count(top => top <= level) < @at_most[level] {
    level
  } else {
    none
  }
}

// Returns the lowest score and how many entries have it, or none if the fill completes no entry.
pub fn Quality.weakest(self) -> (Int, Int)? {
  score = try @at_most.find_where(count => count > 0)
  (score, @at_most[score])
}
