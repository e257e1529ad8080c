// How good a fill is, and which of two fills of the same squares is better.
import ./grid { Grid }
import ./lexicon { Lexicon }
import ./slots { Slot }
import ./word_list { Score }

pub const max_score = 100

// The entries that are complete once some squares have been filled.
pub data Entries {
  // Those that the fill writes in.
  own: List<Slot>,
  // The words in the rest.
  others: List<List<u8>>,
}

pub fn Entries.of(before: Grid, open: [Size]) -> Entries {
  written = Set.of(open)
  var own = List<Slot>(), others = List<List<u8>>()
  for slot in slots.of(before) {
    if slot.squares.any(at => before.squares[at] is :empty and not written.has(at)) { continue }
    if slot.squares.any(at => written.has(at)) {
      own.push(slot)
    } else {
      others.push(slot.pattern(before).into_bytes())
    }
  }

  Entries { own, others }
}

pub data NearRepeat { shorter: List<u8>, longer: List<u8> }

pub data Quality {
  near_repeats: List<NearRepeat>,
  // For each score, how many of the fill's own entries have that or less.
  at_most: List<Int>,
}

// Returns none unless each of the fill's own entries is an allowed word.
pub fn Quality.of(after: Grid, entries: Entries, words: Lexicon) -> Quality? {
  own = entries.own.map(slot => slot.pattern(after).into_bytes())
  var scores = List<Score>()
  for word in own {
    score = try words.score(word)
    if score < words.min_score { return none }
    scores.push(score)
  }

  Quality {
    near_repeats: near_repeats(own, entries.others),
    at_most: List.filled_by(max_score + 1, level => scores.count(score => score <= level)),
  }
}

// Returns the pairs that have at least one of the `own` words.
pub fn near_repeats(own: [List<u8>], others: [List<u8>]) -> List<NearRepeat> {
  var pairs = List<NearRepeat>()
  for word in own {
    for other in own {
      if has_ending(other, word) { pairs.push(NearRepeat { shorter: word, longer: other }) }
    }

    for other in others {
      if has_ending(other, word) { pairs.push(NearRepeat { shorter: word, longer: other }) }
      if has_ending(word, other) { pairs.push(NearRepeat { shorter: other, longer: word }) }
    }
  }

  pairs
}

fn has_ending(longer: [u8], shorter: [u8]) -> Bool {
  if shorter.size < 3 or longer.size <= shorter.size or longer[0] != shorter[0] { return false }
  ending = longer.strip_prefix(shorter) else return false
  ending == "S"
    or ending == "ES"
    or ending == "ED"
    or ending == "ING"
    or (ending == "D" and shorter.ends_with("E"))
}

// With the scores listed from the weakest up, the fill that's higher at the first difference is
// the one with fewer entries at the lowest score where the counts differ.
pub fn Quality.is_better_than(self, other: Quality) -> Bool {
  (@near_repeats.size, @at_most[..]) < (other.near_repeats.size, other.at_most[..])
}

// Returns the lowest score and how many entries have it, or none if the fill completes no entry.
pub fn Quality.weakest(self) -> (Int, Int)? {
  score = try @at_most.find_where(count => count > 0)
  (score, @at_most[score])
}
