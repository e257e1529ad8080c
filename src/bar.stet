// The quality that a search has to beat, and what that rules out.
//
// It supposes that each entry will get the best word that it has left, and that no more near
// repeats will turn up. If even that wouldn't be better, nothing would.
import ./candidates { Candidates }
import ./network { Network }
import ./quality { Entries, Quality, max_score }
import ./shelf { Shelf }
import ./word_list { Score }

pub type Ruling =
  | no_objection
  | out_of_reach
  // A better fill can't give this slot a word with a lower score than this, and it has some.
  | needs_score(Size, Score)

// The lowest and the highest score among some words.
data Range { words: Frozen<Candidates>, lowest: Score, highest: Score }

pub type Bar {
  // Anything will do until there's a fill to beat.
  pub to_beat: Quality? = none,
  // The work done so far, in the network's units.
  pub readonly effort: Int = 0,
  // The network's slot for each of the fill's own entries.
  own: List<Size>,
  // The words of the other complete entries.
  others: List<List<u8>>,
  // What each of `own` had when it was last looked at. Few of them change between looks.
  ranges: List<Range?>,
}

// Each of the fill's own entries has to have an empty square in the network's grid.
pub fn Bar.new(entries: Entries, network: Network) -> Bar {
  Bar {
    own: entries.own.map(slot => network.slots.find(slot) else panic("it has an empty square")),
    others: entries.others,
    ranges: List.filled(entries.own.size, none),
  }
}

// Each of the fill's own entries has to be included in the network.
pub fn Bar.judge(edit self, network: Network) -> Ruling {
  claim @to_beat == old @to_beat
  claim if @to_beat is none { result is :no_objection }

  if @to_beat is none { return :no_objection }
  repeats = @count_repeats(network)
  ranges = @update_ranges(network)
  to_beat = @to_beat else return :no_objection
  if repeats < to_beat.near_repeats.size { return :no_objection }
  if repeats > to_beat.near_repeats.size { return :out_of_reach }

  for level, allowed in to_beat.at_most {
    count = ranges.count(range => range.1 <= level)
    if count > allowed { return :out_of_reach }
    if count == allowed { continue }

    // There's nothing to spare below this level, so no entry can drop to a score there.
    for index, (lowest, highest) in ranges {
      if lowest < min(highest, level) { return :needs_score(@own[index], min(highest, level)) }
    }

    return :no_objection
  }

  :out_of_reach
}

// Counts the near repeats among the entries that are down to one word.
fn Bar.count_repeats(edit self, network: Network) -> Int {
  decided = @own.map(slot => match network.included(slot).single() {
    some(id) => copy network.shelf(slot).word(id)
    none => List<u8>()
  })

  @effort += decided.size * (decided.size + @others.size) / 4
  quality.near_repeats(decided, @others).size
}

fn Bar.update_ranges(edit self, network: Network) -> List<(Score, Score)> {
  var found = List<(Score, Score)>()
  for index, slot in @own {
    words = network.included(slot)
    if @ranges[index] is some(known) and known.words == words {
      found.push((known.lowest, known.highest))
      continue
    }

    range = range_of(words, network.shelf(slot))
    @effort += words.count / 4
    found.push((range.lowest, range.highest))
    @ranges[index] = range
  }

  found
}

fn range_of(words: Frozen<Candidates>, listed: Shelf) -> Range {
  var lowest: Score = max_score, highest: Score = 0
  words.each_id(id => {
    lowest = min(lowest, listed.scores[id])
    highest = max(highest, listed.scores[id])
  })

  Range { words, lowest, highest }
}
