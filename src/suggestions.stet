// Ranks the words for a slot by their quality and the room that they leave their crossings.
import ./grid { Grid }
import ./network { Network }
import ./shelf { alphabet_size }
import ./word_list { Score, Word }

pub data Suggestion {
  word: Word,
  score: Score,
  // The number of words that it leaves its tightest crossing, or none if it has no open crossing.
  room: Int?,
  // It matches the slot's letters, but is known to leave some other slot with no word.
  is_dead_end: Bool,
  merit: F64,
}

// Doubling the words that every crossing is left is worth this many points of score.
const points_for_room = 6.0

// How much work goes into trying the best words out. It takes about a hundredth of a second.
const trial_effort = 1_000_000

data Crossing {
  position: Int,
  // For each letter that could go at `position`, the number of words that the crossing there has.
  counts: [Int; alphabet_size],
  // The ids of the slot's words that would count themselves, since they fit the crossing as well.
  in_both: Set<Int>,
}

fn Crossing.room(self, id: Int, word: [u8]) -> Int {
  @counts[word[@position] - 'A'] - Int(@in_both.has(id))
}

// Returns every allowed word that matches the slot, the best first and the dead ends last.
pub fn ranked(network: Network, shown: Grid, slot: Size) -> List<Suggestion> {
  words = network.shelf(slot)
  var still_fits = List.filled(words.scores.size, false)
  if network.words[slot] is some(fitting) { fitting.each_id(id => still_fits[id] = true) }

  open = crossings(network, shown, slot)
  var found = List<Suggestion>()
  network.matching[slot].each_id(id => {
    (word, score) = (words.word(id), words.scores[id])
    rooms = open.map(crossing => crossing.room(id, word))
    found.push(Suggestion {
      word: word.utf8_lossy(),
      score,
      room: rooms.min(),
      is_dead_end: not still_fits[id] or network.is_taken(slot, id) or rooms.has(0),
      merit: F64(score) + points_for_room * doublings(rooms),
    })
  })

  found.sort_by(each => -each.merit)
  try_out(network, slot, edit found)
  found.sort_by(each => each.is_dead_end)
  found
}

// A word can leave each crossing some words that don't go together, which only shows once it's in
// the slot. That takes too long to try with all of a long list.
fn try_out(take network: Network, slot: Size, edit best_first: [Suggestion]) {
  end = network.effort + trial_effort
  for edit each in best_first {
    if network.effort >= end { break }
    if not each.is_dead_end { each.is_dead_end = not network.has_room_for(slot, each.word) }
  }
}

// Averages the crossings on a log scale. The tightest counts as much as all of them together, since
// that's where a fill will fail.
fn doublings(rooms: [Int]) -> F64 {
  tightest = rooms.min() else return 0.0
  var total = 0.0
  for room in rooms { total += F64(room + 1).log2() }
  (total / F64(rooms.size) + F64(tightest + 1).log2()) / 2.0
}

// A crossing that's stuck whatever goes here is left out.
fn crossings(network: Network, shown: Grid, slot: Size) -> List<Crossing> {
  var found = List<Crossing>()
  for position, at in network.slots[slot].squares {
    if shown.squares[at] is not :empty { continue }
    for other in network.slots_at[at] {
      if other == slot or network.words[other] is none { continue }
      found.push(crossing_of(network, slot, position, other))
    }
  }

  found
}

fn crossing_of(network: Network, slot: Size, position: Size, other: Size) -> Crossing {
  (ours, theirs) = (network.slots[slot].squares, network.slots[other].squares)
  their_position = theirs.find(ours[position]) else panic("the slots cross")
  words = network.shelf(other)
  var crossing = Crossing { position, counts: [0; alphabet_size], in_both: Set() }
  network.included(other).each_id(id => {
    if network.is_taken(other, id) { return }
    word = words.word(id)
    crossing.counts[word[their_position] - 'A'] += 1
    if word.size == ours.size and word[position] == word[their_position] {
      crossing.in_both.add(id)
    }
  })

  crossing
}
