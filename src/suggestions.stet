// Ranks the words for a slot by their quality and the room that they leave their crossings.
import ./grid { Grid }
import ./network { Network }
import ./shelf { alphabet_size }
import ./word_list { Score, Word }

pub data Suggestion {
  word: Word,
  score: Score,
  // The number of words that it leaves its tightest crossing, or none if it has no open crossing.
  room: Int?,
  // It matches the slot's letters, but would leave some other slot with no word.
  is_dead_end: Bool,
  merit: F64,
}

// Doubling the words that every crossing is left is worth this many points of score.
const points_for_room = 6.0

// For each letter that could go at `position`, the number of words that the crossing there has.
data Crossing { position: Int, counts: [Int; alphabet_size] }

// Returns every allowed word that matches the slot, the best first and the dead ends last.
pub fn ranked(network: Network, shown: Grid, slot: Size) -> List<Suggestion> {
  words = network.shelf(slot)
  var still_fits = List.filled(words.scores.size, false)
  if network.words[slot] is some(fitting) { fitting.each_id(id => still_fits[id] = true) }

  open = crossings(network, shown, slot)
  var found = List<Suggestion>()
  network.matching[slot].each_id(id => {
    (word, score) = (words.word(id), words.scores[id])
    rooms = open.map(crossing => crossing.counts[word[crossing.position] - 'A'])
    found.push(Suggestion {
      word: word.utf8_lossy(),
      score,
      room: rooms.min(),
      is_dead_end: not still_fits[id] or network.is_taken(slot, id),
      merit: F64(score) + points_for_room * doublings(rooms),
    })
  })

  found.sort_by(each => (each.is_dead_end, -each.merit))
  found
}

// Averages the crossings on a log scale. The tightest counts as much as all of them together, since
// that's where a fill will fail.
fn doublings(rooms: [Int]) -> F64 {
  tightest = rooms.min() else return 0.0
  var total = 0.0
  for room in rooms { total += F64(room + 1).log2() }
  (total / F64(rooms.size) + F64(tightest + 1).log2()) / 2.0
}

// A crossing that's stuck whatever goes here is left out.
fn crossings(network: Network, shown: Grid, slot: Size) -> List<Crossing> {
  var found = List<Crossing>()
  for position, at in network.slots[slot].squares {
    if shown.squares[at] is not :empty { continue }
    for other in network.slots_at[at] {
      if other == slot or network.words[other] is none { continue }
      var counts = [0; alphabet_size]
      network.each_word_at(other, at, (letter, _) => counts[letter - 'A'] += 1)
      found.push(Crossing { position, counts })
    }
  }

  found
}
