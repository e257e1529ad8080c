import random
import ./word_list { Scored }

// Enough words for several groups, from both ends of the alphabet.
fn random_shelf(edit rng: random.Rng) -> Shelf {
  var listed = List<Scored>(), words = Shelf.new(4)
  for _ in 0..rng.below(500) {
    var word = ""
    for _ in 0..4 { word.push("ABCYZ"[rng.below(5)]) }
    listed.push(Scored { word, score: rng.below(10) })
  }

  words.add(listed)
  words
}

fn expect_members(set: Candidates, words: Shelf, model: [Int]) {
  var ids = List<Int>()
  set.each_id(id => ids.push(id))
  expect ids == model and set.count == model.size
  expect set.single() == if model.size == 1 { model.first() } else { none }
  for position, letters in set.letters {
    for bit in 0..32 {
      is_present = model.any(id => Int(words.word(id)[position]) == 65 + bit)
      expect ((letters >> bit) & 1 == 1) == is_present
    }
  }
}

test "a set agrees with a plain list of ids as it's narrowed" (seed: u64) {
  var rng = random.new(seed)
  words = random_shelf(edit rng)
  var set = Candidates.of(words, words.scores.map(score => score > 0))
  var model = List.filled_by(words.scores.size, id => Int(id)).filter(id => words.scores[id] > 0)
  while not model.is_empty() {
    expect_members(set, words, model)
    size_before = model.size
    var changed: Candidates? = none
    if rng.chance(0.3) {
      dropped = rng.below(words.scores.size)
      changed = set.without(words, dropped)
      model.retain(id => id != dropped)
    } else {
      wanted =
        List.filled_by(4, _ => if rng.chance(0.3) { u32.wrap(rng.next()) } else { any_letter })
      changed = set.narrowed(words, wanted)
      model.retain(id => every at in 0..4 { (wanted[at] >> (words.word(id)[at] - 65)) & 1 == 1 })
    }

    expect (changed is none) == (model.size == size_before)
    if changed is some(smaller) { set = smaller }
  }

  expect_members(set, words, model)
}
