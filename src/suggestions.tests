import random
import ./drawn { grid_of, lexicon_of }
import ./plain_setter { Paper }
import ./survey { Survey }

fn survey_of(picture: Str, words: Str) -> Survey {
  var surveyed = Survey.new(Frozen.of(grid_of(picture)), Frozen.of(lexicon_of(words)))
  while not surveyed.is_finished() { surveyed.work(1000) }
  surveyed
}

// Lists the suggestions for the first slot, each with its room, or with ! if it's a dead end.
fn listed(picture: Str, words: Str) -> Text {
  ranked(survey_of(picture, words).network, grid_of(picture), 0)
    .map(each => match each.room {
      _ if each.is_dead_end => "{each.word}!"
      some(room) => "{each.word}:{room}"
      none => "{each.word}"
    })
    .join(" ")
}

const corner = "ca./##./##./##."

test "with equal room, the higher score comes first" {
  expect listed(corner, "cab;40 cat;60 best test") == "CAT:1 CAB:1"
  expect listed("ca./###", "cab;40 cat;60") == "CAT CAB"
}

test "with equal scores, the word that leaves more room comes first" {
  expect listed(corner, "cab cat best test tent tilt") == "CAT:3 CAB:1"
}

test "room outweighs a few points of score, but not many" {
  expect listed(corner, "cab;53 cat best test tent tilt") == "CAT:3 CAB:1"
  expect listed(corner, "cab;70 cat best test tent tilt") == "CAB:1 CAT:3"
}

test "a word that kills a crossing comes last, whatever its score" {
  expect listed(corner, "cab;100 cat;1 test") == "CAT:1 CAB!"
}

test "banned words, words in the grid and words that don't match aren't suggested" {
  expect listed("ca./###/cab", "cab cat car;0 cot") == "CAT"
}

test "a word that another slot needs is a dead end, however long the list" {
  many = List.filled_by(26, at => "a{Char(u8(at + 'a'))}").join(" ")
  expect listed("a./##/.a", many).ends_with("AZ AA!")
}

test "a word is a dead end if it's the only one that would fit its crossing too" {
  expect listed(".../.##/.##", "zoo;90 cat cow") == "CAT:1 COW:1 ZOO!"
}

fn Survey.has_stuck_slot(self) -> Bool { @network.words.any(fitting => fitting is none) }

// Places each suggestion for one entry of a random puzzle, and checks what was said about it.
// Returns how many were dead ends, and how many weren't.
fn place_each_suggestion(seed: u64) -> (Int, Int) {
  var rng = random.new(seed)
  (width, height) = (rng.between(2, 4), rng.between(2, 4))
  alphabet = "ABCDE"[..rng.between(3, 5)]
  symbols = "{".".repeat(30)}####{alphabet}"
  paper = Paper {
    width,
    squares: List.filled_by(width * height, _ => symbols[rng.below(symbols.size)]),
  }

  words = Set.of(List.filled_by(rng.between(20, 90), _ => {
    List.filled_by(rng.between(2, 4), _ => alphabet[rng.below(alphabet.size)]).utf8_lossy()
  })).keys()

  // Where an entry has nothing already, a word isn't to blame.
  before = survey_of(paper.picture(), words.join(" "))
  if before.has_stuck_slot() or before.network.slots.is_empty() { return (0, 0) }

  slot = rng.below(before.network.slots.size)
  entry = before.network.slots[slot].squares.map(at => Int(at))
  waiting = paper.entries().filter(other => paper.pattern(other).has('.'))
  crossings = waiting.filter(other => {
    other != entry and other.any(at => entry.has(at) and paper.squares[at] == '.')
  })

  // A network overlooks repeats in a slot that has many words, so there it can miss a dead end.
  sees_repeats = before.network.matching.all(fitting => fitting.count <= 16)
  found = ranked(before.network, before.start.value, slot)
  for suggestion in found {
    var placed = copy paper
    for position, at in entry { placed.squares[at] = suggestion.word[position] }
    if suggestion.is_dead_end {
      expect not placed.can_complete(waiting, words)
      continue
    }

    if sees_repeats {
      expect not survey_of(placed.picture(), words.join(" ")).has_stuck_slot()
    }

    expect (suggestion.room is none) == crossings.is_empty()
    for other in crossings {
      left = words.count(word => word != suggestion.word and placed.fits(other, word))
      expect suggestion.room is some(room) and 1 <= room <= left
    }
  }

  dead = found.count(suggestion => suggestion.is_dead_end)
  (dead, found.size - dead)
}

test "a dead end is in no fill, and any other word leaves its room and nothing red" (seed: u64) {
  _ = place_each_suggestion(seed)
}

test "the random puzzles have many dead ends, and many words that fit" {
  set_time_limit(120s)
  counts = List.filled_by(300, seed => place_each_suggestion(u64(seed)))
  expect counts.sum(each => each.0) > 300 and counts.sum(each => each.1) > 300
}
