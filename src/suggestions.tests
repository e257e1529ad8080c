import ./drawn { grid_of, lexicon_of }
import ./survey { Survey }

// Lists the suggestions for the first slot, each with its room, or with ! if it's a dead end.
fn listed(picture: Str, words: Str) -> Text {
  start = grid_of(picture)
  var surveyed = Survey.new(Frozen.of(start), Frozen.of(lexicon_of(words)))
  while not surveyed.is_finished() { surveyed.work(1000) }

  ranked(surveyed.network, start, 0)
    .map(each => match each.room {
      _ if each.is_dead_end => "{each.word}!"
      some(room) => "{each.word}:{room}"
      none => "{each.word}"
    })
    .join(" ")
}

const corner = "ca./##./##./##."

test "with equal room, the higher score comes first" {
  expect listed(corner, "cab;40 cat;60 best test") == "CAT:1 CAB:1"
  expect listed("ca./###", "cab;40 cat;60") == "CAT CAB"
}

test "with equal scores, the word that leaves more room comes first" {
  expect listed(corner, "cab cat best test tent tilt") == "CAT:3 CAB:1"
}

test "room outweighs a few points of score, but not many" {
  expect listed(corner, "cab;53 cat best test tent tilt") == "CAT:3 CAB:1"
  expect listed(corner, "cab;70 cat best test tent tilt") == "CAB:1 CAT:3"
}

test "a word that kills a crossing comes last, whatever its score" {
  expect listed(corner, "cab;100 cat;1 test") == "CAT:1 CAB!"
}

test "banned words, words in the grid and words that don't match aren't suggested" {
  expect listed("ca./###/cab", "cab cat car;0 cot") == "CAT"
}

test "a word that another slot needs is a dead end, however long the list" {
  many = List.filled_by(26, at => "a{Char(u8(at + 'a'))}").join(" ")
  expect listed("a./##/.a", many).ends_with("AZ AA!")
}

test "a word is a dead end if it's the only one that would fit its crossing too" {
  expect listed(".../.##/.##", "zoo;90 cat cow") == "CAT:1 COW:1 ZOO!"
}
