import ./drawn { grid_of, lexicon_of }

fn whole(picture: Str, words: Str) -> Network {
  var network = Network.new(grid_of(picture), Frozen.of(lexicon_of(words)))
  for slot in 0..network.slots.size { network.include(slot) }
  network
}

// Returns the words that are left in each slot, in the order of the slots' numbers.
fn Network.listed(self) -> Text {
  var lists = List<Text>()
  for slot, fitting in @words {
    var names = List<Text>()
    if fitting is some(left) {
      left.each_id(id => names.push(@shelf(slot).word(id).utf8_lossy()))
    }

    lists.push(names.join(" "))
  }

  lists.join(" | ")
}

test "a word goes if a crossing can't take its letter, and that spreads along a chain" {
  words = "cat cow cub tea wet bus ask sea"
  expect whole("c../##./##.", words).listed() == "CAT COW CUB | BUS TEA WET"
  expect whole("c..##/##.##/##..k", words).listed() == "CAT | TEA | ASK"
}

test "a word that's in the grid, or is all that another slot has, isn't offered" {
  expect whole("cat/###/ca.", "cat cab car").listed() == "CAB CAR"
  expect whole("ca./###/..t", "cat cab").listed() == "CAB | CAT"
  expect whole("..t/###/ca.", "cat cab").listed() == "CAT | CAB"
  expect whole("ca./###/ca.", "cat") fails Conflict { .. }
}

test "a banned word isn't offered" { expect whole("ca./###", "cat;0 cab").listed() == "CAB" }

test "rolling back restores every word and letter, even after a conflict" {
  var network = whole("c../##./##.", "cat cow tea wet")
  (start, before) = (network.checkpoint(), copy network)
  network.restrict(1, candidates.only('O'))
  expect network.listed() == "COW | WET"
  expect network.restrict(8, candidates.only('A')) fails Conflict { .. }
  network.roll_back(start)
  expect network.listed() == before.listed() and network.letters == before.letters
}

test "a slot with many words loses a taken one once it has few" {
  many = List.filled_by(26, at => "a{Char(u8(at + 'a'))}").join(" ")
  var network = whole(".z/##/a.", many)
  expect network.is_taken(1, 25) and not network.is_taken(0, 25)
  start = network.checkpoint()
  expect network.restrict(5, candidates.only('Z')) fails Conflict { .. }
  network.roll_back(start)
  network.restrict(5, candidates.only('Y') | candidates.only('Z'))
  expect network.listed() == "AZ | AY"
}
