import ./drawn { lexicon_of }

test "a word is allowed if it's listed with at least the minimum score" {
  var words = lexicon_of("cat;30 dog;29 emu;0")
  expect words.allows("DOG") and not words.allows("EMU") and not words.allows("COW")
  words.min_score = 30
  expect words.allows("CAT") and not words.allows("DOG")
  expect not words.allows("") and not words.allows("A".repeat(200))
}

type Spelling = aa | ab | ba | bb | aab | aba | zzz

test "each word has the last score that any list gave it" (lists: List<List<(Spelling, Score)>>) {
  var words = Lexicon.new(), model = Map<Text, Score>()
  for list in lists {
    words.add(word_list.parse(list.map(((each, score)) => "{each.name};{score}").join("\n")).words)
    for (each, score) in list { model[each.name] = score }
  }

  expect words.size() == model.size
  for each in Spelling.all {
    expect words.score(each.name.upper_ascii()) == model.get(each.name)
  }
}
