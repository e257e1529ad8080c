import ./drawn { lexicon_of }

test "a word is allowed if it's listed with at least the minimum score" {
  var words = lexicon_of("cat;30 dog;29 emu;0")
  expect words.allows("DOG") and not words.allows("EMU") and not words.allows("COW")
  words.min_score = 30
  expect words.allows("CAT") and not words.allows("DOG")
  expect not words.allows("") and not words.allows("A".repeat(200))
}

type Spelling = aa | ab | ba | bb | aab | aba | zzz

test "each word has the last score that any list gave it" (lists: List<List<(Spelling, Score)>>) {
  var words = Lexicon.new(), model = Map<Text, Score>()
  for list in lists {
    words.add(word_list.parse(list.map(((each, score)) => "{each.name};{score}").join("\n")).words)
    for (each, score) in list { model[each.name] = score }
  }

  expect words.size() == model.size
  for each in Spelling.all {
    expect words.score(each.name.upper_ascii()) == model.get(each.name)
  }
}

test "the setter's own scores outlast any list" {
  var words = lexicon_of("cat;10 dog;10")
  words.restore_scores([Scored { word: "CAT", score: 20 }, Scored { word: "DOG", score: 20 }])
  words.give_score(Scored { word: "DOG", score: 30 })
  words.add(word_list.parse("cat;90\ndog;90\nemu;90").words)
  expect words.score("CAT") == 20 and words.score("DOG") == 30 and words.score("EMU") == 90
  expect words.own_score("CAT") == 20 and words.own_score("EMU") is none
}
