import ./drawn { lexicon_of }

test "the setter's own scores outlast any list" {
  earlier = word_list.parse("cat;20\ndog;20").words
  var editor = Editor.new(Grid(2, 2), Writing {}, lexicon_of("cat;10 dog;10"), earlier)
  _ = editor.give_score(Scored { word: "DOG", score: 30 })
  editor.load_list(word_list.parse("cat;90\ndog;90\nemu;90").words, none)
  (words, own) = (editor.lexicon(), editor.document.own_scores)
  expect words.score("CAT") == 20 and words.score("DOG") == 30 and words.score("EMU") == 90
  expect own.get("CAT") == 20 and own.get("EMU") is none
}
