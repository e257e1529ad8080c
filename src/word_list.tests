fn read_back(text: [u8]) -> Text {
  parse(text).words.map(scored => "{scored.word}={scored.score}").join(" ")
}

test read_back {
  "cat\nDog;60\n"                        => "CAT=50 DOG=60"
  "\u{feff}cat;0\r\n\r\n dog ; 100 \r\n" => "CAT=0 DOG=100"
  "Don't go!;70;a comment; more"         => "DONTGO=70"
  ""                                     => ""
}

test "a line that can't be read is skipped, and its number is kept" {
  list = parse("a\n\nR2D2\ncafé\ncat;101\ncat;-1\ncat;\n;5\n{"a".repeat(100)}\ncat")
  expect list.skipped == [1, 3, 4, 5, 6, 7, 8, 9] and list.words.size == 1
}

test "a list that isn't UTF-8 loses only its accented words" {
  expect read_back(['c', 'a', 'f', 0xe9, '\n', 't', 'e', 'a']) == "TEA=50"
}

fn after_changes(text: Str) -> Text {
  changes: List<(Word, Score?)> = [("ICECREAM", 70), ("EMU", none)]
  with_scores(text, Map.of_pairs(changes)).utf8_lossy()
}

test after_changes {
  ""           => "ICECREAM;70\n"
  "cat\nemu;5" => "cat\nICECREAM;70\n"
  "# mine\n\nice cream;1;yum\nicecream\r\ncat;2\r\n" => "# mine\n\nice cream;70;yum\nicecream;70\ncat;2\r\n"
}
