import ./drawn { grid_of, lexicon_of }

// Draws each empty square as its forced letter, or as a mark for its pressure.
fn shaded(picture: Str, words: Str) -> Text {
  start = grid_of(picture)
  var survey = Survey.new(Frozen.of(start), Frozen.of(lexicon_of(words)))
  while not survey.is_finished() { survey.work(1) }

  var drawn = ""
  for at, outlook in survey.outlooks() {
    if at > 0 and at % start.width == 0 { drawn.push('/') }
    drawn.push(match start.squares[at] {
      :block => '#'
      :filled(letter, _) => letter
      :empty => outlook.forced?.lower_ascii() else ".-=:!"[Int(outlook.pressure)]
    })
  }

  drawn
}

fn words_from_a(count: Int) -> Text {
  List.filled_by(count, at => "a{Char(u8(at + 'a'))}").join(" ")
}

test "the shading deepens as the words run out" {
  for (count, expected) in [
    (16, "."),
    (15, "-"),
    (4, "-"),
    (3, "="),
    (2, "="),
    (1, "a"),
    (0, "!"),
  ] {
    expect shaded("a./##", words_from_a(count)) == "A{expected}/##"
  }
}

test "an entry that nothing fits doesn't spoil the entries that cross it" {
  expect shaded("qz./##./##.", "cat cow") == "QZ!/##=/##="
}

test "entries that can't both be filled are shaded, though each has a word" {
  expect shaded("ca./##./##k", "cat cab ask") == "CA!/##!/##K"
}

test "a square that's in no entry isn't shaded" { expect shaded(".#/#.", "") == ".#/#." }

test "a long run that nothing fits asks for a block, unless it's crossed by one that's stuck" {
  expect shaded("........./########.", "") == "::::::::!/########!"
  expect shaded("qz......./#########", "") == "QZ!!!!!!!/#########"
}
