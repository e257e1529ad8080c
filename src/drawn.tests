// Lets tests write a grid or a word list as text.
import ./grid { Grid, Letter }
import ./lexicon { Lexicon }
import ./plain_setter { Paper }
import ./starter
import ./word_list

// Reads rows such as "ca.#/....", where # is a block and a dot is an empty square.
pub fn grid_of(picture: Str) -> Grid {
  rows = picture.split('/').list()
  var drawn = Grid.new(rows[0].size, rows.size)
  for at, byte in rows.join("").bytes {
    if byte == '#' { drawn.toggle_block(at, :off) }
    if Letter.of(byte.upper_ascii()) is some(letter) { drawn.write(at, letter) }
  }

  drawn
}

pub fn picture_of(drawn: Grid) -> Text { drawn.rows().join("/") }

pub fn paper_of(drawn: Grid) -> Paper {
  Paper { width: drawn.width, squares: drawn.rows().join("").into_bytes() }
}

// Reads words such as "cat dog;60".
pub fn lexicon_of(words: Str) -> Lexicon {
  var listed = Lexicon.new()
  listed.add(word_list.parse(words.replace(" ", "\n")).words)
  listed
}

// Returns the scores as `lexicon_of` reads them.
pub fn words_of(scores: Map<Text, Int>) -> Text {
  scores.map((word, score) => "{word};{score}").join(" ")
}

pub fn starter_lexicon() -> Lexicon {
  var listed = Lexicon.new()
  listed.add(starter.words())
  listed
}
