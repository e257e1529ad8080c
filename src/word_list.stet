// The text of a word list, which has a line such as "ice cream;60" for each word.
import ./grid { max_side }

// Capital letters that could fill a slot.
pub type Word = Text where 2 <= it.size <= max_side and it.bytes.all(byte => byte is 'A'..='Z')

pub type Score = Int where 0 <= it <= 100

pub const usual_score: Score = 50

pub data Scored { word: Word, score: Score }

// `skipped` has the number of each line that isn't blank and couldn't be read.
pub data WordList { words: List<Scored> = [], skipped: List<Int> = [] }

const ignored_marks = ascii_set(" \t-'.,!?")
const byte_order_mark = "\u{feff}"

// Returns a phrase as it would go in a grid, or none if it can't.
pub fn word_of(phrase: [u8]) -> Word? {
  var word = ""
  for byte in phrase {
    if ignored_marks.has(byte) { continue }
    letter = byte.upper_ascii()
    if letter is not 'A'..='Z' { return none }
    word.push(letter)
  }

  Word.of(word)
}

// The score may be left out. Anything after a second semicolon is a comment.
pub fn parse_line(line: [u8]) -> Scored? {
  (phrase, rest) = (line.strip_prefix(byte_order_mark) else line).trim().cut(';')
  word = try word_of(phrase)
  fields = rest else return Scored { word, score: usual_score }
  (digits, _) = fields.cut(';')
  Scored { word, score: try Score.of(try digits.trim().to_int()) }
}

pub fn parse(text: [u8]) -> WordList {
  var list = WordList {}, number = 0
  for line in text.split('\n') {
    number += 1
    match parse_line(line) {
      some(scored) => list.words.push(scored)
      none => if not line.trim().is_empty() { list.skipped.push(number) }
    }
  }

  list
}

// A saved puzzle always is: its numbered grid alone has three lines for each row of the solution.
pub fn WordList.is_mostly_not_words(self) -> Bool {
  @skipped.size >= 10 and @skipped.size > @words.size
}

// Says what was read, for the setter. `name` is the list's.
pub fn WordList.report(self, name: Str) -> Text {
  loaded = "Loaded {@words.size.with_noun("word", "words")} from {name}."
  first = @skipped.first() else return loaded
  "{loaded} Skipped {@skipped.size.with_noun("line", "lines")}, starting with line {first}."
}

// Returns the lines that each of these words has in the list, without the space around them.
pub fn lines_by_word(text: [u8], words: Set<Word>) -> Map<Word, List<u8>> {
  var found = Map.of(words.keys(), word => (word, List<u8>()))
  for line in text.split('\n') {
    if parse_line(line) is some(scored) and edit found.get(scored.word) is some(lines) {
      lines.append(concat([line.trim(), "\n"]))
    }
  }

  found
}

// Returns the list with these scores changed, and with none, these words removed. All else is left
// as the setter wrote it.
pub fn with_scores(text: [u8], changes: Map<Word, Score?>) -> List<u8> {
  var out = List<u8>(), missing = copy changes
  for line in (text.strip_suffix("\n") else text).split('\n') {
    if text.is_empty() { break }
    if parse_line(line) is some(scored) and changes.get(scored.word) is some(change) {
      _ = missing.swap_remove(scored.word)
      if change is some(score) { out.append(rescored_line(line, score)) }
    } else {
      out.append(concat([line, "\n"]))
    }
  }

  for word, change in missing {
    if change is some(score) { out.extend("{word};{score}\n") }
  }

  out
}

fn rescored_line(line: [u8], score: Score) -> List<u8> {
  (phrase, fields) = line.trim().cut(';')
  match fields?.cut(';') {
    some((_, some(comment))) => concat([phrase, ";{score};", comment, "\n"])
    else => concat([phrase, ";{score}\n"])
  }
}
