// What this session has put in the scores file, which other sessions and the setter's editor may
// change at any time. A new score is always written, but undo and redo only change a word's lines
// while they're as this session left them.
import ./editor { Document, Editor }
import ./own_scores { Given }
import ./word_list { Score, Word }

// A word's lines as this session wrote them, and the score from elsewhere that it wrote over.
data Written { lines: List<u8>, replaced: Score? }

pub type SavedScores {
  // The editor's revision at the last save, and the scores that had been given then.
  revision: Int = 0,
  given: Map<Word, Given> = Map(),
  // There's an entry for each word that has been saved. It's none once the word's lines have been
  // found changed, so that they're left alone even if they later come to read the same again.
  written: Map<Word, Written?> = Map(),
}

pub fn SavedScores.new() -> SavedScores { SavedScores {} }

pub fn SavedScores.are_current(self, document: Document) -> Bool {
  document.own_scores.given == @given
}

// From now on, a score that has already been given is only brought back by undo or redo.
pub fn SavedScores.settle(edit self, edited: Editor) {
  (@revision, @given) = (edited.revision, edited.document.own_scores.given)
}

// Takes what the file holds. Returns what it's to hold, and the words that were left alone.
pub fn SavedScores.save(edit self, edited: Editor, text: [u8]) -> (List<u8>, List<Word>) {
  given = edited.document.own_scores.given
  words = Set.of(@written.keys() + given.keys())
  var changes = Map<Word, Score?>(), left = List<Word>()
  for word, lines in word_list.lines_by_word(text, words) {
    if @written.get(word) is some(some(ours)) and ours.lines != lines { @written[word] = none }
    if given.get(word) == @given.get(word) { continue }

    is_new = given.get(word) is some(latest) and latest.revision >= @revision
    replaced: Score? = match @written.get(word) {
      some(some(ours)) => ours.replaced
      some(none) if not is_new => {
        left.push(word)
        continue
      }
      else => word_list.parse(lines).words.last()?.score
    }

    score = given.get(word)?.score else replaced
    changes[word] = score
    @written[word] = Written {
      lines: word_list.with_scores(lines, Map.of_pairs([(word, score)])),
      replaced,
    }
  }

  @settle(edited)
  (if changes.is_empty() { copy text } else { word_list.with_scores(text, changes) }, left)
}
