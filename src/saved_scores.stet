// What this session has put in the scores file, which other sessions and the setter's editor may
// change at any time. A new score is always written, but undo and redo only change a word's lines
// while they're as this session left them.
import ./editor { Document, Editor }
import ./word_list { Score, Word }

// A word's lines as this session wrote them, and the score from elsewhere that it wrote over.
data Written { lines: List<u8>, replaced: Score? }

pub type SavedScores {
  // The editor's revision at the last save, and its document's `scored_at` then.
  revision: Int = 0,
  scored_at: Map<Word, Int> = Map(),
  // There's an entry for each word that has been saved. It's none once the word's lines have been
  // found changed, so that they're left alone even if they later come to read the same again.
  written: Map<Word, Written?> = Map(),
}

pub fn SavedScores.new() -> SavedScores { SavedScores {} }

pub fn SavedScores.are_current(self, document: Document) -> Bool {
  document.scored_at.value == @scored_at
}

// From now on, a score that has already been given is only brought back by undo or redo.
pub fn SavedScores.settle(edit self, edited: Editor) {
  (@revision, @scored_at) = (edited.revision, edited.document.scored_at.value)
}

// Takes what the file holds. Returns what it's to hold, and the words that were left alone.
pub fn SavedScores.save(edit self, edited: Editor, text: [u8]) -> (List<u8>, List<Word>) {
  scored_at = edited.document.scored_at.value
  words = Set.of(@written.keys() + scored_at.keys())
  var changes = Map<Word, Score?>(), left = List<Word>()
  for word, lines in word_list.lines_by_word(text, words) {
    if @written.get(word) is some(some(ours)) and ours.lines != lines { @written[word] = none }
    if scored_at.get(word) == @scored_at.get(word) { continue }

    is_new = scored_at.get(word) is some(revision) and revision >= @revision
    replaced: Score? = match @written.get(word) {
      some(some(ours)) => ours.replaced
      some(none) if not is_new => {
        left.push(word)
        continue
      }
      else => word_list.parse(lines).words.last()?.score
    }

    score = if scored_at.has(word) { edited.lexicon().own_score(word) } else { replaced }
    changes[word] = score
    @written[word] = Written {
      lines: word_list.with_scores(lines, Map.of_pairs([(word, score)])),
      replaced,
    }
  }

  @settle(edited)
  (if changes.is_empty() { copy text } else { word_list.with_scores(text, changes) }, left)
}
