// What this session has put in the scores file, which other sessions and the setter's editor may
// change at any time. A new score is always written, but undo and redo only change a word's lines
// while they're as this session left them.
import ./editor { Document, Editor }
import ./own_scores { Given }
import ./word_list { Score, Word }

// What has become of the lines for a word that this session has saved.
type Lines =
  // They're still as it wrote them. `replaced` is the score from elsewhere that it wrote over.
  | ours(text: List<u8>, replaced: Score?)
  // A save found them changed, so they're left alone even if they later read the same again.
  | changed_elsewhere

pub type SavedScores {
  // The editor's revision at the last save, and the scores that had been given then.
  revision: Int = 0,
  given: Map<Word, Given> = Map(),
  lines: Map<Word, Lines> = Map(),
}

// What this session will have saved once the file is written, and the words whose lines an undo or
// a redo leaves alone.
pub data Outcome { after: SavedScores, left_alone: List<Word> }

pub fn SavedScores.new() -> SavedScores { SavedScores {} }

pub fn SavedScores.are_current(self, document: Document) -> Bool {
  document.own_scores.given == @given
}

// From now on, a score that has already been given is only brought back by undo or redo.
pub fn SavedScores.settle(edit self, edited: Editor) {
  (@revision, @given) = (edited.revision, edited.document.own_scores.given)
}

// Takes what the file holds, and returns what a save is to write in its place.
pub fn SavedScores.plan(self, edited: Editor, text: [u8]) -> (List<u8>, Outcome) {
  given = edited.document.own_scores.given
  var after = copy self, changes = Map<Word, Score?>(), left_alone = List<Word>()
  for word, found in word_list.lines_by_word(text, Set.of(@lines.keys() + given.keys())) {
    if @lines.get(word) is some(:ours(written, _)) and written != found {
      after.lines[word] = :changed_elsewhere
    }

    if given.get(word) == @given.get(word) { continue }
    is_new = given.get(word) is some(latest) and latest.revision >= @revision
    replaced: Score? = match copy after.lines.get(word) {
      some(:ours(_, earlier)) => earlier
      some(:changed_elsewhere) if not is_new => {
        left_alone.push(word)
        continue
      }
      some(:changed_elsewhere) | none => word_list.parse(found).words.last()?.score
    }

    score = given.get(word)?.score else replaced
    changes[word] = score
    after.lines[word] = :ours(word_list.with_scores(found, Map.of_pairs([(word, score)])), replaced)
  }

  after.settle(edited)
  changed = if changes.is_empty() { copy text } else { word_list.with_scores(text, changes) }
  (changed, Outcome { after, left_alone })
}
