// Opens and saves the puzzle. This module and its parts are all that may touch the disk.
part files/paths, files/rescue, files/scores, files/word_lists

import file_details
import io
import system
import ./editor { Document, Editor }
import ./grid { Grid }
import ./lexicon { Lexicon, MinScore }
import ./lists { Lists, Source }
import ./saved_scores { Outcome, SavedScores }
import ./sheet { Puzzle }
import ./word_list { WordList }
import ./word_settings { ListName, WordSettings }
import ./writing { Writing }

pub type Problem { pub message: LogLine }

fn unreadable(cause: io.Error) -> Problem { Problem { message: "can't read {cause}" } }

// Another program has written the puzzle's file since it was opened or saved.
pub type ChangedOnDisk {}

// What the setter has chosen of the words. It has every load, so that loading the same list again
// is unsaved work too.
data WordChoice { min_score: MinScore = 1, has_starter: Bool = true, loads: List<Source> = [] }

pub type Files {
  pub readonly puzzle_path: Path,
  // The full path of the folder that it's really in, which its lists are named from.
  folder: Text,
  // The puzzle as it was opened or last saved.
  pub readonly saved: Frozen<Puzzle>,
  // What its file held then, if there was one.
  on_disk: Frozen<List<u8>?>,
  // The words that were chosen then. At the start, that includes what the options chose.
  saved_choice: WordChoice = WordChoice {},
  has_failed_save: Bool = false,
  // The word list that keeps the setter's own scores, and this session's scores that are in it.
  pub readonly scores_path: Path,
  saved_scores: SavedScores = SavedScores.new(),
}

// For a puzzle that has no file yet.
pub fn Files.new(puzzle_path: Path, folder: Str, scores_path: Path, take blank: Grid) -> Files {
  saved = Puzzle { grid: blank, writing: Writing {} }
  Files { puzzle_path, folder, scores_path, saved: Frozen.of(saved), on_disk: Frozen.of(none) }
}

// `blank` is the grid to start with if the puzzle doesn't exist yet.
pub fn Files.open(puzzle_path: Path, scores_path: Path, take blank: Grid) -> Files fails Problem {
  folder = folder_of(puzzle_path)
  _ = folder_of(scores_path)
  check_apart(puzzle_path, scores_path)

  bytes =
    read_if_present(puzzle_path) else return Files.new(puzzle_path, folder, scores_path, blank)
  name = puzzle_path.display()
  text = bytes.utf8() else fail Problem { message: "can't open {name}: it isn't UTF-8" }
  saved = sheet.parse(text) catch e { fail Problem { message: "can't open {name}: {e}" } }
  Files { puzzle_path, folder, scores_path, saved: Frozen.of(saved), on_disk: Frozen.of(bytes) }
}

fn read_if_present(path: Path) -> List<u8>? fails Problem {
  io.read(path) catch e {
    if e.reason is :missing { return none }
    fail unreadable(e)
  }
}

fn puzzle_in(document: Document, name_of: fn(Source) -> ListName) -> Puzzle {
  words = WordSettings {
    min_score: document.lexicon.min_score,
    has_starter: document.lexicon.lists.has_starter,
    lists: document.lexicon.lists.sources().map(source => name_of(source)),
  }

  Puzzle { grid: document.grid.value, writing: document.writing.value, words }
}

fn choice_in(words: Lexicon) -> WordChoice {
  WordChoice {
    min_score: words.min_score,
    has_starter: words.lists.has_starter,
    loads: words.lists.history(),
  }
}

// From now on, this choice of lists and lowest score isn't unsaved work.
pub fn Files.settle_choice(edit self, words: Lexicon) { @saved_choice = choice_in(words) }

pub fn Files.is_saved(self, document: Document) -> Bool {
  @is_puzzle_saved(document) and @saved_scores.are_current(document)
}

fn Files.is_puzzle_saved(self, document: Document) -> Bool {
  document.grid.value == @saved.grid
    and document.writing.value == @saved.writing
    and choice_in(document.lexicon.value) == @saved_choice
}

// Unless it `overwrites`, this won't replace what another program has written.
pub fn Files.save_puzzle(edit self, document: Document, overwrites: Bool)
    fails io.Error | ChangedOnDisk {
  puzzle = puzzle_in(document, source => source.name)
  bytes = puzzle.text().into_bytes()
  io.update(@puzzle_path, had => {
    if not overwrites and had is some(found) and @on_disk.value != found { fail ChangedOnDisk {} }
    bytes
  }) catch e {
    @has_failed_save = true
    fail e
  }

  (@saved, @on_disk, @has_failed_save) = (Frozen.of(puzzle), Frozen.of(bytes), false)
  @settle_choice(document.lexicon.value)
}
