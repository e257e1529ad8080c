// Opens and saves the setter's files.
import io
import system
import ./editor { Document }
import ./grid { Grid }
import ./sheet { Puzzle }
import ./word_list { WordList }
import ./writing { Writing }

pub type Problem { pub message: LogLine }

// Another program has written the puzzle's file since it was opened or saved.
pub type ChangedOnDisk {}

pub type Files {
  pub readonly puzzle_path: Path,
  // The puzzle as it was opened or last saved.
  pub readonly saved: Frozen<Puzzle>,
  // What its file held then, if there was one.
  on_disk: Frozen<List<u8>?>,
}

// For a puzzle that has no file yet.
pub fn Files.new(puzzle_path: Path, take blank: Grid) -> Files {
  saved = Puzzle { grid: blank, writing: Writing {} }
  Files { puzzle_path, saved: Frozen.of(saved), on_disk: Frozen.of(none) }
}

// `blank` is the grid to start with if the puzzle doesn't exist yet.
pub fn Files.open(puzzle_path: Path, take blank: Grid) -> Files fails Problem {
  bytes = read_if_present(puzzle_path) else return Files.new(puzzle_path, blank)
  name = puzzle_path.display()
  text = bytes.utf8() else fail Problem { message: "can't open {name}: it isn't UTF-8" }
  saved = sheet.parse(text) catch e { fail Problem { message: "can't open {name}: {e}" } }
  Files { puzzle_path, saved: Frozen.of(saved), on_disk: Frozen.of(bytes) }
}

fn read_if_present(path: Path) -> List<u8>? fails Problem {
  io.read(path) catch e {
    if e.reason is :missing { return none }
    fail Problem { message: "can't read {e}" }
  }
}

fn puzzle_in(document: Document) -> Puzzle {
  Puzzle { grid: document.grid.value, writing: document.writing.value }
}

pub fn Files.is_saved(self, document: Document) -> Bool {
  document.grid.value == @saved.grid and document.writing.value == @saved.writing
}

// Unless it `overwrites`, this won't replace what another program has written.
pub fn Files.save(edit self, document: Document, overwrites: Bool) fails io.Error | ChangedOnDisk {
  puzzle = puzzle_in(document)
  bytes = puzzle.text().into_bytes()
  io.update(@puzzle_path, had => {
    if not overwrites and had is some(found) and @on_disk.value != found { fail ChangedOnDisk {} }
    bytes
  })

  (@saved, @on_disk) = (Frozen.of(puzzle), Frozen.of(bytes))
}

// Saves the puzzle under a new name in the working folder, for when there's nobody to ask. Returns
// that name.
pub fn rescue(document: Document) -> Text {
  text = puzzle_in(document).text()
  var number = 0
  loop {
    number += 1
    name = "rescued-puzzle-{number}.txt"
    io.save_new("./{name}", text) catch io.Error { reason: :exists, .. } { continue }
    return name
  }
}

// Reads a word list. A file with no words in it is taken for a mistake.
pub fn read_words(path: Path) -> WordList fails Problem {
  list = word_list.parse(io.read(path) catch e { fail Problem { message: "can't read {e}" } })
  if list.words.is_empty() {
    fail Problem { message: "{path.display()} has no lines such as word;50" }
  }

  list
}

// Reads a word list whose name the setter has typed.
pub fn read_words_named(name: Str) -> WordList fails Problem {
  path = system.any_path(name)

  // A pipe or a device might never end, and would freeze the screen.
  details = io.stat(path) catch e { fail Problem { message: "can't read {e}" } }
  if details is some(found) and found.kind is not :file {
    fail Problem { message: "{path.display()} isn't a file" }
  }

  read_words(path)
}
