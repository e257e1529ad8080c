// Opens and saves the setter's files.
import file_details
import io
import system
import ./editor { Document, Editor }
import ./grid { Grid }
import ./lexicon { Lexicon, MinScore }
import ./saved_scores { Outcome, SavedScores }
import ./sheet { Puzzle }
import ./lists { Lists, Source }
import ./word_list { WordList }
import ./word_settings { ListName, WordSettings }
import ./writing { Writing }

pub type Problem { pub message: LogLine }

fn unreadable(cause: io.Error) -> Problem { Problem { message: "can't read {cause}" } }

// Another program has written the puzzle's file since it was opened or saved.
pub type ChangedOnDisk {}

// What the setter has chosen of the words. It has every load, so that loading the same list again
// is unsaved work too.
data WordChoice { min_score: MinScore = 1, has_starter: Bool = true, loads: List<Source> = [] }

pub type Files {
  pub readonly puzzle_path: Path,
  // The full path of the folder that it's really in, which its lists are named from.
  folder: Text,
  // The puzzle as it was opened or last saved.
  pub readonly saved: Frozen<Puzzle>,
  // What its file held then, if there was one.
  on_disk: Frozen<List<u8>?>,
  // The words that were chosen then. At the start, that includes what the options chose.
  saved_choice: WordChoice = WordChoice {},
  has_failed_save: Bool = false,
  // The word list that keeps the setter's own scores, and this session's scores that are in it.
  pub readonly scores_path: Path,
  saved_scores: SavedScores = SavedScores.new(),
}

// For a puzzle that has no file yet.
pub fn Files.new(puzzle_path: Path, folder: Str, scores_path: Path, take blank: Grid) -> Files {
  saved = Puzzle { grid: blank, writing: Writing {} }
  Files { puzzle_path, folder, scores_path, saved: Frozen.of(saved), on_disk: Frozen.of(none) }
}

// `blank` is the grid to start with if the puzzle doesn't exist yet.
pub fn Files.open(puzzle_path: Path, scores_path: Path, take blank: Grid) -> Files fails Problem {
  folder = folder_of(puzzle_path)
  _ = folder_of(scores_path)
  check_apart(puzzle_path, scores_path)

  bytes =
    read_if_present(puzzle_path) else return Files.new(puzzle_path, folder, scores_path, blank)
  name = puzzle_path.display()
  text = bytes.utf8() else fail Problem { message: "can't open {name}: it isn't UTF-8" }
  saved = sheet.parse(text) catch e { fail Problem { message: "can't open {name}: {e}" } }
  Files { puzzle_path, folder, scores_path, saved: Frozen.of(saved), on_disk: Frozen.of(bytes) }
}

// Returns the full path of the folder that a save would write in, which has to exist.
fn folder_of(path: Path) -> Text fails Problem {
  folder = system.any_path(parent_of(target_of(path)))
  details = io.stat(folder) catch e { fail unreadable(e) }
  if details?.kind != :folder {
    fail Problem { message: "there's no folder {folder.display()}" }
  }

  full_path(folder) catch e { fail unreadable(e) }
}

// `io.real_path` can leave a /./ in its answer, which would end up in a list's name.
fn full_path(path: Path) -> Text { io.real_path(path).replace("/./", "/") }

// Follows links, even to a file that doesn't exist yet. Whatever stops it is reported by the read.
fn target_of(path: Path) -> Text {
  full_path(path) catch e {
    if e.reason is not :missing { return path.display() }
    link = file_details.link_target(path) catch _ { return path.display() }
    target_of(system.any_path(path_from(parent_of(path.display()), system.decode_file_name(link))))
  }
}

// Returns the path that `name` stands for, to someone who's in `folder`.
fn path_from(folder: Str, name: Str) -> Text {
  if name.starts_with("/") { name } else { "{folder.trim_suffix("/")}/{name}" }
}

fn parent_of(path: Str) -> Str {
  match path.cut_last('/') {
    (_, none) => "."
    ("", _) => "/"
    (parent, _) => parent
  }
}

fn last_name(path: Str) -> Str { path.cut_last('/').1 else path }

// This can only tell once the file exists, so it's asked again before the scores are saved.
fn check_apart(puzzle_path: Path, scores_path: Path) fails Problem {
  is_shared = io.is_same_file(puzzle_path, scores_path) catch e { fail unreadable(e) }
  if is_shared {
    fail Problem { message: "the puzzle and the scores need different files" }
  }
}

fn read_if_present(path: Path) -> List<u8>? fails Problem {
  io.read(path) catch e {
    if e.reason is :missing { return none }
    fail unreadable(e)
  }
}

fn puzzle_in(document: Document, name_of: fn(Source) -> ListName) -> Puzzle {
  words = WordSettings {
    min_score: document.lexicon.min_score,
    has_starter: document.lexicon.lists.has_starter,
    lists: document.lexicon.lists.sources().map(source => name_of(source)),
  }

  Puzzle { grid: document.grid.value, writing: document.writing.value, words }
}

fn choice_in(words: Lexicon) -> WordChoice {
  WordChoice {
    min_score: words.min_score,
    has_starter: words.lists.has_starter,
    loads: words.lists.history(),
  }
}

// From now on, this choice of lists and lowest score isn't unsaved work.
pub fn Files.settle_choice(edit self, words: Lexicon) { @saved_choice = choice_in(words) }

pub fn Files.is_saved(self, document: Document) -> Bool {
  @is_puzzle_saved(document) and @saved_scores.are_current(document)
}

// A save that fails promises a rescued copy, even if there was nothing new to save.
pub fn Files.needs_rescue(self, document: Document) -> Bool {
  @has_failed_save or not @is_puzzle_saved(document)
}

fn Files.is_puzzle_saved(self, document: Document) -> Bool {
  document.grid.value == @saved.grid
    and document.writing.value == @saved.writing
    and choice_in(document.lexicon.value) == @saved_choice
}

// Unless it `overwrites`, this won't replace what another program has written.
pub fn Files.save_puzzle(edit self, document: Document, overwrites: Bool)
    fails io.Error | ChangedOnDisk {
  puzzle = puzzle_in(document, source => source.name)
  bytes = puzzle.text().into_bytes()
  io.update(@puzzle_path, had => {
    if not overwrites and had is some(found) and @on_disk.value != found { fail ChangedOnDisk {} }
    bytes
  }) catch e {
    @has_failed_save = true
    fail e
  }

  (@saved, @on_disk, @has_failed_save) = (Frozen.of(puzzle), Frozen.of(bytes), false)
  @settle_choice(document.lexicon.value)
}

pub fn Files.read_scores(self) -> WordList fails Problem {
  parse_scores(read_if_present(@scores_path) else [], @scores_path)
}

// The scores are written back, so a file that's something else, such as a puzzle, is refused.
fn parse_scores(text: [u8], path: Path) -> WordList fails Problem {
  list = word_list.parse(text)
  if list.is_mostly_not_words() {
    fail Problem { message: "most of {path.display()} isn't words, so it can't keep scores" }
  }

  list
}

// Only the lines for this session's words are touched, so other sessions can share the file.
// Returns what to tell the setter if an undo or a redo has left any alone.
pub fn Files.save_scores(edit self, edited: Editor) -> Text? {
  if @saved_scores.are_current(edited.document) {
    @saved_scores.settle(edited)
    return none
  }

  check_apart(@puzzle_path, @scores_path)

  // The plan is made again if the file changes meanwhile, and only counts once it's written.
  var planned: Outcome? = none
  io.update(@scores_path, had => {
    _ = parse_scores(had else [], @scores_path)
    (text, outcome) = @saved_scores.plan(edited, had else [])
    planned = outcome
    text
  }) catch io.Error(e) {
    fail Problem { message: "{e}" }
  }

  Outcome { after, left_alone } = planned else panic("an update calls its function")
  @saved_scores = after
  if left_alone.is_empty() { return none }
  lines = if left_alone.size == 1 { "line" } else { "lines" }
  "Left the {lines} for {left_alone.join(", ")}, which had changed elsewhere."
}

// A rescued copy goes in the working folder, so its lists are named from there.
pub fn rescued_text(document: Document) -> Text {
  here = target_of(".")
  puzzle_in(document, source => name_below(here, source.path) else source.path).text()
}

// Saves a puzzle under a new name in the working folder, for when there's nobody to ask. Returns
// that name.
pub fn rescue(text: Str) -> Path {
  var number = 0
  loop {
    number += 1
    path: Path = "rescued-puzzle-{number}.txt"
    io.save_new(path, text) catch io.Error { reason: :exists, .. } { continue }
    return path
  }
}

// A word list that has been read. A pipe or a device has no source, and so is never remembered.
pub data Loaded { list: WordList, source: Source? }

pub fn Loaded.report(self, name: Str) -> Text {
  caveat = if @source is none { " It isn't a file, so the puzzle won't remember it." } else { "" }
  @list.report(name) + caveat
}

// Reads a word list from anything, even a pipe or a device, which might never end. So it's only for
// the command line. A file with no words in it is taken for a mistake.
pub fn Files.read_list_or_pipe(self, path: Path, known: Lists) -> Loaded fails Problem {
  list = word_list.parse(io.read(path) catch e { fail unreadable(e) })
  if list.words.is_empty() {
    fail Problem { message: "{path.display()} has no lines such as word;50" }
  }

  Loaded { list, source: @source_of(path, known) }
}

// Reads a word list, but refuses a pipe or a device, which would freeze the screen.
pub fn Files.read_list_file(self, name: Str, known: Lists) -> Loaded fails Problem {
  path = system.any_path(name)
  details = io.stat(path) catch e { fail unreadable(e) }
  if details is some(found) and found.kind is not :file {
    fail Problem { message: "{path.display()} isn't a file" }
  }

  @read_list_or_pipe(path, known)
}

fn Files.source_of(self, path: Path, known: Lists) -> Source? {
  if (io.stat(path) catch _ { none })?.kind != :file { return none }
  full = full_path(path) catch _ { return none }

  // A hard link has a full path of its own. So a file that's already loaded keeps the path that it
  // had, which shows that it's the same list.
  twin = known.sources().first_where(list => {
    io.is_same_file(system.any_path(full), system.any_path(list.path)) catch _ { false }
  })

  Source { name: name_below(@folder, path.display()) else full, path: twin?.path else full }
}

// No shell has seen a name that the setter types, so this expands a leading ~/.
pub fn expand_home(name: Str) -> Text fails Problem {
  below_home = name.strip_prefix("~/") else return name
  home = Env.get("HOME") else ""
  if home.is_empty() {
    fail Problem { message: "HOME isn't set, so ~ has no meaning" }
  }

  "{home}/{below_home}"
}

// Returns the path of a list that the puzzle names.
pub fn Files.remembered_path(self, name: ListName) -> Text { path_from(@folder, name) }

// Stands for a list that the puzzle names, but that couldn't be loaded.
pub fn Files.missing_source(self, name: ListName) -> Source {
  path = @remembered_path(name)
  folder = target_of(system.any_path(parent_of(path)))
  Source { name, path: path_from(folder, last_name(path)), is_missing: true }
}

// Names `path` from `folder`, if it's below that, or is reached by a link that is.
fn name_below(folder: Str, path: Str) -> ListName? {
  inside = path_from(folder, "")
  if target_of(system.any_path(path)).strip_prefix(inside) is some(name) {
    return ListName.of(name)
  }

  (parent, last) = (parent_of(path), last_name(path))
  if last is "" | "." | ".." { return none }
  if target_of(system.any_path(parent)) == folder { return last }
  "{try name_below(folder, parent)}/{last}"
}
