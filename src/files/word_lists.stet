// Reads word lists, and works out what the puzzle is to call them.
part of files

// A word list that has been read. A pipe or a device has no source, and so is never remembered.
pub data Loaded { list: WordList, source: Source? }

pub fn Loaded.report(self, name: Str) -> Text {
  caveat = if @source is none { " It isn't a file, so the puzzle won't remember it." } else { "" }
  @list.report(name) + caveat
}

// Reads a word list from anything, even a pipe or a device, which might never end. So it's only for
// the command line. A file with no words in it is taken for a mistake.
pub fn Files.read_list_or_pipe(self, path: Path, known: Lists) -> Loaded fails Problem {
  list = word_list.parse(io.read(path) catch e { fail unreadable(e) })
  if list.words.is_empty() {
    fail Problem { message: "{path.display()} has no lines such as word;50" }
  }

  Loaded { list, source: @source_of(path, known) }
}

// Reads a word list, but refuses a pipe or a device, which would freeze the screen.
pub fn Files.read_list_file(self, name: Str, known: Lists) -> Loaded fails Problem {
  path = system.any_path(name)
  details = io.stat(path) catch e { fail unreadable(e) }
  if details is some(found) and found.kind is not :file {
    fail Problem { message: "{path.display()} isn't a file" }
  }

  @read_list_or_pipe(path, known)
}

fn Files.source_of(self, path: Path, known: Lists) -> Source? {
  if (io.stat(path) catch _ { none })?.kind != :file { return none }
  full = full_path(path) catch _ { return none }

  // A hard link has a full path of its own. So a file that's already loaded keeps the path that it
  // had, which shows that it's the same list.
  twin = known.sources().first_where(list => {
    io.is_same_file(system.any_path(full), system.any_path(list.path)) catch _ { false }
  })

  Source { name: name_below(@folder, path.display()) else full, path: twin?.path else full }
}

// No shell has seen a name that the setter types, so this expands a leading ~/.
pub fn expand_home(name: Str) -> Text fails Problem {
  below_home = name.strip_prefix("~/") else return name
  home = Env.get("HOME") else ""
  if home.is_empty() {
    fail Problem { message: "HOME isn't set, so ~ has no meaning" }
  }

  "{home}/{below_home}"
}

// Returns the path of a list that the puzzle names.
pub fn Files.remembered_path(self, name: ListName) -> Text { path_from(@folder, name) }

// Stands for a list that the puzzle names, but that couldn't be loaded.
pub fn Files.missing_source(self, name: ListName) -> Source {
  path = @remembered_path(name)
  folder = target_of(system.any_path(parent_of(path)))
  Source { name, path: path_from(folder, last_name(path)), is_missing: true }
}
