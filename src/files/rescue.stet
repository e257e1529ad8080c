// Keeps a copy of unsaved work when the setter can't be asked about it.
part of files

// A save that fails promises a rescued copy, even if there was nothing new to save.
pub fn Files.needs_rescue(self, document: Document) -> Bool {
  @has_failed_save or not @is_puzzle_saved(document)
}

// A rescued copy goes in the working folder, so its lists are named from there.
pub fn rescued_text(document: Document) -> Text {
  here = target_of(".")
  puzzle_in(document, source => name_below(here, source.path) else source.path).text()
}

// Saves a puzzle under a new name in the working folder, for when there's nobody to ask. Returns
// that name.
pub fn rescue(text: Str) -> Path {
  var number = 0
  loop {
    number += 1
    path: Path = "rescued-puzzle-{number}.txt"
    io.save_new(path, text) catch io.Error { reason: :exists, .. } { continue }
    return path
  }
}
