// Reads and saves the file that keeps the setter's own scores.
part of files

// This can only tell once the file exists, so it's asked again before the scores are saved.
fn check_apart(puzzle_path: Path, scores_path: Path) fails Problem {
  is_shared = io.is_same_file(puzzle_path, scores_path) catch e { fail unreadable(e) }
  if is_shared {
    fail Problem { message: "the puzzle and the scores need different files" }
  }
}

pub fn Files.read_scores(self) -> WordList fails Problem {
  parse_scores(read_if_present(@scores_path) else [], @scores_path)
}

// The scores are written back, so a file that's something else, such as a puzzle, is refused.
fn parse_scores(text: [u8], path: Path) -> WordList fails Problem {
  list = word_list.parse(text)
  if list.is_mostly_not_words() {
    fail Problem { message: "most of {path.display()} isn't words, so it can't keep scores" }
  }

  list
}

// Only the lines for this session's words are touched, so other sessions can share the file.
// Returns what to tell the setter if an undo or a redo has left any alone.
pub fn Files.save_scores(edit self, edited: Editor) -> Text? {
  if @saved_scores.are_current(edited.document) {
    @saved_scores.settle(edited)
    return none
  }

  check_apart(@puzzle_path, @scores_path)

  // The plan is made again if the file changes meanwhile, and only counts once it's written.
  var planned: Outcome? = none
  io.update(@scores_path, had => {
    _ = parse_scores(had else [], @scores_path)
    (text, outcome) = @saved_scores.plan(edited, had else [])
    planned = outcome
    text
  }) catch io.Error(e) {
    fail Problem { message: "{e}" }
  }

  Outcome { after, left_alone } = planned else panic("an update calls its function")
  @saved_scores = after
  if left_alone.is_empty() { return none }
  lines = if left_alone.size == 1 { "line" } else { "lines" }
  "Left the {lines} for {left_alone.join(", ")}, which had changed elsewhere."
}
