// The crossword that's being edited, the cursor in it, and the edits that a setter can make and
// undo.
import ./grid { Direction, Grid, Letter, Mirror }
import ./lexicon { Lexicon, MinScore }
import ./lists { Source }
import ./own_scores { OwnScores }
import ./proposal { Proposal, Request }
import ./slots { Slot }
import ./word_list { Scored, Word }
import ./writing { Writing }

pub data Cursor { at: Size = 0, direction: Direction = :across }

// All that undo puts back. Versions share the parts that they have in common.
pub data Document {
  grid: Frozen<Grid>,
  writing: Frozen<Writing>,
  lexicon: Frozen<Lexicon>,
  // The lexicon goes by these. They're kept apart from it, so that giving a word the same score
  // again doesn't disturb a fill.
  own_scores: Frozen<OwnScores>,
}

// The document on the other side of a change, and where that change was made.
data Version { document: Document, cursor: Cursor }

pub type Editor {
  pub readonly document: Document,
  pub readonly cursor: Cursor = Cursor {},
  pub readonly mirror: Mirror = :half_turn,
  // This goes up whenever the document changes.
  pub readonly revision: Int = 0,
  past: List<Version> = [],
  future: List<Version> = [],
}
  // Whatever changes the document keeps the old one for `undo`, on top of all the earlier ones.
  claim every method except [undo] {
    (identical(@document, old @document) and identical(@past, old @past))
      or is_added(old @past, old @document, @past)
  }
  // Only going back or forward in time changes a locked letter.
  claim every method except [undo, redo] {
    grid.keeps_locked_letters((old @document).grid.squares, @document.grid.squares)
  }
  // Nor does any other edit take a lock off, which would leave the next one free to. `change` and
  // `change_grid` are private, and what they do counts as their caller's.
  claim every method except [undo, redo, toggle_lock, change, change_grid] {
    grid.has_same_locked_squares((old @document).grid.squares, @document.grid.squares)
  }

spec fn is_added(before: [Version], document: Document, after: [Version]) -> Bool {
  after.size == before.size + 1
    and identical(after[..before.size], before)
    and identical(after[before.size].document, document)
}

// `earlier_scores` are the setter's own, from earlier sessions.
pub fn Editor.new(
  take start: Grid,
  take written: Writing,
  take words: Lexicon,
  take earlier_scores: List<Scored> = [],
) -> Editor {
  own = OwnScores.new(earlier_scores)
  words.set_scores(earlier_scores)
  Editor {
    document: Document {
      grid: Frozen.of(start),
      writing: Frozen.of(written),
      lexicon: Frozen.of(words),
      own_scores: Frozen.of(own),
    },
  }
}

pub fn Editor.grid(self) -> read Grid { @document.grid.value }

pub fn Editor.writing(self) -> read Writing { @document.writing.value }

pub fn Editor.lexicon(self) -> read Lexicon { @document.lexicon.value }

// Returns false if there's nothing to undo.
pub fn Editor.undo(edit self) -> Bool {
  claim result == ((old @past).size > 0)
  claim if result {
    is_added(@past, @document, old @past) and is_added(old @future, old @document, @future)
  }

  claim if not result { identical(self, old self) }

  version = @past.pop() else return false
  @cursor = version.cursor
  @future.push(Version { document: replace(edit @document, version.document), cursor: @cursor })
  @revision += 1
  true
}

// Returns false if there's nothing to redo.
pub fn Editor.redo(edit self) -> Bool {
  claim result == ((old @future).size > 0)
  claim if result { is_added(@future, @document, old @future) }
  claim if not result { identical(self, old self) }

  version = @future.pop() else return false
  @cursor = version.cursor
  @past.push(Version { document: replace(edit @document, version.document), cursor: @cursor })
  @revision += 1
  true
}

fn Editor.change(edit self, take document: Document) {
  proved require grid.keeps_locked_letters(@document.grid.squares, document.grid.squares)

  @past.push(Version { document: replace(edit @document, document), cursor: @cursor })
  @future.clear()
  @revision += 1
}

// An edit that changes nothing isn't a step to undo.
fn Editor.change_grid(edit self, take changed: Grid) {
  proved require grid.keeps_locked_letters(@document.grid.squares, changed.squares)

  if changed != @grid() { @change(Document { ..@document, grid: Frozen.of(changed) }) }
}

// Returns the slot that the cursor is in.
pub fn Editor.slot(self) -> Slot? {
  all = slots.of(@grid())
  all[try slots.find(all, @cursor.at, @cursor.direction)]
}

// Returns the entry that the cursor is in, if it's complete.
pub fn Editor.entry(self) -> Text? { (try @slot()).entry(@grid()) }

pub fn Editor.move(edit self, columns: Int, rows: Int) {
  if @grid().offset(@cursor.at, columns, rows) is some(to) { @cursor.at = to }
}

pub fn Editor.turn(edit self) { @cursor.direction = @cursor.direction.turned() }

// Moves to the start of the slot that's this many later in the order of the clues, wrapping round.
pub fn Editor.skip_slots(edit self, count: Int) {
  all = slots.in_clue_order(slots.of(@grid()))
  if all.is_empty() { return }
  next = match slots.find(all, @cursor.at, @cursor.direction) {
    some(current) => all[(current + count).floor_mod(all.size)]
    none => all[0]
  }

  @cursor = Cursor { at: next.squares[0], direction: next.direction }
}

// Moves to the next complete entry that has no clue. Returns false if there's none.
pub fn Editor.skip_to_unclued(edit self) -> Bool {
  all = slots.in_clue_order(slots.of(@grid()))
  current = slots.find(all, @cursor.at, @cursor.direction) else 0
  for step in 1..=all.size {
    next = all[(current + step) % all.size]
    if next.entry(@grid()) is none or @writing().clue(@grid(), next) is not none { continue }
    @cursor = Cursor { at: next.squares[0], direction: next.direction }
    return true
  }

  false
}

pub fn Editor.change_mirror(edit self) { @mirror = @mirror.next }

pub fn Editor.toggle_block(edit self) {
  var changed = copy @grid()
  changed.toggle_block(@cursor.at, @mirror)
  @change_grid(changed)
}

// Returns true if the entry is now locked.
pub fn Editor.toggle_lock(edit self) -> Bool {
  claim grid.changes_only_locks_of((old self).grid(), @grid(), @cursor.at, @cursor.direction)

  var changed = copy @grid()
  is_locked = changed.toggle_lock(@cursor.at, @cursor.direction)
  @change_grid(changed)
  is_locked
}

fn Editor.write(edit self, letter: Letter?) {
  var changed = copy @grid()
  changed.write(@cursor.at, letter)
  @change_grid(changed)
}

pub fn Editor.type_letter(edit self, letter: Letter) {
  @write(letter)
  if @grid().open_after(@cursor.at, @cursor.direction) is some(next) { @cursor.at = next }
}

// Writes a whole word in a slot, as one change.
pub fn Editor.place(edit self, slot: Slot, word: Word) {
  require word.size == slot.squares.size

  var changed = copy @grid()
  for position, at in slot.squares {
    invariant grid.has_same_locked_squares(@grid().squares, changed.squares)

    changed.write(at, Letter(word[position]))
  }

  @change_grid(changed)
}

// The request is about this grid, these words and this lowest score.
pub spec fn Document.is_subject_of(self, request: Request) -> Bool {
  identical(request.before, @grid) and identical(request.lexicon, @lexicon)
}

// Takes a fill that was made for the document as it is now, as one change.
pub fn Editor.keep(edit self, accepted: Proposal) {
  require accepted.request.before.value == @grid()
  proved require @document.is_subject_of(accepted.request)
  claim @grid() == accepted.after
  claim identical(@document, Document { ..old @document, grid: @document.grid })

  @change_grid(accepted.after)
}

pub fn Editor.erase(edit self) { @write(none) }

// Erases the letter under the cursor. If there's none that can be erased, it steps back first.
pub fn Editor.backspace(edit self) {
  if @grid().squares[@cursor.at] is not :filled(_, :unlocked) {
    @cursor.at = @grid().open_before(@cursor.at, @cursor.direction) else return
  }

  @erase()
}

pub fn Editor.set_writing(edit self, take changed: Writing) {
  if changed != @writing() {
    @change(Document { ..@document, writing: Frozen.of(changed) })
  }
}

fn Editor.change_lexicon(edit self, take changed: Lexicon) {
  @change(Document { ..@document, lexicon: Frozen.of(changed) })
}

// Brings in a list's words in place of any that it gave before, as one change.
pub fn Editor.load_list(edit self, take words: List<Scored>, take source: Source?) {
  var changed = copy @lexicon()
  changed.load(words, source, @document.own_scores.value)
  @change_lexicon(changed)
}

// Returns false if the setter had given it that score already. The words then stay as they are, but
// it's still a step to undo.
pub fn Editor.give_score(edit self, scored: Scored) -> Bool {
  is_different = @document.own_scores.get(scored.word) != scored.score
  var changed = copy @document
  changed.own_scores.edit_value(own => own.give(scored, @revision))
  if is_different {
    changed.lexicon.edit_value(words => words.set_scores([scored]))
  }

  @change(changed)
  is_different
}

pub fn Editor.set_min_score(edit self, score: MinScore) {
  if @lexicon().min_score == score { return }
  var changed = copy @lexicon()
  changed.min_score = score
  @change_lexicon(changed)
}
