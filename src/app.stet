// The state of the whole workbench. This module knows nothing about the screen or the keys.
import ./editor { Document, Editor }
import ./files { Files }
import ./fill { Fill, Scope }
import ./grid { Grid }
import ./lexicon { Lexicon }
import ./notices { Notice }
import ./prompts { Prompt }
import ./region { Region }
import ./slots { Slot }
import ./suggestions { Suggestion }
import ./survey { Outlook, Survey }
import ./word_list { Scored }

// How much work is done between looks at the keyboard. It takes a few hundredths of a second.
const slice_effort = 3_000_000

// The words for one of the survey's slots, and which of them is selected.
pub data Choices {
  slot: Size,
  words: Frozen<List<Suggestion>>,
  // The entries that cross its empty squares, and those of them that are shaded red, which the
  // words' figures leave out.
  crossings: List<Slot>,
  stuck: List<Slot>,
  selected: Size = 0,
}

pub type Warning = unsaved_work | changed_on_disk

pub type App {
  pub readonly editor: Editor,
  pub files: Files,
  // What the last key refused to do without being pressed again.
  pub warning: Warning? = none,
  // What the last key did, or why it did nothing.
  pub readonly notice: Notice = Notice(""),
  pub shows_help: Bool = false,
  pub prompt: Prompt? = none,
  region: Region = Region.new(),
  // While there's a fill, the keys change nothing in the document but scores.
  pub readonly fill: Fill? = none,
  pub readonly time_limit: Duration,
  pub readonly survey: Survey,
  // These come from the last survey to finish, so that the shading doesn't flicker.
  pub readonly outlooks: List<Outlook>,
  // This is none while the survey is at work, or if the cursor isn't in a slot with an empty
  // square.
  pub readonly choices: Choices? = none,
  // The editor's revision that `survey` is about.
  surveyed: Int,
}
  // A fill is always for the grid, the words and the lowest score that are in force.
  claim if @fill is some(current) { @editor.document.is_subject_of(current.request) }
  // Searching changes nothing of the setter's, however it ends, until they keep a fill.
  claim every method except [
    change,
    give_score,
    place_suggestion,
    keep_fill,
    move,
    turn,
    skip_slots,
  ] { identical(@editor, old @editor) }
  claim every method except [change, give_score, place_suggestion, keep_fill] {
    identical(@editor.document, (old @editor).document)
  }
  // A fill stays the one that was asked for.
  claim every method except [start_fill] {
    if @fill is some(current) {
      old @fill is some(earlier)
        and identical(current.request.before, earlier.request.before)
        and current.request.open == earlier.request.open
    }
  }

pub fn App.new(take editor: Editor, take opened: Files, time_limit: Duration) -> App {
  var app = App {
    survey: Survey.new(editor.document.grid, editor.document.lexicon),
    outlooks: List.filled(editor.grid().squares.size, Outlook {}),
    surveyed: editor.revision,
    editor,
    files: opened,
    time_limit,
  }

  app.work(0s)
  app
}

pub fn App.tell(edit self, take text: Text) { @notice = Notice(text) }

pub fn App.clear_notice(edit self) { @tell("") }

// Makes an edit. That ends any fill, which was for the document as it was before.
pub fn App.change<T, E>(edit self, make: fn(edit Editor) -> T fails E) -> T {
  @fill = none
  make(edit @editor)
}

// Scores a word, as a step of its own to undo. Any fill carries on by the new score.
pub fn App.give_score(edit self, scored: Scored, now: Duration) {
  // The score is recorded, and if it's a different one, it's passed on to the words.
  claim @editor.document.own_scores.get(scored.word) == scored.score
  claim if (old @editor).document.own_scores.get(scored.word) != scored.score {
    Lexicon.set_scores(words: [scored]) called
  }

  // It writes nothing in the grid, and the setter keeps their place.
  claim identical(@editor.document, Document {
    ..(old @editor).document,
    lexicon: @editor.document.lexicon,
    own_scores: @editor.document.own_scores,
  })

  claim @editor.cursor == (old @editor).cursor and identical(@region, old @region)
  claim (@fill is none) == (old @fill is none)

  if @editor.give_score(scored) and edit @fill is some(current) {
    current.rejudge(@editor.document.lexicon, scored.word, now)
  }

  @notice = notices.about_score(scored, @editor.lexicon())
}

pub fn App.move(edit self, columns: Int, rows: Int) { @editor.move(columns, rows) }

pub fn App.turn(edit self) { @editor.turn() }

pub fn App.skip_slots(edit self, count: Int) { @editor.skip_slots(count) }

// Returns the grid as the setter sees it, with any fill that's on offer.
pub fn App.shown_grid(self) -> read Grid {
  if @fill is some(current) and current.proposal is some(offered) {
    offered.after
  } else {
    @editor.grid()
  }
}

fn App.is_survey_stale(self) -> Bool {
  @surveyed != @editor.revision or @survey.start.value != @shown_grid()
}

pub fn App.has_work(self) -> Bool {
  @is_survey_stale() or not @survey.is_finished() or @fill?.status is some(:searching(_))
}

// Does a slice of whatever work is left. Call it after each key, and for as long as there's work.
pub fn App.work(edit self, now: Duration) {
  @advance_fill(now)
  if @is_survey_stale() or not @survey.is_finished() { @advance_survey() }
  if @survey.is_finished() { @update_choices() }
}

fn App.advance_survey(edit self) {
  @choices = none
  if @is_survey_stale() {
    @survey = Survey.new(Frozen.of(@shown_grid()), @editor.document.lexicon)
    @surveyed = @editor.revision
  }

  @survey.work(slice_effort)
  if @survey.is_finished() { @outlooks = @survey.outlooks() }
}

fn App.update_choices(edit self) {
  slot = slots.find(@survey.network.slots.value, @editor.cursor.at, @editor.cursor.direction)
  if slot == @choices?.slot { return }
  @choices = slot.map(current => @choices_for(current))
}

fn App.choices_for(self, slot: Size) -> Choices {
  (all, crossings) = (@survey.network.slots.value, @survey.crossings(slot))
  Choices {
    slot,
    words: Frozen.of(suggestions.ranked(@survey.network, @shown_grid(), slot)),
    crossings: crossings.map(other => all[other]),
    stuck: crossings.filter(other => @survey.is_stuck(other)).map(other => all[other]),
  }
}

pub fn App.selected_suggestion(self) -> Suggestion? {
  choices = try @choices
  try choices.words.value.get(choices.selected)
}

// Returns the selected suggestion unless there's a fill, or else the entry that's shown at the
// cursor if it's complete.
pub fn App.word_at_hand(self) -> Text? {
  if @fill is none and @selected_suggestion() is some(selected) { return selected.word }
  (try @editor.slot()).entry(@shown_grid())
}

// Moves the selection down the list, stopping at either end.
pub fn App.select_later(edit self, count: Int) {
  if edit @choices is some(choices) and not choices.words.is_empty() {
    choices.selected = (choices.selected + count).clamp(0, choices.words.size - 1)
  }
}

pub fn App.place_suggestion(edit self) {
  (some(choices), some(chosen), some(slot)) = (
    @choices,
    @selected_suggestion(),
    @editor.slot(),
  ) else {
    @tell("There's no suggestion to place.")
    return
  }

  @change((edit editor) => editor.place(slot, chosen.word))
  @tell(notices.about_non_words(@editor.document, choices.crossings))
}

pub fn App.marked(self) -> Set<Size> { @region.squares(@editor.grid().width, @editor.cursor.at) }

pub fn App.mark_corner(edit self) {
  @region.mark_corner(@editor.grid().width, @editor.cursor.at)
  if @region.anchor is not none { @tell("Move to the opposite corner, and press , again.") }
}

pub fn App.mark_entry(edit self) {
  @region.toggle(@editor.grid().run_through(@editor.cursor.at, @editor.cursor.direction))
}

pub fn App.clear_marks(edit self) { @region = Region.new() }

// Starts to fill the marked squares, or the whole grid if none is marked.
pub fn App.start_fill(edit self, scope: Scope, now: Duration) {
  spec asked = (old self).marked()
  claim every at: Size {
    (@fill is some(started) and started.request.open.has(at))
      == ((asked.is_empty() or asked.has(at)) and fill.is_fillable(@editor.grid(), scope, at))
  }

  if @region.anchor is not none { @mark_corner() }
  var marked = @marked()
  if marked.is_empty() {
    marked = Set.of(List.filled_by(@editor.grid().squares.size, at => Size(at)))
  }

  @fill = Fill.start(@editor.document.grid, @editor.document.lexicon, marked, scope, now)
  if @fill is none {
    @tell(match scope {
      :empty_squares => "There are no empty squares there to fill."
      :unlocked_squares => "There are no unlocked squares there to fill."
    })
  }
}

fn App.advance_fill(edit self, now: Duration) {
  edit current = @fill else return
  current.work(slice_effort, now, @time_limit)

  // A score that's being typed may change the verdict. Until then, the panel gives it.
  if @prompt is not none { return }
  verdict = notices.final_verdict(current) else return
  @notice = @notice.with_verdict(verdict)
  @fill = none
}

pub fn App.keep_looking(edit self, now: Duration) {
  if edit @fill is some(current) { current.keep_looking(now) }
}

pub fn App.polish_fill(edit self, now: Duration) {
  if edit @fill is some(current) { current.start_polishing(now) }
}

pub fn App.keep_fill(edit self) {
  // Any score that was given during the fill stays.
  claim identical(@editor.document.lexicon, (old @editor).document.lexicon)
  claim identical(@editor.document.own_scores, (old @editor).document.own_scores)
  claim match (old @fill)?.proposal {
    some(offered) => @editor.grid() == offered.after
    none => identical(@editor, old @editor)
  }

  accepted = @fill?.proposal else {
    @tell("Nothing was kept, since no fill was on offer.")
    return
  }

  @editor.keep(accepted)
  (@fill, @region) = (none, Region.new())
  @tell("The fill is kept.")
}

// Stops the search, and rejects anything that it found.
pub fn App.drop_fill(edit self) {
  claim identical(@editor, old @editor) and @fill is none

  @tell(
    if @fill?.proposal is not none {
      "The fill is rejected."
    } else {
      "Stopped, with nothing decided."
    }
  )

  @fill = none
}
