// The state of the whole workbench. This module knows nothing about the screen or the keys.
import ./editor { Editor }
import ./region { Region }
import ./slots
import ./suggestions { Suggestion }
import ./survey { Outlook, Survey }

// How much work is done between looks at the keyboard. It takes a few hundredths of a second.
const slice_effort = 1_000_000

// The words for one of the survey's slots, and which of them is selected.
pub data Choices { slot: Size, words: Frozen<List<Suggestion>>, selected: Size = 0 }

pub type App {
  pub editor: Editor,
  // What the last key did, or why it did nothing.
  pub notice: Text = "",
  region: Region = Region.new(),
  pub readonly survey: Survey,
  // These come from the last survey to finish, so that the shading doesn't flicker.
  pub readonly outlooks: List<Outlook>,
  // This is none while the survey is at work, or if the cursor isn't in a slot with an empty
  // square.
  pub readonly choices: Choices? = none,
  // The editor's revision that `survey` is about, or none before the first.
  surveyed: Int? = none,
}

pub fn App.new(take editor: Editor) -> App {
  App {
    survey: Survey.new(editor.document.grid, editor.document.lexicon),
    outlooks: List.filled(editor.grid().squares.size, Outlook {}),
    editor,
  }
}

pub fn App.has_work(self) -> Bool { @surveyed != @editor.revision or not @survey.is_finished() }

// Does a slice of whatever work is left. Call it after each key, and for as long as there's work.
pub fn App.work(edit self) {
  if @has_work() { @advance_survey() }
  if @survey.is_finished() { @update_choices() }
}

fn App.advance_survey(edit self) {
  @choices = none
  if @surveyed != @editor.revision {
    @survey = Survey.new(@editor.document.grid, @editor.document.lexicon)
    @surveyed = @editor.revision
  }

  @survey.work(slice_effort)
  if @survey.is_finished() { @outlooks = @survey.outlooks() }
}

fn App.update_choices(edit self) {
  slot = slots.find(@survey.network.slots.value, @editor.cursor.at, @editor.cursor.direction)
  if slot == @choices?.slot { return }
  @choices = slot.map(current => Choices {
    slot: current,
    words: Frozen.of(suggestions.ranked(@survey.network, @editor.grid(), current)),
  })
}

pub fn App.selected_suggestion(self) -> Suggestion? {
  choices = try @choices
  try choices.words.value.get(choices.selected)
}

// Moves the selection down the list, stopping at either end.
pub fn App.select_later(edit self, count: Int) {
  if edit @choices is some(choices) and not choices.words.is_empty() {
    choices.selected = (choices.selected + count).clamp(0, choices.words.size - 1)
  }
}

pub fn App.place_suggestion(edit self) {
  (some(chosen), some(slot)) = (@selected_suggestion(), @editor.slot()) else {
    @notice = "There's no suggestion to place."
    return
  }

  @editor.place(slot, chosen.word)
}

pub fn App.marked(self) -> Set<Size> { @region.squares(@editor.grid().width, @editor.cursor.at) }

pub fn App.mark_corner(edit self) {
  @region.mark_corner(@editor.grid().width, @editor.cursor.at)
  if @region.anchor is not none { @notice = "Move to the opposite corner, and press , again." }
}

pub fn App.mark_entry(edit self) {
  @region.toggle(@editor.grid().run_through(@editor.cursor.at, @editor.cursor.direction))
}

pub fn App.clear_marks(edit self) { @region = Region.new() }
