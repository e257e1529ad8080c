// The state of the whole workbench. This module knows nothing about the screen or the keys.
import ./editor { Editor }
import ./survey { Outlook, Survey }

// How much work is done between looks at the keyboard. It takes a few hundredths of a second.
const slice_effort = 1_000_000

pub type App {
  pub editor: Editor,
  // What the last key did, or why it did nothing.
  pub notice: Text = "",
  pub readonly survey: Survey,
  // These come from the last survey to finish, so that the shading doesn't flicker.
  pub readonly outlooks: List<Outlook>,
  // The editor's revision that `survey` is about, or none before the first.
  surveyed: Int? = none,
}

pub fn App.new(take editor: Editor) -> App {
  App {
    survey: Survey.new(editor.grid(), editor.document.lexicon),
    outlooks: List.filled(editor.grid().squares.size, Outlook {}),
    editor,
  }
}

pub fn App.has_work(self) -> Bool { @surveyed != @editor.revision or not @survey.is_finished() }

// Does a slice of whatever work is left. Call it after each key, and for as long as there's work.
pub fn App.work(edit self) {
  if not @has_work() { return }
  if @surveyed != @editor.revision {
    @survey = Survey.new(@editor.grid(), @editor.document.lexicon)
    @surveyed = @editor.revision
  }

  @survey.work(slice_effort)
  if @survey.is_finished() { @outlooks = @survey.outlooks() }
}
