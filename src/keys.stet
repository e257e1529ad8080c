// What each key does.
import io
import extra/term_ui as ui
import extra/tui { Key, Mods }
import ./app { App }
import ./files
import ./grid { Letter }
import ./prompts

const page_size = 10

// Returns false if the key means nothing.
pub fn press(edit app: App, key: Key, mods: Mods) -> Bool {
  // The screen's library redraws at this key.
  if (key, mods) is (:char('l'), :ctrl) { return false }

  // Moving about leaves the notice, since a search's verdict can arrive at any moment.
  warning = app.warning.take()
  if warning is not none { app.clear_notice() }
  if app.prompt is none and move(edit app, key, mods) { return true }

  app.clear_notice()
  match (key, mods) {
    (:escape, :plain) | (:char('c'), :ctrl) if app.prompt is not none => app.prompt = none
    _ if app.prompt is not none => app.tell("Press Enter or Esc first.")
    (:char('q'), :ctrl) => quit(edit app, is_sure: warning == :unsaved_work)
    (:char('?') | :function(1), :plain) => app.shows_help = true
    (:char('='), :plain) => prompts.ask(edit app, :word_score)
    _ if app.fill is not none => steer_fill(edit app, key, mods)
    (:char('s'), :ctrl) => save(edit app, overwrites: warning == :changed_on_disk)
    else => return edit_grid(edit app, key, mods) catch refusal {
      app.tell(refusal.message)
      true
    }
  }

  true
}

fn quit(edit app: App, is_sure: Bool) {
  if is_sure or app.files.is_saved(app.editor.document) { return ui.quit() }
  app.warning = :unsaved_work
  app.tell("There are unsaved changes. ^S saves them, and ^Q again quits without them.")
}

fn save(edit app: App, overwrites: Bool) {
  name = app.files.puzzle_path.display()
  app.files.save_puzzle(app.editor.document, overwrites) catch e {
    reason: Text = match e {
      io.Error(problem) => "{problem}"
      files.ChangedOnDisk(_) => {
        app.warning = :changed_on_disk
        "something else has changed {name}. ^S again replaces it."
      }
    }

    return app.tell("Not saved: {reason}\nCtrl-C quits and leaves a rescued copy.")
  }

  caveat = app.files.save_scores(app.editor) catch e {
    return app.tell("Saved {name}, but not your scores: {e.message}")
  }

  app.tell(if caveat is some(text) { "Saved {name}. {text}" } else { "Saved {name}." })
}

fn move(edit app: App, key: Key, mods: Mods) -> Bool {
  match (key, mods) {
    (:left, :plain) => app.move(-1, 0)
    (:right, :plain) => app.move(1, 0)
    (:up, :plain) => app.move(0, -1)
    (:down, :plain) => app.move(0, 1)
    (:char(' '), :plain) => app.turn()
    (:tab, :plain) => app.skip_slots(1)
    (:tab, :shift) => app.skip_slots(-1)
    else => return false
  }

  true
}

fn steer_fill(edit app: App, key: Key, mods: Mods) {
  match (key, mods) {
    (:enter, :plain) => app.keep_fill()
    (:escape, :plain) | (:char('z' | 'c'), :ctrl) => app.drop_fill()
    (:char('f' | 'r'), :ctrl) => app.keep_looking(ui.elapsed())
    (:char('p'), :ctrl) => app.polish_fill(ui.elapsed())
    else => app.tell("Finish with this fill first.")
  }
}

fn edit_grid(edit app: App, key: Key, mods: Mods) -> Bool {
  match (key, mods) {
    (:char(char), :plain) if letter_of(char) is some(letter) =>
      app.change((edit editor) => editor.type_letter(letter))
    (:char('.' | '#'), :plain) => app.change((edit editor) => editor.toggle_block())
    (:char('%'), :plain) => app.change((edit editor) => editor.change_mirror())
    (:char('!'), :plain) => {
      is_locked = app.change((edit editor) => editor.toggle_lock())
      app.tell(if is_locked { "Locked." } else { "Unlocked." })
    }
    (:char('['), :plain) => app.select_later(-1)
    (:char(']'), :plain) => app.select_later(1)
    (:page_up, :plain) => app.select_later(-page_size)
    (:page_down, :plain) => app.select_later(page_size)
    (:enter, :plain) => app.place_suggestion()
    (:char(','), :plain) => app.mark_corner()
    (:char(';'), :plain) => app.mark_entry()
    (:escape, :plain) => app.clear_marks()
    (:char('f'), :ctrl) => app.start_fill(:empty_squares, ui.elapsed())
    (:char('r'), :ctrl) => app.start_fill(:unlocked_squares, ui.elapsed())
    (:char('p'), :ctrl) => {
      app.start_fill(:unlocked_squares, ui.elapsed())
      app.polish_fill(ui.elapsed())
    }
    (:char('>'), :plain) => prompts.ask(edit app, :min_score)
    (:char('\'' | '"'), :plain) => prompts.ask_for_clue(edit app)
    (:char('t'), :ctrl) => prompts.ask(edit app, :title)
    (:char('a'), :ctrl) => prompts.ask(edit app, :author)
    (:char('o'), :ctrl) => prompts.ask(edit app, :word_list)
    // Some terminals send Ctrl-H for Backspace.
    (:backspace, :plain) | (:char('h'), :ctrl) => app.change((edit editor) => editor.backspace())
    (:delete, :plain) => app.change((edit editor) => editor.erase())
    (:char('z'), :ctrl) => {
      is_undone = app.change((edit editor) => editor.undo())
      app.tell(if is_undone { "Undone." } else { "Nothing to undo." })
    }
    (:char('y'), :ctrl) => {
      is_redone = app.change((edit editor) => editor.redo())
      app.tell(if is_redone { "Redone." } else { "Nothing to redo." })
    }
    else => return false
  }

  true
}

fn letter_of(char: Char) -> Letter? {
  byte = try u8.of(Int(char))
  Letter.of(byte.upper_ascii())
}
