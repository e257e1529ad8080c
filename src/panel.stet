// The panel beside the grid.
import extra/term_ui as ui
import extra/tui { Style }
import ./app { App, Choices }
import ./fill_panel
import ./slots { Slot }
import ./suggestions { Suggestion }
import ./survey
import ./tiles

const heading = Style { bold: true }
const warning = Style { color: :red }
const muted = Style { dim: true }

pub fn show(app: App) {
  written = app.editor.writing()
  unsaved = if app.files.is_saved(app.editor.document) { "" } else { " (unsaved)" }
  ui.label(" {app.files.puzzle_path.display()}{unsaved}", style: muted)
  if not written.title.is_empty() { ui.label(" {written.title}", style: heading) }
  if not written.author.is_empty() { ui.label(" by {written.author}", style: muted) }
  if app.fill is some(current) {
    ui.panel("Fill", height: :fill, () => fill_panel.show(current))
  } else {
    ui.panel("Entry", height: :fill, () => current_entry(app))
  }

  legend()
  words = app.editor.lexicon()
  ui.label(" {words.size().with_commas()} words, min score {words.min_score}", style: muted)
  marked = app.marked()
  if not marked.is_empty() {
    white = marked.count(at => app.editor.grid().squares[at] is not :block)
    ui.label(" {white.with_noun("square", "squares")} marked", style: muted)
  }

  ui.label(" Mirror: {app.editor.mirror.title}", style: muted)
}

fn current_entry(app: App) {
  slot = app.editor.slot() else return ui.text("There's no entry here.", style: muted)
  ui.label("{slot.name()} ({slot.squares.size})", style: heading)
  ui.label(slot.pattern(app.editor.grid()))
  if slot.entry(app.editor.grid()) is some(entry) {
    complete_entry(app, entry)
  } else if app.choices is some(choices) {
    stuck_crossings(choices.stuck)
    suggestion_list(choices)
  } else {
    ui.label("Working…", style: muted)
  }
}

fn complete_entry(app: App, entry: Text) {
  words = app.editor.lexicon()
  match words.score(entry) {
    some(score) if words.allows(entry) => ui.text("Its score is {score}.")
    some(score) => ui.text("Its score is {score}, so it isn't allowed.", style: warning)
    none => ui.text("It isn't in your word lists.", style: warning)
  }

  shown = app.editor.grid()
  all = slots.of(shown)
  if all.count(slot => slot.pattern(shown) == entry) > 1 {
    ui.text("It's repeated in the grid.", style: warning)
  }

  ui.separator()
  match app.editor.writing().clues.get(entry) {
    some(clue) => ui.text(clue)
    none => ui.text("Press ' to write its clue.", style: muted)
  }

  ui.spacer()
  clued = all.count(slot => app.editor.writing().clue(shown, slot) is not none)
  ui.label("{clued} of {all.size} entries have clues", style: muted)
}

fn stuck_crossings(stuck: [Slot]) {
  first = stuck.first() else return
  ui.text(
    if stuck.size == 1 {
      "{first.name()} has no word.\nThe figures leave it out."
    } else {
      "{first.name()} and {stuck.size - 1} more have no word. The figures leave them out."
    },
    style: warning,
  )
}

fn suggestion_list(choices: Choices) {
  words = choices.words.value
  if words.is_empty() { return ui.text("No allowed word matches.", style: warning) }
  fitting = words.count(each => not each.is_dead_end)
  if fitting == 0 { ui.text("No word fits the crossings.", style: warning) }
  suggestion_row(
    "{fitting.with_commas()} of {words.size.with_commas()} fit",
    "score",
    "room",
    muted,
  )
  ui.with_size((_, rows) => {
    first = (choices.selected - rows / 2).clamp(0, max(words.size - rows, 0))
    for at, each in words[first..].first_items(rows) {
      style = Style { reverse: first + at == choices.selected, dim: each.is_dead_end }
      suggestion_row(each.word, "{each.score}", room_text(each), style)
    }
  })
}

fn suggestion_row(word: Str, score: Str, room: Str, style: Style) {
  ui.row(() => {
    ui.label(word, style: style, width: :fill)
    ui.label(score, style: style, align: :right, width: :fixed(5))
    ui.label(room, style: style, align: :right, width: :fixed(6))
  })
}

fn room_text(suggestion: Suggestion) -> Text {
  match suggestion.room {
    _ if suggestion.is_dead_end => "dead"
    some(room) => "{room}"
    none => ""
  }
}

// Says what the shading means.
fn legend() {
  legend_row([(:thin, "≤{survey.thin_words} words"), (:tight, "≤{survey.tight_words} words")])
  legend_row([(:stuck, "no words"), (:needs_block, "needs a block")])
}

fn legend_row(meanings: [(survey.Pressure, Text)]) {
  var runs = List<tui.Run>()
  for (pressure, meaning) in meanings {
    tile = tiles.shade(pressure)
    runs.push(tui.Run { text: " {tile.text} ", style: tile.style })
    runs.push(tui.Run { text: " {meaning.pad_end(10)}", style: muted })
  }

  ui.styled_text(runs, wraps: false)
}
