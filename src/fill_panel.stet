// What the panel shows while a fill is being looked for, or is on offer.
import extra/term_ui as ui
import extra/tui { Style }
import ./fill { Fill }
import ./proposal { Proposal }
import ./quality { Quality }

const heading = Style { bold: true }
const muted = Style { dim: true }

// The panel has this many rows on an 80 by 24 terminal, when the puzzle has a title, an author and
// marks. Whatever can grow is cut short, so that the figures fit in them.
const fewest_rows = 12

pub fn show(current: Fill) {
  ui.with_size((_, rows) => {
    spare = max(rows - fewest_rows, 0) / 3
    ui.column(height: :at_most(5 + spare), () => status(current))
    if current.proposal is some(offered) { figures(offered.quality, 3 + spare, Style {}) }
    if current.polish?.start is some(start) {
      ui.label("It started from", style: muted)
      figures(start.quality, 1 + spare, muted)
    }

    keys(current)

    // This only gets the rows that are left, or a long list would squeeze what's above it.
    if current.proposal is some(offered) { ui.column(height: :fill, () => new_entries(offered)) }
  })
}

fn new_entries(offered: Proposal) {
  ui.separator()
  ui.label("New entries, the weakest first", style: muted)
  for (score, word) in offered.new_entries() { ui.label("{"{score}".pad_start(3)} {word}") }
}

fn status(current: Fill) {
  is_polishing = current.polish is not none
  match current.status {
    :searching(started) => {
      activity = if is_polishing { "Polishing" } else { "Searching" }
      ui.spinner(title: "{activity}, {(ui.elapsed() - started).seconds()}s")
      ui.label("{current.search.dead_ends.with_commas()} dead ends so far", style: muted)
    }
    :found => ui.text("Here's a fill.", style: heading)
    :ruled_out if current.is_impossible() =>
      ui.text("Impossible{current.caveat()}.", style: heading)
    :ruled_out if current.has_best() =>
      ui.text("This is the best fill{current.caveat()}.", style: heading)
    :ruled_out => ui.text("There's no other fill{current.caveat()}.", style: heading)
    :out_of_time => {
      ui.text("Ran out of time.", style: heading)
      ui.text(match current.proposal {
        none if current.is_trying_own_letters() =>
          "A better fill may exist. Your letters are still being checked."
        none => "A fill may still exist."
        some(_) if is_polishing => "A better fill may exist."
        some(_) => "There may be more."
      })
    }
  }
}

fn figures(rating: Quality, repeat_rows: Size, style: Style) {
  weakest = match rating.weakest() {
    some((score, count)) => "Weakest: {score} ({count.with_noun("entry", "entries")})"
    none => "It completes no entry"
  }

  ui.label(weakest, style: style)
  pairs = rating.near_repeats.map(pair => "{pair.shorter.utf8_lossy()}/{pair.longer.utf8_lossy()}")
  if pairs.is_empty() { return ui.label("No near repeats", style: style) }
  ui.column(height: :at_most(repeat_rows), () => {
    ui.text(
      "{pairs.size.with_noun("near repeat", "near repeats")}: {pairs.join(", ")}",
      style: style,
    )
  })
}

fn keys(current: Fill) {
  if current.proposal is not none { ui.label("Enter  keep it") }
  if current.status is :found { ui.label("^F     find another") }
  if current.status is :out_of_time {
    ui.label(
      if current.polish is none { "^F     search for longer" } else { "^P ^F  search for longer" }
    )
  }

  if current.polish is none { ui.label("^P     polish") }

  // These share a row, since on 80 by 24 another would push a figure or an entry out of view.
  ending = if current.proposal is none { "stop" } else { "reject it" }
  ui.label("Esc    {ending.pad_end(12)}=  score")
}
