// What the panel shows while a fill is being looked for, or is on offer.
import extra/term_ui as ui
import extra/tui { Style }
import ./fill { Fill }
import ./quality { Quality }

const heading = Style { bold: true }
const muted = Style { dim: true }

// The rows that everything but the names of the near repeats can need.
const reserved_rows = 9

pub fn show(current: Fill) {
  ui.with_size((_, rows) => {
    status(current)
    if current.proposal is some(offered) {
      figures(offered.quality, repeat_rows: max(rows - reserved_rows, 1))
    }

    keys(current)

    offered = current.proposal else return
    ui.separator()
    ui.label("New entries, the weakest first", style: muted)
    for (score, word) in offered.new_entries() { ui.label("{"{score}".pad_start(3)} {word}") }
  })
}

fn status(current: Fill) {
  match current.status {
    :searching(started) => {
      ui.spinner(title: "Searching, {(ui.elapsed() - started).seconds()}s")
      ui.label("{current.search.dead_ends.with_commas()} dead ends so far", style: muted)
    }
    :found => ui.text("Here's a fill.", style: heading)
    :ruled_out => ui.text("There's no other fill{current.caveat()}.", style: heading)
    :out_of_time => {
      ui.text("Ran out of time.", style: heading)
      ui.text(
        if current.proposal is none { "A fill may still exist." } else { "There may be more." }
      )
    }
  }
}

fn figures(rating: Quality, repeat_rows: Size) {
  ui.label(match rating.weakest() {
    some((score, count)) => "Weakest: {score} ({count.with_noun("entry", "entries")})"
    none => "It completes no entry"
  })

  pairs = rating.near_repeats.map(pair => "{pair.shorter.utf8_lossy()}/{pair.longer.utf8_lossy()}")
  if pairs.is_empty() { return ui.label("No near repeats") }
  ui.column(height: :at_most(repeat_rows), () => {
    ui.text("{pairs.size.with_noun("near repeat", "near repeats")}: {pairs.join(", ")}")
  })
}

fn keys(current: Fill) {
  if current.proposal is not none { ui.label("Enter  keep it") }
  if current.status is :found { ui.label("^F     find another") }
  if current.status is :out_of_time { ui.label("^F     search for longer") }
  ui.label(if current.proposal is none { "Esc    stop" } else { "Esc    reject it" })
}
