// The list of keys.
import extra/term_ui as ui
import extra/tui { Style }

data Topic { title: Text, keys: List<(Text, Text)> }

const left_topics = [
  Topic {
    title: "Grid",
    keys: [
      ("a to z", "type a letter"),
      ("Bksp Del", "erase"),
      ("arrows", "move"),
      ("Space", "turn across or down"),
      ("Tab", "next entry (Shift: back)"),
      (". or #", "add or remove a block"),
      ("%", "change how blocks mirror"),
      ("!", "lock or unlock the entry"),
      ("^Z ^Y", "undo, redo"),
    ],
  },
  Topic {
    title: "Words",
    keys: [
      ("[ ]", "select (or PgUp, PgDn)"),
      ("Enter", "place the selected word"),
      ("=", "score or add a word"),
      (">", "set the lowest score"),
      ("^O", "load a word list"),
    ],
  },
]

const right_topics = [
  Topic {
    title: "Fill",
    keys: [
      (",", "mark a box, corner to corner"),
      (";", "mark or unmark the entry"),
      ("Esc", "clear marks, or stop"),
      ("^F", "fill marked empty squares"),
      ("^R", "also replace unlocked ones"),
      ("^P", "polish: find the best fill"),
      ("", "With no marks, the whole grid"),
    ],
  },
  Topic {
    title: "Puzzle",
    keys: [
      ("'", "write the entry's clue"),
      ("^T ^A", "title, author"),
      ("^S", "save puzzle and scores"),
      ("^Q", "quit"),
    ],
  },
]

pub fn show() {
  ui.dialog("help", "Keys", width: :fixed(78), () => {
    ui.row(gap: 1, () => {
      topics(left_topics, key_width: 9)
      topics(right_topics, key_width: 6)
    })

    ui.text(
      "A word's room is how many words it leaves its tightest crossing. "
        + "A small letter in the grid is the only one that fits there.",
      style: Style { dim: true },
    )
  })
}

fn topics(listed: [Topic], key_width: Size) {
  ui.column(width: :fill, () => {
    for topic in listed {
      ui.label(topic.title, style: Style { bold: true })
      for (key, meaning) in topic.keys {
        ui.row(() => {
          ui.label(key, style: Style { color: :cyan }, width: :fixed(key_width))
          ui.label(meaning)
        })
      }

      ui.label("")
    }
  })
}
