// What the setter is told below the grid, and the wording of the longer notices.
import ./editor { Document }
import ./fill { Fill }
import ./grid { Letter }
import ./lexicon { Lexicon }
import ./slots { Slot }
import ./word_list { Scored }

pub type Notice { pub readonly text: Text, is_about_score: Bool = false }

pub fn Notice.new(take text: Text) -> Notice { Notice { text } }

// `words` already have the new score.
pub fn about_score(scored: Scored, words: Lexicon) -> Notice {
  ban = if words.allows(scored.word) { "" } else { ", so it isn't allowed" }
  Notice { text: "{scored.word} scores {scored.score}{ban}.", is_about_score: true }
}

// A verdict may follow from a score, so it's added to what that did. It replaces any other notice.
pub fn Notice.with_verdict(self, take verdict: Text) -> Notice {
  Notice(if @is_about_score { "{@text}\n{verdict}" } else { verdict })
}

// Returns the verdict of a fill that has ended with nothing to offer.
pub fn final_verdict(current: Fill) -> Text? {
  if current.is_impossible() {
    impossible(current)
  } else if current.are_own_letters_best() {
    "Your letters are the best fill{current.caveat()}. Nothing has changed."
  } else {
    none
  }
}

fn impossible(failed: Fill) -> Text {
  // The setter is only told this if no letters at all would do.
  proved require every letters: List<Letter> { not failed.request.is_solved_by(letters) }

  kept = match failed.scope {
    :empty_squares => "your letters"
    :unlocked_squares => "the locked and unmarked letters"
  }

  cause = if failed.search.hopeless is some(slot) {
    " {slot.name()} runs out of words."
  } else {
    ""
  }

  "Impossible{failed.caveat()}: no allowed words fill that around {kept}.{cause}"
}

// Says which of these crossings are complete and aren't allowed. Nothing else would, since only
// empty squares are shaded.
pub fn about_non_words(document: Document, crossings: [Slot]) -> Text {
  non_words = crossings.filter_map(crossing => {
    word = try crossing.entry(document.grid.value)
    if document.lexicon.allows(word) { none } else { (crossing.name(), word) }
  })

  (name, word) = non_words.first() else return ""
  rest = match non_words.size - 1 {
    0 => ""
    1 => " Nor is 1 more crossing."
    else => " Nor are {non_words.size - 1} more crossings."
  }

  "{name} is now {word}, which isn't an allowed word.{rest}"
}
