// The rules of a fill. The search only suggests letters, and they reach the setter's grid by way of
// a Proposal, which can't exist unless it keeps these rules.
//
// The checks are plain on purpose, and share neither the search's index nor its reasoning.
import ./grid { Grid, Letter }
import ./lexicon { Lexicon }
import ./slots { Slot }

pub data Request {
  before: Frozen<Grid>,
  // The squares to be given letters.
  open: List<Size>,
  lexicon: Frozen<Lexicon>,
}

pub type Proposal { pub readonly request: Request, pub readonly after: Grid }
  claim grid.has_same_locked_squares(@request.before.squares, @after.squares)
  claim changes_only_open_squares(@request, @after)
  claim has_good_entries(@request, @after)

// Returns none if the letters, which are for the open squares in order, would break a rule.
pub fn Proposal.checked(take request: Request, letters: [Letter]) -> Proposal? {
  claim if result is some(accepted) { identical(accepted.request, old request) }

  if letters.size != request.open.size { return none }
  var after = copy request.before.value
  for index, at in request.open {
    invariant grid.has_same_locked_squares(request.before.squares, after.squares)

    after.write(at, letters[index]) catch _ { return none }
  }

  if not changes_only_open_squares(request, after) { return none }
  if not has_good_entries(request, after) { return none }
  Proposal { request, after }
}

// Returns the score and the word of each complete entry that the fill wrote in, the lowest first.
pub fn Proposal.new_entries(self) -> List<(Int, Text)> {
  open = Set.of(@request.open)
  var entries = List<(Int, Text)>()
  for slot in slots.of(@after) {
    if not slot.squares.any(at => open.has(at)) { continue }
    word = slot.pattern(@after)
    if @request.lexicon.score(word) is some(score) { entries.push((score, word)) }
  }

  entries.sorted()
}

fn changes_only_open_squares(request: Request, after: Grid) -> Bool {
  before = request.before.squares
  after.squares.size == before.size and every at, square in after.squares {
    if request.open.has(at) {
      square is :filled(_, _) and before[at] is not :block
    } else {
      square == before[at]
    }
  }
}

// Each entry through an open square is an allowed word, or can still become one, and that word is
// nowhere else in the grid.
fn has_good_entries(request: Request, after: Grid) -> Bool {
  all = slots.of(after)
  every index, slot in all {
    not slot.squares.any(at => request.open.has(at))
      or has_word(request.lexicon.value, after, all, index)
  }
}

fn has_word(lexicon: Lexicon, after: Grid, all: [Slot], index: Int) -> Bool {
  words = lexicon.shelves[all[index].squares.size].value
  any id, score in words.scores {
    score >= lexicon.min_score
      and fits(after, all[index], words.word(id))
      and every other, slot in all { other == index or not spells(after, slot, words.word(id)) }
  }
}

fn fits(after: Grid, slot: Slot, word: [u8]) -> Bool {
  word.size == slot.squares.size and every position, at in slot.squares {
    after.squares[at] is :empty or after.squares[at].letter() == word[position]
  }
}

fn spells(after: Grid, slot: Slot, word: [u8]) -> Bool {
  fits(after, slot, word) and slot.squares.all(at => after.squares[at] is not :empty)
}
