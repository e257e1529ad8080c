// The rules of a fill. The search only suggests letters, and they reach the setter's grid by way of
// a Proposal, which can't exist unless it keeps these rules.
//
// The checks are plain on purpose, and share neither the search's index nor its reasoning.
import ./grid { Grid, Letter }
import ./lexicon { Lexicon }
import ./quality { Entries, Quality }
import ./slots { Slot }

pub data Request {
  before: Frozen<Grid>,
  // The squares to be given letters.
  open: List<Size>,
  lexicon: Frozen<Lexicon>,
}

pub fn Request.entries(self) -> Entries { Entries.of(@before.value, @open) }

pub spec fn Request.writes_in(self, slot: Slot) -> Bool {
  slots.is_entry(@before.value.shape(), slot) and any at in slot.squares { @open.has(at) }
}

// The setter has completed this entry, and the fill leaves it alone.
pub spec fn Request.keeps_whole(self, slot: Slot) -> Bool {
  slots.is_entry(@before.value.shape(), slot)
    and not @writes_in(slot)
    and slot.is_complete(@before.value)
}

// A solution has a letter for each square of the grid. It gives each entry through an open square
// an allowed word that no other entry has, at its whole length. So those that stick out of the
// region can all be completed together. Its letters in other empty squares mean nothing.
pub spec fn Request.is_solved_by(self, letters: [Letter]) -> Bool {
  letters.size == @before.squares.size
    and (every at, square in @before.squares {
      if square is :filled(letter, _) and not @open.has(at) { letters[at] == letter }
    })
    and (every slot: Slot {
      if @writes_in(slot) { @lexicon.value.is_allowed(slot.word_in(letters)) }
    })
    and every slot: Slot {
      every other: Slot {
        if @writes_in(slot) and other != slot and (@writes_in(other) or @keeps_whole(other)) {
          slot.word_in(letters) != other.word_in(letters)
        }
      }
    }
}

// `cleared` is the request's grid with its open squares emptied, and the rest is the same.
pub spec fn Request.is_posed_by(self, cleared: Grid, open: [Size], words: Frozen<Lexicon>) -> Bool {
  @open == open
    and identical(@lexicon, words)
    and cleared.shape() == @before.value.shape()
    and every at, square in cleared.squares {
      if open.has(at) { square is :empty } else { square == @before.squares[at] }
    }
}

pub type Proposal {
  pub readonly request: Request,
  pub readonly after: Grid,
  pub readonly quality: Quality,
  solution: ProofOnly<List<Letter>>,
}
  claim grid.has_same_locked_squares(@request.before.squares, @after.squares)
  claim @request.is_solved_by(@solution) and writes_only_open_squares(@request, @solution, @after)

spec fn writes_only_open_squares(request: Request, solution: [Letter], after: Grid) -> Bool {
  after.shape() == request.before.value.shape() and every at, square in after.squares {
    if request.open.has(at) {
      square is :filled(letter, _) and solution.get(at) == letter
    } else {
      square == request.before.squares[at]
    }
  }
}

// Returns none if the letters, one for each of the grid's squares, would break a rule.
pub fn Proposal.checked(take request: Request, letters: [Letter]) -> Proposal? {
  claim if result is some(accepted) { identical(accepted.request, old request) }

  if not is_solution(request, letters) { return none }
  var after = copy request.before.value
  for index, at in request.open {
    invariant every each, square in after.squares {
      if request.open[..index].has(each) {
        square is :filled(letter, _)
          and letters[each] == letter
          and request.before.squares[each] is not :block
      } else {
        square == request.before.squares[each]
      }
    }

    after.write(at, letters[at]) catch _ { return none }
  }

  rating = try Quality.of(after, request.entries(), request.lexicon.value)
  Proposal { request, after, quality: rating, solution: proof_only(letters) }
}

// Any fill is better than none.
pub fn Proposal.beats(self, other: Proposal?) -> Bool {
  if other is some(rival) { @quality.is_better_than(rival.quality) } else { true }
}

// Returns the score and the word of each complete entry that the fill wrote in, the lowest first.
pub fn Proposal.new_entries(self) -> List<(Int, Text)> {
  open = Set.of(@request.open)
  var entries = List<(Int, Text)>()
  for slot in slots.of(@after) {
    if not slot.squares.any(at => open.has(at)) { continue }
    word = slot.pattern(@after)
    if @request.lexicon.score(word) is some(score) { entries.push((score, word)) }
  }

  entries.sorted()
}

fn is_solution(request: Request, letters: [Letter]) -> Bool {
  claim if result { request.is_solved_by(letters) }

  (before, open) = (request.before.value, Set.of(request.open))
  if letters.size != before.squares.size { return false }
  if any at, square in before.squares {
    square is :filled(letter, _) and not open.has(at) and letters[at] != letter
  } {
    return false
  }

  all = slots.of(before)
  words = all.map(slot => slot.squares.map(at => u8(letters[at])))
  is_written = all.map(slot => slot.squares.any(at => open.has(at)))
  is_complete = all.map(slot => slot.squares.all(at => before.squares[at] is :filled(_, _)))
  prove every index, slot in all { is_written[index] == request.writes_in(slot) }
  for index, word in words {
    invariant every done in 0..index {
      if is_written[done] {
        request.lexicon.value.is_allowed(words[done]) and every other in 0..words.size {
          other == done
            or not (is_written[other] or is_complete[other])
            or words[other] != words[done]
        }
      }
    }

    if not is_written[index] { continue }
    is_repeated = any other, rival in words {
      other != index and (is_written[other] or is_complete[other]) and rival == word
    }

    if is_repeated or not request.lexicon.allows(word) { return false }
  }

  true
}

spec fn fits(after: Grid, slot: Slot, word: [u8]) -> Bool {
  word.size == slot.squares.size and every position, at in slot.squares {
    after.squares.get(at) is some(square)
      and (square is :empty or square is :filled(letter, _) and letter == word[position])
  }
}

// The harm that all this is to prevent, in terms of the grid that the setter gets. An entry that
// has changed is an allowed word or can still become one, and no other entry spells that word.
pub proof fn changed_entries_are_good(accepted: Proposal, slot: Slot) {
  spec after = accepted.after
  spec word = slot.word_in(accepted.solution)

  require slots.is_entry(after.shape(), slot)
  require any at in slot.squares {
    after.squares.get(at) != accepted.request.before.squares.get(at)
  }

  claim accepted.request.lexicon.value.is_allowed(word) and fits(after, slot, word)
  claim every other: Slot {
    if slots.is_entry(after.shape(), other) and other != slot and other.is_complete(after) {
      not fits(after, other, word)
    }
  }

  prove accepted.request.writes_in(slot)
  prove every other: Slot {
    if slots.is_entry(after.shape(), other)
        and other.is_complete(after)
        and fits(after, other, word) {
      other.word_in(accepted.solution) == word
        and (accepted.request.writes_in(other) or accepted.request.keeps_whole(other))
    }
  }
}
