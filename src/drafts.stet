// The fills that the setter has had, and the order in which they go back on offer.
//
// They're a stack, and the highest that's an allowed fill is the one to offer. In a plain fill
// that's the latest, and in polishing, they're ranked so that it's the best. A draft is only
// letters. It has to pass the check again to be offered, since the words may have changed.
import ./grid { Letter }
import ./lexicon { Lexicon }
import ./proposal { Proposal, Request }
import ./quality { Entries, Quality }
import ./search { Search }
import ./slots
import ./word_list { Word }

// There's a letter for every square. Those in the grid's other empty squares are a guess at how
// the entries that stick out can be completed.
pub data Draft { letters: Frozen<List<Letter>>, quality: Quality }

// Returns its letters in the open squares.
pub fn Draft.answer(self, request: Request) -> List<Letter> {
  request.open.map(at => @letters.value[at])
}

pub fn Draft.rejudge(edit self, entries: Entries, words: Lexicon) {
  @quality.rejudge(@letters.value, entries, words)
}

// Returns none unless the open squares have letters that make allowed words, which the setter
// doesn't have in other entries.
fn own_letters(request: Request, entries: Entries) -> Draft? {
  before = request.before.value
  if request.open.any(at => before.squares[at] is :empty) { return none }
  used = Set.of(entries.others)
  if entries.own.any(slot => used.has(slot.pattern(before).bytes)) { return none }
  Draft {
    letters: Frozen.of(before.squares.map(square => square.letter() else 'A')),
    quality: try Quality.of(before, entries, request.lexicon.value),
  }
}

// Returns whether the word is free, and matches the setter's letters in an entry through the open
// squares.
fn could_use(request: Request, entries: Entries, word: Word) -> Bool {
  (before, open) = (request.before.value, Set.of(request.open))
  not entries.others.has(word.bytes) and slots.of(before).any(slot => {
    slot.squares.size == word.size
      and slot.squares.any(at => open.has(at))
      and every position, letter in slot.pattern(before).bytes {
        letter == '.' or letter == word[position]
      }
  })
}

pub type Drafts {
  // The top one is on offer, or is the next to be checked.
  pub readonly stack: List<Draft> = [],
  // A search for another way to complete the entries that stick out of the top one.
  trial: Search? = none,
}

pub fn Drafts.new() -> Drafts { Drafts {} }

pub fn Drafts.push(edit self, take draft: Draft) {
  @stack.push(draft)
  @trial = none
}

fn Drafts.find(self, draft: Draft, request: Request) -> Size? {
  answer = draft.answer(request)
  @stack.find_last_where(each => each.answer(request) == answer)
}

// Puts the draft on top, or if it's here already, moves it there.
fn Drafts.raise(edit self, take draft: Draft, request: Request) {
  known = @find(draft, request)
  @push(if known is some(at) { @stack.remove(at) } else { draft })
}

// Puts the fill that polishing starts from on top. That's the better of the setter's letters and
// the fill on offer, and their letters win a tie.
pub fn Drafts.raise_starting_fill(edit self, request: Request, entries: Entries, has_offer: Bool) {
  own = own_letters(request, entries) else return
  top = copy @stack.last()
  @raise(own, request)
  if has_offer and top is some(offered) and offered.quality.is_better_than(own.quality) {
    @raise(offered, request)
  }
}

// Puts the setter's letters on top after a score, so that they win a tie in the ranking. `let_in`
// is the word, if the score has newly allowed it.
pub fn Drafts.raise_own_letters(edit self, request: Request, entries: Entries, let_in: Word?) {
  own = own_letters(request, entries) else return

  // Checking them takes the fill off offer. So once they've been ruled out, they only get another
  // chance from a word that they could use.
  if @find(own, request) is not none
      or (let_in is some(word) and could_use(request, entries, word)) {
    @raise(own, request)
  }
}

// Judges the drafts by new scores, and drops those with an entry that's no longer allowed.
pub fn Drafts.rejudge(edit self, entries: Entries, words: Lexicon) {
  for edit draft in @stack { draft.rejudge(entries, words) }
  @stack.retain(draft => draft.quality.at_most[words.min_score - 1] == 0)
  @trial = none
}

// Puts the best on top. Of equal ones, the higher stays higher.
pub fn Drafts.rank(edit self) {
  @stack.sort_with((lower, higher) => higher.quality.is_better_than(lower.quality))
  @trial = none
}

// Drops drafts until the top one is an allowed fill, and returns that. Returns none if there are
// none left, or if it needs more than about this much effort.
pub fn Drafts.check(edit self, request: Request, effort: Int) -> Proposal? {
  claim if result is some(allowed) { identical(allowed.request, request) }

  if edit @trial is some(trial) {
    trial.work(effort)
    if trial.progress is :searching { return none }
    top = @stack.pop() else panic("a trial is of the top draft")
    if trial.progress is :found(_) {
      letters = trial.solution()
      if Proposal.checked(request, letters) is some(allowed) {
        @push(Draft { ..top, letters: Frozen.of(letters) })
        return allowed
      }
    }

    @trial = none
  }

  @check_top(request)
}

// Returns the top draft if it's an allowed fill as it stands. This never searches, so it can be
// done while a key is handled. If the draft needs a trial, that's left for `check`.
pub fn Drafts.check_top(edit self, request: Request) -> Proposal? {
  claim if result is some(allowed) { identical(allowed.request, request) }

  if @trial is not none { return none }
  top = try @stack.last()
  allowed = Proposal.checked(request, top.letters.value)
  if allowed is none { @trial = trial_of(top, request) }
  allowed
}

fn trial_of(draft: Draft, request: Request) -> Search {
  var filled = copy request.before.value
  filled.write_open(request.open, draft.letters.value)
  Search.for_completion(filled, request.open, request.lexicon)
}
