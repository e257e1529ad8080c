// Improves a fill by refilling a patch of it at a time, around one of its poorer entries.
//
// A search of a whole grid spends its time on its last few guesses, and seldom mends an earlier
// one. This finds better fills far sooner, though it can never show that there are none.
import random
import ./grid { Direction, Grid, Letter }
import ./proposal { Proposal, Request }
import ./quality { Entries, Quality }
import ./search { Search }
import ./slots { Slot }

// The squares in a patch, and the dead ends after which it's given up. Most patches are small and
// quick, but some weak entries only go if the whole of a 15 by 15 changes.
const patch_sizes = (8, 400)
const patiences = (30, 1_000)

// This share of the patches have to lose one of their weakest entries, which rules out far more
// than asking for any gain. The rest make the gains that are left where those can't be avoided.
const bold_share = 0.85

// A patch's search is given this much effort at a time.
const step_effort = 10_000

// A search for better letters in some of the open squares, with the entries that they affect.
data Patch { squares: List<Size>, entries: Entries, search: Search, patience: Int }

pub type Patcher {
  // The fill that's being improved.
  filled: Grid,
  patch: Patch? = none,
  rng: random.Rng,
}

pub fn Patcher.new(start: Grid, seed: u64) -> Patcher {
  Patcher { filled: start, rng: random.new(seed) }
}

// Spends about this much effort. If it finds a better fill, it returns a letter for every square.
pub fn Patcher.improve(edit self, best: Proposal, effort: Int) -> List<Letter>? {
  if @filled != best.after { (@filled, @patch) = (best.after, none) }
  (request, targets) = (best.request, @poorest_first(best))
  var left = effort, improved: List<Letter>? = none
  while left > 0 and not targets.is_empty() {
    edit patch = @patch else {
      target = targets[@mostly_small((1, targets.size)) - 1]
      @patch = @patch_around(target, request)
      left -= request.lexicon.size() + 50 * @filled.squares.size
      continue
    }

    spent = patch.search.effort()
    patch.search.work(step_effort)
    left -= max(patch.search.effort() - spent, step_effort)
    if patch.search.progress is :found(_) {
      letters = patch.search.solution()
      @filled.write_open(patch.squares, letters)
      patch.search.raise_bar(quality_of(@filled, patch.entries, request))
      improved = letters
    } else if patch.search.progress is :exhausted or patch.search.dead_ends > patch.patience {
      @patch = none
    }
  }

  improved
}

// Returns the fill's own entries: those in a near repeat, and then the rest by their scores.
fn Patcher.poorest_first(edit self, best: Proposal) -> List<Slot> {
  repeated = Set.of(best.quality.near_repeats.flat_map(pair => [pair.shorter, pair.longer]))
  var rated = best.request.entries().own.map(slot => {
    word = slot.pattern(best.after)
    score = best.request.lexicon.score(word) else panic("a fill's entries are allowed")
    (if repeated.has(word.bytes) { 0 } else { score }, slot)
  })

  @rng.shuffle(edit rated)
  rated.sorted_by(((rank, _)) => rank).map(((_, slot)) => slot)
}

// Returns a number in this range, with both ends included. Each doubling is as likely as the last.
fn Patcher.mostly_small(edit self, range: (Int, Int)) -> Int {
  (low, high) = range
  (F64(low) * (F64(high + 1) / F64(low)).pow(@rng.float())).floor().to_int_clamped(low, high)
}

fn Patcher.patch_around(edit self, target: Slot, request: Request) -> Patch {
  squares = @squares_near(target, Set.of(request.open))
  entries = Entries.of(@filled, squares)
  var cleared = copy @filled
  cleared.write_open(squares, none)

  // It's given all of the open squares, so that every entry that sticks out stays completable.
  var search = Search.new(cleared, request.open, request.lexicon, u64(@rng.below(1 << 60)), entries)
  current = quality_of(@filled, entries, request)
  search.raise_bar(if @rng.chance(bold_share) { a_step_above(current) } else { current })
  Patch { squares, entries, search, patience: @mostly_small(patiences) }
}

// Spreads out at random from a square of the entry, and returns the open squares that it reaches.
fn Patcher.squares_near(edit self, target: Slot, open: Set<Size>) -> List<Size> {
  count = @mostly_small(patch_sizes)
  center = target.squares[@rng.below(target.squares.size)]
  var chosen = List<Size>(), seen = Set.of([center]), edge: List<Size> = [center]
  while chosen.size < count and not edge.is_empty() {
    at = edge.swap_remove(@rng.below(edge.size))
    if open.has(at) { chosen.push(at) }
    for direction in Direction.all {
      for next in [@filled.open_before(at, direction), @filled.open_after(at, direction)] {
        if next is some(beside) and seen.add(beside) { edge.push(beside) }
      }
    }
  }

  chosen
}

// Returns the poorest quality that has the same near repeats, and one fewer of the weakest entries.
fn a_step_above(current: Quality) -> Quality {
  (weakest, count) = current.weakest() else return current
  total = current.at_most[quality.max_score]
  Quality {
    ..current,
    at_most: List.filled_by(current.at_most.size, level => {
      if level < weakest { 0 } else if level == weakest { count - 1 } else { total }
    }),
  }
}

fn quality_of(filled: Grid, entries: Entries, request: Request) -> Quality {
  Quality.of(filled, entries, request.lexicon.value) else panic("a fill's entries are allowed")
}
