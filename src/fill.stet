// One attempt to fill a region: a search with a time limit, and the last answer that it gave.
//
// Times are counted from the start of the session.
import ./grid { Grid }
import ./lexicon { Lexicon }
import ./proposal { Proposal, Request }
import ./search { Search }
import ./slots

// Which of the marked squares get new letters.
pub type Scope = empty_squares | unlocked_squares

pub type Status =
  | searching(started: Duration)
  | found
  | out_of_time
  // There's no fill, or none but those that were already proposed.
  | ruled_out

pub type Fill {
  pub readonly status: Status,
  pub readonly scope: Scope,
  pub readonly request: Request,
  pub readonly proposal: Proposal? = none,
  pub readonly search: Search,
}
  // Nothing is called impossible until the search has run out of things to try. A search that has
  // run out of time still has some.
  claim (@status is :ruled_out) == (@search.progress is :exhausted)
  claim if @status is :out_of_time { @search.progress is :searching }

// Returns the marked squares that a fill is to write in. One that's in no entry is left alone.
pub fn open_squares(start: Grid, marked: Set<Size>, scope: Scope) -> List<Size> {
  claim every at in result { marked.has(at) }

  in_entries = Set.of(slots.of(start).flat_map(slot => slot.squares))
  marked.keys()
    .sorted()
    .filter(
      at => in_entries.has(at) and match scope {
        :empty_squares => start.squares[at] is :empty
        :unlocked_squares => not start.squares[at].is_locked()
      }
    )
}

// Returns none if there's nothing to fill.
pub fn Fill.start(
  before: Frozen<Grid>,
  lexicon: Frozen<Lexicon>,
  marked: Set<Size>,
  scope: Scope,
  now: Duration,
) -> Fill? {
  claim if result is some(started) {
    every at in started.request.open { marked.has(at) }
  }

  open = open_squares(before.value, marked, scope)
  if open.is_empty() { return none }
  var cleared = copy before.value
  for at in open {
    cleared.write(at, none) catch _ { panic("an open square is neither a block nor locked") }
  }

  Fill {
    status: :searching(now),
    scope,
    // The time is the seed, so that asking again gives another fill.
    search: Search.new(cleared, open, lexicon, u64.wrap(now.micros())),
    request: Request { before, open, lexicon },
  }
}

// Searches for about this much effort, if it's searching.
pub fn Fill.work(edit self, effort: Int, now: Duration, time_limit: Duration) {
  :searching(started) = @status else return
  @search.work(effort)
  match @search.progress {
    :searching => if now - started >= time_limit { @status = :out_of_time }
    :exhausted => @status = :ruled_out
    :found(_) => {
      @status = :found
      @proposal = Proposal.checked(@request, @search.solution())
      if @proposal is none { panic("the search broke a rule of fills") }
    }
  }
}

// Looks for another fill, or carries on from where the time ran out.
pub fn Fill.keep_looking(edit self, now: Duration) {
  if @status is not (:found | :out_of_time) { return }
  @search.look_again()
  @status = :searching(now)
}
