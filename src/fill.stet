// One attempt to fill a region: a search with a time limit, and the last answer that it gave. Its
// parts polish that answer, and recover from a score.
//
// Times are counted from the start of the session.
part fill/polishing, fill/recovery

import ./bar { Goal }
import ./drafts { Draft, Drafts }
import ./grid { Grid, Letter }
import ./lexicon { Lexicon }
import ./patcher { Patcher }
import ./proposal { Proposal, Request }
import ./quality { Entries, Quality }
import ./search { Search }
import ./slots { Slot }
import ./word_list { Word }

// Which of the marked squares get new letters.
pub type Scope = empty_squares | unlocked_squares

pub type Status =
  | searching(started: Duration)
  | found
  | out_of_time
  // There's no fill, or none but those that were already proposed, or in polishing, none better.
  | ruled_out

pub type Fill {
  pub readonly status: Status,
  pub readonly scope: Scope,
  pub readonly request: Request,
  pub readonly proposal: Proposal? = none,
  pub readonly search: Search,
  pub readonly polish: Polish? = none,
  // Every fill that has been on offer, and in polishing, the setter's letters too, until they're
  // ruled out.
  drafts: Drafts = Drafts.new(),
  // This is only kept from a score until the drafts have been checked against it.
  withdrawn: Withdrawn? = none,
}
  // Nothing is called impossible until the search has run out of things to try. A search that has
  // run out of time still has some.
  claim (@status is :ruled_out) == (@search.progress is :exhausted)
  claim if @status is :out_of_time { @search.progress is :searching }
  // The search has ruled out no solution, apart from the answers that it has already given, and in
  // polishing, those that are no better than what's on offer.
  claim identical(
    @search.goal(),
    @polish.map(_ => Goal {
      entries: @request.entries(),
      lexicon: @request.lexicon,
      to_beat: @proposal?.quality,
    }),
  )
  claim every letters: List<Letter> {
    if @request.is_solved_by(letters) and @search.wants(letters) {
      @search.has_given(letters) or @search.could_find(letters)
    }
  }
  claim if @proposal is none or @polish is not none {
    @search.is_first() and @search.progress is not :found(_)
  }
  // What's on offer was checked against what was asked, with the latest scores.
  claim if @proposal is some(offered) { identical(offered.request, @request) }
  // Once polishing has a fill on offer, that only gives way to a better one, until a score changes.
  claim every method except [rejudge] { @is_no_worse_than(old self) }
  claim every method except [rejudge] { identical(@request, old @request) }
  claim every method {
    @scope == old @scope and (old @polish is none or @polish is not none)
  }

// The square is in an entry, and has nothing that this kind of fill has to keep.
pub spec fn is_fillable(start: Grid, scope: Scope, at: Size) -> Bool {
  (any slot: Slot { slots.is_entry(start.shape(), slot) and slot.squares.has(at) })
    and match start.squares.get(at) {
      some(:empty) => true
      some(:filled(_, :unlocked)) => scope == :unlocked_squares
      else => false
    }
}

// Returns the marked squares that a fill is to write in. One that's in no entry is left alone.
pub fn open_squares(start: Grid, marked: Set<Size>, scope: Scope) -> List<Size> {
  claim every at: Size {
    result.has(at) == (marked.has(at) and is_fillable(start, scope, at))
  }

  all = slots.of(start)
  var in_entries = Set<Size>()
  for index, slot in all {
    invariant every at: Size {
      in_entries.has(at) == any done in 0..index { all[done].squares.has(at) }
    }

    in_entries.extend(slot.squares)
  }

  prove every at: Size {
    if in_entries.has(at) { at < start.squares.size and start.squares[at] is not :block }
  }

  in_order = marked.keys().sorted()
  prove every at: Size { in_order.has(at) == marked.has(at) }
  in_order.filter(
    at => in_entries.has(at) and match scope {
      :empty_squares => start.squares[at] is :empty
      :unlocked_squares => not start.squares[at].is_locked()
    }
  )
}

// Returns none if there's nothing to fill.
pub fn Fill.start(
  before: Frozen<Grid>,
  lexicon: Frozen<Lexicon>,
  marked: Set<Size>,
  scope: Scope,
  now: Duration,
) -> Fill? {
  claim every at: Size {
    (result is some(started) and started.request.open.has(at))
      == (marked.has(at) and is_fillable(before.value, scope, at))
  }

  claim if result is some(started) {
    identical(started.request.before, before)
      and identical(started.request.lexicon, lexicon)
      and started.scope == scope
  }

  open = open_squares(before.value, marked, scope)
  if open.is_empty() { return none }
  request = Request { before, open, lexicon }
  Fill { status: :searching(now), scope, search: search_for(request, now, none), request }
}

fn search_for(request: Request, now: Duration, judged: Entries?) -> Search {
  claim result.progress is :searching and result.is_first()
  claim identical(result.goal(), judged.map(entries => Goal { entries, lexicon: request.lexicon }))
  claim every letters: List<Letter> {
    if request.is_solved_by(letters) { result.could_find(letters) }
  }

  var cleared = copy request.before.value
  cleared.write_open(request.open, none)

  // So whatever would solve the request is among the answers that the search is to look for.
  prove request.is_posed_by(cleared, request.open, request.lexicon)

  // The time is the seed, so that asking again gives another fill.
  Search.new(cleared, request.open, request.lexicon, u64.wrap(now.micros()), judged)
}

// Searches for about this much effort, if it's searching.
pub fn Fill.work(edit self, effort: Int, now: Duration, time_limit: Duration) {
  // It doesn't go on past its time, and doesn't give up before then. But once a score has been
  // checked, it may go back to what it was doing before.
  claim if old @status is :searching(started) and @search.progress is :searching {
    @status == (if now - started >= time_limit { :out_of_time } else { old @status })
      or @has_recovered_since(old self)
  }

  :searching(started) = @status else return
  if @is_checking_drafts() {
    @offer_draft(@drafts.check(@request, effort))
  } else if @polish is not none and @proposal is not none {
    // The patcher makes most of the gains in a large region, but only the search can end.
    @advance_search(effort.ceil_div(3))
    if @status is :searching(_) { @advance_patcher(effort * 2 / 3) }
  } else {
    @advance_search(effort)
  }

  if @status is :searching(_) and now - started >= time_limit { @status = :out_of_time }
}

fn Fill.advance_search(edit self, effort: Int) {
  proved require @status is :searching(_)
  claim if @search.progress is :searching { @status == old @status }
  claim if @status is :searching(_) { @search.progress is :searching }

  @search.work(effort)
  match @search.progress {
    :searching => {}
    :exhausted => @status = :ruled_out
    :found(_) if @polish is none => {
      @status = :found
      @proposal = record(edit @drafts, @request, @search.solution())
    }
    :found(_) => {
      letters = @search.solution()
      @search.resume()
      @offer_improvement(letters)
    }
  }
}

// Checks a new fill, and adds it to the drafts.
fn record(edit had: Drafts, request: Request, letters: [Letter]) -> Proposal {
  found = Proposal.checked(request, letters) else panic("the search broke a rule of fills")
  had.push(Draft { letters: Frozen.of(copy letters), quality: found.quality })
  found
}

// The setter is only told that there's no fill if this is true.
pub fn Fill.is_impossible(self) -> Bool {
  claim if result {
    every letters: List<Letter> { not @request.is_solved_by(letters) }
  }

  @status is :ruled_out and @proposal is none
}

// Looks for another fill, or carries on from where the time ran out.
pub fn Fill.keep_looking(edit self, now: Duration) {
  if @status is not (:found | :out_of_time) { return }
  @search.look_again()
  @status = :searching(now)
}

// Returns the words that follow a verdict if it was reached while a remembered list was missing.
pub fn Fill.caveat(self) -> Text {
  missing = @request.lexicon.lists.sources().filter(list => list.is_missing)
  if missing.is_empty() { return "" }
  " without {missing.map(list => list.name).join(" and ")}, which couldn't be loaded"
}
