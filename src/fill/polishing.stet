// Looking for the best fill. The search and the patcher then only give answers that are better than
// the last.
part of fill

pub data Polish {
  // The first fill to beat.
  start: Draft? = none,
  patcher: Patcher,
}

spec fn Fill.is_no_worse_than(self, earlier: Fill) -> Bool {
  if earlier.polish is not none and earlier.proposal is some(was) {
    @polish is not none
      and @proposal is some(offered)
      and (identical(offered, was) or offered.quality.outranks(was.quality))
  } else {
    true
  }
}

spec fn Fill.has_progress_of(self, earlier: Fill) -> Bool {
  @status == earlier.status
    and @search.progress == earlier.search.progress
    and (@polish is none) == (earlier.polish is none)
}

// Starts to look for the best fill of the same squares, or carries on from where the time ran out.
pub fn Fill.start_polishing(edit self, now: Duration) {
  if @polish is not none { return @keep_looking(now) }

  entries = @request.entries()
  @drafts.raise_starting_fill(@request, entries, has_offer: @proposal is not none)
  @proposal = none
  (@polish, @withdrawn) = (Polish { patcher: patcher_for(@request, now) }, none)

  // The old search has ruled out the fills that it gave, and one of those may be the best.
  @search = search_for(@request, now, entries)
  @status = :searching(now)
  @offer_draft(@drafts.check_top(@request))
}

fn patcher_for(request: Request, now: Duration) -> Patcher {
  Patcher.new(request.before.value, u64.wrap(now.micros()))
}

fn Fill.advance_patcher(edit self, effort: Int) {
  claim @has_progress_of(old self)

  edit polish = @polish else return
  best = @proposal else return
  if polish.patcher.improve(best, effort) is some(letters) { @offer_improvement(letters) }
}

fn Fill.offer_improvement(edit self, letters: [Letter]) {
  proved require @polish is not none
  claim @has_progress_of(old self)

  if not @offer_if_better(record(edit @drafts, @request, letters)) {
    panic("a polished fill is no better than the last")
  }

  if edit @polish is some(polish) and polish.start is none { polish.start = @drafts.stack.last() }
}

// Returns false if what's on offer is as good.
fn Fill.offer_if_better(edit self, take rival: Proposal) -> Bool {
  proved require @polish is not none and identical(rival.request, @request)
  claim @has_progress_of(old self)

  if not rival.beats(@proposal) { return false }
  prove every letters: List<Letter> {
    if @proposal is some(offered)
        and rival.quality.is_beaten_by(letters, @request.entries(), @request.lexicon.value) {
      offered.quality.is_beaten_by(letters, @request.entries(), @request.lexicon.value)
    }
  } by {
    quality.beats_worse(
      rival.quality,
      @proposal?.quality else rival.quality,
      letters,
      @request.entries(),
      @request.lexicon.value,
    )
  }

  @search.raise_bar(rival.quality)
  @proposal = rival
  true
}

// The setter is only told that a fill is the best if this is true.
pub fn Fill.has_best(self) -> Bool {
  claim if result {
    @proposal is some(best) and every letters: List<Letter> {
      not (@request.is_solved_by(letters)
        and best.quality.is_beaten_by(letters, @request.entries(), @request.lexicon.value))
    }
  }

  @polish is not none and @status is :ruled_out and @proposal is not none
}

pub fn Fill.are_own_letters_best(self) -> Bool {
  @has_best() and @proposal?.after == @request.before.value
}
