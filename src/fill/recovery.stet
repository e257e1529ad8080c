// What goes back on offer after a score, or when polishing starts.
//
// Either one takes the fill off offer, puts the drafts in order and starts a new search. The search
// then waits until the highest draft that's an allowed fill is on offer, or there's none. That's
// usually settled at once, but `Fill.work` carries on with it if a draft needs a trial.
part of fill

// The grid that a score took off offer, and what the fill was doing then.
data Withdrawn { offer: Grid, status: Status }

// A score had taken the fill off offer, and now one is on offer again. Only then can the status go
// back to an earlier one.
spec fn Fill.has_recovered_since(self, earlier: Fill) -> Bool {
  earlier.withdrawn is not none and @withdrawn is none and @proposal is not none
}

// Carries on in the same squares, with words that differ by this one's score. Nothing that the
// search ruled out still counts, since the score may have let it in.
pub fn Fill.rejudge(edit self, lexicon: Frozen<Lexicon>, word: Word, now: Duration) {
  claim identical(@request, Request { ..old @request, lexicon })

  if @proposal.take() is some(offered) {
    @withdrawn = Withdrawn { offer: offered.after, status: @status }
  }

  if @withdrawn is not none or @status is :found | :ruled_out { @status = :searching(now) }
  is_let_in = lexicon.allows(word) and not @request.lexicon.allows(word)
  @request.lexicon = lexicon

  entries = @request.entries()
  @drafts.rejudge(entries, lexicon.value)
  if edit @polish is some(polish) {
    polish.patcher = patcher_for(@request, now)
    if edit polish.start is some(start) { start.rejudge(entries, lexicon.value) }
    @drafts.raise_own_letters(@request, entries, let_in: if is_let_in { word } else { none })
    @drafts.rank()
  }

  @search = search_for(@request, now, @polish.map(_ => entries))
  @offer_draft(@drafts.check_top(@request))
}

// A draft is only a fill if the entries that stick out can be completed. Until that's settled,
// nothing is offered, since it might be worse than the draft.
fn Fill.is_checking_drafts(self) -> Bool { @proposal is none and not @drafts.stack.is_empty() }

pub fn Fill.is_trying_own_letters(self) -> Bool {
  @polish is not none
    and @proposal is none
    and @drafts.stack.last() is some(top)
    and @request.open.all(at => @request.before.squares[at].letter() == top.letters.value[at])
}

// Takes the result of checking the drafts, and puts the top one on offer if it passed.
fn Fill.offer_draft(edit self, take checked: Proposal?) {
  proved require @proposal is none and @search.progress is :searching
  proved require if checked is some(draft) { identical(draft.request, @request) }
  claim @search.progress == old @search.progress
  claim @status == old @status or @has_recovered_since(old self)

  var allowed = checked

  // The starting fill is settled first, though one that was passed over may be better.
  if allowed is not none and edit @polish is some(polish) and polish.start is none {
    polish.start = @drafts.stack.last()
    @drafts.rank()
    allowed = @drafts.check_top(@request)
  }

  if allowed is some(best) and @polish is not none {
    _ = @offer_if_better(best)
  } else if allowed is some(latest) {
    @search.skip(@drafts.stack.map(draft => draft.answer(@request)))
    @proposal = latest
  }

  if not @is_checking_drafts() { @resume_after_score() }
}

// If a score has left the same fill on offer, it doesn't set off a search for another. Otherwise
// the search looks for one like it, so that most of the setter's reading and of the polishing isn't
// lost.
fn Fill.resume_after_score(edit self) {
  proved require @search.progress is :searching

  before = @withdrawn.take() else return
  if @proposal?.after != before.offer { return @search.follow(before.offer) }
  match before.status {
    :searching(_) | :out_of_time => @status = before.status
    :found | :ruled_out => if @polish is none { @status = :found }
  }
}
