// Looks for letters for some empty squares, a little at a time so that it can be stopped.
//
// It tries a letter in a square, and if that leads nowhere, rules the letter out and goes on. So it
// only runs out of things to try when there's no answer. The claims say that in the terms of
// coverage.stet.
part coverage

import random
import ./bar { Bar, Goal }
import ./candidates
import ./grid { Grid, Letter }
import ./lexicon { Lexicon }
import ./network { Checkpoint, Conflict, Network, Plan }
import ./proposal { Request }
import ./quality { Entries, Quality }
import ./shelf { alphabet_size }
import ./slots { Slot }

pub type Progress =
  | searching
  // A letter for each of the open squares, in their order.
  | found(List<Letter>)
  // Everything has been ruled out, apart from the answers that were already found, and any that
  // wouldn't beat the bar.
  | exhausted

// A letter that's being tried, and how to take it back.
data Guess { at: Size, letter: Letter, before: Checkpoint }

// The search starts again after this many dead ends, with what it has learned about which slots are
// hard. Each run is half as long again as the last, so one of them is sure to finish.
const first_run = 50

// After this many dead ends, it stops trying to spare the neighbors.
const neighbor_patience = 2_000

// After this many dead ends, it stops trying for an answer like the one that it was asked to
// follow.
const model_patience = 2_000

// A word counts twice as much as one whose score is this much lower.
const points_to_double = 6.0

const worth: List<F64> = List.filled_by(101, score => (F64(score) / points_to_double).exp2())

pub type Search {
  pub readonly progress: Progress = :searching,
  pub readonly dead_ends: Int = 0,
  // A slot that was seen to have no word before any letter was tried.
  pub readonly hopeless: Slot? = none,
  network: Network,
  open: List<Size>,
  // The other squares of the slots through `open`. They get letters too, to show that those slots
  // can be completed, but aren't part of the answer.
  beyond: List<Size>,
  // The slots through `open` that are still to be included.
  needed: List<Size>,
  // The slots that cross `beyond`, and are still to be included. An answer that leaves them a word
  // is better, but they can't be the reason that there's no answer.
  neighbors: List<Size>,
  spares_neighbors: Bool,
  // The network as it was before any neighbor or guess.
  base: Checkpoint,
  guesses: List<Guess> = [],
  // For each slot, one more than the number of times that it has run out of words.
  conflicts: List<Int>,
  run_length: Int = first_run,
  restart_at: Int = first_run,
  earlier_answers: List<List<Letter>> = [],
  // Until the next answer, this grid's letters are tried first.
  model: Grid? = none,
  // Only a search that polishes has this.
  bar: Bar?,
  rng: random.Rng,
}
  claim @has_ordered_checkpoints()
  claim if @bar is some(bar) { bar.is_for(@network) }
  // Slots are included before any guess is made.
  claim @needed.is_empty() or (@guesses.is_empty() and @base.changes == @network.changes())
  claim @neighbors.is_empty() or (@guesses.is_empty() and @spares_neighbors)
  claim every method {
    @network.has_setting_of((old self).network) and @open == old @open
  }

// Each of the `open` squares has to be in a slot, and one that isn't empty keeps its letter. A
// search that's given entries to judge is one that polishes. It can be told to beat a fill, and it
// doesn't spare the neighbors.
pub fn Search.new(
  start: Grid,
  take open: List<Size>,
  words: Frozen<Lexicon>,
  seed: u64,
  judged: Entries? = none,
) -> Search {
  claim result.progress is :searching and result.is_first()
  claim identical(result.goal(), judged.map(entries => Goal { entries, lexicon: words }))
  claim every request: Request {
    every letters: List<Letter> {
      if request.is_posed_by(start, old open, words) and request.is_solved_by(letters) {
        result.could_find(letters)
      }
    }
  }

  network = Network.new(start, words)
  needed = slots_through(network, open)
  squares = Set.of(needed.keys().flat_map(slot => network.slots[slot].squares))
  beyond = squares.difference(Set.of(open)).keys().filter(at => start.squares[at] is :empty)
  neighbors = if judged is none {
    slots_through(network, beyond).difference(needed)
  } else {
    Set<Size>()
  }

  prove every request: Request {
    every letters: List<Letter> {
      if request.is_posed_by(start, open, words) and request.is_solved_by(letters) {
        plan_of(letters, words.value, network.slots.value, open)
          .completes(start, words.value, network.slots.value)
      }
    }
  } by {
    solution_is_a_plan(request, letters, start, network.slots.value)
  }

  prove every letters: List<Letter> {
    every slot in needed.keys() {
      plan_of(letters, words.value, network.slots.value, open).id(slot) is not none
    }
  }

  Search {
    open,
    beyond,
    needed: needed.keys(),
    neighbors: neighbors.keys(),
    spares_neighbors: not neighbors.is_empty(),
    base: network.checkpoint(),
    conflicts: List.filled(network.slots.size, 1),
    bar: judged.map(entries => Bar.new(entries, network)),
    rng: random.new(seed),
    network,
  }
}

// Looks for any way to complete the slots that stick out of `open`, whose squares all have letters.
pub fn Search.for_completion(
  filled: Grid,
  take open: List<Size>,
  words: Frozen<Lexicon>,
) -> Search {
  // Sparing the neighbors would be wasted, since no letter that it finds goes in the grid. A search
  // that judges entries doesn't spare them, and with none to judge, it takes any answer.
  Search.new(filled, open, words, seed: 0, judged: Entries { own: [], others: [] })
}

fn slots_through(network: Network, squares: [Size]) -> Set<Size> {
  claim every slot in result {
    any at in squares {
      network.slots_at.value.get(at) is some(through) and through.has(slot)
    }
  }

  var found = Set<Size>()
  for at in squares { found.extend(network.slots_at[at]) }

  found
}

// Works until it has an answer or knows that there's none, or has spent about this much effort.
pub fn Search.work(edit self, effort: Int) {
  claim @is_first() == (old self).is_first() and identical(@goal(), (old self).goal())
  claim every letters: List<Letter> { @has_given(letters) == (old self).has_given(letters) }
  claim every letters: List<Letter> {
    if (old self).could_find(letters) and (old self).wants(letters) { @could_find(letters) }
  }

  var end = @effort() + effort
  while @progress is :searching and @effort() < end {
    if not @needed.is_empty() {
      @include_needed()
    } else if not @neighbors.is_empty() {
      @include_neighbor()
    } else if @meets_bar() {
      @guess()
      end -= @open.size  // Choosing a square is work too.
    }
  }
}

// The work done so far.
pub fn Search.effort(self) -> Int { @network.effort + (@bar?.effort else 0) }

fn Search.include_needed(edit self) {
  claim @keeps_plans_of(old self)

  slot = @needed.pop() else return
  @network.include(slot) catch conflict {
    (@progress, @hopeless) = (:exhausted, @network.slots[conflict.slot])
  }

  @network.commit()
  @base = @network.checkpoint()
}

fn Search.include_neighbor(edit self) {
  proved require @needed.is_empty()
  claim @keeps_plans_of(old self)

  if @neighbors.pop() is some(slot) { @network.try_include(slot) }
}

// After an answer, returns a letter for every square of the grid. Those beyond the open squares
// show how the slots that stick out can be completed.
pub fn Search.solution(self) -> List<Letter> {
  require @progress is :found(_)

  @network.letters.map(letters => candidates.first_letter(letters))
}

// After an answer, goes on to look for a different one.
pub fn Search.look_again(edit self) {
  claim if old @progress is not :found(_) { identical(self, old self) }
  claim identical(@goal(), (old self).goal())
  claim every letters: List<Letter> {
    if (old self).could_find(letters) and @wants(letters) and not @has_given(letters) {
      @could_find(letters)
    }
  }

  claim every letters: List<Letter> {
    if (old self).has_given(letters) { @has_given(letters) }
  }

  :found(answer) = @progress else return
  @earlier_answers.push(answer)
  @progress = :searching
  @restart()
}

// It won't give these answers, which an earlier search gave.
pub fn Search.skip(edit self, take answers: List<List<Letter>>) {
  claim @progress == old @progress and identical(@goal(), (old self).goal())
  claim every letters: List<Letter> {
    if (old self).could_find(letters) or (old self).has_given(letters) {
      @could_find(letters) or @has_given(letters)
    }
  }

  @earlier_answers.append(answers)
}

// Tries to make the next answer like this grid. That rules nothing out.
pub fn Search.follow(edit self, take model: Grid) { @model = model }

// From now on, an answer has to be better than this. It mustn't be worse than the last one to beat.
pub fn Search.raise_bar(edit self, take to_beat: Quality) {
  edit bar = @bar else panic("the search is one that polishes")
  bar.raise(to_beat)
  @resume()
}

// After an answer, goes back to searching from there. It finds the same one unless the bar is
// raised.
pub fn Search.resume(edit self) {
  if @progress is :found(_) { @progress = :searching }
}

// Returns true if the bar has no objection to what still fits. Otherwise it rules something out.
fn Search.meets_bar(edit self) -> Bool {
  proved require @needed.is_empty() and @neighbors.is_empty()
  claim @keeps_plans_of(old self)
  claim if result { @needed.is_empty() and @neighbors.is_empty() }

  edit bar = @bar else return true
  match bar.judge(@network) {
    :no_objection => return true
    :out_of_reach => @backtrack()
    :needs_score(slot, floor) => @network.require_score(slot, floor) catch conflict {
      @conflicts[conflict.slot] += 1
      @backtrack()
    }
  }

  false
}

fn Search.guess(edit self) {
  proved require @needed.is_empty() and @neighbors.is_empty()
  claim @keeps_plans_of(old self)

  var square = @hardest_of(@open)
  if square is none {
    answer = @open.map(at => candidates.first_letter(@network.letters[at]))
    prove every plan: Plan {
      if @network.allows(plan) { answer_in(plan.letters, @open) == answer }
    } by {
      prove every at in @open {
        at < @network.letters.size and plan.has_one_of(at, @network.letters[at])
      }
    }

    if @earlier_answers.has(answer) { return @backtrack() }
    square = @hardest_of(@beyond)
    if square is none { (@progress, @model) = (:found(answer), none) }
  }

  at = square else return
  letter = @model_letter(at) else @best_letter(at)
  @try_letter(at, letter) catch conflict {
    @conflicts[conflict.slot] += 1
    @backtrack()
  }
}

fn Search.try_letter(edit self, at: Size, letter: Letter) fails Conflict {
  proved require @needed.is_empty() and @neighbors.is_empty()
  claim @keeps_plans_of(old self)
  claim if fails { @network.allows_nothing() }

  @guesses.push(Guess { at, letter, before: @network.checkpoint() })
  @network.restrict(at, candidates.only(letter))
}

// Rules out the last guess, and the one before it if that leaves nothing, and so on.
fn Search.backtrack(edit self) {
  proved require @needed.is_empty() and @neighbors.is_empty()
  proved require @is_at_dead_end()
  claim @keeps_plans_of(old self)

  @dead_ends += 1
  while not @guesses.is_empty() {
    invariant @keeps_plans_of(old self) and @is_at_dead_end()
    invariant @network.has_setting_of((old self).network) and @open == old @open

    @rule_out_last_guess() catch conflict {
      @conflicts[conflict.slot] += 1
      continue
    }

    if @spares_neighbors and @dead_ends > neighbor_patience {
      @forget_neighbors()
    } else if @dead_ends >= @restart_at {
      @run_length += @run_length / 2
      @restart()
    }

    return
  }

  if @spares_neighbors { @forget_neighbors() } else { @progress = :exhausted }
}

fn Search.rule_out_last_guess(edit self) fails Conflict {
  proved require @is_at_dead_end()
  claim @keeps_plans_of(old self)
  claim if fails { @network.allows_nothing() }

  wrong = @guesses.pop() else panic("there's a guess")
  @network.roll_back(wrong.before)
  prove every plan: Plan {
    if (old self).leads_to(plan)
        and @wants(plan.letters)
        and not @spares_neighbors
        and @network.allows(plan) {
      plan.letters.get(wrong.at) != wrong.letter
    }
  }

  prove @keeps_plans_of(old self)
  others = ~candidates.only(wrong.letter)
  prove every letter: Letter {
    letter == wrong.letter or candidates.has_letter(others, letter)
  }

  @network.restrict(wrong.at, others)
}

fn Search.restart(edit self) {
  claim @keeps_plans_of(old self)

  if @guesses.first() is some(first) { @network.roll_back(first.before) }
  @guesses.clear()
  @restart_at = @dead_ends + @run_length
}

// This also forgets each letter that was ruled out, since a neighbor may have been the reason.
fn Search.forget_neighbors(edit self) {
  proved require @spares_neighbors and @neighbors.is_empty()
  claim @keeps_plans_of(old self)

  @network.roll_back(@base)
  @guesses.clear()
  @spares_neighbors = false
}

// Returns the undecided square that has the least choice, for the trouble that its slots have
// given.
fn Search.hardest_of(self, squares: [Size]) -> Size? {
  claim if result is none {
    every at in squares {
      at < @network.letters.size and @network.letters[at].count_ones() == 1
    }
  }

  var hardest: Size? = none, least = F64.infinity()
  for at in squares {
    letters = @network.letters[at].count_ones()
    if letters == 1 { continue }
    var fewest = Int.max_value(), conflicts = 0
    for slot in @network.slots_at[at] {
      fitting = @network.words[slot] else continue
      fewest = min(fewest, fitting.count)
      conflicts += @conflicts[slot]
    }

    choice = F64(letters) * F64(fewest).sqrt() / F64(conflicts)
    if hardest is none or choice < least { (hardest, least) = (at, choice) }
  }

  hardest
}

fn Search.model_letter(self, at: Size) -> Letter? {
  letter = try (try @model).squares[at].letter()
  fits = (@network.letters[at] & candidates.only(letter)) != 0
  if fits and @dead_ends <= model_patience { letter } else { none }
}

// Returns a letter that leaves many good words both ways. Chance makes each run different.
fn Search.best_letter(edit self, at: Size) -> Letter {
  var promise = [1.0; alphabet_size]
  for slot in @network.slots_at[at] {
    if @network.words[slot] is none { continue }
    var totals = [0.0; alphabet_size]
    @network.each_word_at(slot, at, (letter, score) => totals[letter - 'A'] += worth[score])
    for letter, total in totals { promise[letter] *= total }
  }

  for edit each in promise { each *= (3.0 * @rng.float()).exp2() }
  best = promise.find_max_by(each => each) else panic("the alphabet isn't empty")
  u8(best) + 'A'
}
