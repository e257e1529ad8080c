// The terms in which a search claims never to lose sight of a solution. None of this is built into
// the program.
part of search

// The search hasn't ruled out this solution, which has a letter for each square.
pub spec fn Search.could_find(self, letters: [Letter]) -> Bool {
  @leads_to(plan_of(letters, @network.lexicon.value, @network.slots.value, @open))
}

// It has moved on from an answer that has these letters in the open squares.
pub spec fn Search.has_given(self, letters: [Letter]) -> Bool {
  @earlier_answers.has(answer_in(letters, @open))
}

// It's still looking for its first answer, or is at it.
pub spec fn Search.is_first(self) -> Bool { @earlier_answers.is_empty() }

// It's not allowed to rule out these letters for their quality.
pub spec fn Search.wants(self, letters: [Letter]) -> Bool {
  if @goal() is some(goal) { goal.is_met_by(letters) } else { true }
}

pub spec fn Search.goal(self) -> Goal? { @bar?.goal }

spec fn answer_in(letters: [Letter], open: [Size]) -> List<Letter> {
  open.map(at => letters.get(at) else 'A')
}

// The number of changes that the network had before this guess, or after the last, has now.
spec fn Search.changes_before(self, guess: Int) -> Int {
  if @guesses.get(guess) is some(made) { made.before.changes } else { @network.changes() }
}

spec fn Search.has_ordered_checkpoints(self) -> Bool {
  every later in 0..=@guesses.size {
    @base.changes <= @changes_before(later)
      and every earlier in 0..later { @changes_before(earlier) <= @changes_before(later) }
  }
}

// The plan is a new answer that the search would come to. While it spares the neighbors, it may
// rule anything out, since it goes back to `base` before it gives up. After that, a plan can only
// be lost by a guess that it disagrees with, and so comes back when that guess is taken back.
spec fn Search.leads_to(self, plan: Plan) -> Bool {
  @progress is not :exhausted
    and not @has_given(plan.letters)
    and (every slot in @needed { plan.id(slot) is not none })
    and if @spares_neighbors {
      @network.allowed_at(@base.changes, plan)
    } else {
      @network.allowed_at(@changes_before(0), plan) and every index, guess in @guesses {
        if @network.allowed_at(guess.before.changes, plan)
            and plan.letters.get(guess.at) == guess.letter {
          @network.allowed_at(@changes_before(index + 1), plan)
        }
      }
    }
}

spec fn Search.keeps_plans_of(self, earlier: Search) -> Bool {
  @earlier_answers == earlier.earlier_answers
    and identical(@goal(), earlier.goal())
    and every plan: Plan {
      if earlier.leads_to(plan) and earlier.wants(plan.letters) { @leads_to(plan) }
    }
}

// No new answer that it wants agrees with all of the guesses.
spec fn Search.is_at_dead_end(self) -> Bool {
  every plan: Plan {
    not @network.allows(plan) or @has_given(plan.letters) or not @wants(plan.letters)
  }
}

// Gives each slot through an open square the id of the word that the letters spell there.
spec fn plan_of(letters: [Letter], words: Lexicon, all: [Slot], open: [Size]) -> Plan {
  Plan {
    letters,
    ids: all.map(slot => if slot.squares.any(at => open.has(at)) {
      some(id_of(words, slot.word_in(letters)))
    } else {
      none
    }),
  }
}

spec fn id_of(words: Lexicon, word: [u8]) -> Int {
  opaque

  claim if words.is_allowed(word) { words.allows_at(result, word) }

  count = words.shelves.get(word.size)?.scores.size else 0
  range_list(0, count).first_where(id => words.allows_at(id, word)) else 0
}

proof fn solution_is_a_plan(request: Request, letters: [Letter], start: Grid, all: [Slot]) {
  spec words = request.lexicon.value
  spec plan = plan_of(letters, words, all, request.open)

  require request.is_posed_by(start, request.open, request.lexicon), request.is_solved_by(letters)
  require network.are_entries(start, all)

  claim plan.completes(start, words, all)

  prove every index, slot in all {
    if plan.id(index) is some(id) {
      request.writes_in(slot)
        and words.allows_at(id, slot.word_in(letters))
        and not slot.is_complete(start)
    }
  }

  prove every index, slot in all {
    every other, rival in all {
      if other != index
          and plan.id(index) is not none
          and plan.id(other) == plan.id(index)
          and rival.squares.size == slot.squares.size {
        slot.word_in(letters) == rival.word_in(letters)
      }
    }
  }
}
