// The terms in which one fill is claimed to be better than another. None of this is built into the
// program.
part of quality

spec fn is_completed(before: Grid, open: [Size], slot: Slot) -> Bool {
  slots.is_entry(before.shape(), slot)
    and every at in slot.squares { open.has(at) or before.squares.get(at) is not some(:empty) }
}

spec fn is_near_repeat(longer: [u8], shorter: [u8]) -> Bool {
  opaque

  shorter.size >= 3
    and longer.size > shorter.size
    and longer[..shorter.size] == shorter
    and is_ending(longer[shorter.size..], shorter[shorter.size - 1])
}

spec fn is_ending(added: [u8], last: u8) -> Bool {
  added == "S" or added == "ES" or added == "ED" or added == "ING" or (added == "D" and last == 'E')
}

// The pairs in which this word is the shorter, or the other word isn't one of the fill's own.
spec fn repeats_of(word: [u8], own: [List<u8>], others: [List<u8>]) -> Int {
  own.count(other => is_near_repeat(other, word))
    + others.count(other => is_near_repeat(other, word))
    + others.count(other => is_near_repeat(word, other))
}

pub spec fn count_repeats(own: [List<u8>], others: [List<u8>]) -> Int {
  own.sum(word => repeats_of(word, own, others))
}

spec fn count_at_most(scores: [Int], level: Int) -> Int { scores.count(score => score <= level) }

// Fewer of these scores are at some level or below it, and no more are at any lower one.
pub spec fn are_higher(scores: [Int], at_most: [Int]) -> Bool {
  any level in 0..at_most.size {
    count_at_most(scores, level) < at_most[level]
      and every lower in 0..level { count_at_most(scores, lower) <= at_most[lower] }
  }
}

pub spec fn Entries.words_in(self, letters: [Letter]) -> [List<u8>] {
  @own.map(slot => slot.word_in(letters))
}

pub spec fn Entries.scores_in(self, letters: [Letter], words: Lexicon) -> [Int] {
  @own.map(slot => words.score_of(slot.word_in(letters)))
}

// A fill with these letters would be better.
pub spec fn Quality.is_beaten_by(
  self,
  letters: [Letter],
  entries: Entries,
  words: Lexicon,
) -> Bool {
  opaque

  repeats = count_repeats(entries.words_in(letters), entries.others)
  repeats < @near_repeats.size
    or (repeats == @near_repeats.size and are_higher(entries.scores_in(letters, words), @at_most))
}

// Each word is the one that the entry ends up with, or is empty because it isn't known yet.
pub spec fn are_known_of(known: [List<u8>], final: [List<u8>]) -> Bool {
  known.size == final.size
    and every index, word in known { word.is_empty() or word == final[index] }
}

// The near repeats among the words that are known will all stay.
pub proof fn repeats_stay(known: [List<u8>], final: [List<u8>], others: [List<u8>]) {
  require are_known_of(known, final)
  claim count_repeats(known, others) <= count_repeats(final, others)

  first_repeats_stay(known, final, others, known.size)
}

proof fn first_repeats_stay(known: [List<u8>], final: [List<u8>], others: [List<u8>], count: Int) {
  require are_known_of(known, final), 0 <= count <= known.size
  claim known[..count].sum(word => repeats_of(word, known, others))
    <= final[..count].sum(word => repeats_of(word, final, others))
  decreases count

  if count > 0 {
    first_repeats_stay(known, final, others, count - 1)
    longer_words_stay(known, final, known[count - 1])
  }
}

proof fn longer_words_stay(known: [List<u8>], final: [List<u8>], word: [u8]) {
  require are_known_of(known, final)
  claim known.count(other => is_near_repeat(other, word))
    <= final.count(other => is_near_repeat(other, word))

  if known.size > 0 {
    longer_words_stay(known[..known.size - 1], final[..known.size - 1], word)
  }
}

pub spec fn are_within(scores: [Int], tops: [Int]) -> Bool {
  scores.size == tops.size and every index, score in scores { 0 <= score <= tops[index] }
}

// Lowering scores takes none away from a level or below it, and adds any that drops to there.
proof fn lower_scores_count(scores: [Int], tops: [Int], level: Int) {
  require are_within(scores, tops)
  claim count_at_most(scores, level) >= count_at_most(tops, level)
  claim every index, score in scores {
    if score <= level < tops[index] { count_at_most(scores, level) > count_at_most(tops, level) }
  }

  if scores.size > 0 {
    lower_scores_count(scores[..scores.size - 1], tops[..scores.size - 1], level)
  }
}

// If the highest possible scores only tie with a fill below `level`, then higher scores than that
// fill's can't give anything away there.
proof fn ties_leave_no_room(scores: [Int], tops: [Int], at_most: [Int], level: Int) {
  require are_within(scores, tops), are_higher(scores, at_most), 0 <= level <= at_most.size
  require every lower in 0..level { count_at_most(tops, lower) == at_most[lower] }
  claim level < at_most.size and count_at_most(tops, level) <= at_most[level]
  claim every index, score in scores { score >= min(tops[index], level) }

  prove every index, score in scores { score >= min(tops[index], level) } by {
    lower_scores_count(scores, tops, score)
  }
}

// Whatever beats a fill also beats any that's worse.
pub proof fn beats_worse(
  better: Quality,
  worse: Quality,
  letters: [Letter],
  entries: Entries,
  words: Lexicon,
) {
  require better.outranks(worse), better.is_beaten_by(letters, entries, words)
  claim worse.is_beaten_by(letters, entries, words)
}

pub spec fn Quality.outranks(self, other: Quality) -> Bool {
  @near_repeats.size < other.near_repeats.size
    or (@near_repeats.size == other.near_repeats.size and any level in 0..=max_score {
      @at_most[level] < other.at_most[level]
        and every lower in 0..level { @at_most[lower] == other.at_most[lower] }
    })
}
