// The scores that the setter has given, which no list overrides.
import ./word_list { Score, Scored, Word }

// `revision` is the editor's when the score was given. That tells it from the same score given
// again, which has to be saved again.
pub data Given { score: Score, revision: Int }

pub type OwnScores {
  // Those that the scores file had at the start, and those from this session, which override them.
  earlier: Frozen<Map<Word, Score>>,
  pub readonly given: Map<Word, Given> = Map(),
}

pub fn OwnScores.new(earlier: [Scored] = []) -> OwnScores {
  OwnScores { earlier: Frozen.of(Map.of(earlier, scored => (scored.word, scored.score))) }
}

pub fn OwnScores.give(edit self, scored: Scored, revision: Int) {
  @given[scored.word] = Given { score: scored.score, revision }
}

pub fn OwnScores.get(self, word: Word) -> Score? {
  @given.get(word)?.score else @earlier.value.get(word)
}

// Returns the scores for words of this length. If a word is there twice, the later one counts.
pub fn OwnScores.of_length(self, length: Size) -> List<Scored> {
  var found = List<Scored>()
  for word, score in @earlier.value {
    if word.size == length { found.push(Scored { word, score }) }
  }

  for word, given in @given {
    if word.size == length { found.push(Scored { word, score: given.score }) }
  }

  found
}
