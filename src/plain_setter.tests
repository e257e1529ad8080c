// Works out from the rules alone whether a region has a fill, by trying whole words. It shares no
// code with the program, not even the finding of entries.

// A grid in reading order, with # for a block and a dot for an empty square.
pub data Paper { width: Int, squares: List<u8> }

// Returns the squares of each entry.
pub fn Paper.entries(self) -> List<List<Int>> {
  height = @squares.size / @width
  lines = List.filled_by(
    height,
    row => List.filled_by(@width, column => Int(row * @width + column)),
  ) + List.filled_by(@width, column => List.filled_by(height, row => Int(row * @width + column)))
  lines
    .flat_map(line => line.split_where(at => @squares[at] == '#').map(run => copy run))
    .filter(run => run.size > 1)
}

pub fn Paper.pattern(self, entry: [Int]) -> Text { entry.map(at => @squares[at]).utf8_lossy() }

// Returns its rows, with slashes between them.
pub fn Paper.picture(self) -> Text {
  @squares.chunks(@width).map(row => row.utf8_lossy()).join("/")
}

// Returns the marked squares that a fill writes in. If it `replaces`, that includes those with a
// letter that isn't locked.
pub fn Paper.open_squares(self, marked: [Int], replaces: Bool, locked: Set<Int>) -> List<Int> {
  Set.of(@entries().flat_map(entry => entry)).keys().filter(at => {
    marked.has(at) and (@squares[at] == '.' or (replaces and not locked.has(at)))
  })
}

// Returns whether the entries through `open` can all be given different words, which the setter
// hasn't used elsewhere. Letters in the other squares have to stay.
pub fn Paper.has_fill(self, open: [Int], allowed: [Text]) -> Bool {
  var cleared = copy self
  for at in open { cleared.squares[at] = '.' }
  cleared.can_complete(@entries().filter(entry => entry.any(at => open.has(at))), allowed)
}

// Returns whether the letters that are in `open` already make a fill.
pub fn Paper.is_fill(self, open: [Int], allowed: [Text]) -> Bool {
  open.all(at => @squares[at] != '.')
    and @can_complete(@entries().filter(entry => entry.any(at => open.has(at))), allowed)
}

// Returns whether these entries can all be given different words that fit their letters, and that
// aren't in any other entry.
pub fn Paper.can_complete(self, waiting: [List<Int>], allowed: [Text]) -> Bool {
  used = @entries().filter(entry => not waiting.has(entry)).map(entry => @pattern(entry))
  unused = allowed.filter(word => not used.has(word))
  @can_place(waiting.map(entry => Gap { entry, words: unused.filter(word => @fits(entry, word)) }))
}

// The number of near repeats, and the scores of a fill's own entries from the weakest up.
pub data Merit { repeats: Int, scores: List<Int> }

pub fn Merit.beats(self, other: Merit) -> Bool {
  if @repeats != other.repeats { @repeats < other.repeats } else { @scores > other.scores }
}

// Judges a grid whose `open` squares have been filled with listed words.
pub fn Paper.merit(self, open: [Int], scores: Map<Text, Int>) -> Merit {
  whole = @entries().filter(entry => not @pattern(entry).has('.'))
  own = whole.filter(entry => entry.any(at => open.has(at)))
  var repeats = 0
  for shorter in whole {
    stem = @pattern(shorter)
    if stem.size < 3 { continue }
    var forms: List<Text> = ["{stem}S", "{stem}ES", "{stem}ED", "{stem}ING"]
    if stem.ends_with("E") { forms.push("{stem}D") }
    repeats += whole.count(
      longer => forms.has(@pattern(longer)) and (own.has(shorter) or own.has(longer))
    )
  }

  Merit { repeats, scores: own.map(entry => scores[@pattern(entry)]).sorted() }
}

// Returns the grid with each fill of `open`, once for every way to complete what sticks out.
pub fn Paper.fills(self, open: [Int], allowed: [Text]) -> List<Paper> {
  var cleared = copy self
  for at in open { cleared.squares[at] = '.' }
  waiting = @entries().filter(entry => entry.any(at => open.has(at)))
  used = @entries().filter(entry => not waiting.has(entry)).map(entry => @pattern(entry))
  cleared.completions(waiting, allowed.filter(word => not used.has(word))).map(solved => {
    var filled = copy self
    for at in open { filled.squares[at] = solved.squares[at] }
    filled
  })
}

// Returns the merit of the best fill of `open`, by trying them all, or none if there's no fill.
pub fn Paper.best_merit(self, open: [Int], scores: Map<Text, Int>) -> Merit? {
  var best: Merit? = none
  for filled in @fills(open, scores.keys()) {
    merit = filled.merit(open, scores)
    if not (best is some(leader) and leader.beats(merit)) { best = merit }
  }

  best
}

fn Paper.completions(self, waiting: [List<Int>], unused: [Text]) -> List<Paper> {
  entry = waiting.first() else return [self]
  unused.filter(word => @fits(entry, word)).flat_map(word => {
    var written = copy self
    for position, at in entry { written.squares[at] = word[position] }
    written.completions(waiting[1..], unused.filter(other => other != word))
  })
}

// An entry that needs a word, and those that match it.
data Gap { entry: List<Int>, words: List<Text> }

pub fn Paper.fits(self, entry: [Int], word: Str) -> Bool {
  word.size == entry.size
    and every position, at in entry { @squares[at] == '.' or @squares[at] == word[position] }
}

fn Paper.can_place(self, take gaps: List<Gap>) -> Bool {
  tightest = gaps.find_min_by(gap => gap.words.size) else return true
  next = gaps.remove(tightest)
  next.words.any(word => {
    var written = copy self
    for position, at in next.entry { written.squares[at] = word[position] }
    written.can_place(gaps.map(gap => Gap {
      entry: gap.entry,
      words: gap.words.filter(other => other != word and written.fits(gap.entry, other)),
    }))
  })
}
