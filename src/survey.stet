// Works out what can still fit everywhere in a grid, a little at a time so that keys aren't held
// up.
import ./candidates
import ./grid { Grid, Letter }
import ./lexicon { Lexicon }
import ./network { Network }

// How much choice there is in an empty square. A square has the worse of its two entries'
// pressures.
pub type Pressure = easy | thin | tight | needs_block | stuck

// `forced` is the only letter that fits, if there's just one.
pub data Outlook { pressure: Pressure = :easy, forced: Letter? = none }

// A square is tight or thin if an entry through it has no more words than this.
pub const tight_words = 3
pub const thin_words = 15

// If no word fits a run with this many empty squares, the setter probably hasn't put its blocks in
// yet. That gets a quieter warning, or a new grid would be red all over.
const unshaped_squares = 8

// Slots are included one by one, and one that can't join the others is left out as stuck. Otherwise
// a single dead slot would empty every other, and hide where the trouble is.
pub type Survey {
  pub readonly start: Frozen<Grid>,
  pub readonly network: Network,
  waiting: List<Size>,
}

pub fn Survey.new(start: Frozen<Grid>, words: Frozen<Lexicon>) -> Survey {
  network = Network.new(start.value, words)

  // The slots with the fewest words are taken last, so a conflict is blamed on them.
  all = List.filled_by(network.slots.size, slot => Size(slot))
  Survey { waiting: all.sorted_by(slot => network.matching[slot].count), start, network }
}

pub fn Survey.is_finished(self) -> Bool { @waiting.is_empty() }

// Works until it's finished, or has spent about this much effort.
pub fn Survey.work(edit self, effort: Int) {
  end = @network.effort + effort
  while @network.effort < end and @waiting.pop() is some(slot) {
    @network.try_include(slot)
    @network.commit()
  }
}

// Returns the number of words that still fit a slot, once the survey has finished.
fn Survey.word_count(self, slot: Size) -> Int { @network.words[slot]?.count else 0 }

// Returns an outlook for each square. It means nothing for a square that isn't empty.
pub fn Survey.outlooks(self) -> List<Outlook> {
  require @is_finished()

  List.filled_by(@network.letters.size, at => {
    through = @network.slots_at[at]
    pressure = through.map(slot => @pressure(slot)).max_by(each => Int(each)) else return Outlook {}
    letters = @network.letters[at]
    is_forced = letters.count_ones() == 1 and through.all(slot => @word_count(slot) > 0)
    Outlook { pressure, forced: if is_forced { candidates.first_letter(letters) } else { none } }
  })
}

// Returns the slots that cross this one at its empty squares, in order along it.
pub fn Survey.crossings(self, slot: Size) -> List<Size> {
  @network.slots[slot].squares
    .filter(at => @start.squares[at] is :empty)
    .flat_map(at => @network.slots_at[at])
    .filter(other => other != slot)
}

pub fn Survey.is_stuck(self, slot: Size) -> Bool {
  require @is_finished()

  @pressure(slot) is :stuck
}

fn Survey.pressure(self, slot: Size) -> Pressure {
  words = @word_count(slot)
  match words {
    0
      if @network.slots[slot].squares.count(at => @start.squares[at] is :empty)
        >= unshaped_squares => :needs_block
    0 => :stuck
    _ if words <= tight_words => :tight
    _ if words <= thin_words => :thin
    else => :easy
  }
}
