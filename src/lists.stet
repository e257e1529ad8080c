// The word lists that have been loaded: what each one gave, and where it came from, so that a saved
// puzzle can load it again.
import ./word_list { Scored }
import ./word_settings { ListName }

// `name` is what the puzzle's file calls the list, and `path` is its full path with links followed.
pub data Source { name: ListName, path: ListName, is_missing: Bool = false }

fn Source.is_same_list(self, other: Source) -> Bool { @name == other.name or @path == other.path }

// A list's words, for each length from 0 up.
pub type ByLength = List<List<Scored>>

// One time that a list was loaded, or was found to be missing.
data Load {
  // The starter list, a pipe and a device have none.
  source: Source?,
  // These are kept so that a word which leaves one list can go back to its score in another.
  // They're dropped when the list is loaded again, since only its last load counts.
  words: Frozen<ByLength>?,
}

pub type Lists { pub has_starter: Bool = true, loads: List<Load> = [] }

pub fn Lists.new() -> Lists { Lists {} }

// Puts a list last, in place of any earlier load of it. Returns what it gave before.
pub fn Lists.add(
  edit self,
  take source: Source?,
  words: Frozen<ByLength>,
) -> List<Frozen<ByLength>> {
  var replaced = List<Frozen<ByLength>>()
  for edit earlier in @loads {
    if source is some(ours) and earlier.source is some(theirs) and ours.is_same_list(theirs) {
      if earlier.words.take() is some(dropped) { replaced.push(dropped) }
    }
  }

  @loads.push(Load { source, words })
  replaced
}

// Returns the words of this length from each list in turn.
pub fn Lists.words(self, length: Size) -> List<Scored> {
  var found = List<Scored>()
  for load in @loads {
    if load.words is some(words) { found.extend(words.value[length]) }
  }

  found
}

// Returns each list once, in the place of its last load.
pub fn Lists.sources(self) -> List<Source> {
  @loads.filter_map(load => if load.words is none { none } else { load.source })
}

// Returns a source for every load, even one that a later load has replaced.
pub fn Lists.history(self) -> List<Source> { @loads.filter_map(load => load.source) }
