// Where the loaded words came from, so that a saved puzzle can load them again.
import ./word_settings { ListName }

// `name` is what the puzzle's file calls the list, and `path` is its full path with links followed.
pub data Source { name: ListName, path: ListName, is_missing: Bool = false }

pub fn Source.is_same_list(self, other: Source) -> Bool {
  @name == other.name or @path == other.path
}

pub data Sources {
  has_starter: Bool = true,
  // One for each time that a list was loaded, or was found to be missing.
  loads: List<Source> = [],
}

// Returns each list once, in the last place that it was loaded, since that's the one that counts.
pub fn Sources.lists(self) -> List<Source> {
  var latest = List<Source>()
  for source in @loads {
    latest.retain(earlier => not source.is_same_list(earlier))
    latest.push(source)
  }

  latest
}
