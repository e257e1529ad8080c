// The lines of a saved puzzle that say which words it's set with. They're meant to be edited by
// hand, so they can come in any order, and those that say what's usual can be left out.
import json
import ./lexicon { MinScore }
import ./writing

// A path from the puzzle's folder, or a full one.
pub type ListName = Text where not it.is_empty()

pub data WordSettings {
  min_score: MinScore = 1,
  has_starter: Bool = true,
  lists: List<ListName> = [],
}

pub table Setting | label: Str {
  min_score       | "Lowest score:"
  starter         | "Starter list:"
  list            | "Word list:"
}

pub fn setting_of(line: Str) -> Setting? {
  try Setting.all.first_where(each => line.starts_with(each.label))
}

pub fn WordSettings.text(self) -> Text {
  var text = "{Setting.min_score.label} {@min_score}\n"
  text.add("{Setting.starter.label} {if @has_starter { "on" } else { "off" }}\n")
  for name in @lists {
    is_plain = name == writing.line_of(name) and not name.starts_with("\"")
    text.add("{Setting.list.label} {if is_plain { name } else { json.quote(name) }}\n")
  }

  text
}

// Takes in a line that starts with the setting's label. Returns false if it can't be understood.
pub fn WordSettings.read(edit self, setting: Setting, line: Str) -> Bool {
  value = line.trim_prefix(setting.label).trim()
  match setting {
    :min_score => @min_score = MinScore.of(value.to_int() else return false) else return false
    :starter if value is "on" | "off" => @has_starter = value == "on"
    :starter => return false
    :list => @lists.push(name_of(value) else return false)
  }

  true
}

fn name_of(value: Str) -> ListName? {
  if not value.starts_with("\"") { return ListName.of(value) }
  ListName.of(json.decode<Text>(value) catch _ { return none })
}
