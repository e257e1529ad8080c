// Two sessions and an editor change one scores file at random, and each save is compared with a
// model of the rules.
import random
import server/scenarios { HostProcess, read_file, write_file }
import /src/keyboard { ctrl_c, give, redo_key, undo_key }
import /src/main { play }
import ./program { press, save_after, screen, start_two }

const shared_words = ["CAT", "EMU"]

// `number` tells it from the same score given at another time.
data Given { word: Text, score: Int, number: Int }

// What the rules say about one session's scores.
type Scorer {
  program: HostProcess,
  done: List<Given> = [],
  undone: List<Given> = [],
  // What was done at the last save, and what has been given since.
  saved: List<Given> = [],
  recent: List<Given> = [],
  // For each word that it has saved, the lines that it wrote and the other score that they
  // replaced.
  wrote: Map<Text, List<Text>> = Map(),
  replaced: Map<Text, Int?> = Map(),
  // The words whose lines it has since found changed.
  overtaken: Set<Text> = Set(),
}

fn latest(steps: [Given], word: Str) -> Given? { try steps.last_where(step => step.word == word) }

fn lines_for(word: Str) -> List<Text> {
  text = read_file("my-words.txt") else ""
  text.lines().filter(line => line.upper_ascii().starts_with(word)).map(line => Text(line))
}

fn score_in_file(word: Str) -> Int? {
  try (try (try lines_for(word).last()).split(';').get(1)).to_int()
}

fn Scorer.give(edit self, given: Given) {
  @program.type_text(give("{given.word};{given.score}"))
  @done.push(given)
  @recent.push(given)
  @undone.clear()
}

fn Scorer.undo(edit self) {
  @program.type_text(undo_key)
  if @done.pop() is some(step) { @undone.push(step) }
}

fn Scorer.redo(edit self) {
  @program.type_text(redo_key)
  if @undone.pop() is some(step) { @done.push(step) }
}

// Saves, and checks what that does to each word's lines.
fn Scorer.save(edit self) {
  is_unsaved = shared_words.any(word => latest(@done, word) != latest(@saved, word))
  press(@program, "=", "Word;score")
  expect screen(@program).contains("(unsaved)") == is_unsaved
  press(@program, ctrl_c, "? keys")

  before = shared_words.map(word => (lines_for(word), score_in_file(word)))
  save_after(@program, "")
  expect not screen(@program).contains("(unsaved)")
  for at, word in shared_words {
    (lines, score) = before[at]
    if is_unsaved and @wrote.has(word) and @wrote[word] != lines { @overtaken.add(word) }

    in_force = latest(@done, word)
    is_changed = in_force != latest(@saved, word)
    is_new = in_force is some(given) and @recent.has(given)
    is_left = is_changed and not is_new and @overtaken.has(word)
    expect screen(@program).cut_text("Saved").1?.contains(word) == is_left
    if is_left or not is_changed {
      expect lines_for(word) == lines
      continue
    }

    if @overtaken.has(word) or not @wrote.has(word) { @replaced[word] = score }
    expect score_in_file(word) == (in_force?.score else @replaced[word])
    @wrote[word] = lines_for(word)
    _ = @overtaken.swap_remove(word)
  }

  (@saved, @recent) = (@done, [])
}

fn edit_by_hand(word: Str, line: Str) {
  others = shared_words.filter(other => other != word).flat_map(other => lines_for(other))
  write_file("my-words.txt", "{others.join("\n")}\n{line}")
}

test "whatever two sessions and an editor do to one scores file, no score is lost" (seed: u64)
    with scenarios {
  set_time_limit(120s)
  play(() => {
    var rng = random.new(seed)
    if rng.chance(0.5) { write_file("my-words.txt", "CAT;60\n") }
    (a, b) = start_two()
    var scorers = [Scorer { program: a }, Scorer { program: b }]
    for number in 0..40 {
      edit scorer = scorers[rng.below(2)]
      (word, score) = (shared_words[rng.below(3) / 2], [0, 60, 70][rng.below(3)])
      match rng.below(8) {
        0..=2 => scorer.give(Given { word, score, number })
        3..=5 => scorer.undo()
        6 => scorer.redo()
        else => edit_by_hand(word, ["", "{word};{score}", "{word};{score};overused"][rng.below(3)])
      }

      if rng.chance(0.6) { scorer.save() }
    }
  })
}
