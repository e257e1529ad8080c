// The lists and the lowest score that a saved puzzle remembers.
import random
import shlex
import server/scenarios { HostProcess, becomes_true, write_file }
import /src/keyboard {
  author_key, clear_line, ctrl_c, fill_key, load, quit_key, redo_key, save_key, undo_key,
}
import /src/main { play }
import ./program { interrupt, link, lists_in, press, quit, rename, screen, start, text_of }
import ./samples { expect_only_xj, save_two, six_words }

// Each list has a word of its own and one in common with each other list, all with the list's own
// score. So the suggestions show which lists are loaded, and in what order. The starter list has no
// words of two letters, and shows in the count.
const telling_lists = [
  ("a/one.txt", "aa ab ac ad"),
  ("a/sub/Word list: two.txt", "bb ab bc bd"),
  ("/lists/three.txt", "cc ac bc cd"),
  ("a-four.txt", "dd ad bd cd"),
]

data Words { suggested: List<Text>, count: Text, min_score: Text }

fn words_on_screen(program: HostProcess) -> Words {
  shown = screen(program)
  words = shown.words().list().map(word => Text(word.trim_prefix("│")))
  suggested = List
    .filled_by(words.size - 1, at => "{words[at]};{words[at + 1]}")
    .filter(pair => pair.size == 5 and pair[2] == ';' and pair[3] == '8')
  at = words.find("words,") else panic("the panel has a count")
  Words { suggested: suggested.sorted(), count: words[at - 1], min_score: words[at + 3] }
}

// `folder` is what a/ is now called.
fn some_list(edit rng: random.Rng, folder: Str) -> Text {
  path = telling_lists[rng.below(telling_lists.size)].0.replace("a/", "{folder}/")
  if path.starts_with("/") { return path }
  ["", "./", "/here/", "{folder}/sub/../../"][rng.below(4)] + path
}

test "a puzzle opens again with its list and its lowest score" with scenarios {
  play(() => {
    save_two(".")
    program = start("two.txt")
    press(program, "", "6 words, min score 55")
    expect_only_xj(program)
  })
}

test "a puzzle's folder can be moved whole, and --min-score overrides its lowest score"
    with scenarios {
  play(() => {
    save_two("a")
    rename("a", "b")
    expect_only_xj(start("b/two.txt"))

    program = start("b/two.txt --min-score 1")
    press(program, fill_key, "60 XJ")
    press(program, fill_key, "40 XK")
    press(program, fill_key, "There's no other fill.")
    press(program, ctrl_c, "rejected")
    quit(program)
  })
}

test "a list is named from the puzzle's folder or by its full path, and only once" with scenarios {
  (lists, names) = each(
    ("a/w.txt /here/a/sub/w.txt", "w.txt sub/w.txt"),
    ("ab/w.txt a/../w.txt", "/here/ab/w.txt /here/w.txt"),
    ("a/w.txt w.txt ./a/sub/../w.txt", "/here/w.txt w.txt"),
    ("to-a/w.txt", "w.txt"),
    ("a/to-w.txt a/to-ab/w.txt", "to-w.txt to-ab/w.txt"),
    ("w.txt a/w.txt a/to-w.txt", "w.txt to-w.txt"),
  )

  puzzle = each("a/p.txt", "to-p.txt")
  play(() => {
    for folder in [".", "a", "a/sub", "ab"] { write_file("{folder}/w.txt", six_words) }
    link("to-a", "a")
    link("to-p.txt", "a/p.txt")
    link("a/to-w.txt", "../w.txt")
    link("a/to-ab", "/here/ab")
    options = lists.words().map(list => "--words {list}").join(" ")
    press(start("{puzzle} --size 2 --no-starter {options}"), save_key, "Saved")
    expect lists_in("a/p.txt") == names
  })
}

test "options aren't unsaved work, but the next save keeps them" with scenarios {
  (options, settings) = each(
    ("--min-score 9", "Lowest score: 9\nStarter list: off\nWord list: w.txt\n"),
    ("--words v.txt", "Lowest score: 55\nStarter list: on\nWord list: v.txt\n"),
    ("--no-starter", "Lowest score: 55\nStarter list: off\n"),
    ("--no-starter --min-score 1", "Lowest score: 1\nStarter list: off\n"),
  )

  play(() => {
    save_two(".")
    write_file("v.txt", "emu\n")
    quit(start("two.txt {options}"))
    press(start("two.txt {options}"), save_key, "Saved")
    expect text_of("two.txt").ends_with("\n\n{settings}")
  })
}

test "a new lowest score or list is unsaved work, until it's undone or saved" with scenarios {
  change = each(">30\r", load("v.txt"), load("w.txt"))
  play(() => {
    save_two(".")
    write_file("v.txt", "emu\n")
    undone = start("two.txt")
    press(undone, "{change}{quit_key}", "unsaved changes")
    press(undone, undo_key, "Undone")
    press(undone, "", "6 words, min score 55")
    quit(undone)

    saved = start("two.txt")
    press(saved, "{change}{save_key}", "Saved")
    press(saved, undo_key, "(unsaved)")
    press(saved, redo_key, "Redone")
    quit(saved)
  })
}

test "whatever chose the words, a saved or rescued puzzle opens with the same ones" (seed: u64)
    with scenarios {
  set_time_limit(120s)
  play(() => {
    for at, (path, words) in telling_lists {
      write_file(path, words.words().map(word => "{word};8{at}\n").join(""))
    }

    var rng = random.new(seed), folder = "a", puzzle = "a/p.txt", kept: Words? = none
    for round in 1..=4 {
      var lists = List<Text>()
      if round == 1 or rng.chance(0.2) {
        if rng.chance(0.9) { lists.push("--no-starter") }
        for _ in 0..rng.below(4) { lists.extend(["--words", some_list(edit rng, folder)]) }
      }

      score: Text? = if rng.chance(0.3) { "{rng.between(1, 3)}" } else { none }
      option = if score is some(given) { "--min-score {given}" } else { "" }
      program = start("{puzzle} --size 2 {shlex.join(lists)} {option}")
      if kept is some(before) {
        // A long notice leaves no room for the last suggestion, so a key clears it first.
        program.type_text("[")
        expect becomes_true(2s, () => not screen(program).contains("Loaded"))
        after = words_on_screen(program)
        expect after.min_score == (score else before.min_score)
        if lists.is_empty() {
          expect after == Words { ..before, min_score: after.min_score }
        }
      }

      for _ in 0..rng.below(5) {
        program.type_text(match rng.below(4) {
          0 => ">{rng.between(1, 3)}\r"
          1 => undo_key
          else => load(some_list(edit rng, folder))
        })
      }

      press(program, "{author_key}{clear_line}{round}\r", "by {round}")
      kept = words_on_screen(program)
      if rng.chance(0.2) {
        interrupt(program)
        puzzle = program.terminal_output().words().list().last() else panic("it names the copy")
        continue
      }

      press(program, save_key, "Saved")
      quit(program)
      if puzzle == "a/p.txt" and rng.chance(0.5) {
        rename("a", "b")
        (folder, puzzle) = ("b", "b/p.txt")
      }
    }
  })
}
