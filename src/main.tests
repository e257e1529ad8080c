// These tests run the real main on a simulated machine, so waiting takes no time.
import random
import shlex
import server/scenarios { HostProcess, becomes_true, run_command, write_file }
import ./keyboard {
  author_key, clear_line, ctrl_c, escape, fill_key, load, polish_key, quit_key, redo_key, save_key,
  title_key, undo_key,
}
import ./main_tests/program {
  interrupt, link, lists_in, press, quit, rename, screen, start, text_of,
}
import ./main_tests/samples { expect_only_xj, nine_words, save_qz, save_two, six_words }

// Runs a scene in which `start` and `run_command` run the program.
pub fn play(scene: fn()) { scenarios.run(main, autostart: false, scene) }

test "the program won't start on a file that isn't a puzzle, or with the wrong size"
    with scenarios {
  play(() => {
    write_file("diary.txt", "Dear diary")
    refused = run_command("diary.txt")
    expect refused.exit_code == 1 and refused.stderr.contains("can't open diary.txt")
    for size in ["1", "100", "5x", "big"] { expect run_command("--size {size}").exit_code == 2 }

    program = start("--size 3")
    press(program, save_key, "Saved")
    quit(program)
    expect run_command("--size 4").stderr.contains("another size")
  })
}

test "the program says so if there's no terminal" with scenarios {
  play(() => {
    refused = run_command("")
    expect refused.exit_code == 1 and refused.stderr.contains("can't use the terminal")
  })
}

test "a puzzle opens again with its list and its lowest score" with scenarios {
  play(() => {
    save_two(".")
    program = start("two.txt")
    press(program, "", "6 words, min score 55")
    expect_only_xj(program)
  })
}

// Each list has a word of its own and one in common with each other list, all with the list's own
// score. So the suggestions show which lists are loaded, and in what order. The starter list has no
// words of two letters, and shows in the count.
const telling_lists = [
  ("a/one.txt", "aa ab ac ad"),
  ("a/sub/Word list: two.txt", "bb ab bc bd"),
  ("/lists/three.txt", "cc ac bc cd"),
  ("a-four.txt", "dd ad bd cd"),
]

data Words { suggested: List<Text>, count: Text, min_score: Text }

fn words_on_screen(program: HostProcess) -> Words {
  shown = screen(program)
  words = shown.words().list().map(word => Text(word.trim_prefix("│")))
  suggested = List
    .filled_by(words.size - 1, at => "{words[at]};{words[at + 1]}")
    .filter(pair => pair.size == 5 and pair[2] == ';' and pair[3] == '8')
  at = words.find("words,") else panic("the panel has a count")
  Words { suggested: suggested.sorted(), count: words[at - 1], min_score: words[at + 3] }
}

// `folder` is what a/ is now called.
fn some_list(edit rng: random.Rng, folder: Str) -> Text {
  path = telling_lists[rng.below(telling_lists.size)].0.replace("a/", "{folder}/")
  if path.starts_with("/") { return path }
  ["", "./", "/here/", "{folder}/sub/../../"][rng.below(4)] + path
}

test "whatever chose the words, a saved or rescued puzzle opens with the same ones" (seed: u64)
    with scenarios {
  set_time_limit(120s)
  play(() => {
    for at, (path, words) in telling_lists {
      write_file(path, words.words().map(word => "{word};8{at}\n").join(""))
    }

    var rng = random.new(seed), folder = "a", puzzle = "a/p.txt", kept: Words? = none
    for round in 1..=4 {
      var lists = List<Text>()
      if round == 1 or rng.chance(0.2) {
        if rng.chance(0.9) { lists.push("--no-starter") }
        for _ in 0..rng.below(4) { lists.extend(["--words", some_list(edit rng, folder)]) }
      }

      score: Text? = if rng.chance(0.3) { "{rng.between(1, 3)}" } else { none }
      option = if score is some(given) { "--min-score {given}" } else { "" }
      program = start("{puzzle} --size 2 {shlex.join(lists)} {option}")
      if kept is some(before) {
        // A long notice leaves no room for the last suggestion, so a key clears it first.
        program.type_text("[")
        expect becomes_true(2s, () => not screen(program).contains("Loaded"))
        after = words_on_screen(program)
        expect after.min_score == (score else before.min_score)
        if lists.is_empty() {
          expect after == Words { ..before, min_score: after.min_score }
        }
      }

      for _ in 0..rng.below(5) {
        program.type_text(match rng.below(4) {
          0 => ">{rng.between(1, 3)}\r"
          1 => undo_key
          else => load(some_list(edit rng, folder))
        })
      }

      press(program, "{author_key}{clear_line}{round}\r", "by {round}")
      kept = words_on_screen(program)
      if rng.chance(0.2) {
        interrupt(program)
        puzzle = program.terminal_output().words().list().last() else panic("it names the copy")
        continue
      }

      press(program, save_key, "Saved")
      quit(program)
      if puzzle == "a/p.txt" and rng.chance(0.5) {
        rename("a", "b")
        (folder, puzzle) = ("b", "b/p.txt")
      }
    }
  })
}

test "a puzzle's folder can be moved whole, and --min-score overrides its lowest score"
    with scenarios {
  play(() => {
    save_two("a")
    rename("a", "b")
    expect_only_xj(start("b/two.txt"))

    program = start("b/two.txt --min-score 1")
    press(program, fill_key, "60 XJ")
    press(program, fill_key, "40 XK")
    press(program, fill_key, "There's no other fill.")
    press(program, ctrl_c, "rejected")
    quit(program)
  })
}

test "options aren't unsaved work, but the next save keeps them" with scenarios {
  (options, settings) = each(
    ("--min-score 9", "Lowest score: 9\nStarter list: off\nWord list: w.txt\n"),
    ("--words v.txt", "Lowest score: 55\nStarter list: on\nWord list: v.txt\n"),
    ("--no-starter", "Lowest score: 55\nStarter list: off\n"),
    ("--no-starter --min-score 1", "Lowest score: 1\nStarter list: off\n"),
  )

  play(() => {
    save_two(".")
    write_file("v.txt", "emu\n")
    quit(start("two.txt {options}"))
    press(start("two.txt {options}"), save_key, "Saved")
    expect text_of("two.txt").ends_with("\n\n{settings}")
  })
}

test "a new lowest score or list is unsaved work, until it's undone or saved" with scenarios {
  change = each(">30\r", load("v.txt"), load("w.txt"))
  play(() => {
    save_two(".")
    write_file("v.txt", "emu\n")
    undone = start("two.txt")
    press(undone, "{change}{quit_key}", "unsaved changes")
    press(undone, undo_key, "Undone")
    press(undone, "", "6 words, min score 55")
    quit(undone)

    saved = start("two.txt")
    press(saved, "{change}{save_key}", "Saved")
    press(saved, undo_key, "(unsaved)")
    press(saved, redo_key, "Redone")
    quit(saved)
  })
}

test "a list is named from the puzzle's folder or by its full path, and only once" with scenarios {
  (lists, names) = each(
    ("a/w.txt /here/a/sub/w.txt", "w.txt sub/w.txt"),
    ("ab/w.txt a/../w.txt", "/here/ab/w.txt /here/w.txt"),
    ("a/w.txt w.txt ./a/sub/../w.txt", "/here/w.txt w.txt"),
    ("to-a/w.txt", "w.txt"),
    ("a/to-w.txt a/to-ab/w.txt", "to-w.txt to-ab/w.txt"),
    ("w.txt a/w.txt a/to-w.txt", "w.txt to-w.txt"),
  )

  puzzle = each("a/p.txt", "to-p.txt")
  play(() => {
    for folder in [".", "a", "a/sub", "ab"] { write_file("{folder}/w.txt", six_words) }
    link("to-a", "a")
    link("to-p.txt", "a/p.txt")
    link("a/to-w.txt", "../w.txt")
    link("a/to-ab", "/here/ab")
    options = lists.words().map(list => "--words {list}").join(" ")
    press(start("{puzzle} --size 2 --no-starter {options}"), save_key, "Saved")
    expect lists_in("a/p.txt") == names
  })
}

test "a list that can't be loaded is reported, and saving keeps its name and its place"
    with scenarios {
  name = each("gone.txt", "gone/w.txt", "empty.txt", "/dev/words", "/dev")
  play(() => {
    save_two(".")
    write_file("empty.txt", "")
    write_file("/dev/words", "emu\n")
    write_file("two.txt", "Word list: {name}\n{text_of("two.txt")}")
    program = start("two.txt")
    press(program, "", "{name} couldn't be loaded")
    press(program, "", "6 words, min score 55")
    press(program, save_key, "Saved")
    expect lists_in("two.txt") == "{name} w.txt"
  })
}

test "while a list is missing, a fill is only called impossible without it" with scenarios {
  play(() => {
    save_two(".")
    rename("w.txt", "away.txt")
    program = start("two.txt")
    press(program, "", "w.txt couldn't be loaded")
    press(program, "x", "locked letter")
    press(program, fill_key, "Impossible without w.txt")
    press(program, "{title_key}Two\r{save_key}", "Saved")
    quit(program)

    rename("away.txt", "w.txt")
    expect_only_xj(start("two.txt"))
  })
}

test "a missing list stops being missing once it's loaded, until that's undone" with scenarios {
  play(() => {
    save_two("a")
    spelling = each("w.txt", "./w.txt", "../a/w.txt", "/here/a/w.txt")
    write_file("a/two.txt", text_of("a/two.txt").replace("w.txt", spelling))
    rename("a/w.txt", "away.txt")
    program = start("a/two.txt")
    rename("away.txt", "a/w.txt")
    press(program, load("a/w.txt") + ">61\r{fill_key}", "Impossible: no allowed words")
    press(program, save_key, "Saved")
    expect lists_in("a/two.txt") == "w.txt"
    press(program, "{undo_key}{undo_key}{fill_key}", "Impossible without {spelling},")
  })
}

test "a rescued puzzle still names a missing list, from its own folder" with scenarios {
  play(() => {
    save_two("a")
    rename("a/w.txt", "away.txt")
    program = start("a/two.txt")
    press(program, ">50\r", "min score 50")
    interrupt(program)
    expect lists_in("rescued-puzzle-1.txt") == "a/w.txt"
  })
}

test "while a list is missing, a fill is only the best, or the last, without it" with scenarios {
  play(() => {
    save_qz(nine_words)
    write_file("qz.txt", "Word list: gone.txt\n{text_of("qz.txt")}")
    program = start("qz.txt")
    press(program, polish_key, "This is the best fill without")
    press(program, "", "gone.txt, which couldn't be")
    press(program, "", "50 EF")
    press(program, escape, "rejected")

    var offered = Set<Text>()
    for _ in 0..3 {
      program.type_text(fill_key)
      expect becomes_true(2s, () => {
        ["40 AB", "50 CD", "50 EF"].any(
          entry => screen(program).contains(entry) and offered.add(entry)
        )
      })
    }

    press(program, fill_key, "There's no other fill without")
    press(program, "", "gone.txt, which couldn't be")
  })
}
