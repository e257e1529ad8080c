// Loading a word list, and loading it again once it has changed.
import file_details
import random
import server/scenarios { HostProcess, main_host, run_command, write_file }
import /src/keyboard { ctrl_c, escape, fill_key, give, load, redo_key, save_key, undo_key }
import /src/main { play }
import ./program { expect_suggestions, link, lists_in, press, quit, screen, start, write_puzzle }
import ./samples { six_words }

// Starts a puzzle whose only entry has three letters, and then deletes CAT from l.txt.
fn start_and_delete_cat(options: Str) -> HostProcess {
  write_file("l.txt", "cat;90\ndog;10\n")
  write_file("m.txt", "cat;30\n")
  write_puzzle("puzzle.txt", ".../###")
  program = start("--no-starter {options}")
  write_file("l.txt", "dog;10\n")
  program
}

const list_words = ["ANT", "BEE", "CAT", "DOG", "EMU", "FOX", "OX", "WOLF"]

// The lists that count, each as it was when it was last loaded, and then the setter's own scores.
data Library { lists: List<(Text, Map<Text, Int>)> = [], own: Map<Text, Int> }

fn Library.scores(self) -> Map<Text, Int> {
  layers = @lists.map(((_, words)) => words) + [@own]
  Map.of_pairs(layers.flat_map(words => words.map((word, score) => (word, score))))
}

// Writes a list of a few words, or none, and returns their scores.
fn write_some_words(edit rng: random.Rng, name: Str) -> Map<Text, Int> {
  lines = List.filled_by(
    rng.below(5),
    _ => (Text(list_words[rng.below(list_words.size)]), Int(rng.below(4) * 30)),
  )
  write_file(name, lines.map(((word, score)) => "{word};{score}\n").join(""))
  Map.of_pairs(lines)
}

test "lists on the command line are loaded in order, and skipped lines are reported"
    with scenarios {
  play(() => {
    write_file("a.txt", "cat;90\ndog;80\nR2D2;50\nemu;20\n")
    write_file("b.txt", "cat;31\n")
    program = start("--size 3x2 --no-starter --words a.txt --words b.txt --min-score 30")
    press(program, "", "Skipped 1 line, starting with line 3.")
    press(program, "", "2 of 2 fit")
    press(program, "cat", "Its score is 31.")

    expect run_command("--words c.txt").stderr.contains("no such file")
    write_file("c.txt", "cat,50\n")
    expect run_command("--words c.txt").stderr.contains("no lines such as")
  })
}

test "a later list lifts an earlier one's ban, and a comma doesn't separate words" with scenarios {
  play(() => {
    write_file("l.txt", "cat;0\ndog;10\nant,bee\n")
    write_file("m.txt", "cat\n")
    write_puzzle("puzzle.txt", ".../###")
    program = start("--no-starter --words l.txt --words m.txt")
    press(program, "", "Loaded 3 words from l.txt. Loaded 1 word from m.txt.")
    expect_suggestions(program, "CAT 50 DOG 10")
    expect screen(program).cut_text("CAT") is (_, some(below)) and below.contains("DOG")
  })
}

test "a device is loaded from the command line, but isn't remembered" with scenarios {
  play(() => {
    write_file("/dev/words", six_words)
    program = start("--size 2 --no-starter --words /dev/words")
    press(
      program,
      "",
      "Loaded 6 words from /dev/words. It isn't a file, so the puzzle won't remember",
    )
    press(program, save_key, "Saved")
    expect lists_in("puzzle.txt") == ""
  })
}

test "a list can be loaded while setting, and that can be undone" with scenarios {
  play(() => {
    write_file("pets.txt", "cat;90\ndog;80\n")
    program = start("--size 3x2 --no-starter")
    press(program, load("."), "isn't a file")
    press(program, "/pets\r", "no such file")
    press(program, ".txt\r", "Loaded 2 words from ./pets.txt.")
    press(program, "", "2 of 2 fit")
    press(program, undo_key, "No allowed word matches.")
  })
}

test "in Ctrl-O, a leading ~/ is the home folder" with scenarios {
  play(() => {
    write_file("/home/ann/w.txt", six_words)
    program = start("HOME=/home/ann --size 5")
    press(program, load("~/w.txt"), "Loaded 6 words from ~/w.txt.")
    press(program, save_key, "Saved")
    expect lists_in("puzzle.txt") == "/home/ann/w.txt"
    press(start("HOME= --size 5"), load("~/w.txt"), "HOME isn't set")
  })
}

test "a word that has left a list goes when that's loaded again, as one step to undo"
    with scenarios {
  play(() => {
    program = start_and_delete_cat("--words l.txt")
    press(program, load("./l.txt"), "Loaded 1 word")
    expect_suggestions(program, "DOG 10")
    press(program, fill_key, "10 DOG")
    press(program, escape, "rejected")
    program.type_text(undo_key)
    expect_suggestions(program, "CAT 90 DOG 10")
    program.type_text(redo_key)
    expect_suggestions(program, "DOG 10")
  })
}

test "a word that has left a list takes the score that another list or the setter gave it"
    with scenarios {
  (keys, expected) = each(("", "CAT 30 DOG 10"), (give("cat;80"), "CAT 80 DOG 10"))
  play(() => {
    program = start_and_delete_cat("--words m.txt --words l.txt")
    press(program, keys + load("./l.txt"), "Loaded 1 word")
    expect_suggestions(program, expected)
    press(program, save_key, "Saved")
    quit(program)
    expect_suggestions(start(""), expected)
  })
}

test "a hard link is another name for the same list" with scenarios {
  play(() => {
    program = start_and_delete_cat("--words l.txt")
    main_host()
      .run_function(() => file_details.make_hard_link("l.txt", "h.txt") catch e { panic("{e}") })

    press(program, load("h.txt"), "Loaded 1 word")
    expect_suggestions(program, "DOG 10")
    press(program, save_key, "Saved")
    expect lists_in("puzzle.txt") == "h.txt"
  })
}

test "however lists are edited and loaded, each counts only as it was last loaded" (seed: u64)
    with scenarios {
  set_time_limit(120s)
  play(() => {
    var rng = random.new(seed)
    names = ["l.txt", "m.txt", "my-words.txt"]
    write_puzzle("puzzle.txt", ".../###")
    link("to-l.txt", "l.txt")
    link("to-m.txt", "m.txt")
    link("to-my-words.txt", "my-words.txt")
    var versions: List<Library> = [Library { own: write_some_words(edit rng, "my-words.txt") }]
    program = start("--no-starter")
    for _ in 0..12 {
      var library = copy versions[versions.size - 1]
      name = names[rng.below(3)]
      match rng.below(8) {
        0 => {
          (word, score) = (list_words[rng.below(list_words.size)], rng.below(100))
          press(program, give("{word};{score}"), "{word} scores")
          library.own[word] = score
          versions.push(library)
        }
        1 if versions.size > 1 => {
          press(program, undo_key, "Undone")
          _ = versions.pop()
        }
        2 => _ = write_some_words(edit rng, name)
        else => {
          words = write_some_words(edit rng, name)
          keys = load(["", "./", "/here/", "to-"][rng.below(4)] + name)
          if words.is_empty() {
            press(program, keys, "Not loaded")
            press(program, ctrl_c, "? keys")
          } else {
            press(program, keys, "Loaded")
            library.lists.retain(((each, _)) => each != name)
            library.lists.push((name, words))
            versions.push(library)
          }
        }
      }

      press(program, "=", "Word;score")
      scores = versions[versions.size - 1].scores()
      fitting = scores.filter((word, score) => word.size == 3 and score > 0)
      expect_suggestions(program, fitting.map((word, score) => "{word} {score}").sorted().join(" "))
      expect screen(program).contains(" {scores.size} words, min")
      press(program, ctrl_c, "? keys")
    }
  })
}
