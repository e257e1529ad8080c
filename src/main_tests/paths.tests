// The links and folders that lead to the puzzle and the scores.
import server/scenarios { read_file, write_file }
import /src/keyboard { save_key }
import /src/main { play }
import ./program { expect_refusal, link, press, quit, start, text_of, write_puzzle }

// The names in the working folder are links to the files, or to the folder that they're in.
table Route     | arguments: Str                           | has_files: Bool {
  default_names | ""                                       | true
  given_names   | "farm.txt --scores mine.txt"             | true
  new_files     | "farm.txt --scores mine.txt"             | false
  folder        | "ann/farm.txt --scores ann/mine.txt"     | true
  whole_paths   | "/here/farm.txt --scores /here/mine.txt" | true
}

// In the test of these, a/ is a folder, diary is a file, and the rest are links.
table Place      | path: Str          | missing_folder: Str? {
  here           | "x.txt"            | none
  below          | "a/x.txt"          | none
  back_up        | "a/../x.txt"       | none
  top            | "/x.txt"           | none
  linked_folder  | "to-a/x.txt"       | none
  linked_file    | "to-x.txt"         | none
  mistyped       | "b/x.txt"          | "b"
  deeper         | "a/b/c/x.txt"      | "a/b/c"
  whole_path     | "/gone/x.txt"      | "/gone"
  through_gone   | "b/../x.txt"       | "b/.."
  under_a_file   | "diary/x.txt"      | "diary"
  link_to_gone   | "to-gone/x.txt"    | "to-gone"
  link_into_gone | "to-gone-x.txt"    | "/gone"
  two_links      | "to-to-gone-x.txt" | "/gone"
}

test "scores are saved through a link to the setter's usual list" with scenarios {
  play(() => {
    write_file("/home/ann/mine.txt", "cat;15\n")
    link("my-words.txt", "/home/ann/mine.txt")
    press(start("--no-starter"), "=cat;70\r{save_key}", "Saved puzzle.txt")
    expect text_of("/home/ann/mine.txt") == "cat;70\n"
  })
}

test "whatever links lead to the puzzle and the scores, both are saved there" with scenarios {
  route = each(Route.all)
  play(() => {
    write_file("/home/ann/diary.txt", "Dear diary")
    if route.has_files {
      write_puzzle("/home/ann/farm.txt", ".../...")
      write_file("/home/ann/mine.txt", "cat;15\n")
    }

    link("ann", "/home/ann")
    for name in ["puzzle.txt", "farm.txt"] { link("./{name}", "/home/ann/farm.txt") }
    for name in ["my-words.txt", "mine.txt"] { link("./{name}", "/home/ann/mine.txt") }

    program = start("{route.arguments} --size 3x2 --no-starter".trim())
    press(program, "cat=70\r{save_key}", "Saved")
    quit(program)
    expect text_of("/home/ann/farm.txt").contains("Solution:\nCAT\n")
    expect text_of("/home/ann/mine.txt").upper_ascii() == "CAT;70\n"
  })
}

test "the program won't start if the folder for the puzzle or the scores is missing"
    with scenarios {
  play(() => {
    expect_refusal(each("puzles/mon.txt", "mon.txt --scores puzles/s.txt"), naming: "puzles")
    for name in ["puzles/mon.txt", "mon.txt", "puzles/s.txt"] { expect read_file(name) is none }
  })
}

test "wherever a new file is to go, it can be saved or its folder is named at the start"
    with scenarios {
  (place, option) = (each(Place.all), each("", "--scores "))
  play(() => {
    for name in ["diary", "a/diary"] { write_file(name, "Dear diary") }
    link("to-a", "/here/a")
    link("to-x.txt", "a/x.txt")
    link("to-gone", "/gone")
    link("to-gone-x.txt", "/gone/x.txt")
    link("to-to-gone-x.txt", "to-gone-x.txt")

    arguments = "--size 2 --no-starter {option}{place.path}"
    match place.missing_folder {
      some(folder) => expect_refusal(arguments, naming: "no folder {folder}")
      none => {
        program = start(arguments)
        press(program, "=emu;70\r{save_key}", "Saved")
        quit(program)
      }
    }
  })
}
