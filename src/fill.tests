import random
import ./drawn { grid_of, lexicon_of, paper_of, picture_of, starter_lexicon, words_of }
import ./plain_setter { Paper }
import ./word_list

fn begin(start: Grid, words: Lexicon, marked: [Size], scope: Scope) -> Fill? {
  Fill.start(Frozen.of(start), Frozen.of(words), Set.of(marked), scope, 0s)
}

fn Fill.finish(edit self) {
  while @status is :searching(_) { @work(1_000, 0s, 1s) }
}

// Fills the top row, and returns the grid or the reason that there's none.
fn filled(start: Grid, words: Str, scope: Scope) -> Text {
  var fill = begin(start, lexicon_of(words), [0, 1, 2], scope) else return "nothing to fill"
  fill.finish()
  if fill.proposal is some(found) { picture_of(found.after) } else { "impossible" }
}

test "typed letters are replaced only if that's asked for, and locked ones never" {
  var start = grid_of("x../###")
  expect filled(start, "cat", :empty_squares) == "impossible"
  expect filled(start, "cat", :unlocked_squares) == "CAT/###"
  _ = start.toggle_lock(0, :across)
  expect filled(start, "cat", :unlocked_squares) == "impossible"
}

test "only marked squares that are in an entry are filled" {
  expect filled(grid_of(".../##./##."), "cat top", :empty_squares) == "CAT/##./##."
  expect filled(grid_of("cat/..."), "cat", :empty_squares) == "nothing to fill"
  expect filled(grid_of(".#./###"), "cat", :unlocked_squares) == "nothing to fill"
}

test "running out of time isn't a verdict, and the search can go on from there" {
  words = lexicon_of(each("at no an to", "at to"))
  var fill = begin(grid_of("../.."), words, [0, 1, 2, 3], :empty_squares) else panic("it starts")
  fill.work(1, 999ms, 1s)
  expect fill.status is :searching(_)
  fill.work(1, 1s, 1s)
  expect fill.status is :out_of_time and fill.proposal is none

  fill.keep_looking(0s)
  fill.finish()
  expect if words.allows("NO") { fill.status is :found } else { fill.status is :ruled_out }
}

// Hides one fill among words that score higher, and returns the search for it. There are about as
// many of those as there can be without their making fills of their own.
fn planted(seed: u64, columns: Int, alphabet: Str) -> Fill {
  var rng = random.new(seed), listed = Set<Text>()
  while listed.size < 10 {
    solved = grid_of(List.filled_by(5, _ => random_word(edit rng, alphabet)).join("/"))
    listed = Set.of(slots.of(solved).map(slot => slot.pattern(solved)))
  }

  decoys = List.filled_by(alphabet.size.pow(5).isqrt(), _ => "{random_word(edit rng, alphabet)};90")
  words = lexicon_of((listed.keys() + decoys).join(" "))
  marked = List.filled_by(25, at => Size(at)).filter(at => at % 5 < columns)
  var fill = begin(Grid.new(5, 5), words, marked, :empty_squares) else panic("it starts")
  fill.finish()
  fill
}

fn random_word(edit rng: random.Rng, alphabet: Str) -> Text {
  List.filled_by(5, _ => "{Char(alphabet[rng.below(alphabet.size)])}").join("")
}

test "a region that's known to have a fill is never called impossible" {
  set_time_limit(120s)
  fills =
    List.filled_by(24, seed => planted(u64(seed), columns: 3 + seed % 3, alphabet: "ABCDEFGHIJKL"))
  expect fills.all(fill => fill.status is :found)

  // Unlike the small grids that are compared with a model, these need several restarts.
  expect fills.count(fill => fill.search.dead_ends > 200) >= 8
}

test "a random grid with a fill planted in it is never called impossible" (seed: u64) {
  expect planted(seed, columns: 5, alphabet: "ABCDEFG").status is :found
}

// Fills a full-size grid from the starter list, around CROSSWORDS and this second theme entry.
fn full_size_fill(entry: Str) -> Fill {
  var start = grid_of(
    "....#.....#..../....#.....#..../crosswords#..../...#....#....../###....#....###/"
      + "......#......../.....#....#..../....#.....#..../....#....#...../........#....../"
      + "###....#....###/......#....#.../....#{entry}/....#.....#..../....#.....#...."
  )
  for at in [30, 194] { _ = start.toggle_lock(at, :across) }

  all = List.filled_by(225, at => Size(at))
  var fill = begin(start, starter_lexicon(), all, :unlocked_squares) else panic("it starts")
  fill.finish()
  fill
}

test "the starter list fills a full-size grid around a theme entry that it doesn't have" {
  fill = full_size_fill("letterhead")
  after = fill.proposal?.after else panic("it has a fill")
  entries = slots.of(after).map(slot => slot.pattern(after))
  expect Set.of(entries).size == entries.size
  expect entries.filter(entry => not fill.request.lexicon.allows(entry)) == ["LETTERHEAD"]
}

// A separate solver, which tries whole words, gave the same verdict on both.
test "a fill rules out theme entries that the starter list can't surround" {
  expect full_size_fill(each("wordsmiths", "pentameter")).status is :ruled_out
}

// Gives the fill the least work that it can do at a time, and returns each grid that it offers.
fn Fill.offers(edit self) -> List<Text> {
  var seen = List<Text>()
  loop {
    if @proposal is some(offered) { seen.push(picture_of(offered.after)) }
    if @status is not :searching(_) { break }
    @work(1, 0s, 1s)
  }

  seen.dedup()
  seen
}

test "a worse fill isn't on offer while the setter's letters are still being checked" {
  words = lexicon_of("cat;0 dog;10 emu;90 cow cub toe tea dry gnu eel urn")
  var fill =
    begin(grid_of("cat/.#./.#."), words, [0, 1, 2], :unlocked_squares) else panic("it starts")
  while fill.offers().last() != "DOG/.#./.#." { fill.keep_looking(0s) }

  // If CAT had been on offer, it would need no checking.
  fill.score("cat;50")
  fill.start_polishing(0s)
  fill.work(1, 1s, 1s)
  expect fill.status is :out_of_time and fill.proposal is none

  fill.start_polishing(0s)
  expect fill.offers() == ["EMU/.#./.#."] and fill.polish?.start?.quality.weakest() == (50, 1)
}

test "the setter's letters need no second check if they've been on offer" {
  var fill = showing("cat/.##", "cat;90 dog;10 co do", "DOG")
  fill.start_polishing(0s)
  expect fill.proposal?.after == grid_of("cat/.##")
}

test "a better fill that was passed over is offered as soon as polishing starts" {
  words = lexicon_of("cat;90 cab;50 can;10")
  var fill = begin(grid_of("ca./###"), words, [2], :empty_squares) else panic("it starts")
  while fill.offers().last() != "CAN/###" { fill.keep_looking(0s) }
  fill.start_polishing(0s)
  expect fill.offers() == ["CAT/###"] and fill.polish?.start?.quality.weakest() == (10, 1)
}

fn Fill.score(edit self, line: Str, now: Duration = 0s) {
  var words = copy @request.lexicon.value
  scored = word_list.parse_line(line) else panic("it's a word and a score")
  words.set_scores([scored])
  @rejudge(Frozen.of(words), scored.word, now)
}

// Starts to fill the top row, and passes over other fills until it's this one.
fn showing(picture: Str, words: Str, wanted: Str) -> Fill {
  var fill =
    begin(grid_of(picture), lexicon_of(words), [0, 1, 2], :unlocked_squares) else panic("it starts")
  while not (fill.offers().last() else "").starts_with(wanted) { fill.keep_looking(0s) }
  fill
}

test "after a score, the same fill is on offer, and only new ones are found" {
  var fill = showing(".../###", "cat;90 cab;10", "CAB")
  fill.keep_looking(0s)
  fill.finish()
  expect fill.status is :ruled_out

  fill.score("cab;20")
  expect fill.status is :found and fill.proposal?.quality.weakest() == (20, 1)
  fill.score("can;5")
  fill.keep_looking(0s)
  expect fill.offers() == ["CAB/###", "CAN/###"]
  fill.keep_looking(0s)
  expect fill.offers() == ["CAN/###"] and fill.status is :ruled_out
}

test "a fill that a score rules out gives way to the one before, and then to a new one" {
  var fill = showing(".../###", "cat;90 cab;50 can;10", "CAB")
  fill.score("cab;0")
  expect fill.offers() == ["CAT/###", "CAN/###"] and fill.status is :found
  fill.score("can;0")
  expect fill.offers() == ["CAT/###"] and fill.status is :ruled_out
  fill.score("cat;0")
  expect fill.offers().is_empty() and fill.status is :ruled_out
  fill.score("cab;1")
  expect fill.offers() == ["CAB/###"]
}

test "a fill stays on offer until an entry that sticks out has no word left" {
  var fill = showing(".../.##", "emu;90 cat;10 eh ex co", "EMU")
  (first, last) = each(("eh", "ex"), ("ex", "eh"))
  fill.score("{first};0")
  expect fill.offers() == ["EMU/.##"] and fill.status is :found
  fill.score("{last};0")
  expect fill.offers() == ["CAT/.##"] and fill.status is :found
}

test "a score adds no time, unless it changes the offer" {
  var fill = showing(".../###", "cat;90 cab;50 can;10", "CAB")
  fill.keep_looking(1s)
  fill.score("cab;60", 2s)
  expect fill.status == :searching(1s)
  fill.work(1, 3s, 1s)
  fill.score("cab;70", 4s)
  expect fill.status is :out_of_time and fill.proposal?.quality.weakest() == (70, 1)
  fill.score("cab;0", 5s)
  expect fill.status == :searching(5s)
}

test "every fill that was passed over counts in polishing, by its latest score" {
  var fill = showing(".../###", "cat;90 cab;50 can;10", "CAN")
  polishes_first = each(false, true)
  if polishes_first { fill.start_polishing(0s) }
  fill.score("cat;5")
  fill.start_polishing(0s)
  expect fill.offers() == ["CAB/###"] and fill.has_best()
}

test "a score that makes the setter's letters as good puts them back on offer" {
  var fill = showing("dog/.##", "cat;90 dog;{each(0, 10)} co do", "CAT")
  fill.start_polishing(0s)
  expect fill.offers().last() == "CAT/.##" and fill.has_best()
  fill.score("dog;{each(90, 91)}")
  expect not fill.has_best() and fill.offers() == ["DOG/.##"] and fill.are_own_letters_best()
}

test "the starting fill's figures go by a new score, even one that bans it" {
  var fill = showing("dog/###", "cat;90 dog;10", "DOG")
  fill.start_polishing(0s)
  fill.finish()
  score = each(0, 20)
  fill.score("dog;{score}")
  expect fill.offers() == ["CAT/###"] and fill.polish?.start?.quality.weakest() == (score, 1)
}

test "banning a word in a full-size fill usually leaves most of its entries" {
  first = full_size_fill("letterhead")
  shown = first.proposal?.after else panic("it has a fill")
  var changes = List<Int>()
  for slot in slots.of(shown).filter(slot => slot.squares.size < 6) {
    var fill = copy first
    fill.score("{slot.pattern(shown)};0")
    fill.finish()
    after = fill.proposal?.after else continue
    changes.push(slots.of(shown).count(each => each.pattern(after) != each.pattern(shown)))
  }

  // Of its 78 entries, a fresh search usually changes more than half.
  expect changes.size > 60 and changes.sorted()[changes.size / 2] <= 10
}

fn short_word(edit rng: random.Rng, length: Int) -> Text {
  List.filled_by(length, _ => "ABC"[rng.below(3)]).utf8_lossy()
}

// The word fits an entry through the top row, and the setter doesn't have it in another.
fn can_go_in_top_row(paper: Paper, word: Str) -> Bool {
  cleared = Paper { ..paper, squares: concat(["...", paper.squares[3..]]) }
  paper.entries().any(entry => entry[0] < 3 and cleared.fits(entry, word))
    and paper.entries().all(entry => entry[0] < 3 or paper.pattern(entry) != word)
}

// Unlike the keys, this looks before any work is done. The top row is a listed word, and the
// entries that stick out of it often can't be completed.
test "a score that can't affect a fill never takes it off offer, and any other still counts" (
  seed: u64,
) {
  for round in 0..20 {
    var rng = random.new(seed +% u64(round)), scores = Map<Text, Int>()
    typed = short_word(edit rng, 3)
    scores[typed] = rng.between(2, 3)
    for _ in 0..12 {
      scores[short_word(edit rng, rng.between(2, 3))] = rng.between(1, 3)
    }

    below = [".#.", ".#./###/ab#", ".#./a#.", ".##/###/abc", ".#b"][rng.below(5)]
    start = grid_of("{typed}/{below}")
    words = lexicon_of(words_of(scores))
    var fill = begin(start, words, [0, 1, 2], :unlocked_squares) else panic("it starts")
    paper = paper_of(start)

    for _ in 0..30 {
      match rng.below(8) {
        0 => fill.keep_looking(0s)
        1 => fill.start_polishing(0s)
        2 => fill.work(1, 0s, 1s)
        3 | 4 => fill.finish()
        else => {
          (word, score) = (short_word(edit rng, rng.between(2, 4)), rng.below(4))
          shown = fill.proposal?.after
          fill.score("{word};{score}")
          if score > 0 { scores[word] = score } else { _ = scores.swap_remove(word) }
          if shown is not none and not can_go_in_top_row(paper, word) {
            expect fill.proposal?.after == shown
          }
        }
      }

      // In polishing, an offer is the setter's letters if they're a fill, or else beats them.
      if fill.polish is not none
          and fill.proposal is some(offered)
          and offered.after != start
          and paper.is_fill([0, 1, 2], scores.keys()) {
        expect paper_of(offered.after)
          .merit([0, 1, 2], scores)
          .beats(paper.merit([0, 1, 2], scores))
      }
    }
  }
}
