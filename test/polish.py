#!/usr/bin/env python3
"""Polishes two 15 by 15 grids with the starter list, within the usual time limit, and a row."""
import re
import sys
from pathlib import Path

sys.dont_write_bytecode = True
from driver import CLEAR_LINE, DOWN, LEFT, POLISH, RIGHT, SAVE, UP
from driver import KEY_SECONDS, WORK_SECONDS, running, saved_entries

TIME_LIMIT = 20

# The other rows are these turned round. The second grid has no fill without entries of score 25.
EASY = """
...#...##......
.......#.......
.......#.......
......#....#...
.....##...##...
...##...#......
#.......##.....
###....#....###
"""
HARD = """
.....#....#....
..........#....
..........#....
...##...#.....#
...#.......#...
......##.......
###......#.....
....##...##....
"""


def draw(press, top_half):
    """Types the blocks up to the middle square, and leaves the rest to the mirror."""
    squares = "".join(top_half.split())[:113]
    keys = ""
    for at, square in enumerate(squares):
        keys += "#" * (square == "#") + (DOWN + LEFT * 14 if at % 15 == 14 else RIGHT)
    press(keys + SAVE, "Saved", TIME_LIMIT)


def figures(screen):
    """Returns whether the fill on offer has a near repeat, its weakest score and how many have it."""
    offer = screen.split("It started from")[0]
    score, count = re.search(r"Weakest: (\d+) \((\d+) entr", offer).groups()
    return "No near repeats" not in offer, int(score), int(count)


def kept_entries(press, name):
    """Keeps and saves the fill, checks that it has no near repeat, and returns its entries."""
    press("\r", "kept")
    press(SAVE, "Saved")
    entries = saved_entries(name, height=15)
    for entry in entries:
        endings = ["S", "ES", "ED", "ING"] + ["D"] * entry.endswith("E")
        assert not any(entry + ending in entries for ending in endings), entry
    return entries


def weak_words(below):
    """Returns the words of the starter list that score less than this."""
    weak, score = set(), None
    for line in (Path(__file__).parent.parent / "src" / "starter.txt").read_text().splitlines():
        if ":" in line:
            score = int(line.split(":")[0])
        elif score < below:
            weak.update(line.upper().replace("-", "").split())
    return weak


def test_no_weak_entries():
    with running("easy.txt") as press:
        draw(press, EASY)
        screen = press(POLISH, "It started from", TIME_LIMIT)
        while figures(screen)[0] or figures(screen)[1] < 40:
            assert "Ran out of time" not in screen, screen
            screen = press("", "Weakest", unlike=screen)
        assert not weak_words(40) & set(kept_entries(press, "easy.txt"))


def test_few_weak_entries():
    with running("hard.txt") as press:
        draw(press, HARD)
        screen = press(POLISH, "A better fill may exist", TIME_LIMIT + KEY_SECONDS)
        has_repeat, score, count = figures(screen)
        assert not has_repeat and score == 25 and count <= 10, screen
        press(POLISH, "Polishing")
        assert len(weak_words(40) & set(kept_entries(press, "hard.txt"))) <= count


def test_scoring():
    with running("scored.txt") as press:
        draw(press, HARD)
        screen = press(POLISH, "It started from", TIME_LIMIT)

        # Once there's no near repeat, the scores alone say which fill is better.
        while figures(screen)[0]:
            screen = press("", "Polishing", unlike=screen)
        _, score, count = figures(press("=", "Word;score"))
        screen = press(CLEAR_LINE + "counterrevolutionary;60\r", "COUNTERREVOLUTIONARY scores 60.")
        assert "Polishing" in screen, screen
        entries = set(kept_entries(press, "scored.txt"))
        assert not weak_words(score) & entries and len(weak_words(score + 1) & entries) <= count
        assert Path("my-words.txt").read_text() == "COUNTERREVOLUTIONARY;60\n"


def test_unrelated_score():
    """The typed row is slow to rule out: it needs ten words that start with A, and has nine."""
    typed, best = "AB" * 9 + "A", "B".join("CDEFGHIJKL")
    shorts = [f"A{letter}" for letter in "CDEFGHIJK"] + [f"{letter}O" for letter in "CDEFGHIJKL"]
    Path("row-words.txt").write_text("\n".join([f"{typed};90", best, *shorts]))
    options = "--size 19x2 --no-starter --words row-words.txt --scores row-scores.txt"
    with running("row.txt", *options.split(), "--time-limit", f"{WORK_SECONDS}s") as press:
        press("%%" + typed + DOWN + (LEFT + "#" + LEFT) * 9 + UP + ";", "19 squares marked")
        press(POLISH, "This is the best fill", WORK_SECONDS)
        press(f"={CLEAR_LINE}zebra;60\r\r", "The fill is kept")
        press(SAVE, "Saved")
    assert f"Solution:\n{best}\n{'.#' * 9}.\n" in Path("row.txt").read_text()


test_no_weak_entries()
test_few_weak_entries()
test_scoring()
test_unrelated_score()
