#!/usr/bin/env python3
"""Runs the built program with half a million words, on a hard grid and on the largest."""
import contextlib
import os
import random
import re
import shutil
import sys

sys.dont_write_bytecode = True
from driver import CLEAR_LINE, ESCAPE, FILL, LOAD, POLISH, REFILL, SAVE, UNDO
from driver import KEY_SECONDS, WORK_SECONDS, running, saved_entries


@contextlib.contextmanager
def workbench(*arguments, lists=("--words", "words.txt")):
    with running(*lists, *arguments) as press:
        press("", "Loaded 500", WORK_SECONDS)
        yield press


def write_words():
    rng, scores = random.Random(1), {}
    while len(scores) < 500_000:
        word = "".join(rng.choices("EEEEAAAIIOOUTTNNSSRRLDCMPHGB", k=rng.randint(3, 15)))
        scores[word] = rng.randint(1, 100)
    with open("words.txt", "w") as file:
        file.writelines(f"{word};{score}\n" for word, score in scores.items())
    return scores


def write_rooms():
    """Writes a 99 by 99 puzzle, which blocks divide into 400 rooms of four by four."""
    rows = ["#" * 99 if row % 5 == 4 else "#".join(["...."] * 20) for row in range(99)]
    rule = "+----" * 99 + "+"
    lines, across, down, number = ["Title:", "Author:", rule], [], [], 0
    for row, squares in enumerate(rows):
        blanks = ["####" if square == "#" else "    " for square in squares]
        labels = list(blanks)
        for column, square in enumerate(squares):
            starts = [clues for clues, at in [(across, column), (down, row)] if at % 5 == 0]
            if square == "." and starts:
                number += 1
                labels[column] = f"{number:<4}"
                for clues in starts:
                    clues.append(f"{number}. (4)")
        lines += [f"|{'|'.join(labels)}|", f"|{'|'.join(blanks)}|", rule]
    with open("rooms.txt", "w") as file:
        file.write("\n".join(lines + ["Across:", *across, "Down:", *down, "Solution:", *rows]))


def test_stopping():
    with workbench("--size", "10", "--time-limit", "2s") as press:
        press(FILL, "Searching")
        press(ESCAPE, "Stopped")
        press(FILL, "Ran out of time", 2 + KEY_SECONDS)
        press(POLISH, "Polishing")
        press(ESCAPE, "Stopped")


def test_largest_grid(words):
    write_rooms()
    with workbench("rooms.txt", "--no-starter", "--time-limit", f"{WORK_SECONDS}s") as press:
        press("e!", "Locked")
        press(FILL, "Searching")
        press(ESCAPE, "Stopped")
        press(FILL, "keep it", WORK_SECONDS)
        press("\r", "kept")
        press(SAVE, "Saved")
        first = saved_scores(words)

        press(POLISH, "It started from")
        press("", "Polishing, 5s", 5 + KEY_SECONDS)
        press("\r", "kept")
        press(SAVE, "Saved")
        assert saved_scores(words) > first


def test_scoring(words):
    """Bans the weakest entry of the largest fill, and then again while it's being polished."""
    with workbench("rooms.txt", "--no-starter", "--time-limit", f"{WORK_SECONDS}s") as press:

        def ban_weakest():
            word = re.search(r"weakest first.*\n.*│ *\d+ ([A-Z]+)", press("=", "Word;score"))[1]
            press(f"{CLEAR_LINE}{word};0\r", f"{word} scores 0")
            press("", "keep it", WORK_SECONDS)
            del words[word]

        press(REFILL, "keep it", WORK_SECONDS)
        ban_weakest()
        press(POLISH, "It started from", WORK_SECONDS)
        press("", "Polishing, 5s", 5 + KEY_SECONDS)
        assert "keep it" in press(f"={CLEAR_LINE}zzzz;60\r", "ZZZZ scores 60")
        words["ZZZZ"] = 60
        ban_weakest()
        press("\r", "kept")
        press(SAVE, "Saved")
        saved_scores(words)


def saved_scores(words):
    """Checks the saved fill, and returns its scores from the weakest up."""
    entries = saved_entries("rooms.txt", height=99)
    assert entries[0][0] == "E" and len(entries) == 3200
    assert all(entry in words for entry in entries)
    return sorted(words[entry] for entry in entries)


def test_reloading(words):
    """Cuts most of the words from a list, and loads it again beside one that has become a pipe."""
    shutil.copy("words.txt", "cut.txt")
    with open("few.txt", "w") as file:
        file.write("ab\n")
    lists = ("--words", "cut.txt", "--words", "few.txt")
    with workbench("--no-starter", "--scores", "none.txt", lists=lists) as press:
        os.remove("few.txt")
        os.mkfifo("few.txt")
        with open("cut.txt", "w") as file:
            file.writelines(f"{word}\n" for word in list(words)[:200_000])
        press(f"{LOAD}./cut.txt\r", "200,001 words, min")
        press(UNDO, "500,001 words, min")


def test_reopening():
    """The largest grid loads its list again, and doesn't wait on a pipe that nobody writes to."""
    os.mkfifo("pipe")
    with open("rooms.txt", "a") as file:
        file.write("Word list: pipe\n")
    shutil.copy("words.txt", "scores.txt")
    with workbench("rooms.txt", "--scores", "scores.txt", lists=()) as press:
        press("", "pipe couldn't be loaded")
        press("", "Loaded 500,000 words from words.txt")
        press(f"={CLEAR_LINE}emu;7\r", "EMU scores 7")
        press(SAVE, "Saved rooms.txt.")
        with open("scores.txt", "a") as file:
            file.write("emu;0\n")
        press(UNDO + SAVE, "Left the line for EMU")

    with open("rooms.txt") as file:
        assert file.read().endswith("Starter list: off\nWord list: words.txt\nWord list: pipe\n")


words = write_words()
test_stopping()
test_largest_grid(words)
test_scoring(words)
test_reloading(words)
test_reopening()
