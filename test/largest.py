#!/usr/bin/env python3
"""Runs the built program with half a million words, on a hard grid and on the largest."""
import contextlib
import os
import pty
import random
import re
import select
import shutil
import signal
import termios
import time

# The longest that a key may wait, even on a slow and busy machine.
KEY_SECONDS = 5
WORK_SECONDS = 50
ROWS, COLUMNS = 40, 120
FILL, SAVE, ESCAPE = "\x06", "\x13", "\x1b"


class Screen:
    """Enough of a terminal to follow the program, which only sends what has changed."""

    END_OF_FRAME = b"\x1b[?2026l"

    def __init__(self):
        self.rows = [[" "] * COLUMNS for _ in range(ROWS)]
        self.row, self.column, self.pending = 0, 0, b""

    def push(self, output):
        frames, _, self.pending = (self.pending + output).rpartition(self.END_OF_FRAME)
        for codes, command, char in re.findall(r"\x1b\[([0-9;?]*)(.)|(.)", frames.decode()):
            line = self.rows[self.row]
            if command == "H":
                self.row, self.column = (int(code) - 1 for code in (codes or "1;1").split(";"))
            elif command == "K":
                start = 0 if codes == "2" else self.column
                line[start:] = " " * (COLUMNS - start)
            elif char:
                line[self.column : self.column + 1] = char
                self.column += 1

    def text(self):
        return "\n".join("".join(line) for line in self.rows)


@contextlib.contextmanager
def workbench(*arguments, lists=("--words", "words.txt")):
    """Starts the program on a terminal, and gives a function that types into it."""
    program = os.environ["PROGRAM"]
    pid, terminal = pty.fork()
    if pid == 0:
        termios.tcsetwinsize(0, (ROWS, COLUMNS))
        os.execv(program, [program, *lists, *arguments])

    screen = Screen()

    def press(keys, expected, seconds=KEY_SECONDS):
        start = time.monotonic()
        os.write(terminal, keys.encode())
        while expected not in screen.text():
            left = start + seconds - time.monotonic()
            assert left > 0, f"it didn't show {expected!r}, but:\n{screen.text()}"
            if select.select([terminal], [], [], left)[0]:
                screen.push(os.read(terminal, 1 << 16))
        print(f"{time.monotonic() - start:6.2f} s  {expected}")

    try:
        press("", "Loaded 500", WORK_SECONDS)
        yield press
    finally:
        os.kill(pid, signal.SIGKILL)
        os.waitpid(pid, 0)
        os.close(terminal)


def write_words():
    rng, scores = random.Random(1), {}
    while len(scores) < 500_000:
        word = "".join(rng.choices("EEEEAAAIIOOUTTNNSSRRLDCMPHGB", k=rng.randint(3, 15)))
        scores[word] = rng.randint(1, 100)
    with open("words.txt", "w") as file:
        file.writelines(f"{word};{score}\n" for word, score in scores.items())
    return scores


def write_rooms():
    """Writes a 99 by 99 puzzle, which blocks divide into 400 rooms of four by four."""
    rows = ["#" * 99 if row % 5 == 4 else "#".join(["...."] * 20) for row in range(99)]
    rule = "+----" * 99 + "+"
    lines, across, down, number = ["Title:", "Author:", rule], [], [], 0
    for row, squares in enumerate(rows):
        blanks = ["####" if square == "#" else "    " for square in squares]
        labels = list(blanks)
        for column, square in enumerate(squares):
            starts = [clues for clues, at in [(across, column), (down, row)] if at % 5 == 0]
            if square == "." and starts:
                number += 1
                labels[column] = f"{number:<4}"
                for clues in starts:
                    clues.append(f"{number}. (4)")
        lines += [f"|{'|'.join(labels)}|", f"|{'|'.join(blanks)}|", rule]
    with open("rooms.txt", "w") as file:
        file.write("\n".join(lines + ["Across:", *across, "Down:", *down, "Solution:", *rows]))


def test_stopping():
    with workbench("--size", "10", "--time-limit", "2s") as press:
        press(FILL, "Searching")
        press(ESCAPE, "Stopped")
        press(FILL, "Ran out of time", 2 + KEY_SECONDS)


def test_largest_grid(words):
    write_rooms()
    with workbench("rooms.txt", "--no-starter", "--time-limit", f"{WORK_SECONDS}s") as press:
        press("e!", "Locked")
        press(FILL, "Searching")
        press(ESCAPE, "Stopped")
        press(FILL, "keep it", WORK_SECONDS)
        press("\r", "kept")
        press(SAVE, "Saved")

    with open("rooms.txt") as file:
        rows = file.read().split("Solution:")[1].split()[:99]
    lines = rows + ["".join(column) for column in zip(*rows)]
    entries = [entry for line in lines for entry in line.split("#") if entry]
    assert rows[0][0] == "E" and len(set(entries)) == len(entries) == 3200
    assert all(entry in words for entry in entries)


def test_reopening():
    """The largest grid loads its list again, and doesn't wait on a pipe that nobody writes to."""
    os.mkfifo("pipe")
    with open("rooms.txt", "a") as file:
        file.write("Word list: pipe\n")
    shutil.copy("words.txt", "scores.txt")
    with workbench("rooms.txt", "--scores", "scores.txt", lists=()) as press:
        press("", "pipe couldn't be loaded")
        press("", "Loaded 500,000 words from words.txt")
        press("=\x15emu;7\r", "EMU scores 7")
        press(SAVE, "Saved rooms.txt.")

    with open("rooms.txt") as file:
        assert file.read().endswith("Starter list: off\nWord list: words.txt\nWord list: pipe\n")


words = write_words()
test_stopping()
test_largest_grid(words)
test_reopening()
