"""Runs the built program on a terminal, and reads what it saves, for the scripts here."""
import contextlib
import os
import pty
import re
import select
import signal
import termios
import time

# The longest that a key may wait, even on a slow and busy machine.
KEY_SECONDS = 5
WORK_SECONDS = 50
ROWS, COLUMNS = 40, 120
UP, DOWN, RIGHT, LEFT = "\x1b[A", "\x1b[B", "\x1b[C", "\x1b[D"
FILL, REFILL, POLISH, SAVE = "\x06", "\x12", "\x10", "\x13"
ESCAPE, CLEAR_LINE, LOAD, UNDO = "\x1b", "\x15", "\x0f", "\x1a"


class Screen:
    """Enough of a terminal to follow the program, which only sends what has changed."""

    END_OF_FRAME = b"\x1b[?2026l"

    def __init__(self):
        self.rows = [[" "] * COLUMNS for _ in range(ROWS)]
        self.row, self.column, self.pending = 0, 0, b""

    def push(self, output):
        frames, _, self.pending = (self.pending + output).rpartition(self.END_OF_FRAME)
        for codes, command, char in re.findall(r"\x1b\[([0-9;?]*)(.)|(.)", frames.decode()):
            line = self.rows[self.row]
            if command == "H":
                self.row, self.column = (int(code) - 1 for code in (codes or "1;1").split(";"))
            elif command == "K":
                start = 0 if codes == "2" else self.column
                line[start:] = " " * (COLUMNS - start)
            elif char:
                line[self.column : self.column + 1] = char
                self.column += 1

    def text(self):
        return "\n".join("".join(line) for line in self.rows)


@contextlib.contextmanager
def running(*arguments):
    """Starts the program, and gives a function that types into it and returns the screen."""
    program = os.environ["PROGRAM"]
    pid, terminal = pty.fork()
    if pid == 0:
        termios.tcsetwinsize(0, (ROWS, COLUMNS))
        os.execv(program, [program, *arguments])

    screen = Screen()

    def press(keys, expected, seconds=KEY_SECONDS, unlike=None):
        start = time.monotonic()
        os.write(terminal, keys.encode())
        while expected not in screen.text() or screen.text() == unlike:
            left = start + seconds - time.monotonic()
            assert left > 0, f"it didn't show {expected!r}, but:\n{screen.text()}"
            if select.select([terminal], [], [], left)[0]:
                screen.push(os.read(terminal, 1 << 16))
        print(f"{time.monotonic() - start:6.2f} s  {expected}")
        return screen.text()

    try:
        press("", "quit", WORK_SECONDS)
        yield press
    finally:
        os.kill(pid, signal.SIGKILL)
        os.waitpid(pid, 0)
        os.close(terminal)


def saved_entries(name, height):
    """Returns the entries in a saved puzzle's solution, which have to be complete and different."""
    with open(name) as file:
        rows = file.read().split("Solution:")[1].split()[:height]
    lines = rows + ["".join(column) for column in zip(*rows)]
    entries = [entry for line in lines for entry in line.split("#") if entry]
    assert all(entry.isalpha() for entry in entries) and len(set(entries)) == len(entries)
    return entries
