"""What the scripts share: the files' times, and the built program, $PROGRAM, on a terminal."""
import contextlib
import csv
import fcntl
import itertools
import os
import pty
import select
import struct
import subprocess
import termios
import time

LINES = ["Arabic", "English", "French"]
GROUPS = [group for size in (1, 2, 3) for group in itertools.combinations(LINES, size)]


def label(quarter):
    return f"{quarter // 4 % 24:02}:{quarter % 4 * 15:02}"


def quarters(start, end):
    first, last = (int(text[:2]) * 4 + int(text[3:]) // 15 for text in (start, end))
    return range(first, last or 96)


def read_roster():
    with open("roster.csv") as file:
        return list(csv.DictReader(file))


@contextlib.contextmanager
def open_screen():
    """Gives a function that types keys and returns what's drawn. It quits at the end."""
    keyboard, terminal = pty.openpty()
    fcntl.ioctl(terminal, termios.TIOCSWINSZ, struct.pack("4H", 40, 140, 0, 0))
    command = [os.environ["PROGRAM"], "roster.csv", "needs.csv"]
    program = subprocess.Popen(command, stdin=terminal, stdout=terminal)

    def press(keys, expected, seconds=30):
        began, screen = time.monotonic(), b""
        os.write(keyboard, keys)
        while expected not in screen:
            left = max(began + seconds - time.monotonic(), 0)
            assert select.select([keyboard], [], [], left)[0], (expected, screen)
            screen += os.read(keyboard, 65536)
        print(f"{keys} took {time.monotonic() - began:.2f} s")
        return screen

    try:
        press(b"", b"Break lanes")
        yield press
        press(b"q", b"\x1b[?1049l")
        assert program.wait(30) == 0
    finally:
        program.kill()
