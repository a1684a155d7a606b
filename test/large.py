#!/usr/bin/env python3
"""Runs the built program on a 21 by 21 grid with 1,000 papers, and checks the score on each slip."""
import fcntl
import json
import os
import pty
import random
import re
import select
import struct
import subprocess
import sys
import termios
import time

SIZE = 21
MINUTES = 45
PAPERS = int(sys.argv[1]) if len(sys.argv) > 1 else 1000

rng = random.Random(1)
rows = [
    "".join("#" if (row * 2 + column) % 7 == 5 else rng.choice("AEIRST") for column in range(SIZE))
    for row in range(SIZE)
]
solution = "".join(rows)
open_squares = [square for square, letter in enumerate(solution) if letter != "#"]

words = []
for line in range(SIZE):
    for squares in range(line * SIZE, (line + 1) * SIZE), range(line, SIZE * SIZE, SIZE):
        for run in re.finditer("[A-Z]{2,}", "".join(solution[square] for square in squares)):
            words.append(set(squares[run.start() : run.end()]))

# The editor will accept XY in the first two squares. Some papers have it, and some have half.
ALTERNATIVE = {0: {"written": "X"}, 1: {"written": "Y"}}
papers = []
for number in range(PAPERS):
    mark_count = 300 if number % 50 == 0 else rng.randrange(6)
    marks = {
        square: rng.choice(["blank", "doubtful", {"written": "Z"}])
        for square in rng.sample(open_squares, mark_count)
    }
    marks.update(list(ALTERNATIVE.items())[: rng.randrange(3)])
    seconds = rng.randrange(600, MINUTES * 60)
    papers.append({"solver": f"Solver {number}", "seconds": seconds, "marks": list(marks.items())})


def expected_score(paper):
    marks = dict(paper["marks"])
    wrong = set(marks)
    if all(marks.get(square) == mark for square, mark in ALTERNATIVE.items()):
        wrong -= set(ALTERNATIVE)
    minutes_left = (MINUTES * 60 - paper["seconds"]) // 60
    complete = sum(not word & wrong for word in words)
    return 10 * complete + max(25 * (minutes_left - len(wrong)), 0) + (0 if wrong else 150)


os.mkdir("cup")
with open("cup/puzzle.txt", "w") as file:
    file.write(f"minutes: {MINUTES}\n" + "\n".join(rows))
with open("cup/desk.json", "w") as file:
    json.dump({"solution": rows, "alternatives": [], "papers": papers, "has_every_paper": True}, file)

keyboard, terminal = pty.openpty()
fcntl.ioctl(terminal, termios.TIOCSWINSZ, struct.pack("4H", 30, 110, 0, 0))
program = subprocess.Popen([os.environ["PROGRAM"], "cup"], stdin=terminal, stdout=terminal)
os.close(terminal)


def press(keys, expected):
    """Waits for one word, since the spaces between words may be sent as moves of the cursor."""
    start = time.monotonic()
    os.write(keyboard, keys.encode())
    output = b""
    while expected.encode() not in output:
        assert select.select([keyboard], [], [], 20)[0], f"no {expected} after {keys!r}: {output}"
        output += os.read(keyboard, 65536)
    print(f"{keys!r} took {time.monotonic() - start:.3f} s")


try:
    press("", "Slip")
    press("2a", "Worth")
    press("4", "Standings")
    press("3nxy", "(Y)")
    press("\r", "rescored")
    press("\rw", "slips.txt")
    os.write(keyboard, b"q")
    assert program.wait(20) == 0
finally:
    program.kill()

with open("cup/slips.txt") as file:
    totals = re.findall(r"^Total(?: so far)? +(\d+)$", file.read(), re.MULTILINE)
assert [int(total) for total in totals] == [expected_score(paper) for paper in papers]
