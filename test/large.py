#!/usr/bin/env python3
"""Runs the built program on a 21 by 21 grid with 5,000 papers in 20 divisions, and checks the score
and the places on each slip, before and after its doubts are passed."""
import bisect
import fcntl
import json
import os
import pty
import random
import re
import select
import struct
import subprocess
import sys
import termios
import time

SIZE = 21
MINUTES = 45
PAPERS = int(sys.argv[1]) if len(sys.argv) > 1 else 5000
DIVISIONS = [f"Area {number}" for number in range(1, 21)]

rng = random.Random(1)
rows = [
    "".join("#" if (row * 2 + column) % 7 == 5 else rng.choice("AEIRST") for column in range(SIZE))
    for row in range(SIZE)
]
solution = "".join(rows)
open_squares = [square for square, letter in enumerate(solution) if letter != "#"]

words = []
for line in range(SIZE):
    for squares in range(line * SIZE, (line + 1) * SIZE), range(line, SIZE * SIZE, SIZE):
        for run in re.finditer("[A-Z]{2,}", "".join(solution[square] for square in squares)):
            words.append(set(squares[run.start() : run.end()]))

# The editor will accept XY in the first two squares. Some papers have it, some have half, and
# some have a doubt for the other half.
ALTERNATIVE = {0: {"written": "X"}, 1: {"written": "Y"}}
papers = []
for number in range(PAPERS):
    mark_count = 300 if number % 50 == 0 else rng.randrange(6)
    marks = {
        square: rng.choice(["blank", "doubtful", {"written": "Z"}])
        for square in rng.sample(open_squares, mark_count)
    }
    marks.update(list(ALTERNATIVE.items())[: rng.randrange(3)])
    if number % 100 == 1:
        marks.update({0: ALTERNATIVE[0], 1: "doubtful"})
    seconds = rng.randrange(600, MINUTES * 60)
    # Every paper is in the last division, and few are in the first.
    divisions = [name for at, name in enumerate(DIVISIONS) if rng.randrange(len(DIVISIONS)) <= at]
    papers.append(
        {"solver": f"Solver {number}", "seconds": seconds, "marks": list(marks.items()), "divisions": divisions}
    )


def expected_score(paper, forgiven=None):
    marks = dict(paper["marks"])
    wrong = {square for square, mark in marks.items() if mark not in (forgiven, "passed")}
    if all(square in marks and marks[square] in (mark, forgiven, "passed") for square, mark in ALTERNATIVE.items()):
        wrong -= set(ALTERNATIVE)
    minutes_left = (MINUTES * 60 - paper["seconds"]) // 60
    complete = sum(not word & wrong for word in words)
    return 10 * complete + max(25 * (minutes_left - len(wrong)), 0) + (0 if wrong else 150)


os.mkdir("cup")
with open("cup/puzzle.txt", "w") as file:
    file.write(f"minutes: {MINUTES}\n" + "\n".join(rows) + "\n")
    file.writelines(f"division {name}: Gold, Silver, Bronze\n" for name in DIVISIONS)
with open("cup/desk.json", "w") as file:
    json.dump({"solution": rows, "alternatives": [], "papers": papers, "has_every_paper": True}, file)

keyboard, terminal = pty.openpty()
fcntl.ioctl(terminal, termios.TIOCSWINSZ, struct.pack("4H", 24, 80, 0, 0))
program = subprocess.Popen([os.environ["PROGRAM"], "cup"], stdin=terminal, stdout=terminal)
os.close(terminal)


def press(keys, expected):
    """Waits for one word, since the spaces between words may be sent as moves of the cursor."""
    start = time.monotonic()
    os.write(keyboard, keys.encode())
    output = b""
    while expected.encode() not in output:
        assert select.select([keyboard], [], [], 20)[0], f"no {expected} after {keys!r}: {output}"
        output += os.read(keyboard, 65536)
    print(f"{keys!r} took {time.monotonic() - start:.3f} s")


def check_slips(papers):
    with open("cup/slips.txt") as file:
        slips = file.read()
    totals = re.findall(r"^Total(?: so far)? +(\d+)$", slips, re.MULTILINE)
    assert [int(total) for total in totals] == [expected_score(paper) for paper in papers]

    # A smaller finish is a better one.
    low = [(-expected_score(paper), paper["seconds"]) for paper in papers]
    best = [(-expected_score(paper, "doubtful"), paper["seconds"]) for paper in papers]
    expected = [[] for _ in papers]
    for name in [""] + DIVISIONS:
        own = [at for at, paper in enumerate(papers) if not name or name in paper["divisions"]]
        lows, bests = sorted(low[at] for at in own), sorted(best[at] for at in own)
        for at in own:
            highest = 1 + bisect.bisect_left(lows, best[at])
            expected[at].append((name, highest, bisect.bisect_right(bests, low[at]), len(own)))

    shown = re.findall(r"^(?:Place|(.+): place) (\d+)(=?)(?:–(\d+))? of (\d+)\.$", slips, re.MULTILINE)
    lines = [line for of_paper in expected for line in of_paper]
    assert len(shown) == len(lines)
    for (name, highest, tie, lowest, count), line in zip(shown, lines):
        assert (name, int(highest), int(count)) == (line[0], line[1], line[3]), line
        assert line[2] > line[1] if tie else int(lowest or highest) == line[2], line


try:
    press("", "Slip")
    press("2a", "Worth")
    press("4", "Standings")
    press("d", "Gold")
    press("3nxy", "(Y)")
    press("\r", "rescored")
    press("\rw", "slips.txt")
    check_slips(papers)

    # Only the cells that change are drawn, so each notice is cleared before the next.
    press("2", "Worth")
    press("b", "Passed")
    with open("cup/desk.json") as file:
        saved = json.load(file)["papers"]
    marks = [mark for paper in saved for _, mark in paper["marks"]]
    assert "passed" in marks and "doubtful" in marks
    press("1", "Slip")
    press("w", "slips.txt")
    check_slips(saved)
    os.write(keyboard, b"q")
    assert program.wait(20) == 0
finally:
    program.kill()
