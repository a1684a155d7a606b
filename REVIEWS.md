# Reviews

## 2027-01-09, at 825ff39
One bug, which needs the desk's folder to be replaced while it's open. I found no wrong score or prize.
The examples use README.md's grid (CAT#, ARE#, BEND, ##SO), 15 minutes and the default points.

### What I tried
All of it was on the built program, in a terminal.
- 1,500 random desks with alternatives, ties, a division, and open and passed doubts. Before and after
  `b`, each slip's sum, score and prizes were checked against a separate scorer that tries every ruling.
- 120 runs of 400 random keys, on screens from 10 by 4 to 200 by 60. None panicked, and all reopened.
- README.md's walk through the sample, ruling a letter that's also a key, undoing rulings, removing
  winners after `b`, and pasting into a name and a grid.
- A desk.json that's empty, cut short, doubled or a dangling link, a second copy opened through a link,
  and pipes. Each is refused. A puzzle.txt with CRLF, or edited while the desk is open, works.
- 5,000 papers in 20 divisions on a 21 by 21 grid, with 50 alternatives and up to 100,000 doubts. No key
  took a second.

### Bug
**1. A filed paper is lost without warning if the folder is replaced while a desk is open.**

Input:
1. Run `tmp/main club`, file Ann, and leave it open.
2. Put that round away with `mv club old`, and make a new `club` with the next round's puzzle.txt
   (`minutes: 9`, and the rows AB and CD).
3. In another terminal, run `tmp/main club`, file Bo and quit.
4. In the first terminal, press `4` and `c`.

Right answer: Bo's paper is kept, since NOTES.md's rule 7 is that nothing shown as filed is lost. The
first desk should save to its own folder, or say that the change wasn't saved.

What it did: it said "Every paper is in." and wrote the first round over the second. Bo's paper is in
neither folder, and `club` no longer opens: "the papers in desk.json were marked against another grid".

The same loss has no message at all, even at the next opening, when the grid is the same:
- If the new `club` is a copy of `old`, two copies of the program have `club` open at once, which
  NOTES.md rules out. Bo is filed in the second and Cy in the first, and the file has Ann and Cy.
- If a desk.json with Ann and Bo is copied in while a desk with Ann is open, filing Cy leaves Ann and Cy.
- If the desk was opened by a link to `r1` (Ann), which is then pointed at `r2` (Bo), filing Cy leaves
  Ann and Cy in `r2`.

### For the owner to decide
These follow README.md or NOTES.md, but could hurt someone.
1. **`b` can dock a solver who probably has an accepted answer.** This is NOTES.md's open question. With
   COG accepted, a paper with CO? at 10:00 goes from 125–355 to a plain "Total" of 160. Its slip counts
   the O as an error, and says that the doubt was "given the benefit". The ticket has both "counts as the
   solution's letter" and "never lowers a score", and here the top of the range falls by 195.
2. **A slip can look final and still be in doubt.** On the ticket's desk, press `b`, and remove Ann, Bo and
   Cy. Ed has no doubts, and his slip says "Place 2 of 3." and "First: possible, but in doubt." Di's has a
   plain "Total" and "Place 1 of 3.", with the same line. Neither says what the prize is waiting for.
3. **Backspace can turn a doubt into a right letter.** Reopen a paper, type X over its `?` by mistake,
   press Backspace and file it. The square is now the solution's letter, and not a doubt again. With Ann
   (5:00, that one doubt) and Bo (6:00), First became settled for Ann, though nobody read the square.
4. **A comma in a prize makes two prizes.** `prizes: $1,000, $500` settles "$1" for the winner, "000" for
   the second and "$500" for the third.
5. **A slip can promise more than any ruling could give.** Accept DOT at 1-Across and HUB at 1-Down. Bo, at
   5:00, has ?OT and ?UB. His slip says "At most, after rulings 480" and "First: possible", against Ann's
   455, but the square can't be both D and H. And if Ann and Bo tie on 455 while Cy has 285–480, Second is
   "in doubt between Ann, Bo and Cy", though Ann and Bo share it either way. Both clear up at the ruling.
