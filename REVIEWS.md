# Reviews

## 2027-01-09, at 825ff39
One bug, which needs the desk's folder to be replaced while it's open. I found no wrong score or prize.
The examples use README.md's grid (CAT#, ARE#, BEND, ##SO), 15 minutes and the default points.

### What I tried
All of it was on the built program, in a terminal.
- 1,500 random desks with alternatives, ties, a division, and open and passed doubts. Before and after
  `b`, each slip's sum, score and prizes were checked against a separate scorer that tries every ruling.
- 120 runs of 400 random keys, on screens from 10 by 4 to 200 by 60. None panicked, and all reopened.
- README.md's walk through the sample, ruling a letter that's also a key, undoing rulings, removing
  winners after `b`, and pasting into a name and a grid.
- A desk.json that's empty, cut short, doubled or a dangling link, a second copy opened through a link,
  and pipes. Each is refused. A puzzle.txt with CRLF, or edited while the desk is open, works.
- 5,000 papers in 20 divisions on a 21 by 21 grid, with 50 alternatives and up to 100,000 doubts. No key
  took a second.

### Bug
**1. A filed paper is lost without warning if the folder is replaced while a desk is open.**

Input:
1. Run `tmp/main club`, file Ann, and leave it open.
2. Put that round away with `mv club old`, and make a new `club` with the next round's puzzle.txt
   (`minutes: 9`, and the rows AB and CD).
3. In another terminal, run `tmp/main club`, file Bo and quit.
4. In the first terminal, press `4` and `c`.

Right answer: Bo's paper is kept, since NOTES.md's rule 7 is that nothing shown as filed is lost. The
first desk should save to its own folder, or say that the change wasn't saved.

What it did: it said "Every paper is in." and wrote the first round over the second. Bo's paper is in
neither folder, and `club` no longer opens: "the papers in desk.json were marked against another grid".

The same loss has no message at all, even at the next opening, when the grid is the same:
- If the new `club` is a copy of `old`, two copies of the program have `club` open at once, which
  NOTES.md rules out. Bo is filed in the second and Cy in the first, and the file has Ann and Cy.
- If a desk.json with Ann and Bo is copied in while a desk with Ann is open, filing Cy leaves Ann and Cy.
- If the desk was opened by a link to `r1` (Ann), which is then pointed at `r2` (Bo), filing Cy leaves
  Ann and Cy in `r2`.

### For the owner to decide
These follow README.md or NOTES.md, but could hurt someone.
1. **`b` can dock a solver who probably has an accepted answer.** This is NOTES.md's open question. With
   COG accepted, a paper with CO? at 10:00 goes from 125–355 to a plain "Total" of 160. Its slip counts
   the O as an error, and says that the doubt was "given the benefit". The ticket has both "counts as the
   solution's letter" and "never lowers a score", and here the top of the range falls by 195.
2. **A slip can look final and still be in doubt.** On the ticket's desk, press `b`, and remove Ann, Bo and
   Cy. Ed has no doubts, and his slip says "Place 2 of 3." and "First: possible, but in doubt." Di's has a
   plain "Total" and "Place 1 of 3.", with the same line. Neither says what the prize is waiting for.
3. **Backspace can turn a doubt into a right letter.** Reopen a paper, type X over its `?` by mistake,
   press Backspace and file it. The square is now the solution's letter, and not a doubt again. With Ann
   (5:00, that one doubt) and Bo (6:00), First became settled for Ann, though nobody read the square.
4. **A comma in a prize makes two prizes.** `prizes: $1,000, $500` settles "$1" for the winner, "000" for
   the second and "$500" for the third.
5. **A slip can promise more than any ruling could give.** Accept DOT at 1-Across and HUB at 1-Down. Bo, at
   5:00, has ?OT and ?UB. His slip says "At most, after rulings 480" and "First: possible", against Ann's
   455, but the square can't be both D and H. And if Ann and Bo tie on 455 while Cy has 285–480, Second is
   "in doubt between Ann, Bo and Cy", though Ann and Bo share it either way. Both clear up at the ruling.

## 2027-01-09, a second look, at 8527be3
One small bug, on the Prizes screen. I found no wrong score or prize, no panic and nothing slow. The code
hasn't changed since the review above, so its findings stand. The examples use the same puzzle.

### What I tried
All of it was on the built program, in a terminal, and away from what the first review tried.
- 160 sessions on random grids, with 3,297 changes made by keys that were typed ahead: filing, correcting,
  renaming, removing, ruling, passing, accepting, withdrawing and undoing. After each, desk.json, the listed
  scores, the wrong answers with their counts, and any report's changed scores matched a separate model.
- Desks saved by four earlier versions (f98f49e, 9c541ce, f48a7d5 and 2ac59ac). Each opens with the same
  slips, but for the one line that a ticket reworded.
- Four signals, Ctrl-C, a closed terminal and resizing, all in the middle of a paper. No filed paper was
  lost, and no lock was left. Saves that fail, by a size limit or a moved folder, say so.
- Odd folder names, links to the desk's files, a folder named slips.txt, a hand-edited desk.json, and 18
  odd puzzle files. A puzzle.txt or desk.json that links out of the folder is refused as "access is denied".
- The screens at 80 by 24, with 15 by 15 and 21 by 21 grids, 20 divisions, and long names and answers.
- 5,000 tied papers, all in doubt for 100 prizes. The Prizes screen took 0.4 seconds.

### Bug
**1. One long prize name hides the winners in its list.**

Input, on a screen of 80 by 24:
1. Set `prizes: The Chambers Dictionary and a year's subscription to The Listener, A pen`.
2. File perfect papers for Ann Lee at 5:00 and Bo at 6:00, and press `4` and `c`.

Right answer: the list names Ann Lee for the first prize and Bo for the pen. NOTES.md says that "names
that don't fit go on to further lines".

What it did: both prizes say "settled", and neither has a name or a "…".

A shared prize, or one in doubt, loses its names sooner, at about 54 characters rather than 62. With
`prizes: The Margaret Farrar Memorial Trophy and a $100 book token, Second, Third`, Ann Lee and Bo at 5:00
and Cy at 6:00, the list is the first prize with "settled      shar…", and then seven blank lines.
Scrolling finds Second and Third, but never Ann Lee or Bo. The standings and slips are right in both cases,
and this list is right at 120 columns.

### For the owner to decide
An owner could fairly want each of these, but they could hurt someone.
1. **Typing a name without `n` can delete a paper for good.** File Ann and Bo. Forget `n`, and type
   "Susan Lee", Enter, "7", Enter, Enter. The `u` undoes Bo's paper, the next key clears that notice, and
   the `n` opens the dialog. The desk says "Filed the paper of Lee.", and has only Ann and Lee. There's no redo.
2. **A slip in the solution can't be mended once papers are filed.** With COT typed for CAT in puzzle.txt,
   correcting the file stops the desk from opening. Accepting CAT leaves COT right too, so Bo (COT, 4:00)
   takes First from Ann (CAT, 5:00). Short of editing desk.json, the papers have to be entered again.
3. **A heading or a comment can become a row of the grid.** It needs only to be as wide as the grid, not
   counting spaces. With `# Jan` above `minutes: 15`, the desk opens with no warning, and a perfect paper at
   5:00 has "9 of 9 words" and 490, not 480. A grid that's pasted twice gives 550. Then item 2 applies.
4. **One solver can still take two prizes.** File 7 and 007, O'Brien and O’Brien, or Işık and IŞIK, each at
   5:00, and Bo at 6:00. The pair share First and Second, and Bo is Third. In Turkish, the last pair differ
   only in case.
5. **Typing past the end of a word overwrites its last square.** "cotore" at 1-Across files COE. A space
   after "cat" files the T as a blank, and "ca?t" files a perfect paper with no doubt.
6. **A late paper can win.** It keeps the perfect-grid bonus, so Ann's perfect paper at 40:00 (230) takes
   First from Bo's at 9:00 with one wrong square (185). Her slip says "(over the limit)", but the Prizes
   screen doesn't.
7. **An accent that's typed apart from its letter is dropped without a word.** On the grid CAFÉ, typing
   "cafe" and U+0301 files E as an error, though puzzle.txt may be spelled that way.
8. **A colon in a division's name moves the rest into its prize.** `division Age: 60s: Gold` makes the
   division "Age", with the prize "60s: Gold".
