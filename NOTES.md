# Notes

## Open questions
There are none.

## Rules that must always hold
1. A wrong square counts once as a letter error, and spoils each word that passes through it.
2. An alternative is accepted only as a whole. Part of one earns nothing.
3. A ruling on an answer reaches every paper, whenever it was marked, and accepting one never costs
   a solver points.
4. If a doubt, open or passed, could change a prize in any list, then it's in the queue, and that prize
   isn't shown as settled.
5. Pressing `b` changes no prize, and lowers no paper's low score or best score.
6. A division's prize goes only to papers in that division, and none of its papers is passed over for
   one that did worse. Divisions never change a score, an overall place or an overall prize.
7. A solver's slip adds up to the score that's shown for their paper, which they're ranked by.
8. A slip says "which you have" only if the paper has every word and letter that the sentence names,
   and "just part of it" only if a letter of that part is counted as an error on that slip.
9. Nothing that the desk shows as filed or ruled is lost, even in a crash, and the desk never writes
   over papers that it hasn't read.
10. A desk that an earlier version opened still opens, with the same papers, scores and prizes. The
    one exception is that a score may rise, where a passed doubt completes an alternative.
11. No new paper or change of name gives a solver a second paper.
12. Typing on a grid and then taking it back with Backspace leaves the paper as it was.

## Other rules
**The puzzle**
- A puzzle is refused if a perfect paper would score 2^63 points or more.
- A word is two or more squares in a line. Every letter of the grid has to be in one, and may be of any
  alphabet.
- In puzzle.txt, a letter and the accents straight after it are one square, wherever Unicode has a
  single letter for them. Any other accent is refused. A refused accent, invisible character or control
  character is given by its code, as U+0301, even if it also makes its row too long.
- A letter that's stored whole is never swapped for an equivalent. So Hangul that's stored as separate
  jamo takes a square for each, and where Unicode has a letter twice, as with Greek ά, the second
  (U+1F71) is another letter than the usual one (U+03AC), which is what α and an accent make.

**Names and divisions**
- Two names match, and so mean the same solver or division, if they differ only in case, in how an
  accent is stored, in invisible characters (Unicode's default-ignorable ones) or in spacing. With the
  invisible characters left out, a run of white space is one space, and space at either end is none. A
  name that's then empty is no name. Find compares in the same way, and lists a whole name first.
- A solver's name is kept as it was typed, less the space at its ends. A division's is shown as the
  puzzle spells it now.
- A desk that was saved under the old rule for names may have a solver twice, under names that differ in
  spacing or invisible characters, or a name that's only invisible characters. Those papers count, and
  every change works on them and can be undone. But any new name for one, even a change of case, has to
  be free.
- The desk won't open if a division's name is empty, repeated, "Overall" or has a comma, or if it has no
  prizes. If a paper's division is gone, the refusal names it.
- In the Divisions field, a whole name comes before the start of a longer one. Empty items and repeats
  are ignored. Any other item that doesn't fit just one division is quoted and refused.

**Prizes**
- Papers level on both points and time share the prizes for the places that they cover, so two who tie
  at the top share first and second.
- The lists are Overall and then each division, in the puzzle's order. Each prize is settled, provisional
  or in doubt by itself, and the heading counts those of all the lists.
- At 80 columns or more, each prize shows its whole name, its state, and up to three solvers with a count
  of the others. Solvers that don't fit go on to further lines, which start under the first, and one is
  split only if it's too long for a line of its own, with its comma or "and". A prize's name that's over
  30 columns wide goes above the rest, if beside them it would split a solver's. A list that's too tall
  scrolls, after Tab.

**Doubts**
- The queue errs toward asking. It has each doubt that's worth points on a paper that could pass a
  rival for a prize in any of its lists. Those for an overall prize come first, by the highest overall
  prize and then the largest stake. The rest follow by the highest division prize at stake, and then the
  largest stake. A small doubt may drop out once a larger one is ruled.
- A passed doubt that joins the queue stays passed, in scores and places too, until it's ruled.
- If the puzzle has divisions, the Doubts screen names each list that the selected doubt is queued
  for, with the paper's places there. "Place" by itself is the overall place, as on a slip.
- To reopen a doubt that's been ruled, mark its square with `?` again. A letter that's typed over a doubt
  on the marking grid is a correction, and the slip doesn't call it a ruling.

**Alternatives**
- An alternative spans every square that the editor types, including those that agree with the
  solution. So accepting COT and CAB for CAT doesn't accept COB.
- An alternative has one name everywhere. First comes each word whose every square it spans, as "COT at
  1-Across", by clue number with Across before Down. Then comes each of its squares outside those words,
  as "O at row 1, column 2", in reading order. If it changes a word that it spans only in part, the
  Answers screen shows what that word becomes, under the name.
- A slip mentions an alternative that counts for the paper, or may after a ruling on an open doubt. If it
  counts only because a doubt is passed, the slip says so, and not "which you have". It mentions any
  other only if the paper has a letter that it changes, in a square that's wrong in the low score.
- A word with a doubt in it isn't listed as a wrong answer. An alternative's count of papers has all that
  it counts for, including by a passed doubt.
- The report on an alternative names a division's prize as a slip does, as in "Gold (Rookie)".

**Keys**
- Backspace takes back the latest key that marked the grid, `-` included, and the cursor goes back too.
  Each further one goes back another key, as far as the latest arrow, Tab, digit or Delete. With nothing
  to take back, it restores the solution in the cursor's square, or moves to the one before it in the word
  and restores that if the cursor's has no mark. That leaves a doubt, which Delete clears.
- Undo reaches back to when the desk was opened, and there's no redo. Ctrl-Z undoes nothing on a grid or
  in a dialog, and never suspends the program. `u` only says "To undo, press Ctrl-Z."
- When `x` asks about removing a paper, any key but `y` keeps it and only closes the question. That
  includes Ctrl-Z. Ctrl-C quits, as it does everywhere.

**Files**
- If the disk fails again while a change that wasn't saved is being taken back out, the desk says that it
  may have been kept. The next change that saves makes the file agree with the screen.
- A desk was changed from outside if its path leads to another folder, even a copy, or to none, or if
  `desk.json` differs by a byte from what the desk last read or wrote. It works again if that's put back.
  A save that a panic cut off may count as such a change.
- A desk won't open if the disk reports an error as `desk.json` is made safe against a power cut.
- Opening a desk removes `slips.txt`, and says so, unless it's exactly what `w` would write. If it can't
  be read or removed then, the desk opens with a warning.
