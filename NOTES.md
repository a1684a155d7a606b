# Notes

## Open questions
There are none.

## Rules that must always hold
1. A wrong square counts once as a letter error, and spoils each word that passes through it.
2. An alternative is accepted only as a whole. Part of one earns nothing.
3. A ruling on an answer reaches every paper, whenever it was marked, and accepting one never costs
   a solver points.
4. No prize, in any list, is shown as settled while an unresolved square could change its winner.
   A passed doubt is unresolved.
5. Every doubt that could change a prize, in any list, is in the queue, even if it's been passed.
6. A solver's slip adds up to the score that's shown for their paper, which they're ranked by.
7. Nothing that the desk shows as filed or ruled is lost, even in a crash.
8. When a slip says "which you have", the paper has every word and letter that the sentence names.
9. No new paper or change of name gives a solver a second paper.
10. A desk that an earlier version opened still opens, with the same papers, scores and prizes. The
    one exception is that a score may rise, where a passed doubt completes an alternative.
11. A slip says "just part of it" only if a letter of that part is counted as an error on that slip.
12. A division's prize goes only to papers in that division, and none of its papers is passed over for
    one that did worse.
13. Divisions never change a score, an overall place or an overall prize.
14. Pressing `b` changes no prize, and lowers neither end of any paper's range of scores.
15. The desk never writes over papers that it hasn't read.
16. Typing on a grid and then taking it back with Backspace leaves the paper as it was.

## Other rules
- The default points are 10 a word, 25 a minute, 25 a letter error and 150 for a perfect grid. A
  puzzle can set others, unless a perfect paper would then score 2^63 points or more.
- The earlier paper wins a tie. Papers level on both points and time share the prizes for the places
  that they cover, so two who tie at the top share first and second.
- The prize list gives up to three names for a prize, and then a count of the others. Names that don't
  fit go on to further lines, which start under the first name. A name is split only if it's too long
  for a line of its own, with its comma or "and". A list that's too tall scrolls, after Tab.
- At 80 columns or more, each prize shows its whole name, its state and its winners. A name that's over
  30 columns wide goes above its state and winners, if beside them it would split a winner's name.
- A desk has one puzzle, and doesn't add up several rounds. Its lists of prizes are Overall and then
  each division, in the puzzle's order. A paper can win in every list that it's in. Each prize is
  settled, provisional or in doubt by itself, and the heading counts those of all the lists.
- Divisions' names compare as solvers' names do, and are shown as the puzzle spells them now. The desk
  won't open if one is empty, repeated, "Overall" or has a comma, or if a division has no prizes.
- Divisions and their prizes may change between runs. But if a paper is in a division that's gone, the
  desk won't open, and names it. A desk that was saved before there were divisions has no paper in any.
- In the Divisions field, a whole name comes before the start of a longer one. Empty items and repeats
  are ignored. Any other item that doesn't fit just one division is quoted and refused.
- Changing a paper's divisions is a correction like any other.
- After its overall place and prizes, a slip has the place and prizes in each of the paper's divisions.
  There, and in the report on an alternative, a division's prize is named as in "Gold (Rookie)".
- An alternative spans every square that the editor types, including those that agree with the
  solution. So accepting COT and CAB for CAT doesn't accept COB.
- An alternative is named by exactly what a paper needs in order to have it. First comes each word
  whose every square it spans, as "COT at 1-Across", by clue number with Across before Down. Then
  comes each of its squares outside those words, as "O at row 1, column 2", in reading order. The
  slips, the list of accepted answers and the messages all use that name.
- A word that an alternative spans only in part isn't in its name. If the alternative changes that
  word, the Answers screen shows what it becomes, under the name.
- A slip mentions an alternative that counts for the paper, or may after a ruling on an open doubt. It
  mentions any other only if the paper has a letter that it changes, in a square that's wrong in its
  low score.
- If an alternative counts only because a doubt is passed, the slip says so, and not "which you have",
  since nobody has read that square. On a slip and in the count of papers, it counts in this way only
  if the paper has a letter that it changes.
- A doubt is open until it's passed or ruled. An open doubt counts as a wrong square in a paper's
  low score, and the standings are listed by that. A passed one counts as the solution's
  letter, and as the letter that any accepted alternative needs there.
- The prizes and the queue take no notice of passing. If a later change lets a passed doubt decide a
  prize, it joins the queue and the prize is in doubt. It stays passed, in scores and places too, until
  it's ruled.
- A word with a doubt in it, open or passed, isn't listed as a wrong answer. An alternative's count of
  papers has all that it counts for, including by a passed doubt.
- The queue errs toward asking. It has each doubt that's worth points on a paper that could pass a
  rival for a prize in any of its lists, once. Those for an overall prize come first, by the highest
  overall prize and then the largest stake. The rest follow by the highest division prize at stake,
  and then the largest stake. A small doubt may drop out once a larger one is ruled.
- If the puzzle has divisions, the Doubts screen names each list that the selected doubt is queued
  for, with the paper's places there. "Place" by itself is the overall place, as on a slip.
- Where two alternatives need different letters from one doubt, the paper's best score counts both
  until it's ruled. If the doubt is passed, so does its low score.
- A ruling on a doubt is about one paper. To reopen it, mark the square with `?` again. A letter
  that's typed over a doubt, open or passed, on the marking grid is a correction, and the slip doesn't
  call it a ruling.
- Backspace takes back the latest key that marked the grid, `-` included, and the cursor goes back too.
  Each further one goes back another key, as far as the latest arrow, Tab, digit or Delete. With nothing
  to take back, it restores the solution in the cursor's square, or moves to the one before it in the word
  and restores that if the cursor's has no mark. That leaves an open or passed doubt, which Delete clears.
- A paper counts only once it's filed. Ctrl-C or a crash loses the one that's being typed.
- A change that the desk calls "Not saved" isn't there at the next run. If the disk fails again while
  the change is being taken back out, the desk says that it may have been kept. The next change that
  saves makes the file agree with the screen.
- A desk was changed from outside if its path leads to another folder, even a copy, or to none, or if
  `desk.json` differs by a byte from what the desk last read or wrote. It works again if that's put back.
  A save that a panic cut off may count as such a change.
- A desk won't open if the disk reports an error as `desk.json` is made safe against a power cut.
- Filing a new paper takes back "every paper is in". Correcting or removing one doesn't.
- Two names are the same solver if they differ only in case, in how an accent is stored, in invisible
  characters (Unicode's default-ignorable ones) or in spacing. With the invisible characters left
  out, a run of white space is one space, and space at either end is none. A name that's then empty
  is no name. Find compares in the same way, and lists a whole name first. A name is kept as it was
  typed, less the space at its ends.
- A saved desk may have a solver twice, under names that differ in spacing or invisible characters,
  or a name that's only invisible characters. Those papers count, and every change works on them and
  can be undone. But any new name for one, even a change of case, has to be free.
- A paper over the time limit is pointed out, and scored with no time bonus.
- A square holds one letter, of any alphabet. Digits and squares with several letters aren't supported.
- In puzzle.txt, a letter and the accents straight after it are one square, wherever Unicode has a
  single letter for them. Any other accent is refused. A refused accent, invisible character or control
  character is given by its code, as U+0301, even if it also makes its row too long.
- A letter that's stored whole is never swapped for an equivalent. So Hangul that's stored as separate
  jamo takes a square for each, and where Unicode has a letter twice, as with Greek ά, the second
  (U+1F71) is another letter than the usual one (U+03AC), which is what α and an accent make.
- On a grid, each key is one square, so an accented letter has to be typed as one character.
- A word is two or more squares in a line, and every letter of the grid has to be in one.
- Once there are papers or alternatives, the desk won't open with a different grid. The other
  settings may change between runs, and the papers are rescored by them.
- Only one copy of the program can have a desk open.
- Undo reaches back to when the desk was opened, and there's no redo. On a grid or in a dialog, Ctrl-Z
  does nothing, and it never suspends the program. `u` only says "To undo, press Ctrl-Z."
- When `x` asks about removing a paper, any key but `y` keeps it and only closes the question. That
  includes Ctrl-Z, which undoes nothing there. Ctrl-C quits, as it does everywhere.
- `slips.txt` is removed at the next change on the desk, so that old slips aren't printed. Opening a
  desk removes it too, and says so, unless it's exactly what `w` would write. If it can't be read or
  removed then, the desk opens with a warning.
