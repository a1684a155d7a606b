# Notes

## Open questions about the spec
- **What is each thing worth?** The spec gives no numbers, so the defaults are the usual tournament
  ones (10 a word, 25 a minute, 25 a letter error, 150 for a perfect grid). A puzzle can set others.
- **How is a tie broken?** The earlier paper wins. Papers level on both points and time share the
  prizes for the places that they cover, so two who tie at the top share first and second.
- **Is a tournament one puzzle?** A desk has one puzzle and one list of prizes. It doesn't add up
  several rounds, and has no divisions.
- **Which squares does an alternative span?** Every square that the editor types, including those
  that agree with the solution. So accepting COT and CAB for CAT doesn't accept COB.

## Rules that must always hold
1. A wrong square counts once as a letter error, and spoils each word that passes through it.
2. An alternative is accepted only as a whole. Part of one earns nothing.
3. A ruling on an answer reaches every paper, whenever it was marked, and accepting one never costs
   a solver points.
4. No prize is shown as settled while an unresolved square could change its winner.
5. Every doubt that could change a prize is in the queue.
6. A solver's slip adds up to the score that they're ranked by.
7. Nothing that the desk shows as filed or ruled is lost, even in a crash.
