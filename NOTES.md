# Notes

## Open questions
- **What is a lone rumor that nobody contradicts?** The spec has four verdicts, and none means
  "unverified". It gets `likely`, the lowest one for a current, uncontested claim. The verdict is
  shown with its count of 0 witnesses, and the next check is to trace it. A fifth verdict would be
  clearer.
- **Should one report that's dated in the future stop the run?** It does, and the message names it.
  Counting it would keep it fresh for too long, and skipping it could hide a contradiction.
- **Are the default criteria right?** The spec gives no numbers, so they're our guesses.

## Rules that must always hold
1. Reports that trace to one origin count as exactly one source, even when they cite each other in
   a circle.
2. Reposting never makes an observation fresher.
3. Credible contradicting evidence is always shown beside the verdict.
4. Nothing is confirmed unless at least two different people recently saw it for themselves.
5. Two claims that contradict each other are never both called confirmed or likely.
6. No report is lost, and the order in which reports were entered changes nothing.
