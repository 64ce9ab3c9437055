# Notes

## Open questions
SPEC.md is a brief, so these were decided here. Each is the owner's to change.
- **What is "flow"?** A log may give a running meter in gallons, or a rate in gallons a minute. A
  rate holds until the next reading, even across a gap, so there the metered total is an estimate.
- **When is a gap ambiguous?** When the arm had time to go round the other way, or the two ends of
  the gap show that it started, stopped or reversed. If both ends agree, it's taken to have kept on
  at an even pace, though a stall or two reversals could hide there.
- **Where did the arm turn?** If it reversed between two ordinary readings, the water goes on the
  ground between their angles. How far it went past them isn't guessed.
- **What is "keeps getting shortchanged"?** A patch is one nozzle span within one wedge. Patches are
  ranked by the number of weeks in which they were short, and then by the inches that they missed.
- **Does water carry over?** No. Each week stands alone, and all rain counts, with no runoff.

## Rules that must always hold
1. Every gallon is counted once: water on wedges plus unplaced water equals the metered total, in
   whole gallons, and no wedge ever gets less than nothing.
2. Crossing north never counts as a full turn backward.
3. When a gap in the log leaves the arm's path ambiguous, its water stays unplaced.
4. Water lands only on ground that the arm swept. A stall soaks one wedge, and a dry move wets none.
5. A patch that got what the crop needs is never called short.
6. A row that can't be read stops the run and is named. It's never skipped or guessed at.
