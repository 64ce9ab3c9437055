# Notes

## Rules that must always hold
1. Every gallon is counted once: water on wedges plus unplaced water equals the metered total, in
   whole gallons, and no wedge ever gets less than nothing. That total is the sum of what a field's
   meters counted, each from its first reading to its last, so neither the jump from one meter to
   another nor missed flow ever adds to it.
2. Crossing north never counts as a full turn backward.
3. When a gap in the log leaves the arm's path ambiguous, its water stays unplaced. A gap's water is
   placed only if it fits the pace of the readings around it.
4. Water lands only on ground that the arm swept. A stall that's placed soaks one wedge, and a dry
   move wets none.
5. A patch that got what the crop needs is never called short. No patch is ranked as short or dry if
   unplaced water or missed flow could have saved it, and no week counts against a patch unless the
   log covers it.
6. A row that can't be read stops the run and is named. It's never skipped or guessed at.
7. Every patch's checkbook balances exactly: start + irrigation + rain + unmet = need + drained +
   left. The soil never holds less than nothing or more than it can.

## Other rules
These are the ones that neither SPEC.md nor README.md gives.

### Files
- A row that isn't UTF-8 is refused, and a file that's a link to somewhere outside the farm's folder
  can't be read.
- A field, crop or gauge that's named in one file and missing from its counterpart is refused. But a
  field with no readings yet is left out, with a warning.
- Numbers beyond any real pivot's are refused: a log that spans over 366 days, a meter of over 12
  digits, over 1,000,000 gpm, 100,000 feet or 100 inches, a span under a foot long, or a fastest
  turn outside 0.01 to 10,000 hours.
- Spans can't overlap, and ground with no span above it is left out of a wedge's area.
- An arc whose two stops are at the same angle is a whole circle.

### The log
- A field's times all have a UTC offset, or none does. It keeps its first reading's offset all
  season.
- Readings at the same time are taken in the order of their meters, and then of the file: from the
  bottom up if most of the field's rows go back in time, and otherwise from the top down. Marked
  rows go by the file alone, since their meters can't be compared.
- Where a row has both, `meter` gives the gallons, less any fraction, and `gpm` only says whether
  the pump was on, and whether the meter is stuck.
- A rate holds even across a gap, so with no meter the total is an estimate.
- A meter that rolls over is marked as a new one is.
- An unmarked copy of a marked row is found by its time in UTC and its whole gallons, even beside a
  field's first reading. It's named before any meter that goes down or rises too far in that field.
- The limit on a meter's rise counts part of a minute too, so 90 seconds may have 115,000 gallons.
- The sum that shows a stuck meter isn't rounded. A step with 0 gpm or none in either row adds
  nothing to it, and doesn't start it again. Nor does a marked step add to the new meter's sum.

### Placing water
- Angles are kept to a hundredth of a degree, and may be 2 degrees off before they count as a jump
  or as a move against the logged direction. For a pump's start, even a hundredth is a different
  angle.
- A step that has several reasons to be unplaced is listed for one. Missed flow comes first, and a
  gap's pace last.
- The pace is compared exactly, with no rounding. A stall that's logged as a gap must fit it, even
  if both of its rows say `stopped`.
- An arm that stalls on the edge between two wedges waters the clockwise one, unless it's at its
  clockwise stop, or its readings show that it backed away from that edge and returned.
- Water that lands beyond a part circle's stops counts as on wedges, in a row named `outside`.
- A step is divided by time at the end of each week, and in `soil` of each day, to a gallon and a
  hundredth of a degree. So a wedge's days can add up to slightly more or less than its weeks,
  though the field's total is the same. A pump's start isn't divided, so each wedge that it passed
  over is in doubt on both sides of midnight.

### Rain, need and soil
- A field's season runs from its first reading to its last, and rain and need on other dates are
  left out. Part of a week has the whole need and rain of each date that the log touches, and has
  its marks in its own table.
- Each day needs a seventh of the weekly need. Before a crop's first row it needs nothing.
- Two readings of a gauge on one date add up, and a date with none was dry. `season` and `weeks`
  count all rain, with no runoff.
- Depths, including `soil_inches` and `start_inches`, are rounded to a hundredth of an inch before
  they're compared. A week's rain is added up first, from readings that are kept to a millionth.
- A soil of 0 is a soil that holds nothing, and only a blank leaves the field out of `soil`.
- The hour at which a day's water fell makes no difference to what drains or goes unmet.

### Reports
- Short and soaked patches are ranked by their number of such weeks, and then by their inches from
  the need. Patches that tie, there or in `Ran dry`, go by the order of fields.csv, then clockwise,
  then outward.
- With `--field`, `soil` warns of no other field.
- `--at` takes only digits and one comma, with no sign or space. With it, a field that has no patch
  there is left out with no warning, and `--top` has no effect.
