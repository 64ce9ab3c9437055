# Notes

## Open questions
1. Is a blank angle "a different angle" when a pump starts between two readings? For now it isn't,
   as in the other rules for missed flow, since the log doesn't show that the arm moved. So such a
   start raises no doubt, and its wedge can be ranked short. The other choice would doubt the whole
   field in each week that a logger with no position at rest saw a start.
2. Once a meter is known to be stuck, should the steps that led up to its 5,000 gallons be in doubt
   too? The ticket says that they aren't, so for now they pass for a dry move. That only matters if
   they're in an earlier day or week, where up to 5,000 gallons can tip a patch into short or dry.

## Rules that must always hold
1. Every gallon is counted once: water on wedges plus unplaced water equals the metered total, in
   whole gallons, and no wedge ever gets less than nothing.
2. Crossing north never counts as a full turn backward.
3. When a gap in the log leaves the arm's path ambiguous, its water stays unplaced. A gap's water is
   placed only if it fits the pace of the readings around it.
4. Water lands only on ground that the arm swept. A stall that's placed soaks one wedge, and a dry
   move wets none.
5. A patch that got what the crop needs is never called short. No week counts against a patch if
   the log doesn't cover it, or if water that the log shows it missed could have made up the
   difference.
6. A row that can't be read stops the run and is named. It's never skipped or guessed at.
7. Every patch's checkbook balances exactly: start + irrigation + rain + unmet = need + drained +
   left. The soil never holds less than nothing or more than it can.
8. No patch is ranked as dry if unplaced water or missed flow could have kept it from running dry.
9. The jump from one meter's reading to another's is never counted as water. The metered total is
   the sum of what a field's meters counted, each from its first reading to its last.
10. Missed flow adds no gallons to any total.

## Other rules
- A field's season runs from its first reading to its last. Rain and need on other dates are left
  out, so a log should have a reading at each end of the season even if the arm is parked.
- A log that spans over 366 days is refused, as two seasons or a clock that was reset.
- A meter that goes down is refused, unless its row has `yes` in `new_meter`. A rollover is marked
  in the same way. The step that ends at a marked row adds no gallons.
- That step is missed flow if it takes any time and shows that the pivot may have been watering:
  - its first row has a `gpm` above 0, or
  - its first row has no `gpm`, and isn't `stopped`, or
  - its angles are over 2 degrees apart, unless both rows have 0 gpm and it isn't a gap.
- An unmarked copy of a marked row is found by its time in UTC and its whole gallons, even beside a
  field's first reading. It's named before any meter that goes down or rises too far in that field.
- The limit on a meter's rise counts part of a minute too, so a step of 90 seconds may have 115,000
  gallons. It doesn't apply to a log of rates.
- A rate holds until the next row, even across a gap, so with no meter the total is an estimate.
- Missed flow is listed as that, whatever else is wrong with its step. It leaves `soaked` as it is.
- A pump's start is at a different angle even if that's by a hundredth of a degree. If its step runs
  past midnight, each wedge that it passed over is in doubt on both days, and in both weeks.
- A meter's fractions of a gallon are dropped. Where a row has both, `meter` gives the gallons, and
  `gpm` only says whether the pump was on, and whether the meter is stuck.
- The sum that shows a stuck meter isn't rounded. A step with 0 gpm or none in either row adds
  nothing to it, and doesn't start it again. Nor does a marked step add to the new meter's sum.
- A field's times all have a UTC offset, or none does. It keeps its first reading's offset all season.
- Readings at the same time are taken in the order of their meters, and then of the file: from the
  bottom up if most of the field's rows go back in time, and otherwise from the top down. Marked rows
  come after the others, and go by the file alone, since their meters can't be compared.
- Angles are kept to a hundredth of a degree, and may be 2 degrees off before they count as a jump or
  as a move against the logged direction.
- A gap's pace is checked last, so any other reason for leaving it unplaced is the one that's listed.
  The pace is compared exactly, with no rounding.
- A stall that's logged as a gap must fit the pace, even if both of its rows say `stopped`.
- A step or a gap that runs past Sunday midnight is divided between the weeks by time. But if its
  water is unplaced, any one of those weeks may have had it all, and all of it counts for `short?`.
- An arm that stalls on the edge between two wedges waters the clockwise one, unless it's at its
  clockwise stop, or its readings show that it backed away from that edge and returned.
- Water that lands beyond a part circle's stops counts as on wedges, in a row named `outside`.
- An arc whose two stops are at the same angle is a whole circle.
- A file that's a link to somewhere outside the farm's folder can't be read.
- A row that isn't UTF-8 is refused.
- Ground with no span above it is left out of a wedge's area. Spans can't overlap.
- Patches are ranked by the number of weeks in which they were short, and then by the inches that they
  missed.
- Only `soil` carries water over, from day to day. `season` and `weeks` carry none between weeks,
  and count all rain, with no runoff.
- Part of a week has the whole need and rain of each date that the log touches, and is still marked
  `short` or `soaked` in its own table.
- Each day needs a seventh of the weekly need. Before a crop's first row it needs nothing.
- Two readings of a gauge on one date add up, and a date with none was dry.
- Depths are rounded to a hundredth of an inch before they're compared. A week's rain is added up
  first, from readings that are kept to a millionth.
- A field, crop or gauge that's named in one file and missing from its counterpart is refused. But a
  field with no readings yet is left out, with a warning.
- Numbers beyond any real pivot's are refused: a meter or a field's metered total of over 12 digits,
  1,000,000 gpm, 100,000 feet, 100 inches, a span under a foot long, or a fastest turn outside 0.01
  to 10,000 hours.
- `soil_inches` and `start_inches` are rounded before they're compared. A soil of 0 is a soil that
  holds nothing, and only a blank leaves the field out of `soil`.
- A day's water and need are set against each other before anything drains or goes unmet, so the
  hour at which the water fell doesn't matter.
- `soil` divides a step at each midnight, to a gallon and a hundredth of a degree. So a wedge's days
  can add up to slightly more or less than its weeks, though the field's total is the same.
- Patches that tie in `Ran dry` go by the order of fields.csv, then clockwise, then outward.
- With `--field`, `soil` warns of no other field. With `--at`, a field that has no patch there is
  left out with no warning, and `--top` has no effect.
- `--at` takes only digits and one comma, with no sign or space.
