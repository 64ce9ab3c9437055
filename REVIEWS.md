# Reviews

## 2027-01-07, of 3f3ba95
One small bug, which refuses a sound file. No panic, and no wrong number apart from the gaps that
are listed for the owner below.

### What I tried
- 2,500 random logs against a model of my own, with ties, marks, rates, blank angles, part circles,
  newest-first rows, and steps on the edges of the 2 degree and gap rules. All four commands ran.
  The gallons on wedges, unplaced and metered all matched. So did each wedge's, apart from the
  rounding where a step is divided at the end of a week.
- Odd files: a BOM, CR LF, UTF-16, quoted line breaks, repeated columns, a log pasted twice or cut
  short, control characters in a name, the years 0 and 9999, summer time, and links.
- The edges of `--week`, `--at`, `--gap` and `--top`, and a full disk for the output.
- 15.8 million shuffled rows, 300 fields, and 150 spans on 360 wedges for 366 days. No command took
  over 9 seconds.

### Bugs
1. **Some blank rows refuse the whole farm** (minor). This log.csv is what a spreadsheet saves if
   its top row is empty:

       ,,,,
       field,time,angle,direction,meter
       Home,2026-06-01 00:00,0,forward,1000
       Home,2026-06-01 01:00,5,forward,49000

   It should give 48,000 gallons, since NOTES.md says "A row whose cells are all blank is passed
   over", as that row is if it's lower down. Every command exits with 1 and says
   `log.csv: there's no column named field`, which is untrue and names no line. fields.csv does the
   same. Below the header, a line that holds only a space, or only `,,`, is refused too, with
   `a row has a different number of cells than the header`.

### For the owner to decide
These are gaps that README.md or NOTES.md names, or that could fairly be meant. I saw each one,
worst first. Unless it says otherwise, the command exits with 0 and gives no warning. The field has
one span of 1,320 feet and wedges of 90 degrees.

1. **A stuck meter is ranked as a drought, even if the log shows the pump on.** A week of hourly
   rows has the arm moving, `gpm` 800 and `meter` 1000 throughout, and the need is 2.00. Every patch
   is ranked 2.00 short and as having run dry, and `balance` lists nothing. With a working meter,
   none is. README.md says that this "looks like a dry move", but with `gpm` it doesn't. Should it
   be missed flow, by rules 5 and 8? It's what comes before many a change of meter.
2. **The jump to a higher meter can still count as water.** Meters of 1000, 49000, 5000000 (marked,
   in the same minute) and 5048000 rightly give 96,000 gallons. But they give 5,047,000, all on
   wedges, if:
   - a second download repeats the marked row with no mark (open question 2 in NOTES.md), or
   - the column is headed `New meter`. A column that isn't known is ignored, which no page says.

   README.md's cure for the first, to mark every row in that minute, drops the water between those
   rows: marked readings of 100 and 700 lose 600 gallons.
3. **No step's gallons are too many to believe.** Cut a newest-first log short by a few bytes, so
   that its oldest meter reads 18204 for 18204000. Then 18 million gallons are placed in one hour,
   from nozzles that give 48,000. The sample's Home goes from 10,320,000 to 28,505,796.
4. **A log of rates can miss a watering, and rank the ground short.** With a need of 1.00, every
   patch is ranked 1.00 short for each week if:
   - a gap of two days goes from 1 gpm at 0 degrees to 800 gpm at 170. It counts 2,880 unplaced
     gallons, where from 0 gpm it would be missed flow, and nothing would be ranked short,
   - the logger is silent for three weeks between two rows at 0 gpm and the same angle, as it would
     be for an arm that always parks in one place, or
   - the arm gets from 0 degrees to 170 in two gaps at 0 gpm, with a blank angle between them.
5. **One unmetered minute can clear a whole field** (open question 1). Two weeks with no water rank
   every patch short twice, and dry by 0.50. Add a meter change whose step lasts one minute and
   begins `forward`. Then they're short once, and `Ran dry` says `None.`, since that minute fills
   the second book's soil. Both reports do say that the field may have fared worse.
6. **Rain and need can be wrong unnoticed.** A rain.csv that's pasted twice doubles the rain, though
   a log that's pasted twice is harmless. Rain that's dated last year counts as none, and a need
   that's dated next year as 0, so that every watered wedge is `soaked`.
7. **A stall half a degree past a stop isn't on its wedge.** On an arc from 270 to 90, 48,000
   gallons at 90 go on 000-090. At 90.5 they're `outside`, and no patch gets any, though other rules
   allow an angle to be 2 degrees off.
8. **A power cut in a gap can move water to another week.** A gap from 17:00 on Sunday to 07:00
   holds seven hours' water and travel. Each week gets half, whenever the pivot really ran.
9. **Summer time misleads a log with no UTC offsets.** In spring, half an hour at 800 gpm counts
   72,000 gallons for 24,000. In fall, a half-hourly meter is refused for going down, and the
   message suggests `new_meter`, where the cure is to give the offsets.

## 2027-01-07, second review, of acaa319
No new bug. The code hasn't changed since the review above, so its bug and its gaps still stand.
There are seven more gaps for the owner below.

### What I tried
- The first review's model compared gallons, so mine compared what's made of them: inches, rain,
  need, marks, all three rankings and their ties, both soil books, and `--at`. All matched on 1,500
  random farms of up to three fields, with part circles, spans with no flow or with ground between
  them, mixed UTC offsets, blank angles and meter changes. Those logs had meters and no gaps.
- Sound pivots seen through real instruments: a meter that counts in thousands, an angle that
  wobbles or freezes, a meter that drops out for a row, hourly rates, and a clock in UTC.
- Quotes in a column of notes, CR line ends, a tail of zero bytes, 24 spellings of a time or offset
  and 11 of a number, and the line that's named after blank lines and quoted line breaks.
- A farm inside another, and folders named by `.`, `..`, a dash or bytes that aren't UTF-8.
- Large files other than the log: 3.5 million rain readings and 36,500 needs, for 360,000 patches
  over a year, with a third of the angles blank. `soil` took 11 seconds, and the others under 5.

### For the owner to decide
Each follows README.md, NOTES.md or the rules of CSV, so I haven't called it a bug. I saw each one,
worst first, and each exits with 0. Unless it says otherwise, the field has one span of 1,320 feet,
the arm goes 5 degrees an hour at 800 gpm, and `fastest_turn_hours` is 18.

1. **Hourly rates can make up a patch that's always short.** Each Monday the pivot starts from north
   at 00:05 and makes one even lap. The need is 1.01, and wedges are 30 degrees. Logged hourly by
   `meter`, nothing is ranked. By `gpm`, 000-030 is short and 330-360 is soaked, both in `3 of 3`
   weeks, with no warning. The first hour counts as a dry move, though it goes from `stopped` at
   0 gpm to `forward` at 800, and its water is counted at the lap's end. Should it raise a doubt?
2. **A row every minute can spoil the pace, so that the wrong gaps are placed.** Take 12 hours of
   such rows on each side of an 8-hour gap.
   - At 400 gpm, with a meter that counts in thousands, 3 steps in 5 have no water, and their travel
     is left out of the pace. A gap that hides a stall of 4.8 hours has all its 192,000 gallons
     placed, and a sound gap is unplaced. With an exact meter, it's the other way round.
   - A wobble counts as travel. If the angle is 0.1 degrees high and low by turns, a sound gap is
     unplaced. At 0.25, a gap that moved dry for 400 of its 480 minutes is placed.

   README.md says that what hides in a gap "changes the pace little, or cancels out". These don't.
3. **The order of pasted downloads can invent water in a log of rates.** The pump starts and trips
   in one minute, so the log has a row at 800 gpm and then one at 0, and counts no gallons.
   - With three daily downloads, the newest on top, the log is taken for newest first, and the two
     rows are swapped. This counts 1,152,000 gallons, unplaced:

         field,time,angle,direction,gpm
         Home,2026-06-03 06:00,0,stopped,0
         Home,2026-06-02 06:00,0,stopped,800
         Home,2026-06-02 06:00,0,stopped,0
         Home,2026-06-01 06:00,0,stopped,0

   - In an hourly log, paste below the whole log an older download that ends between the two rows.
     Then 48,000 gallons go on a wedge.

   README.md says that a drawn log pumps the same "however its downloads are pasted together". Those
   downloads all have three hours of rows, and never overlap.
4. **A frozen angle is ranked as a stall and a drought.** In an even lap, the angle reads 50 for
   30 hours, and then jumps to 205. Only that last hour is unplaced, though the jump shows that the
   earlier angles were wrong. With a need of 1.01 and wedges of 30 degrees, 030-060 is ranked 4.73
   over and five wedges are ranked short, with no word of doubt in `season`.
5. **The advice for a meter that goes down can add its whole reading.** A meter drops out for a row,
   and reads 18204000, 0, 18300000. The refusal says "If it's new or reset, put yes in new_meter",
   and a 0 looks like a reset. Once it's marked, 18,300,000 gallons go on a wedge, for 96,000. This
   is another way into the first review's gap 3.
6. **Ditto marks in a column of notes drop rows, with no warning.** Two lone `"` make one quoted
   cell, which takes in the second row and any between. Rain of 0.1, 0.2 and 0.4, with `Al`, `"` and
   `"` in a last column, comes to 0.30. A log loses rows in the same way. That's sound CSV, and only
   a file that's typed by hand would have it, but rule 6 says that no row is skipped.
7. **Nothing checks spans.csv against the log.** Drop its last row in the sample, and Creek's depths
   more than double: its weak span is no longer short, and the field is ranked soaked. Cut only the
   last two bytes, so that 250 gpm reads 25, and the outer span is ranked short in every week. The
   nozzles then add up to under half of the 420 gpm that the meter shows.
