# Reviews

## 2027-01-07, of 3f3ba95
One small bug, which refuses a sound file. No panic, and no wrong number apart from the gaps that
are listed for the owner below.

### What I tried
- 2,500 random logs against a model of my own, with ties, marks, rates, blank angles, part circles,
  newest-first rows, and steps on the edges of the 2 degree and gap rules. All four commands ran.
  The gallons on wedges, unplaced and metered all matched. So did each wedge's, apart from the
  rounding where a step is divided at the end of a week.
- Odd files: a BOM, CR LF, UTF-16, quoted line breaks, repeated columns, a log pasted twice or cut
  short, control characters in a name, the years 0 and 9999, summer time, and links.
- The edges of `--week`, `--at`, `--gap` and `--top`, and a full disk for the output.
- 15.8 million shuffled rows, 300 fields, and 150 spans on 360 wedges for 366 days. No command took
  over 9 seconds.

### Bugs
1. **Some blank rows refuse the whole farm** (minor). This log.csv is what a spreadsheet saves if
   its top row is empty:

       ,,,,
       field,time,angle,direction,meter
       Home,2026-06-01 00:00,0,forward,1000
       Home,2026-06-01 01:00,5,forward,49000

   It should give 48,000 gallons, since NOTES.md says "A row whose cells are all blank is passed
   over", as that row is if it's lower down. Every command exits with 1 and says
   `log.csv: there's no column named field`, which is untrue and names no line. fields.csv does the
   same. Below the header, a line that holds only a space, or only `,,`, is refused too, with
   `a row has a different number of cells than the header`.

### For the owner to decide
These are gaps that README.md or NOTES.md names, or that could fairly be meant. I saw each one,
worst first. Unless it says otherwise, the command exits with 0 and gives no warning. The field has
one span of 1,320 feet and wedges of 90 degrees.

1. **A stuck meter is ranked as a drought, even if the log shows the pump on.** A week of hourly
   rows has the arm moving, `gpm` 800 and `meter` 1000 throughout, and the need is 2.00. Every patch
   is ranked 2.00 short and as having run dry, and `balance` lists nothing. With a working meter,
   none is. README.md says that this "looks like a dry move", but with `gpm` it doesn't. Should it
   be missed flow, by rules 5 and 8? It's what comes before many a change of meter.
2. **The jump to a higher meter can still count as water.** Meters of 1000, 49000, 5000000 (marked,
   in the same minute) and 5048000 rightly give 96,000 gallons. But they give 5,047,000, all on
   wedges, if:
   - a second download repeats the marked row with no mark (open question 2 in NOTES.md), or
   - the column is headed `New meter`. A column that isn't known is ignored, which no page says.

   README.md's cure for the first, to mark every row in that minute, drops the water between those
   rows: marked readings of 100 and 700 lose 600 gallons.
3. **No step's gallons are too many to believe.** Cut a newest-first log short by a few bytes, so
   that its oldest meter reads 18204 for 18204000. Then 18 million gallons are placed in one hour,
   from nozzles that give 48,000. The sample's Home goes from 10,320,000 to 28,505,796.
4. **A log of rates can miss a watering, and rank the ground short.** With a need of 1.00, every
   patch is ranked 1.00 short for each week if:
   - a gap of two days goes from 1 gpm at 0 degrees to 800 gpm at 170. It counts 2,880 unplaced
     gallons, where from 0 gpm it would be missed flow, and nothing would be ranked short,
   - the logger is silent for three weeks between two rows at 0 gpm and the same angle, as it would
     be for an arm that always parks in one place, or
   - the arm gets from 0 degrees to 170 in two gaps at 0 gpm, with a blank angle between them.
5. **One unmetered minute can clear a whole field** (open question 1). Two weeks with no water rank
   every patch short twice, and dry by 0.50. Add a meter change whose step lasts one minute and
   begins `forward`. Then they're short once, and `Ran dry` says `None.`, since that minute fills
   the second book's soil. Both reports do say that the field may have fared worse.
6. **Rain and need can be wrong unnoticed.** A rain.csv that's pasted twice doubles the rain, though
   a log that's pasted twice is harmless. Rain that's dated last year counts as none, and a need
   that's dated next year as 0, so that every watered wedge is `soaked`.
7. **A stall half a degree past a stop isn't on its wedge.** On an arc from 270 to 90, 48,000
   gallons at 90 go on 000-090. At 90.5 they're `outside`, and no patch gets any, though other rules
   allow an angle to be 2 degrees off.
8. **A power cut in a gap can move water to another week.** A gap from 17:00 on Sunday to 07:00
   holds seven hours' water and travel. Each week gets half, whenever the pivot really ran.
9. **Summer time misleads a log with no UTC offsets.** In spring, half an hour at 800 gpm counts
   72,000 gallons for 24,000. In fall, a half-hourly meter is refused for going down, and the
   message suggests `new_meter`, where the cure is to give the offsets.
