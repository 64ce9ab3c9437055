#!/bin/sh
# Runs each command on a large farm: 10 fields of 360 wedges and 10 spans, each logged every two
# minutes from April to September, with the rows out of order.
set -eu

mkdir farm
awk 'BEGIN {
  print "field,crop,gauge,wedge_degrees,fastest_turn_hours,soil_inches" > "farm/fields.csv"
  print "field,from_feet,to_feet,gpm" > "farm/spans.csv"
  print "gauge,date,inches\nbarn,2026-06-03,0.4" > "farm/rain.csv"
  print "crop,from,inches_per_week\ncotton,2026-04-01,2.3" > "farm/need.csv"
  print "field,time,angle,direction,meter" > "farm/log.csv"
  split("30 31 30 31 31 30", days)
  for (field = 0; field < 10; field++) {
    printf "F%d,cotton,barn,1,18,2\n", field > "farm/fields.csv"
    for (span = 0; span < 10; span++) {
      gpm = (field == 7 && span == 4) ? 30 : 8 * (2 * span + 1)
      printf "F%d,%d,%d,%d\n", field, span * 132, span * 132 + 132, gpm > "farm/spans.csv"
    }

    step = 183 * 720
    for (month = 9; month >= 4; month--) for (day = days[month - 3]; day >= 1; day--) {
      for (minute = 1438; minute >= 0; minute -= 2) {
        step--
        printf "F%d,2026-%02d-%02d %02d:%02d,%.4f,forward,%d\n", field, month, day, minute / 60,
          minute % 60, step % 2520 / 7, step * 1600 > "farm/log.csv"
      }
    }
  }
}'

"$PROGRAM" balance farm > balance
test "$(grep -c '210,814,400         0  210,814,400$' balance)" = 10

"$PROGRAM" weeks farm > weeks
test "$(grep -c '^== F' weeks)" = 270

# The one clogged span is short in all 360 wedges, in every whole week, and nothing else ever is.
"$PROGRAM" season farm --top 1000 > season
sed -n '/Most often short/,/^$/p' season | grep ' of 25 ' > short
test "$(wc -l < short)" = 360
test "$(grep -c '^F7 .* 528-660 ft  25 of 25 ' short)" = 360

# That span is also the only one to run dry. A patch's checkbook has a row for each of 183 dates.
"$PROGRAM" soil farm --top 1000 > soil
sed -n '/Ran dry/,$p' soil | grep '^F[0-9]' > dry
test "$(wc -l < dry)" = 360
test "$(grep -c '^F7 .* 528-660 ft ' dry)" = 360

"$PROGRAM" soil farm --at 215,700 > checkbooks
test "$(grep -c '^2026-' checkbooks)" = 1830

# The same water is reported if every meter is changed at each midnight, to one that reads higher or
# lower. The marked row comes first in the file.
mv farm/log.csv sound.csv
awk -F, -v OFS=, '
  NR == 1 { print $0, "new_meter"; next }
  function dial(day) { return sprintf("%.0f", $5 - day * 720 * 1600 + day % 3 * 400000000000) }
  { day = int($5 / (720 * 1600)) }
  / 00:00/ { print $1, $2, $3, $4, dial(day), "yes"; if (day-- == 0) next }
  { print $1, $2, $3, $4, dial(day), "" }
' sound.csv > farm/log.csv
test "$(grep -c ',yes$' farm/log.csv)" = 1830

"$PROGRAM" balance farm | cmp - balance
"$PROGRAM" weeks farm | cmp - weeks
"$PROGRAM" season farm --top 1000 | cmp - season
"$PROGRAM" soil farm --top 1000 | cmp - soil

# If every meter is stuck all season, each field is one stretch from its fourth step on.
awk -F, -v OFS=, '{ print $1, $2, $3, $4, (NR == 1 ? "meter,gpm" : "1000,800") }' sound.csv \
  > farm/log.csv

"$PROGRAM" balance farm > balance
test "$(grep -c '04-01 00:06  2026-09-30 23:58  the meter stood still' balance)" = 10
"$PROGRAM" season farm | grep -A1 'Most often short' | grep -q '^None'
"$PROGRAM" soil farm | grep -A1 'Ran dry' | grep -q '^None'

# In this log of rates, the pump starts in every other step.
awk -F, -v OFS=, '
  NR == 1 { print "field,time,angle,direction,gpm"; next }
  substr($2, 15) % 4 == 0 { print $1, $2, $3, "stopped", 0; next }
  { print $1, $2, $3, $4, 800 }
' sound.csv > farm/log.csv

"$PROGRAM" balance farm > balance
test "$(grep -c 'the pump started between two readings' balance)" = 658800
"$PROGRAM" season farm | grep -A1 'Most often short' | grep -q '^None'

# Every other step of this log is a gap, and each gap has some 29,000 steps near it to set its pace.
awk 'BEGIN {
  print "field,time,angle,direction,meter"
  for (second = 0; second < 20 * 86400; second++) if (second % 3 != 2) {
    printf "F0,2026-06-%02d %02d:%02d:%02d,%.3f,forward,%d\n", second / 86400 + 1,
      second % 86400 / 3600, second % 3600 / 60, second % 60, second % 72000 / 200, second * 10
  }
}' > farm/log.csv

"$PROGRAM" balance farm --field F0 --gap 1s > balance
grep -q '17,279,980         0  17,279,980$' balance
