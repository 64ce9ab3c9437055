#!/bin/sh
# A field's meters may count 12 digits in all, and no more. That takes ten million rows, since a
# meter can't rise by much over 100,000 gallons in each.
set -eu

mkdir farm
printf 'field,crop,gauge,wedge_degrees,fastest_turn_hours\nA,cotton,,90,18\n' > farm/fields.csv
printf 'field,from_feet,to_feet,gpm\nA,0,1320,800\n' > farm/spans.csv
printf 'gauge,date,inches\n' > farm/rain.csv
printf 'crop,from,inches_per_week\ncotton,2026-05-01,1.5\n' > farm/need.csv
awk 'BEGIN {
  print "field,time,angle,direction,meter,new_meter"
  for (row = 0; row < 10000000; row++) printf "A,2026-06-01 00:00,0,cw,%d00000,\n", row
  print "A,2026-06-01 00:00,0,cw,1,yes\nA,2026-06-01 00:01,0,cw,100000,"
}' > farm/log.csv

"$PROGRAM" balance farm > balance
grep -q '999,999,999,999         0  999,999,999,999$' balance

echo 'A,2026-06-01 00:02,0,cw,100001,' >> farm/log.csv
code=0
"$PROGRAM" balance farm 2> err || code=$?
test "$code" = 1
grep -q "line 10000004: this takes the field's metered gallons past 12 digits" err
