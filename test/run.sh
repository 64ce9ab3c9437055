#!/bin/sh
# Tests the output and exit codes of the built program, $PROGRAM. It runs in an empty folder.
set -eu

# Runs a command, saves what it prints in the files out and err, and checks its exit code.
expect_exit() {
  expected_code=$1
  shift
  code=0
  "$@" > out 2> err || code=$?
  if [ "$code" != "$expected_code" ]; then
    echo "$*: expected exit code $expected_code, but got $code: $(cat err)"
    exit 1
  fi
}

expect_text() {
  grep -qF -- "$2" "$1" || { echo "expected '$2' in $1, but got: $(cat "$1")"; exit 1; }
}

mkdir farm
printf 'field,crop,gauge,wedge_degrees,fastest_turn_hours\nHome,cotton,,90,18\n' > farm/fields.csv
printf 'field,from_feet,to_feet,gpm\nHome,0,1320,800\n' > farm/spans.csv
printf 'gauge,date,inches\n' > farm/rain.csv
printf 'crop,from,inches_per_week\ncotton,2026-05-01,1.5\n' > farm/need.csv
cat > farm/log.csv <<END
field,time,angle,direction,meter
Home,2026-06-01 06:00,355,forward,0
Home,2026-06-01 07:00,5,forward,48000
END
expect_exit 0 "$PROGRAM" balance farm
expect_text out '48,000         0   48,000'

if [ -w /dev/full ]; then
  expect_exit 3 sh -c '"$PROGRAM" balance farm > /dev/full'
  expect_text err 'the output is incomplete'
fi

expect_exit 2 "$PROGRAM" balance missing
expect_text err 'no such file or folder'

expect_exit 0 "$PROGRAM" --help
expect_text out usage
