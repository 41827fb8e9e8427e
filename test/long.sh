#!/bin/sh
# Runs the built program, $PROGRAM, on one truck's log of 201,600 shifts with the same name. It
# should take a second or two, so it's stopped after 20 seconds on the CPU.
set -eu

mkdir day
awk '
  BEGIN {
    print "driver,truck,shift,start,end,status,aboard,motion"
    for (year = 2027; year < 2627; year++) for (month = 1; month <= 12; month++) {
      for (day = 1; day <= 28; day++) {
        date = sprintf("%d-%02d-%02d", year, month, day)
        print "Ann,T1,day," date "T06:00Z," date "T16:00Z,driving,yes,moving"
        print "Bob,T1,day," date "T06:00Z," date "T16:00Z,sleeper,yes,moving"
      }
    }
  }' > day/all.csv

code=0
(ulimit -t 20; "$PROGRAM" day > report) || code=$?
[ "$code" = 0 ] || { echo "expected exit code 0, but got $code"; exit 1; }

count=$(grep -c '^  Shift day, .* (10:00): Ann and Bob$' report)
[ "$count" = 201600 ] || { echo "expected 201600 shifts, but got $count"; exit 1; }

# Ann drives for 10 hours a day with no break.
code=0
(ulimit -t 20; "$PROGRAM" --limits day > report) || code=$?
[ "$code" = 1 ] || { echo "with --limits, expected exit code 1, but got $code"; exit 1; }

count=$(grep -c '^  OVER THE LIMIT .* 14:00 to 16:00 (2:00)$' report)
[ "$count" = 201600 ] || { echo "expected 201600 findings, but got $count"; exit 1; }
