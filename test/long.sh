#!/bin/sh
# Runs the built program, $PROGRAM, on one truck's log of 201,600 shifts with the same name. It
# should take a second or two, so it's stopped after 20 seconds on the CPU.
set -eu
. "$(dirname "$0")/helpers.sh"

crosscheck() (ulimit -t 20; "$PROGRAM" "$@")

mkdir day
awk '
  BEGIN {
    print "driver,truck,shift,start,end,status,aboard,motion"
    for (year = 2027; year < 2627; year++) for (month = 1; month <= 12; month++) {
      for (day = 1; day <= 28; day++) {
        date = sprintf("%d-%02d-%02d", year, month, day)
        print "Ann,T1,day," date "T06:00Z," date "T16:00Z,driving,yes,moving"
        print "Bob,T1,day," date "T06:00Z," date "T16:00Z,sleeper,yes,moving"
      }
    }
  }' > day/all.csv

expect_exit 0 crosscheck day
expect_count 201600 '^  Shift day, .* \(10:00\): Ann and Bob$'

# Ann drives for 10 hours a day with no break.
expect_exit 1 crosscheck --limits day
expect_count 201600 '^  OVER THE LIMIT .* 14:00 to 16:00 \(2:00\)$'
