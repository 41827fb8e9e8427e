#!/bin/sh
# Runs the built program, $PROGRAM, on a log of 201,600 rests that never pair up or start the count
# again. Searching all the earlier ones for each would take minutes, so it's stopped after 20
# seconds on the CPU.
set -eu
. "$(dirname "$0")/helpers.sh"

crosscheck() (ulimit -t 20; "$PROGRAM" "$@")

mkdir day
awk '
  BEGIN {
    print "driver,truck,shift,start,end,status,aboard,motion"
    split("31 28 31 30 31 30 31 31 30 31 30 31", days)
    for (year = 2027; rests < 201600; year++) for (month = 1; month <= 12; month++) {
      is_leap = year % 4 == 0 && (year % 100 != 0 || year % 400 == 0)
      for (day = 1; day <= days[month] + (month == 2 && is_leap); day++) {
        for (hour = 0; hour < 24 && rests < 201600; hour += 6) {
          start = sprintf("%d-%02d-%02dT%02d", year, month, day, hour)
          print "Ann,T1,day," start ":00Z," start ":30Z,driving,yes,moving"
          print "Bob,T1,day," start ":00Z," start ":30Z,on_duty,yes,moving"
          if (last) for (seat = 0; seat < 2; seat++) {
            print (seat ? "Bob" : "Ann") ",T1,day," last ":30Z," start ":00Z,off_duty,no,stopped"
          }
          rests += (last != "")
          last = start
        }
      }
    }
  }' > day/all.csv

# Only the first three of the 201,601 drives are within the 14 hours.
expect_exit 1 crosscheck --limits day
expect_line 'Checked 1 truck: 201,598 findings.'
