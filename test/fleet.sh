#!/bin/sh
# Runs the built program, $PROGRAM, on a day's logs from a large fleet: more files than it may have
# open. Every tenth truck has a late handover.
set -eu
. "$(dirname "$0")/helpers.sh"

crosscheck() (ulimit -n 256; "$PROGRAM" "$@")

mkdir day
awk '
  function stamp(minute) {
    return sprintf("2027-01-%02dT%02d:%02dZ", 6 + int(minute / 1440), minute % 1440 / 60, minute % 60)
  }

  BEGIN {
    for (truck = 0; truck < 2000; truck++) for (seat = 0; seat < 2; seat++) {
      file = "day/" truck "-" seat ".csv"
      handover = (seat == 0 && truck % 10 == 0) ? 750 : 720
      print "driver,truck,shift,start,end,status,aboard,motion" > file
      for (minute = 0; minute < 1440; minute += 15) {
        status = ((minute < handover) == (seat == 0)) ? "driving" : "sleeper"
        printf "D%d-%d,T%d,day,%s,%s,%s,yes,moving\n",
          truck, seat, truck, stamp(minute), stamp(minute + 15), status > file
      }
      close(file)
    }
  }'

expect_exit 1 crosscheck day
expect_count 1 '^Checked 2,000 trucks: 200 findings\.$'
expect_count 200 'DISAGREEMENT 2027-01-06 12:00 to 12:30 \(0:30\)'
expect_count 3800 '^  D[0-9-]+ +12:00 +0:00 +0:00 +12:00 +0:00 +12:00$'
expect_count 200 '^  D[0-9-]+ +12:30 +0:00 +0:00 +11:30 +0:00 +11:30$'
expect_count 4000 '\.csv +96 entries$'

# Each driver is at the wheel for 12 hours or more without a break.
expect_exit 1 crosscheck --limits day
expect_count 1 '^Checked 2,000 trucks: 4,200 findings\.$'
expect_count 1800 'OVER THE LIMIT 2027-01-06 08:00 to 12:00 \(4:00\)'
expect_count 200 'OVER THE LIMIT 2027-01-06 08:00 to 12:30 \(4:30\)'
expect_count 2000 'OVER THE LIMIT 2027-01-06 20:00 to 2027-01-07 00:00 \(4:00\)'

# One truck's report still lists every export. T10 has a late handover, and T1 doesn't.
expect_exit 0 crosscheck --truck t1 day
expect_count 1 '^Checked truck T1 only: no findings\.$'

expect_exit 1 crosscheck --timeline --limits --truck t10 day
expect_count 1 '^Checked truck T10 only: 3 findings\.$'
expect_count 1 '^TRUCK '
expect_count 2 '^DRIVER '
expect_count 4 '^  D[0-9-]+ '
expect_count 4000 '\.csv +96 entries$'
