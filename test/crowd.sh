#!/bin/sh
# Runs the built program, $PROGRAM, on days when many drivers name the same truck. Each should take
# a few seconds at most, so a run is stopped after 30 seconds on the CPU.
set -eu

header=driver,truck,shift,start,end,status,aboard,motion
stamp='function stamp(minute) {
  return sprintf("2027-01-%02dT%02d:%02dZ", 6 + int(minute / 1440), minute % 1440 / 60, minute % 60)
}'

# Checks the rows on standard input, and expects the report to have this summary.
expect_summary() {
  mkdir -p day
  { echo "$header"; cat; } > day/all.csv
  code=0
  (ulimit -t 30; "$PROGRAM" day > report) || code=$?
  [ "$code" = 1 ] || { echo "$1 expected exit code 1, but got $code"; exit 1; }
  grep -qxF -- "$1" report || { echo "expected '$1', but got: $(head -n 2 report)"; exit 1; }
}

# A row has to name a truck, so a fleet logs its time at home under "none".
awk "$stamp"'
  BEGIN {
    for (truck = 0; truck < 4000; truck++) for (seat = 0; seat < 2; seat++) {
      leaves = stamp(1 + truck % 700)
      returns = stamp(720 + truck % 700)
      driver = "D" truck "-" seat
      print driver ",none,home," stamp(0) "," leaves ",off_duty,no,stopped"
      print driver ",T" truck ",day," leaves "," returns "," (seat ? "sleeper" : "driving") ",yes,moving"
      print driver ",none,home," returns "," stamp(1440) ",off_duty,no,stopped"
    }
  }' | expect_summary 'Checked 4,001 trucks: 2 findings.'
