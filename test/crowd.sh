#!/bin/sh
# Runs the built program, $PROGRAM, on days when many drivers name the same truck. Each should take
# a few seconds at most, so a run is stopped after 30 seconds on the CPU.
set -eu
. "$(dirname "$0")/helpers.sh"

crosscheck() (ulimit -t 30; "$PROGRAM" "$@")

header=driver,truck,shift,start,end,status,aboard,motion
stamp='function stamp(minute) {
  return sprintf("2027-01-%02dT%02d:%02dZ", 6 + int(minute / 1440), minute % 1440 / 60, minute % 60)
}'

# Checks the rows on standard input, and expects the report to have this summary. Any further
# arguments are options.
expect_summary() {
  summary=$1
  shift
  mkdir -p day
  { echo "$header"; cat; } > day/all.csv
  expect_exit 1 crosscheck "$@" day
  expect_line "$summary"
}

# A row has to name a truck, so a fleet logs its time at home under "none".
awk "$stamp"'
  BEGIN {
    for (truck = 0; truck < 4000; truck++) for (seat = 0; seat < 2; seat++) {
      leaves = stamp(1 + truck % 700)
      returns = stamp(720 + truck % 700)
      driver = "D" truck "-" seat
      status = seat ? "sleeper" : "driving"
      print driver ",none,home," stamp(0) "," leaves ",off_duty,no,stopped"
      print driver ",T" truck ",day," leaves "," returns "," status ",yes,moving"
      print driver ",none,home," returns "," stamp(1440) ",off_duty,no,stopped"
    }
  }' | expect_summary 'Checked 4,001 trucks: 2 findings.'

# However a crowd is divided into shifts, and whether or not its rows change at the same minutes,
# the time should grow no faster than the number of rows.
for crew in 2 1000 1000000; do
  for shape in '100000 1' '8000 1400'; do
    set -- $shape
    awk -v crew="$crew" -v drivers="$1" -v changes="$2" "$stamp"'
      BEGIN {
        for (driver = 0; driver < drivers; driver++) {
          names = "D" driver ",T1,S" int(driver / crew)
          change = stamp(1 + driver % changes)
          print names "," stamp(0) "," change ",on_duty,no,stopped"
          print names "," change "," stamp(1440) ",off_duty,no,stopped"
        }
      }' > rows

    # Each shift that isn't a team is a finding, and so is having several shifts at once.
    shifts=$((($1 + crew - 1) / crew))
    findings=$(((crew != 2) * shifts + (shifts > 1)))
    noun=$([ "$findings" = 1 ] && echo finding || echo findings)
    expect_summary "Checked 1 truck: $findings $noun." < rows
    expect_summary "Checked 1 truck: $findings $noun." --limits < rows
    expect_summary "Checked truck T1 only: $findings $noun." --truck T1 < rows
  done
done
