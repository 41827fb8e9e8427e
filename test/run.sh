#!/bin/sh
# Tests the output and exit codes of the built program, $PROGRAM. It runs in an empty folder.
set -eu
. "$(dirname "$0")/helpers.sh"

mkdir day
cat > day/ann.csv <<END
driver,truck,shift,start,end,status,aboard,motion
Ann,T1,day,2027-01-06T06:00Z,2027-01-06T10:00Z,driving,yes,moving
END
cat > day/bob.csv <<END
driver,truck,shift,start,end,status,aboard,motion
Bob,T1,day,2027-01-06T06:00Z,2027-01-06T10:00Z,sleeper,yes,moving
END
expect_exit 0 "$PROGRAM" day
expect_text out 'bob.csv  1 entry'

expect_exit 2 "$PROGRAM" missing
expect_text err 'no such file or folder'

expect_exit 0 "$PROGRAM" --help
expect_text out usage
