# Team Truck Cross-Check

`crosscheck` is for a safety officer who has to check that two drivers who share a truck tell the
same story in their duty logs. It reads a folder with a day's logs, pairs co-drivers by truck and
shift, and prints a report for the audit file. The report gives each disagreement, each
sleeper-berth period that can't all count as rest, and each driver's hours.

## Checking a day
Run these commands in the project's folder. They build the program, and check the two trucks' logs
in [example](example).

    stet build -o tmp/crosscheck
    tmp/crosscheck example

On truck T12, Ann and Bob both logged ten minutes of the same driving, and later Bob left the parked
truck while Ann slept. So the report is:

    TEAM TRUCK CROSS-CHECK
    Checked 2 trucks: 2 findings.

    TRUCK T12 (times are UTC-06:00)
      Shift day, 2027-01-06 06:00 to 16:00 (10:00): Ann and Bob
      DISAGREEMENT 2027-01-06 10:00 to 10:10 (0:10)
        - more than one driver is driving
        Ann  T12  2027-01-06 06:00 to 10:10 (4:10)  driving, moving  ann.csv:2
        Bob  T12  2027-01-06 10:00 to 12:00 (2:00)  driving, moving  bob.csv:3

    TRUCK T7 (times are UTC-06:00)
      Shift day, 2027-01-06 06:00 to 18:00 (12:00): Cy and Di

    DRIVER Ann (times are UTC-06:00)
      INVALID BERTH PERIOD 2027-01-06 10:10 to 16:00 (5:50)
        - not rest: the truck is parked with nobody else aboard, 2027-01-06 12:00 to 12:45 (0:45)
        Ann  T12  2027-01-06 10:10 to 12:00 (1:50)  in the berth, moving    ann.csv:3
        Ann  T12  2027-01-06 12:00 to 12:45 (0:45)  in the berth, stopped   ann.csv:4
        Ann  T12  2027-01-06 12:45 to 16:00 (3:15)  in the berth, moving    ann.csv:5
        Bob  T12  2027-01-06 10:00 to 12:00 (2:00)  driving, moving         bob.csv:3
        Bob  T12  2027-01-06 12:00 to 12:45 (0:45)  off duty away, stopped  bob.csv:4
        Bob  T12  2027-01-06 12:45 to 16:00 (3:15)  driving, moving         bob.csv:5

    HOURS
      Driver  Driving  On duty  Off duty  Berth rest  Invalid berth  Total rest
      Ann        4:10     0:00      0:00        5:05           0:45        5:05
      Bob        5:15     0:00      0:45        4:00           0:00        4:45
      Cy        11:30     0:30      0:00        0:00           0:00        0:00
      Di         0:00     0:00      0:00       12:00           0:00       12:00

    EXPORTS READ
      ann.csv  4 entries
      bob.csv  4 entries
      cy.csv   3 entries
      di.csv   3 entries

Add `> audit.txt` to keep the report. These options can be used alone or together:

    tmp/crosscheck --timeline example    # also prints each truck's timeline
    tmp/crosscheck --limits example      # also checks each driver against the driving limits
    tmp/crosscheck --truck T12 example   # reports on just that truck and its drivers

The command exits with 0 if there are no findings, and 1 if there are some. If any export is
unreadable or has an invalid row, it lists the mistakes, makes no report and exits with 2. It exits
with 3 if the report couldn't be written, or with 141 if it was piped to a program that stopped
reading.

## The exports
An export is a `.csv` file in the folder, such as [example/ann.csv](example/ann.csv), and each of
its rows is an entry in a driver's log. It's UTF-8, and has a header with these columns, in any
order. Other columns are ignored, and so are blank rows, even above the header.

| Column | Holds |
|-|-|
| `driver` | a name or number that no other driver has |
| `truck`, `shift` | names. Drivers with entries in the same shift of a truck are co-drivers |
| `start`, `end` | whole minutes with a UTC offset, as in `2027-01-06T06:00-06:00` or `2027-01-06T12:00Z`. The entry stops just before `end` |
| `status` | `driving`, `on_duty`, `sleeper` or `off_duty` |
| `aboard` | `yes` if the driver was in the truck, or else `no` |
| `motion` | `moving` or `stopped`: what the truck was doing |

Two stray quotes in a column, such as ditto marks (`"`), make one cell of the rows between them. So
a cell in any column is a mistake if it has a line break and at least as many commas as separate the
header's columns. It's listed as `ann.csv:3: a quoted cell seems to hold a whole row`. **A true
remark of that shape is refused too.** Other cells of several lines are read, and so is a column's
title of several lines.

In a driver, truck or shift name, control characters other than tabs and line breaks are dropped.
Then each run of spaces, tabs and line breaks is one space, or nothing at either end. Names are
matched and printed in that form, and one with nothing left is blank. Names that differ only in
capitals are the same name: `JOSÉ` is `José`, but `Jose` isn't.

A shift ends once 8 hours or more pass that no entry with its truck and shift name covers. Later
entries with that name are another shift, with its own drivers. So **a gap of 8 hours or more in
both logs shows only as two shifts,** and isn't a finding. A shorter one is a gap, and so is a hole
of any length that the co-driver's entries for that shift cover.

**What reading the exports can't catch:**
- Names that differ in another way than those above, such as the kind of apostrophe, are different
  names. So `O'Neil` and `O’Neil` can pass as a team.
- Rows lost from the end of both logs aren't noticed.
- A stray quote in the header can take in an export's only row. That export then shows as
  `EMPTY EXPORT`, and isn't refused.
- The folder mustn't change during a run, or the report may mix old exports with new ones.

## What it reports
- **A disagreement** is an unbroken run of minutes in which the logs differ on the truck's motion,
  more than one driver is driving, nobody is driving a moving truck, somebody is driving a stopped
  one, a log has a gap or an overlap, or two shifts have the truck. It lists the entries for those
  minutes. For each gap, it also lists that driver's entries on the truck that end just as the gap
  starts, or start just as it ends.
- **An invalid berth period** has minutes in which the co-driver wasn't driving or on duty in the
  truck. Those minutes aren't rest, and the period's others are.
- A shift is **not a team** if it has one driver, or more than two.
- A driver has an **overlap** while they're logged on two trucks at once.
- **An empty export** has a header and no entries. It's marked `EMPTY EXPORT` under EXPORTS READ.

Each of those is a finding. HOURS gives each driver's totals in hours and minutes, where total rest
is off-duty time plus the berth time that counts. NOT READ lists whatever else is in the folder and
isn't hidden, subfolders included. Those aren't findings, and the section is left out if there are
none.

Boarding or leaving a moving truck isn't checked: `aboard` may change with no stop logged.
[NOTES.md](NOTES.md) has the finer rules.

## The driving limits
`--limits` follows each driver across all trucks, from their first shift's start to their last
shift's end. It changes no other finding, and nothing in HOURS.

A driving minute is over the limit if any of these has already been reached when it begins. So
exactly 11:00 of driving is allowed, and other work is never over the limit.
1. 11:00 of driving since the count's start.
2. 14:00 since the count's start, leaving out the minutes that paired rests count, even where the
   pair is only completed later.
3. 8:00 of driving since the last break, which is 30 unbroken minutes with no driving and no gap.

The terms are these:
- **Work** is driving, on-duty time and gaps. An unlogged minute is a gap if it's within one of the
  driver's shifts, and otherwise it's off duty.
- **A rest** is a whole run of minutes with no work. It counts its off-duty time and berth rest.
  Invalid berth minutes add nothing, but don't end it.
- **The count** starts at the driver's first work, and again at the end of each rest that counts at
  least 10:00.
- **A pair** is a split rest. A rest pairs with the latest earlier one that began after the count's
  start and meets these minimums: each counts 2:00, together they count 10:00, and one has 7:00 of
  berth rest. When the second ends, the count starts again from the first's end, or from its own if
  it counts at least 10:00. A rest may end one pair and begin another.

Each unbroken run of minutes over the limit is one finding. In the example, Cy drives T7 from 06:00
to 18:00, with a stop from 14:00 to 14:30, while Di sleeps. So `tmp/crosscheck --limits example`
has one more finding, and adds these to the report:

    DRIVER Cy (times are UTC-06:00)
      OVER THE LIMIT 2027-01-06 17:30 to 18:00 (0:30)
        - past 11 hours of driving (from 2027-01-06 06:00)
        Cy  T7  2027-01-06 14:30 to 18:00 (3:30)  driving, moving  cy.csv:4

    LIMITS
      Driver  Longest rest  Over limit  Driving left  Window left  Until break
      Ann             5:05        0:00          6:50         4:00         8:00
      Bob             4:00        0:00          5:45         8:00         4:45
      Cy              0:00        0:30          0:00         2:00         4:30
      Di             12:00        0:00         11:00        14:00         8:00

"From" is the count's start, or for the third limit, the first driving since the last break.
`Longest rest` is the most that one rest counts. The last three columns are what remains of the 11,
14 and 8 hours at the end of the driver's last shift.

**Where the check stops:**
- Each driver is taken to start rested. So to check driving through midnight, both days' exports
  must be in one folder.
- A rest outside the folder can't complete a pair.
- Unlogged time between shifts is trusted to be off duty. That includes a hole of 8 hours or more in
  both logs, which makes two shifts.
- Weekly limits aren't checked.

## One truck
`--truck NAME` reports on just that truck. In the example, T12 has findings and T7 has none, unless
the limits are checked. So `tmp/crosscheck --truck t7 example` exits with 0, and prints:

    TEAM TRUCK CROSS-CHECK
    Checked truck T7 only: no findings.

    TRUCK T7 (times are UTC-06:00)
      Shift day, 2027-01-06 06:00 to 18:00 (12:00): Cy and Di

    HOURS
      Driver  Driving  On duty  Off duty  Berth rest  Invalid berth  Total rest
      Cy        11:30     0:30      0:00        0:00           0:00        0:00
      Di         0:00     0:00      0:00       12:00           0:00       12:00

    EXPORTS READ
      ann.csv  4 entries
      bob.csv  4 entries
      cy.csv   3 entries
      di.csv   3 entries

Other trucks are left out, and so are drivers who have no entry on this one. The number of findings
and the exit code go by just what's printed.
- **A driver's section, hours and limits are the same as in the full report,** so they include that
  driver's time on other trucks, and a finding there counts. It has every entry that's listed under
  it, even another truck's driver's. Copying the truck's rows to a new folder would miss those.
  Another truck's disagreements aren't shown, whoever they involve.
- Every export is still read and listed. An empty one is still a finding, since it might be this
  truck's, and a mistake in any of them means no report.
- The name is read like one in an export, and must match a truck's whole name. So `t12` finds `T12`,
  and `T1` doesn't.

If no entry has that truck, it says `no entries for truck T1`, makes no report and exits with 2.
Giving `--truck` twice also makes no report and exits with 2.

## What's proved and what's tested
The proofs begin with the entries once they've been read, and end before the findings and figures
are put into words. They take the logs at their word, so one person under two names is two drivers.
`stet prove` checks them, and `stet test --scripts` runs the tests.

**These are proved,** for any entries and at every minute:
- Every truck and driver is checked once, and no entry is lost. The shifts and timelines are those
  that the entries give ([src/audit.stet](src/audit.stet)).
- A minute is in a disagreement or an overlap just if it has one of the faults above. Each unbroken
  run is one finding, which lists its minutes' entries and those at the edges of its gaps.
- A berth minute is rest just if the shift has exactly one co-driver, who is driving or on duty in
  that truck, and neither has logged the minute twice. A berth period is reported, whole and once,
  just if it has any other minute. Each total in HOURS is exact, and no minute is counted twice.
- With `--limits`, the rests, the pairs, the minutes over the limit, the longest rest and what
  remains of each limit are as described above ([src/limits.stet](src/limits.stet)). The rest of the
  audit is unchanged.
- Names that match get one spelling, and others stay apart. `--truck` finds a truck just if its name
  matches, and keeps just that truck and its drivers, as they are in the whole fleet's audit.
- If an export that it tries to read is unreadable or is found to have a mistake, or if the truck
  isn't found, the command exits with 2 and makes no report. Once a report is written, it exits with
  0 if there are no findings, and otherwise with 1.
- Reading the folder records each name that isn't hidden, either as read or as not read.

In case a rule is wrongly worded, [src/harm.stet](src/harm.stet) proves some results in other terms.
If the whole fleet has no findings, then no truck moved without a driver or had two, nobody drove a
stopped truck, no log has a gap in its shift or an overlap, and nobody was in a berth without
somebody else at work in the truck. With `--truck`, "no findings" says less, since its drivers may
still have a gap or a disagreement on another truck. With `--limits`, anyone who drives on after 11
hours at the wheel is reported, unless along the way they had 10 hours in all that were off duty, in
an attended berth or outside their shifts.

The proofs are about runs that finish. It's only checked at run time that numbers and indexes stay
in range, that a timeline's entries come in order of time, that each driver has a log and a shift,
and that each name has a spelling. If one of those failed, there would be no report.

**These are only tested:**
- Reading the folder is tested by examples, generated rows and simulated faults. That covers which
  files are exports or are empty, which rows are invalid or skipped, stray quotes, dates and time
  zones, that exports are read at once and in any order, and that every entry reaches the audit.
- So is how names are read, which of them match, which spelling is printed and that the audit is
  given it. The same goes for the name after `--truck`, and for refusing that option twice.
- The report's text is compared on generated days with a model that goes minute by minute. That
  covers a finding's reasons and their times, its other entries and that it has no unrelated ones,
  the number and order of the findings, and the `Over limit` total. Those days are too short for 11
  hours of driving or a split rest, so longer runs are compared before they're put into words. The
  report's padding is tested only by examples.
- Scripts run a day of 2,000 trucks (384,000 entries, which take about a second and 150 MB), days
  with thousands of drivers on one truck, and logs of 200,000 shifts or rests.

One kind of day is known to be slow. If a single name stands for the co-driver of a whole fleet, the
time grows as the square of the fleet, and can be over a minute for 2,000 trucks.
