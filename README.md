# Team Truck Cross-Check

`crosscheck` is for a safety officer who has to check that two drivers who share a truck tell the
same story in their duty logs. It reads a folder with a day's logs, pairs co-drivers by truck and
shift, and prints a report for the audit file. The report gives each disagreement, each
sleeper-berth period that can't all count as rest, and each driver's hours.

## Checking a day
Run these commands in the project's folder. They build the program, and check the two trucks' logs
in [example](example).

    stet build -o tmp/crosscheck
    tmp/crosscheck example

On truck T12, Ann and Bob both logged ten minutes of the same driving, and later Bob left the parked
truck while Ann slept. So the report is:

    TEAM TRUCK CROSS-CHECK
    Checked 2 trucks: 2 findings.

    TRUCK T12 (times are UTC-06:00)
      Shift day, 2027-01-06 06:00 to 16:00 (10:00): Ann and Bob
      DISAGREEMENT 2027-01-06 10:00 to 10:10 (0:10)
        - more than one driver is driving
        Ann  T12  2027-01-06 06:00 to 10:10 (4:10)  driving, moving  ann.csv:2
        Bob  T12  2027-01-06 10:00 to 12:00 (2:00)  driving, moving  bob.csv:3

    TRUCK T7 (times are UTC-06:00)
      Shift day, 2027-01-06 06:00 to 18:00 (12:00): Cy and Di

    DRIVER Ann (times are UTC-06:00)
      INVALID BERTH PERIOD 2027-01-06 10:10 to 16:00 (5:50)
        - not rest: the truck is parked with nobody else aboard, 2027-01-06 12:00 to 12:45 (0:45)
        Ann  T12  2027-01-06 10:10 to 12:00 (1:50)  in the berth, moving    ann.csv:3
        Ann  T12  2027-01-06 12:00 to 12:45 (0:45)  in the berth, stopped   ann.csv:4
        Ann  T12  2027-01-06 12:45 to 16:00 (3:15)  in the berth, moving    ann.csv:5
        Bob  T12  2027-01-06 10:00 to 12:00 (2:00)  driving, moving         bob.csv:3
        Bob  T12  2027-01-06 12:00 to 12:45 (0:45)  off duty away, stopped  bob.csv:4
        Bob  T12  2027-01-06 12:45 to 16:00 (3:15)  driving, moving         bob.csv:5

    HOURS
      Driver  Driving  On duty  Off duty  Berth rest  Invalid berth  Total rest
      Ann        4:10     0:00      0:00        5:05           0:45        5:05
      Bob        5:15     0:00      0:45        4:00           0:00        4:45
      Cy        11:30     0:30      0:00        0:00           0:00        0:00
      Di         0:00     0:00      0:00       12:00           0:00       12:00

    EXPORTS READ
      ann.csv  4 entries
      bob.csv  4 entries
      cy.csv   3 entries
      di.csv   3 entries

Add `> audit.txt` to keep the report. These options can be used alone or together:

    tmp/crosscheck --timeline example    # also prints each truck's timeline
    tmp/crosscheck --limits example      # also checks each driver against the driving limits
    tmp/crosscheck --truck T12 example   # reports on just that truck and its drivers

The command exits with 0 if there are no findings, and 1 if there are some. If any export is
unreadable or has an invalid row, it lists the mistakes, makes no report and exits with 2. It exits
with 3 if the report couldn't be written, or with 141 if it was piped to a program that stopped
reading.

## The exports
An export is a `.csv` file in the folder, such as [example/ann.csv](example/ann.csv), and each of
its rows is an entry in a driver's log. It's UTF-8, and has a header with these columns, in any
order. Other columns are ignored, and so are blank rows, even above the header.

| Column | Holds |
|-|-|
| `driver` | a name or number that no other driver has |
| `truck`, `shift` | names. Drivers with entries in the same shift of a truck are co-drivers |
| `start`, `end` | whole minutes with a UTC offset, as in `2027-01-06T06:00-06:00` or `2027-01-06T12:00Z`. The entry stops just before `end` |
| `status` | `driving`, `on_duty`, `sleeper` or `off_duty` |
| `aboard` | `yes` if the driver was in the truck, or else `no` |
| `motion` | `moving` or `stopped`: what the truck was doing |

Two stray quotes in a column, such as ditto marks (`"`), make one cell of the rows between them. So
a cell in any column is a mistake if it has a line break and at least as many commas as separate the
header's columns. It's listed as `ann.csv:3: a quoted cell seems to hold a whole row`. **A true
remark of that shape is refused too.** Other cells of several lines are read, and so is a column's
title of several lines.

In a driver, truck or shift name, control characters other than tabs and line breaks are dropped.
Then each run of spaces, tabs and line breaks is one space, or nothing at either end. Names are
matched and printed in that form, and one with nothing left is blank. Names that differ only in
capitals are the same name: `JOSÉ` is `José`, but `Jose` isn't.

A shift ends once 8 hours or more pass that no entry with its truck and shift name covers. Later
entries with that name are another shift, with its own drivers. So **a gap of 8 hours or more in
both logs shows only as two shifts,** and isn't a finding. A shorter one is a gap, and so is a hole
of any length that the co-driver's entries for that shift cover.

**What reading the exports can't catch:**
- Names that differ in another way than those above, such as the kind of apostrophe, are different
  names. So `O'Neil` and `O’Neil` can pass as a team.
- Rows lost from the end of both logs aren't noticed.
- A stray quote in the header can take in an export's only row. That export then shows as
  `EMPTY EXPORT`, and isn't refused.
- The folder mustn't change during a run, or the report may mix old exports with new ones.

## What it reports
- **A disagreement** is an unbroken run of minutes in which the logs differ on the truck's motion,
  more than one driver is driving, nobody is driving a moving truck, somebody is driving a stopped
  one, a log has a gap or an overlap, or two shifts have the truck. It lists the entries for those
  minutes. For each gap, it also lists that driver's entries on the truck that end just as the gap
  starts, or start just as it ends.
- **An invalid berth period** has minutes in which the co-driver wasn't driving or on duty in the
  truck. Those minutes aren't rest, and the period's others are.
- A shift is **not a team** if it has one driver, or more than two.
- A driver has an **overlap** while they're logged on two trucks at once.
- **An empty export** has a header and no entries. It's marked `EMPTY EXPORT` under EXPORTS READ.

Each of those is a finding. HOURS gives each driver's totals in hours and minutes, where total rest
is off-duty time plus the berth time that counts. NOT READ lists whatever else is in the folder and
isn't hidden, subfolders included. Those aren't findings, and the section is left out if there are
none.

Boarding or leaving a moving truck isn't checked: `aboard` may change with no stop logged.
[NOTES.md](NOTES.md) has the finer rules.

## The driving limits
`--limits` follows each driver across all trucks, from their first shift's start to their last
shift's end. It changes no other finding, and nothing in HOURS.

A driving minute is over the limit if any of these has already been reached when it begins. So
exactly 11:00 of driving is allowed, and other work is never over the limit.
1. 11:00 of driving since the count's start.
2. 14:00 since the count's start, leaving out the minutes that paired rests count, even where the
   pair is only completed later.
3. 8:00 of driving since the last break, which is 30 unbroken minutes with no driving and no gap.

The terms are these:
- **Work** is driving, on-duty time and gaps. An unlogged minute is a gap if it's within one of the
  driver's shifts, and otherwise it's off duty.
- **A rest** is a whole run of minutes with no work. It counts its off-duty time and berth rest.
  Invalid berth minutes add nothing, but don't end it.
- **The count** starts at the driver's first work, and again at the end of each rest that counts at
  least 10:00.
- **A pair** is a split rest. A rest pairs with the latest earlier one that began after the count's
  start and meets these minimums: each counts 2:00, together they count 10:00, and one has 7:00 of
  berth rest. When the second ends, the count starts again from the first's end, or from its own if
  it counts at least 10:00. A rest may end one pair and begin another.

Each unbroken run of minutes over the limit is one finding. In the example, Cy drives T7 from 06:00
to 18:00, with a stop from 14:00 to 14:30, while Di sleeps. So `tmp/crosscheck --limits example`
has one more finding, and adds these to the report:

    DRIVER Cy (times are UTC-06:00)
      OVER THE LIMIT 2027-01-06 17:30 to 18:00 (0:30)
        - past 11 hours of driving (from 2027-01-06 06:00)
        Cy  T7  2027-01-06 14:30 to 18:00 (3:30)  driving, moving  cy.csv:4

    LIMITS
      Driver  Longest rest  Over limit  Driving left  Window left  Until break
      Ann             5:05        0:00          6:50         4:00         8:00
      Bob             4:00        0:00          5:45         8:00         4:45
      Cy              0:00        0:30          0:00         2:00         4:30
      Di             12:00        0:00         11:00        14:00         8:00

"From" is the count's start, or for the third limit, the first driving since the last break.
`Longest rest` is the most that one rest counts. The last three columns are what remains of the 11,
14 and 8 hours at the end of the driver's last shift.

**Where the check stops:**
- Each driver is taken to start rested. So to check driving through midnight, both days' exports
  must be in one folder.
- A rest outside the folder can't complete a pair.
- Unlogged time between shifts is trusted to be off duty. That includes a hole of 8 hours or more in
  both logs, which makes two shifts.
- Weekly limits aren't checked.

## One truck
`--truck NAME` reports on just that truck. In the example, T12 has findings and T7 has none, unless
the limits are checked. So `tmp/crosscheck --truck t7 example` exits with 0, and prints:

    TEAM TRUCK CROSS-CHECK
    Checked truck T7 only: no findings.

    TRUCK T7 (times are UTC-06:00)
      Shift day, 2027-01-06 06:00 to 18:00 (12:00): Cy and Di

    HOURS
      Driver  Driving  On duty  Off duty  Berth rest  Invalid berth  Total rest
      Cy        11:30     0:30      0:00        0:00           0:00        0:00
      Di         0:00     0:00      0:00       12:00           0:00       12:00

    EXPORTS READ
      ann.csv  4 entries
      bob.csv  4 entries
      cy.csv   3 entries
      di.csv   3 entries

Other trucks are left out, and so are drivers who have no entry on this one. The number of findings
and the exit code go by just what's printed.
- **A driver's section, hours and limits are the same as in the full report,** so they include that
  driver's time on other trucks, and a finding there counts. It has every entry that's listed under
  it, even another truck's driver's. Copying the truck's rows to a new folder would miss those.
  Another truck's disagreements aren't shown, whoever they involve.
- Every export is still read and listed. An empty one is still a finding, since it might be this
  truck's, and a mistake in any of them means no report.
- The name is read like one in an export, and must match a truck's whole name. So `t12` finds `T12`,
  and `T1` doesn't.

If no entry has that truck, it says `no entries for truck T1`, makes no report and exits with 2.
Giving `--truck` twice also makes no report and exits with 2.

## What's proved and what's tested
The proofs begin with the entries once they've been read, and end before the findings and figures
are put into words. They take the logs at their word, so one person under two names is two drivers.

**Proved of the audit,** for any entries and at every minute ([src/audit.stet](src/audit.stet)):
- Each entry is kept once under its truck and once under its driver. Each truck and each driver is
  checked once.
- Each entry is in one shift, which has just the drivers and the time of its entries. Entries with
  the same truck and shift name are split into shifts just where they leave a hole of 8 hours or
  more.
- A truck's timeline has just the entries that cover each minute.
- A truck's minute is in a disagreement if it has one of the faults listed above, and only then.
  Each unbroken run of such minutes is one disagreement, which lists all of their entries.
- The same goes for the minutes at which a driver is logged on two trucks.
- A disagreement also lists the missing driver's entries at the edges of each gap.
- A berth minute is rest just if the shift has exactly one co-driver, that co-driver is on duty or
  driving in the same truck, and neither of the two has logged the minute twice.
- A berth period is reported just if it has a minute that isn't rest. It's reported whole and once,
  with just those minutes marked.
- Each total of hours is the number of minutes of its kind, and no minute has two kinds. Total rest
  is the off-duty time and the berth rest.

**Proved of the limits,** likewise ([src/duty.stet](src/duty.stet), [src/rest.stet](src/rest.stet),
[src/limits.stet](src/limits.stet)):
- They're checked for every driver with `--limits`, and for none without it.
- Each rest is a whole run with no work, and counts just its off-duty time and berth rest, so no
  invalid berth minute and no gap. Rests pair, and the count starts, just as described above.
- A minute is in an `OVER THE LIMIT` finding if it's driving past a limit, and only then. Each
  unbroken run of such minutes is one finding.
- The longest rest, and what remains of each limit, are exact.

The reasons under a finding, their times, its entries and the `Over limit` total are only
tested.

**Proved in other terms,** in case a rule above is wrongly worded ([src/harm.stet](src/harm.stet)):
- If the whole fleet has no findings, then no truck moved without a driver or had two, nobody drove
  a stopped truck, no log has a gap in its shift or an overlap, nobody logged a minute that no
  co-driver did, and nobody was in a berth without somebody else at work in the truck. With
  `--truck`, "no findings" says less: its drivers may still have a gap or a disagreement on another
  truck.
- Whatever the findings, no logged driving is left out of the hours, and nobody has more total rest
  than the minutes that they logged only as off duty or in an attended berth.
- Each disagreement has an entry from each driver of each shift that it touches.
- With `--limits`, a driver who drives on after 11 hours at the wheel is reported, unless along the
  way they had 10 hours in all that were off duty, in an attended berth or outside their shifts.
  Nobody is over the limit at a minute that they didn't log as driving.
- Checking the limits changes nothing else in the audit. That the rest of the report's text stays
  the same is only tested.

**Proved of the names** ([src/names.stet](src/names.stet)): giving each name one spelling loses no
entry and changes nothing else in it, and two names end up the same just if they match. Which names
match (those that differ only in capitals, once they've been read), which spelling is printed, and
that the audit is given the respelled entries are only tested.

**Proved of `--truck`** ([src/one_truck.stet](src/one_truck.stet)):
- A truck is found just if some entry's truck matches the name that was given.
- What's kept is that truck alone, and just the drivers who have an entry on it. Their shifts,
  findings, hours and limits are the same as in the whole fleet's audit.

That the name is read like one in an export, that the option is refused twice, and the report's
text, with its second line, are only tested.

**Proved of the command:**
- If an export that it tries to read is unreadable, or the parser finds a mistake in it, the command
  exits with 2 and makes no report.
- The report is made from the whole fleet's audit, or with `--truck`, from what's kept of it. If the
  truck isn't found, the command exits with 2 and makes no report.
- Once a report is written, the command exits with 0 if it has no findings, and with 1 if it has
  any. A shift that isn't a team counts as one, and so does an empty export. Noticing that an export
  is empty is only tested.
- Reading the folder lists each name that isn't hidden, as read or as not read. That it's in the
  right list is only tested.

The proofs are about runs that finish. These are checked at run time, and would stop the command
with no report: that numbers and indexes stay in range, that a timeline's entries come in order of
time, and that each driver who is looked up has a log and a shift, and each name a spelling.

**Only tested, against a minute-by-minute model.** Generated days go through the command as CSV
files, and every line of the report is compared with the model's, apart from its padding. That
covers what the proofs leave out: the reason that's given for a finding, that it lists no unrelated
entries, the entries under a berth period, the number of findings, that they come in order of time,
and all of the report's text. Each truck's own report is compared with the model's too, and its
sections with the full report's. Other tests shuffle the entries or change the capitals in their
names, and expect the same audit. Those days are too short for 11 hours of driving or a split rest,
so runs of several days are compared with the model too, before they're put into words.

**Only tested, by examples and generated rows:** which files are exports, which rows are invalid,
which are skipped, that stray quotes in rows hide no row, how a name's spaces and control characters
are tidied, which names are the same, dates and time zones, the order of a finding's entries, and
the report's layout. Simulations reorder the readers, stall one and fail the disk, which tests that
the exports are read at once, that the order of reading changes nothing and that every entry that's
read reaches the fleet. Scripts run a day of 2,000 trucks (384,000 entries, which take about a
second and 150 MB), days with thousands of drivers on one truck and a log of 200,000 shifts, with
and without `--limits`, and a log of 200,000 rests that never pair. They run `--truck` on the 2,000
trucks and on the crowded one.

One kind of day is known to be slow. If a single name stands for the co-driver of a whole fleet, the
time grows as the square of the fleet, and can be over a minute for 2,000 trucks.
