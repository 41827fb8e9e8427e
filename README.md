# Team Truck Cross-Check

`crosscheck` reads a day's duty logs at once, pairs co-drivers by truck and shift, and checks that
their logs tell the same story. Its report gives each disagreement, each sleeper-berth period that
can't all count as rest, and each driver's hours.

    stet build -o tmp/crosscheck
    tmp/crosscheck example               # add > audit.txt to keep the report
    tmp/crosscheck --timeline example    # also prints each truck's timeline

The first run prints:

    TEAM TRUCK CROSS-CHECK
    Checked 1 truck: 2 findings.

    TRUCK T12 (times are UTC-06:00)
      Shift day, 2027-01-06 06:00 to 16:00 (10:00): Ann and Bob
      DISAGREEMENT 2027-01-06 10:00 to 10:10 (0:10)
        - more than one driver is driving
        Ann  T12  2027-01-06 06:00 to 10:10 (4:10)  driving, moving  ann.csv:2
        Bob  T12  2027-01-06 10:00 to 12:00 (2:00)  driving, moving  bob.csv:3

    DRIVER Ann (times are UTC-06:00)
      INVALID BERTH PERIOD 2027-01-06 10:10 to 16:00 (5:50)
        - not rest: the truck is parked with nobody else aboard, 2027-01-06 12:00 to 12:45 (0:45)
        Ann  T12  2027-01-06 10:10 to 12:00 (1:50)  in the berth, moving    ann.csv:3
        Ann  T12  2027-01-06 12:00 to 12:45 (0:45)  in the berth, stopped   ann.csv:4
        Ann  T12  2027-01-06 12:45 to 16:00 (3:15)  in the berth, moving    ann.csv:5
        Bob  T12  2027-01-06 10:00 to 12:00 (2:00)  driving, moving         bob.csv:3
        Bob  T12  2027-01-06 12:00 to 12:45 (0:45)  off duty away, stopped  bob.csv:4
        Bob  T12  2027-01-06 12:45 to 16:00 (3:15)  driving, moving         bob.csv:5

    HOURS
      Driver  Driving  On duty  Off duty  Berth rest  Invalid berth  Total rest
      Ann        4:10     0:00      0:00        5:05           0:45        5:05
      Bob        5:15     0:00      0:45        4:00           0:00        4:45

    EXPORTS READ
      ann.csv  4 entries
      bob.csv  4 entries

It exits with 0 if there are no findings, and 1 if there are some. If any export is unreadable or
has an invalid row, it lists the mistakes, makes no report and exits with 2. It exits with 3 if the
report couldn't be written.

## The exports
Each `.csv` file in the folder is UTF-8 and has a header with these columns, in any order. Others
are ignored. See [example/ann.csv](example/ann.csv).

| Column | Holds |
|-|-|
| `driver` | a name or number that no other driver has |
| `truck`, `shift` | names. Drivers whose entries share both are co-drivers |
| `start`, `end` | whole minutes with a UTC offset, as in `2027-01-06T06:00-06:00` or `2027-01-06T12:00Z`. The entry stops just before `end` |
| `status` | `driving`, `on_duty`, `sleeper` or `off_duty` |
| `aboard` | `yes` if the driver was in the truck, or else `no` |
| `motion` | `moving` or `stopped`: what the truck was doing |

## What it reports
- **Disagreement:** an unbroken run of minutes in which the logs differ on the truck's motion, more
  than one driver is driving, nobody is driving a moving truck, somebody is driving a stopped one, a
  log has a gap or an overlap, or two shifts have the truck.
- **Invalid berth period:** one with minutes in which the co-driver wasn't driving or on duty in the
  truck. Those minutes aren't rest, and the period's others are.
- **Not a team:** a shift with one driver, or more than two.
- **Overlap:** a driver who is logged on two trucks at once.
- **Hours,** in hours and minutes. Total rest is off-duty time plus the berth time that counts.

[NOTES.md](NOTES.md) has the finer rules, and the questions that the spec leaves open.

## What's proved and what's tested
Proved, for any entries:
- At each minute, a timeline has exactly the entries that cover that minute, and none is cut off.
- If a minute of a truck's timeline breaks the driving rule, or a driver on shift has no entry or
  several, it's in exactly one disagreement, which lists all of that minute's entries.
- Time is credited as rest only if the driver logged it as off duty, or as berth time while the
  co-driver's log has a single entry, which is on duty in the same truck. Finding who the co-driver
  is, and fetching their log, is only tested.
- The hours add up to the logged time that's passed to them, and the driving total is all of that
  time that any entry calls driving. Passing them each part of a driver's timeline once is only
  tested.

Tested against a minute-by-minute model, on generated logs: the whole path from entries to
disagreements, invalid berth periods, overlaps and hours; that nothing sound is reported and no
valid rest is withheld; and that the order of reading changes nothing.

Tested by examples: reading the CSV, shifts that aren't teams, the report's text and the exit codes.
A simulation reorders the readers and fails the disk, and a script runs a day of 2,000 trucks
(384,000 entries, which take about a second and 140 MB).
