# Notes

## Open questions
- **Does an unattended stretch spoil a whole berth period?** The spec says that a period counts
  "only while" the other driver is on duty in the truck, and also that "the period is reported as
  invalid". The period is reported once, with the minutes that don't count. Its other minutes still
  count as rest.
- **What does an export look like?** The spec gives no format, so README.md defines a CSV. It names
  no source for the truck's motion either, so each entry says whether the truck was moving.
- **When does a shift begin and end?** There's no roster, so it runs from its first entry to its
  last, in either log. Time that both logs leave out at its start or end can't be noticed.
- **Do disputed minutes count toward hours?** They do, as each driver logged them. So berth time
  counts while the co-driver is logged on duty in the truck, even if the two logs differ on whether
  it was moving. The disagreement is still reported.
- **Is off-duty time rest?** It's counted as rest, in the truck or away from it. The report shows it
  apart from berth rest, so that an officer can leave it out.
- **Can a driver join or leave a moving truck?** Nothing objects if `aboard` changes with no stop
  logged. It could be a disagreement.
- **Does a third person count as "aboard"?** Only the co-driver is looked at. So the report can say
  "parked with nobody else aboard" while a driver from another shift is in the truck. Those minutes
  are also reported as two shifts having the truck.

## Rules that must always hold
1. No minute passes the check unless exactly one driver is driving while the truck moves, and
   neither is while it's stopped.
2. Berth time is credited as rest only while that same shift's co-driver is on duty in the truck.
   Every berth period with any other minute in it is reported.
3. No gap within a shift goes unreported, and nor does any overlap in a driver's log.
4. Each disagreement is reported once, with at least one entry from each driver of its shift.
5. No minute is counted twice in a driver's hours, and no minute logged as driving is left out or
   credited as rest.
6. The same exports give the same report, whichever log is read first.
7. No report is made from part of the exports.
8. Changing the capitals in any name changes nobody's hours, and adds or removes no finding.

## Other rules
- A cell is read as it looks: it's trimmed, invisible characters are dropped, any kind of space is a
  space, and an accent is the same however it was typed. Headers and the words in `status`,
  `aboard` and `motion` may be in any case.
- Letters that share a capital are the same in a name. So `ß` is `ss`, and Turkish `ı` and `İ` are
  `i`.
- A name is printed everywhere as the earliest entry in the folder spells it in that column. Ties go
  by file name, and then by line. Trucks and drivers are sorted by the printed name.
- Midnight is `00:00` of the next day. A row with `24:00` is invalid.
- Time between a driver's shifts isn't a gap, and isn't rest unless it's logged.
- A log may be split over several files, and a file may hold several logs, in any order. A repeated
  row is an overlap.
- A name that starts with a dot is hidden, and is neither read nor listed. A subfolder isn't read,
  even if it's named like an export. Both lists of files are sorted by name, capitals first.
- A folder with no entries at all is refused. So is an export with no header, such as one of 0 bytes.
- A link that leads out of the folder is refused, like any export that can't be read.
- A row with only commas and spaces is skipped. Every invalid row is listed, but a misplaced quote
  or carriage return ends the reading of its export, since the rows after it can't be told apart.
- A row is invalid if it says that the driver is driving or in the berth, and not aboard.
- While the logs differ on the truck's motion, that's reported in place of "nobody is driving" or
  "driving while stopped".
- No berth time counts in a shift that doesn't have exactly two drivers, while the driver's own
  entries overlap, or while the co-driver's log has a gap or an overlap.
- Where a driver's entries overlap, the minute counts once, as the first of these that one of them
  says: driving, on duty, berth (which is then invalid), off duty.
- A truck's or a driver's times are printed with the UTC offset of its earliest entry.
- Under a truck or a driver, the shifts, each kind of finding and a finding's reasons are listed in
  order of time. A finding lists each entry once, by driver, and a disagreement has each driver's in
  order of time.
