# Notes

## Rules that must always hold
1. No minute passes the check unless exactly one driver is driving while the truck moves, and
   neither is while it's stopped. No gap within a shift passes, and nor does any overlap in a
   driver's log.
2. Each disagreement is reported once, with at least one entry from each driver of its shift.
3. Berth time is credited as rest only while that same shift's co-driver is on duty in the truck.
   Every berth period with any other minute in it is reported.
4. No minute is counted twice in a driver's hours, and no minute logged as driving is left out. No
   driving, invalid berth time or gap ever counts as rest, in the hours or for the limits.
5. With `--limits`, every driving minute past a limit is reported once, and no other minute is
   reported as over the limit. The other findings and HOURS are the same as without it.
6. With `--truck`, the report's second line names the truck. It has that truck's section, and the
   sections and figures of the drivers with an entry on it, just as in the whole fleet's report. No
   other truck or driver has a section or a row, which is the only exception to what rules 1, 2, 3
   and 5 say is reported.
7. The same exports give the same report, whichever log is read first.
8. No report is made from part of the exports, and no whole row vanishes into another's cell: it's
   read, or the day is refused. The one exception is that a stray quote in the header can take in an
   export's only row, and that export then shows as `EMPTY EXPORT`.
9. Changing the capitals in a name changes nobody's hours, and adds or removes no finding. Doubling
   a space in it, or making that a tab, changes nothing in the report.

## Other rules
These are the ones that neither SPEC.md nor README.md gives.

**The folder**
- A log may be split over several files, and a file may hold several logs, in any order. A repeated
  row is an overlap.
- A name is hidden if it starts with a dot. A subfolder isn't read, even if it's named like an
  export. Both lists of files are sorted by name, capitals first.
- A folder with no entries at all is refused. So is one with a link to an export outside it, or with
  an export that has no header, such as a file of 0 bytes or one with only blank rows. A missing
  header is given as a mistake at line 1.

**Rows**
- A cell is read as it looks: it's trimmed, invisible characters are dropped, any kind of space is a
  space, and an accent is the same however it was typed. Headers and the words in `status`,
  `aboard` and `motion` may be in any case.
- A row is blank if it has only commas and spaces. Line numbers still count it.
- A row is invalid if it says that the driver is driving or in the berth, and not aboard. So is one
  with the time `24:00`, since midnight is `00:00` of the next day.
- Every invalid row is listed, but a misplaced quote or carriage return ends the reading of its
  export, since the rows after it can't be told apart.
- A cell that seems to hold a whole row is a mistake in the header too. Its line break may be an LF
  or a CR, and it's the only mistake that's listed for its row.

**Names**
- A vertical tab, a form feed, U+0085, U+2028 and U+2029 count as line breaks.
- Letters that share a capital are the same. So `ß` is `ss`, and Turkish `ı` and `İ` are `i`.
- A name is printed everywhere as the earliest entry in the folder spells it in that column. Ties go
  by file name, and then by line. Trucks and drivers are sorted by the printed name.

**Shifts, findings and hours**
- A shift runs from its first entry to its last, in any of its logs. Time that they all leave out at
  its start or end isn't noticed. Time between a driver's shifts isn't in HOURS.
- The entries are the only source for whether a truck was moving. While they differ on that, it's
  reported in place of "nobody is driving" or "driving while stopped".
- Disputed minutes count as each driver logged them. So berth time counts while the co-driver is
  logged on duty in the truck, even if the sleeper says "stopped" and the co-driver "moving".
- No berth time counts in a shift that doesn't have exactly two drivers, while the driver's own
  entries overlap, or while the co-driver's log has a gap or an overlap.
- Only the co-driver counts as "aboard". So the report can say "parked with nobody else aboard"
  while a driver from another shift is in the truck. Those minutes are also reported as two shifts
  having the truck.
- Off-duty time is rest whether it's spent in the truck or away from it.
- Where a driver's entries overlap, the minute counts as the first of these that one of them says:
  driving, on duty, berth (which is then invalid), off duty.

**The limits**
- A minute that's logged on any truck isn't a gap for the limits. It counts as it does in HOURS,
  though another truck may still report a gap there.
- A rest before the driver's first work can't begin a pair, and nor can one that counts 10:00, since
  neither began after the count's start. Either can be the longest rest.
- Every paired rest since the count's start is left out of the 14 hours, even one whose partner is
  from before that start.
- An OVER THE LIMIT finding lists all of the driver's entries for its minutes, even one that only
  overlaps the driving.

**The report**
- A truck's or a driver's times are printed with the UTC offset of its earliest entry. That can take
  a time into the year `10000`, or into the one before `0000`, which is printed as `-0001`.
- Under a truck or a driver, the shifts, each kind of finding and a finding's reasons are listed in
  order of time. A finding lists each entry once, by driver, and each driver's go by their start,
  then file name, then line.

**One truck**
- `--truck` is refused twice even if the name is the same. A blank name matches no truck, and one
  that starts with a dash is written as `--truck=-A`.
- "No entries for truck" repeats the name as it was given, with only its spaces and control
  characters tidied. If an export has a mistake, that's listed instead.
