# Notes

## Open questions
- Should any line break in the header be refused? A stray quote in the header, closed in an earlier
  column of the first row, joins that row to the header with too few commas in the cell for it to be
  a mistake. The rows after it then have too few cells, which refuses the day. But if there are
  none, the export is only an `EMPTY EXPORT` finding, which falls short of rule 15. For now a title
  of several lines is read, like any other cell.

## Rules that must always hold
1. No minute passes the check unless exactly one driver is driving while the truck moves, and
   neither is while it's stopped.
2. Berth time is credited as rest only while that same shift's co-driver is on duty in the truck.
   Every berth period with any other minute in it is reported.
3. No gap within a shift goes unreported, and nor does any overlap in a driver's log.
4. Each disagreement is reported once, with at least one entry from each driver of its shift.
5. No minute is counted twice in a driver's hours, and no minute logged as driving is left out or
   credited as rest.
6. The same exports give the same report, whichever log is read first.
7. No report is made from part of the exports.
8. Changing the capitals in any name changes nobody's hours, and adds or removes no finding.
9. With `--limits`, every driving minute past a limit is reported once, and no other minute is
   reported as over the limit.
10. No invalid berth minute and no gap ever counts toward a rest.
11. `--limits` changes no other finding, and nothing in HOURS.
12. With `--truck`, the truck's section is the same as in the full report, and so are its drivers'
    sections and figures.
13. With `--truck`, no other truck has a section, and no driver who has no entry on the truck has a
    section or a row. That's the only exception to what rules 1 to 4 and 9 say is reported.
14. A report is about the whole fleet unless `--truck` is given, and then its second line says so.
15. No whole row vanishes into another row's cell: it's read, or the day is refused.
16. Doubling a space in a name, or making it a tab, changes nothing in the report.

## Other rules
- An export is a CSV file in the form that README.md gives. Each entry says whether the truck was
  moving, and there's no other source for that.
- A shift runs from its first entry to its last, in any of its logs. Time that they all leave out at
  its start or end isn't noticed.
- Only a berth period's unattended minutes are withheld. The period is reported once, and its other
  minutes count as rest.
- Disputed minutes count as each driver logged them. So berth time counts while the co-driver is
  logged on duty in the truck, even if the sleeper says "stopped" and the co-driver "moving". The
  disagreement is still reported.
- Off-duty time is rest, in the truck or away from it. It's shown apart from berth rest.
- Only the co-driver counts as "aboard". So the report can say "parked with nobody else aboard"
  while a driver from another shift is in the truck. Those minutes are also reported as two shifts
  having the truck.
- Boarding or leaving a moving truck isn't checked.
- A cell is read as it looks: it's trimmed, invisible characters are dropped, any kind of space is a
  space, and an accent is the same however it was typed. Headers and the words in `status`,
  `aboard` and `motion` may be in any case.
- In a name, a vertical tab, a form feed, U+0085, U+2028 and U+2029 are line breaks too, so they
  become a space.
- Letters that share a capital are the same in a name. So `ß` is `ss`, and Turkish `ı` and `İ` are
  `i`.
- A name is printed everywhere as the earliest entry in the folder spells it in that column. Ties go
  by file name, and then by line. Trucks and drivers are sorted by the printed name.
- Midnight is `00:00` of the next day. A row with `24:00` is invalid.
- Time between a driver's shifts isn't a gap. It's off duty for the limits, and isn't in HOURS.
- For the limits, a gap is a minute of a driver's shift that they've logged on no truck. One that's
  logged on another truck counts as it does in HOURS, though the first truck still reports a gap.
- A rest before the driver's first work can't begin a pair, and nor can one that counts 10:00, since
  neither began after the count's start. Either can be the longest rest.
- A pair takes its rests out of the 14 hours even for driving that came before it was completed, but
  the 11 hours start again only for driving after it.
- Every paired rest since the count's start is left out of the 14 hours, even one whose partner is
  from before that start. Its invalid berth minutes aren't left out.
- On-duty time and invalid berth time can be part of a break.
- An OVER THE LIMIT finding lists all of the driver's entries for its minutes, even one that only
  overlaps the driving.
- A log may be split over several files, and a file may hold several logs, in any order. A repeated
  row is an overlap.
- A name that starts with a dot is hidden, and is neither read nor listed. A subfolder isn't read,
  even if it's named like an export. Both lists of files are sorted by name, capitals first.
- A folder with no entries at all is refused. So is one with an export that has no header, such
  as a file of 0 bytes or one with only blank rows. That mistake is given at line 1.
- A link that leads out of the folder is refused, like any export that can't be read.
- A row with only commas and spaces is skipped, above the header or below it. Line numbers still
  count it.
- Every invalid row is listed, but a misplaced quote or carriage return ends the reading of its
  export, since the rows after it can't be told apart.
- A cell that seems to hold a whole row is a mistake in the header too. Its line break may be an LF
  or a CR, and it's the only mistake that's listed for its row.
- A row is invalid if it says that the driver is driving or in the berth, and not aboard.
- While the logs differ on the truck's motion, that's reported in place of "nobody is driving" or
  "driving while stopped".
- No berth time counts in a shift that doesn't have exactly two drivers, while the driver's own
  entries overlap, or while the co-driver's log has a gap or an overlap.
- Where a driver's entries overlap, the minute counts once, as the first of these that one of them
  says: driving, on duty, berth (which is then invalid), off duty.
- A truck's or a driver's times are printed with the UTC offset of its earliest entry. That
  can take a time into the year `10000`, or into the one before `0000`, which is printed as `-0001`.
- Under a truck or a driver, the shifts, each kind of finding and a finding's reasons are listed in
  order of time. A finding lists each entry once, by driver, and each driver's go by their start,
  then file name, then line.
- With `--truck`, every export is still read, so a mistake in another truck's export means no
  report. Such mistakes are listed in place of "no entries for truck".
- With `--truck`, a gap or an overlap within a driver's log for another truck isn't shown, since
  it's a disagreement in that truck's section.
- `--truck` is refused twice even if the name is the same. A blank name matches no truck, and one
  that starts with a dash is written as `--truck=-A`.
- "No entries for truck" repeats the name as it was given, but with its spaces and control
  characters tidied like any name's.
