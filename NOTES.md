# Notes

## Open questions
- **Does an unattended stretch spoil a whole berth period?** The spec says that a period counts
  "only while" the other driver is on duty in the truck, and also that "the period is reported as
  invalid". The period is reported once, with the minutes that don't count. Its other minutes still
  count as rest.
- **What does an export look like?** The spec gives no format, so README.md defines a CSV. It names
  no source for the truck's motion either, so each entry says whether the truck was moving.
- **When does a shift begin and end?** There's no roster, so it runs from its first entry to its
  last, in either log. Time that both logs leave out at its start or end can't be noticed.
- **Is off-duty time rest?** It's counted as rest, in the truck or away from it. The report shows it
  apart from berth rest, so that an officer can leave it out.

## Rules that must always hold
1. No minute passes the check unless exactly one driver is driving while the truck moves, and
   neither is while it's stopped.
2. Berth time is credited as rest only while the other driver is on duty in the truck. Every berth
   period with any other minute in it is reported.
3. No gap or overlap in a driver's log goes unreported.
4. Each disagreement is reported once, with both drivers' entries.
5. No minute is counted twice in a driver's hours, and no minute logged as driving is left out or
   credited as rest.
6. The same exports give the same report, whichever log is read first.
7. No report is made from part of the exports.
