# Reviews

## 2027-01-07, of 8a687fb
Three small bugs, all in reading a row or printing a time. None was found in the rules on
disagreements, berth rest, hours or limits, or in `--truck`.

**Tried:**
- 3,000 generated fleets of several days, against a separate minute-by-minute model, with and
  without `--truck`. The findings' times and number, HOURS, LIMITS and the exit code all agreed.
- Odd times, offsets, quotes, line ends, encodings, file names and `--truck` names. Every Unicode
  letter against its other cases: only the title case of ancient Greek `ᾷ`, `ῇ` and `ῷ` was kept
  apart, and letters like them when given one more accent.
- An export cut at every byte, read twice, replaced during the run, linked or a pipe. A report
  written into the folder or to a full disk, and 100,000 invalid rows.
- 2.9 million entries (4 s, 1 GB), 50,000 exports (under 1 s), and a week of 2,000 trucks that log
  time at home under one truck name (5 s, 1.5 GB).

### Bugs, worst first
**1. A tab or a control character in a name lets one person pass as a team.** In this export, `⇥`
is a tab:

    driver,truck,shift,start,end,status,aboard,motion
    Ann Lee,T1,day,2027-01-06T06:00Z,2027-01-06T12:00Z,driving,yes,moving
    Ann⇥Lee,T1,day,2027-01-06T06:00Z,2027-01-06T12:00Z,sleeper,yes,moving

- Right: one driver, 3 findings and exit code 1, as with a no-break space there. NOTES.md says that
  "invisible characters are dropped" and "any kind of space is a space".
- Seen: `no findings` and exit code 0, with 6:00 of berth rest for a second driver, `Ann�Lee`.
  `Ann Lee` followed by a NUL or a DEL passes too.

**2. A blank spreadsheet row above the header has the whole day refused.** Put the line `,,,,,,,`,
or one with just a space, at the top of a valid export.
- Right: the same findings as without it. NOTES.md says that "a row with only commas and spaces is
  skipped". That row is skipped below the header, and an empty line is skipped above it.
- Seen: no report, exit code 2, and `a.csv:1: the header lacks driver, truck, shift, start, end,
  status, aboard, motion`.

**3. An end late in the year 9999 is printed wrongly east of UTC.** Give a row the start
`2027-01-06T06:00+01:00`, and `9999-12-31T23:59Z` as a stand-in for "not ended".
- Right: `10000-01-01 00:59`, since the section says that its times are UTC+01:00.
- Seen: `9999-12-31 23:59`. The length beside it is right, so this is unlikely to hurt anyone.

### For the owner to decide
README.md or NOTES.md allows each of these, and each was run. The first six give `no findings` and
exit code 0.
1. **`--truck` can pass a driver whose log is in dispute.** Ann drives T1 from 00:00 to 04:00. She
   then logs one hour of a six-hour shift on T2, driving while Cy also drives. `--limits --truck T1`
   prints her hours and limits, which use that shift, with no sign of the disagreement or her gap.
   Yet going over a limit on T2 does count against T1. Should it mention the disagreement?
2. **A name that's typed a little differently is another name.** `O'Neil` drives while `O’Neil`
   sleeps, and they pass as a team. So do `Ann Lee` with one space and with two, and `007` and `7`.
   A third driver's rows for `T 1` go unseen by `--truck T1`. Should near matches be flagged?
3. **A hole in both logs can become rest.** Ann drives from 00:00 to 07:00 and from 17:00 to 24:00,
   and both logs say "moving" on either side of the hole. `--limits` gives her a rest of 10:00, and
   passes 14:00 of driving. If the shift's name changes, even a hole of 0:30 passes, and counts as
   her break. Should a hole be a finding when the truck was last logged as moving?
4. **Rows lost from the end of both logs aren't noticed.** One export has both logs, and Ann drives
   for 13:00. Cut after the rows that end at 07:00, it passes `--limits`.
5. **A team whose exports are `.xlsx` or in a subfolder is missing from a day that passes.** Only
   NOT READ shows it, and a script that goes by the exit code won't see that.
6. **A driver can board a moving truck.** Bob is away until 09:00 and then in the berth, while Ann
   drives with no stop. His berth time counts as rest.
7. **The day that may stay slow is slower than was thought.** With `unassigned` as the co-driver of
   2,000 trucks, in hourly rows that change at different minutes (96,000 rows), it takes 80 s, with
   or without `--truck`. README.md said 10 or 20 s, which is now corrected.

## 2027-01-07, of db1af65
No new bug. The code hasn't changed since the review above, so its three bugs stand. A line break
in a quoted name is one more way to its first.

**Tried,** where that review didn't look:
- The report's words, from its top to the end of LIMITS, for 4,000 generated fleets with
  `--timeline --limits`, against a separate model: each reason and its times, each "from", the
  entries listed, the timeline, spellings and offsets. All agreed, but that in 30 a co-driver's
  entries under a berth period were out of time order. NOTES.md promises that only of disagreements.
- SIGINT, SIGTERM and SIGHUP throughout a run, a pause of 70 s, a stalled, closed or non-blocking
  output, a cap on file size or open files, one core, other locales, and an export removed during
  the run. Exit code 0 always came with a whole report.
- Odd ways to give the folder and the options, broken and looping links, cells of several lines and
  their line numbers, a byte-order mark before a quoted header, leap seconds and joined exports.
- Large exports with a column filled in wrongly, such as one truck name for the fleet, or a new
  shift, truck or driver on each row. Most took under 5 s. The slowest was 50 trucks in one-minute
  rows that all end at midnight (144,000 rows): 14 s and 1.9 GB.

### For the owner to decide
Each of these was run. The first three give `no findings` and exit code 0.
1. **A night's driving is never over the limit across two days' folders.** Ann drives from 17:00 to
   07:00 with no stop, and the exports run from midnight to midnight, as yours do. `--limits` passes
   both days, and the second gives her 4:00 of driving left. With both days in one folder, she's
   6:00 over. README.md says that each driver is taken to start rested, but the report doesn't.
   Should it warn when a driver's log begins with the truck already moving?
2. **Two ditto marks in an ignored column swallow a row.** Give both logs a `remarks` column, with
   Ann's rows as below and Bob's the same but `sleeper`:

       Ann,T1,day,2027-01-06T00:00Z,2027-01-06T04:00Z,driving,yes,moving,I-80
       Ann,T1,day,2027-01-06T04:00Z,2027-01-06T07:00Z,driving,yes,moving,"
       Ann,T1,day,2027-01-06T07:00Z,2027-01-06T13:00Z,driving,yes,moving,"

   `--limits` gives Ann 7:00 of driving. With `same` for each `"`, she has 13:00, and is 5:00 over.
   The only sign is `2 entries` under EXPORTS READ. It's valid CSV, in which the last row is part of
   a remark, so it takes a file that's typed by hand or written without proper quoting. Should a
   cell that holds what looks like a whole row be refused?
3. **A folder that's replaced during the run gives a mix of two days.** With 1,500 exports that have
   the same names each day, a link `today` was pointed at the next day's folder just after the
   start. One report had 780 trucks from the first day and 720 from the second. Renaming the folders
   does the same. It has to happen within about 0.1 s at that size, so it matters only if a job
   rotates the folder. Should such a run be refused?
4. **One truck's report can show another truck's driver.** Ann has an invalid berth period on T0,
   with Cy, and then drives T1 with Bob. `--truck T1` lists Cy's T0 entry, with its file name, under
   Ann's finding, so it goes into T1's audit file. README.md says that Ann's section is the same as
   in the full report, but also that drivers with no entry on the truck are left out. This belongs
   with the open question in NOTES.md.
