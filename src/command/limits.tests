// What --limits adds to the report.
import server/scenarios { CommandResult, run_command }
import ../main { on_machine, with_logs, write_export }

with scenarios

test "--limits adds a section after the hours" {
  with_logs(() => {
    expect run_command("--limits day") == CommandResult {
      stdout: run_command("day").stdout.replace(
        "EXPORTS READ",
        """
          LIMITS
            Driver  Longest rest  Over limit  Driving left  Window left  Until break
            Ann             3:30        0:00          7:00         6:00         8:00
            Bob             4:30        0:00          7:30        10:30         4:30

          EXPORTS READ
          """,
      ),
    }
  })
}

test "driving past a limit is a finding, with the driver's own entries" {
  on_machine(() => {
    write_export("t1.csv", [
      "Ann,T1,day,2027-01-06T06:00-06:00,2027-01-06T14:00-06:00,driving,yes,moving",
      "Ann,T1,day,2027-01-06T14:00-06:00,2027-01-06T14:10-06:00,driving,yes,moving",
      "Ann,T1,day,2027-01-06T14:10-06:00,2027-01-06T14:30-06:00,driving,yes,moving",
      "Bob,T1,day,2027-01-06T06:00-06:00,2027-01-06T14:30-06:00,sleeper,yes,moving",
    ])
    expect run_command("day").exit_code == 0
    result = run_command("--limits day")
    expect result.exit_code == 1 and result.stdout.contains("Checked 1 truck: 1 finding.")
    expect result.stdout.contains("""
      DRIVER Ann (times are UTC-06:00)
        OVER THE LIMIT 2027-01-06 14:00 to 14:30 (0:30)
          - past 8 hours of driving with no break (from 2027-01-06 06:00)
          Ann  T1  2027-01-06 14:00 to 14:10 (0:10)  driving, moving  t1.csv:3
          Ann  T1  2027-01-06 14:10 to 14:30 (0:20)  driving, moving  t1.csv:4

      HOURS
      """)
  })
}

test "driving past 11 hours is a finding only with --limits" {
  on_machine(() => {
    write_export("ann.csv", [
      "Ann,T1,day,2027-01-06T06:00Z,2027-01-06T14:00Z,driving,yes,moving",
      "Ann,T1,day,2027-01-06T14:00Z,2027-01-06T14:30Z,on_duty,yes,stopped",
      "Ann,T1,day,2027-01-06T14:30Z,2027-01-06T18:00Z,driving,yes,moving",
    ])
    write_export("bob.csv", [
      "Bob,T1,day,2027-01-06T06:00Z,2027-01-06T14:00Z,sleeper,yes,moving",
      "Bob,T1,day,2027-01-06T14:00Z,2027-01-06T14:30Z,sleeper,yes,stopped",
      "Bob,T1,day,2027-01-06T14:30Z,2027-01-06T18:00Z,sleeper,yes,moving",
    ])
    expect run_command("--limits day") == CommandResult {
      exit_code: 1,
      stdout: """
        TEAM TRUCK CROSS-CHECK
        Checked 1 truck: 1 finding.

        TRUCK T1 (times are UTC)
          Shift day, 2027-01-06 06:00 to 18:00 (12:00): Ann and Bob

        DRIVER Ann (times are UTC)
          OVER THE LIMIT 2027-01-06 17:30 to 18:00 (0:30)
            - past 11 hours of driving (from 2027-01-06 06:00)
            Ann  T1  2027-01-06 14:30 to 18:00 (3:30)  driving, moving  ann.csv:4

        HOURS
          Driver  Driving  On duty  Off duty  Berth rest  Invalid berth  Total rest
          Ann       11:30     0:30      0:00        0:00           0:00        0:00
          Bob        0:00     0:00      0:00       12:00           0:00       12:00

        LIMITS
          Driver  Longest rest  Over limit  Driving left  Window left  Until break
          Ann             0:00        0:30          0:00         2:00         4:30
          Bob            12:00        0:00         11:00        14:00         8:00

        EXPORTS READ
          ann.csv  3 entries
          bob.csv  3 entries

        """,
    }

    expect run_command("day") == CommandResult {
      stdout: """
        TEAM TRUCK CROSS-CHECK
        Checked 1 truck: no findings.

        TRUCK T1 (times are UTC)
          Shift day, 2027-01-06 06:00 to 18:00 (12:00): Ann and Bob

        HOURS
          Driver  Driving  On duty  Off duty  Berth rest  Invalid berth  Total rest
          Ann       11:30     0:30      0:00        0:00           0:00        0:00
          Bob        0:00     0:00      0:00       12:00           0:00       12:00

        EXPORTS READ
          ann.csv  3 entries
          bob.csv  3 entries

        """,
    }
  })
}

test "a driver is followed across trucks, and each limit is given from when it's reached" {
  on_machine(() => {
    write_export("ann.csv", [
      "Ann,T1,day,2027-01-06T06:00-06:00,2027-01-06T09:00-06:00,on_duty,yes,stopped",
      "Ann,T1,day,2027-01-06T09:00-06:00,2027-01-06T14:00-06:00,driving,yes,moving",
      "Ann,T1,day,2027-01-06T14:00-06:00,2027-01-06T14:29-06:00,on_duty,yes,stopped",
      "Ann,T2,late,2027-01-06T14:29-06:00,2027-01-06T21:29-06:00,driving,yes,moving",
    ])
    write_export("bob.csv", [
      "Bob,T1,day,2027-01-06T06:00-06:00,2027-01-06T09:00-06:00,sleeper,yes,stopped",
      "Bob,T1,day,2027-01-06T09:00-06:00,2027-01-06T14:00-06:00,sleeper,yes,moving",
      "Bob,T1,day,2027-01-06T14:00-06:00,2027-01-06T14:29-06:00,sleeper,yes,stopped",
    ])
    write_export("cy.csv", [
      "Cy,T2,late,2027-01-06T14:29-06:00,2027-01-06T21:29-06:00,sleeper,yes,moving",
    ])
    expect run_command("--limits --timeline day") == CommandResult {
      exit_code: 1,
      stdout: """
        TEAM TRUCK CROSS-CHECK
        Checked 2 trucks: 1 finding.

        TRUCK T1 (times are UTC-06:00)
          Shift day, 2027-01-06 06:00 to 14:29 (8:29): Ann and Bob
          Timeline
            2027-01-06 06:00 to 09:00 (3:00)  Ann: on duty in the truck, stopped  Bob: in the berth, stopped
            2027-01-06 09:00 to 14:00 (5:00)  Ann: driving, moving                Bob: in the berth, moving
            2027-01-06 14:00 to 14:29 (0:29)  Ann: on duty in the truck, stopped  Bob: in the berth, stopped

        TRUCK T2 (times are UTC-06:00)
          Shift late, 2027-01-06 14:29 to 21:29 (7:00): Ann and Cy
          Timeline
            2027-01-06 14:29 to 21:29 (7:00)  Ann: driving, moving  Cy: in the berth, moving

        DRIVER Ann (times are UTC-06:00)
          OVER THE LIMIT 2027-01-06 17:29 to 21:29 (4:00)
            - past 8 hours of driving with no break (from 2027-01-06 09:00)
            - past the 14th hour (from 2027-01-06 06:00), 2027-01-06 20:00 to 21:29 (1:29)
            - past 11 hours of driving (from 2027-01-06 06:00), 2027-01-06 20:29 to 21:29 (1:00)
            Ann  T2  2027-01-06 14:29 to 21:29 (7:00)  driving, moving  ann.csv:5

        HOURS
          Driver  Driving  On duty  Off duty  Berth rest  Invalid berth  Total rest
          Ann       12:00     3:29      0:00        0:00           0:00        0:00
          Bob        0:00     0:00      0:00        8:29           0:00        8:29
          Cy         0:00     0:00      0:00        7:00           0:00        7:00

        LIMITS
          Driver  Longest rest  Over limit  Driving left  Window left  Until break
          Ann             0:00        4:00          0:00         0:00         0:00
          Bob             8:29        0:00         11:00        14:00         8:00
          Cy              7:00        0:00         11:00        14:00         8:00

        EXPORTS READ
          ann.csv  4 entries
          bob.csv  3 entries
          cy.csv   1 entry

        """,
    }
  })
}

test "a fuel stop doesn't end a night's sleep, but its minutes don't count" {
  on_machine(() => {
    write_export("ann.csv", [
      "Ann,T1,run,2027-01-06T00:00Z,2027-01-06T07:00Z,driving,yes,moving",
      "Ann,T1,run,2027-01-06T07:00Z,2027-01-06T12:00Z,sleeper,yes,moving",
      "Ann,T1,run,2027-01-06T12:00Z,2027-01-06T12:30Z,sleeper,yes,stopped",
      "Ann,T1,run,2027-01-06T12:30Z,2027-01-06T17:30Z,sleeper,yes,moving",
      "Ann,T1,run,2027-01-06T17:30Z,2027-01-06T22:30Z,driving,yes,moving",
      "Ann,T1,run,2027-01-06T22:30Z,2027-01-06T23:01Z,off_duty,no,stopped",
      "Ann,T1,run,2027-01-06T23:01Z,2027-01-07T04:00Z,driving,yes,moving",
      "Ann,T1,run,2027-01-07T04:00Z,2027-01-07T06:00Z,sleeper,yes,moving",
    ])
    write_export("bob.csv", [
      "Bob,T1,run,2027-01-06T00:00Z,2027-01-06T07:00Z,sleeper,yes,moving",
      "Bob,T1,run,2027-01-06T07:00Z,2027-01-06T12:00Z,driving,yes,moving",
      "Bob,T1,run,2027-01-06T12:00Z,2027-01-06T12:30Z,off_duty,no,stopped",
      "Bob,T1,run,2027-01-06T12:30Z,2027-01-06T17:30Z,driving,yes,moving",
      "Bob,T1,run,2027-01-06T17:30Z,2027-01-06T22:30Z,sleeper,yes,moving",
      "Bob,T1,run,2027-01-06T22:30Z,2027-01-06T23:01Z,sleeper,yes,stopped",
      "Bob,T1,run,2027-01-06T23:01Z,2027-01-07T04:00Z,sleeper,yes,moving",
      "Bob,T1,run,2027-01-07T04:00Z,2027-01-07T06:00Z,driving,yes,moving",
    ])
    expect run_command("--limits day") == CommandResult {
      exit_code: 1,
      stdout: """
        TEAM TRUCK CROSS-CHECK
        Checked 1 truck: 3 findings.

        TRUCK T1 (times are UTC)
          Shift run, 2027-01-06 00:00 to 2027-01-07 06:00 (30:00): Ann and Bob

        DRIVER Ann (times are UTC)
          INVALID BERTH PERIOD 2027-01-06 07:00 to 17:30 (10:30)
            - not rest: the truck is parked with nobody else aboard, 2027-01-06 12:00 to 12:30 (0:30)
            Ann  T1  2027-01-06 07:00 to 12:00 (5:00)  in the berth, moving    ann.csv:3
            Ann  T1  2027-01-06 12:00 to 12:30 (0:30)  in the berth, stopped   ann.csv:4
            Ann  T1  2027-01-06 12:30 to 17:30 (5:00)  in the berth, moving    ann.csv:5
            Bob  T1  2027-01-06 07:00 to 12:00 (5:00)  driving, moving         bob.csv:3
            Bob  T1  2027-01-06 12:00 to 12:30 (0:30)  off duty away, stopped  bob.csv:4
            Bob  T1  2027-01-06 12:30 to 17:30 (5:00)  driving, moving         bob.csv:5

        DRIVER Bob (times are UTC)
          INVALID BERTH PERIOD 2027-01-06 17:30 to 2027-01-07 04:00 (10:30)
            - not rest: the truck is parked with nobody else aboard, 2027-01-06 22:30 to 23:01 (0:31)
            Ann  T1  2027-01-06 17:30 to 22:30 (5:00)             driving, moving         ann.csv:6
            Ann  T1  2027-01-06 22:30 to 23:01 (0:31)             off duty away, stopped  ann.csv:7
            Ann  T1  2027-01-06 23:01 to 2027-01-07 04:00 (4:59)  driving, moving         ann.csv:8
            Bob  T1  2027-01-06 17:30 to 22:30 (5:00)             in the berth, moving    bob.csv:6
            Bob  T1  2027-01-06 22:30 to 23:01 (0:31)             in the berth, stopped   bob.csv:7
            Bob  T1  2027-01-06 23:01 to 2027-01-07 04:00 (4:59)  in the berth, moving    bob.csv:8
          OVER THE LIMIT 2027-01-07 04:00 to 06:00 (2:00)
            - past the 14th hour (from 2027-01-06 07:00)
            - past 11 hours of driving (from 2027-01-06 07:00), 2027-01-07 05:00 to 06:00 (1:00)
            Bob  T1  2027-01-07 04:00 to 06:00 (2:00)  driving, moving  bob.csv:9

        HOURS
          Driver  Driving  On duty  Off duty  Berth rest  Invalid berth  Total rest
          Ann       16:59     0:00      0:31       12:00           0:30       12:31
          Bob       12:00     0:00      0:30       16:59           0:31       17:29

        LIMITS
          Driver  Longest rest  Over limit  Driving left  Window left  Until break
          Ann            10:00        0:00          1:01         1:30         8:00
          Bob             9:59        2:00          0:00         0:00         6:00

        EXPORTS READ
          ann.csv  8 entries
          bob.csv  8 entries

        """,
    }
  })
}

test "a split rest keeps a long run within the limits" {
  on_machine(() => {
    write_export("ann.csv", [
      "Ann,T1,run,2027-01-06T00:00Z,2027-01-06T01:00Z,on_duty,yes,stopped",
      "Ann,T1,run,2027-01-06T01:00Z,2027-01-06T06:00Z,driving,yes,moving",
      "Ann,T1,run,2027-01-06T06:00Z,2027-01-06T09:00Z,off_duty,no,stopped",
      "Ann,T1,run,2027-01-06T09:00Z,2027-01-06T15:00Z,driving,yes,moving",
      "Ann,T1,run,2027-01-06T15:00Z,2027-01-06T22:00Z,sleeper,yes,moving",
      "Ann,T1,run,2027-01-06T22:00Z,2027-01-07T03:00Z,driving,yes,moving",
    ])
    write_export("bob.csv", [
      "Bob,T1,run,2027-01-06T00:00Z,2027-01-06T01:00Z,sleeper,yes,stopped",
      "Bob,T1,run,2027-01-06T01:00Z,2027-01-06T06:00Z,sleeper,yes,moving",
      "Bob,T1,run,2027-01-06T06:00Z,2027-01-06T09:00Z,off_duty,no,stopped",
      "Bob,T1,run,2027-01-06T09:00Z,2027-01-06T15:00Z,sleeper,yes,moving",
      "Bob,T1,run,2027-01-06T15:00Z,2027-01-06T22:00Z,driving,yes,moving",
      "Bob,T1,run,2027-01-06T22:00Z,2027-01-07T03:00Z,sleeper,yes,moving",
    ])
    expect run_command("--limits day") == CommandResult {
      stdout: """
        TEAM TRUCK CROSS-CHECK
        Checked 1 truck: no findings.

        TRUCK T1 (times are UTC)
          Shift run, 2027-01-06 00:00 to 2027-01-07 03:00 (27:00): Ann and Bob

        HOURS
          Driver  Driving  On duty  Off duty  Berth rest  Invalid berth  Total rest
          Ann       16:00     1:00      3:00        7:00           0:00       10:00
          Bob        7:00     0:00      3:00       17:00           0:00       20:00

        LIMITS
          Driver  Longest rest  Over limit  Driving left  Window left  Until break
          Ann             7:00        0:00          0:00         3:00         3:00
          Bob            15:00        0:00          4:00         2:00         8:00

        EXPORTS READ
          ann.csv  6 entries
          bob.csv  6 entries

        """,
    }
  })
}

test "a split rest starts the count from the first rest's end" {
  on_machine(() => {
    write_export("ann.csv", [
      "Ann,T1,run,2027-01-06T00:00Z,2027-01-06T04:00Z,driving,yes,moving",
      "Ann,T1,run,2027-01-06T04:00Z,2027-01-06T11:00Z,sleeper,yes,moving",
      "Ann,T1,run,2027-01-06T11:00Z,2027-01-06T14:00Z,driving,yes,moving",
      "Ann,T1,run,2027-01-06T14:00Z,2027-01-06T16:00Z,off_duty,no,stopped",
      "Ann,T1,run,2027-01-06T16:00Z,2027-01-06T20:00Z,driving,yes,moving",
      "Ann,T1,run,2027-01-06T20:00Z,2027-01-06T23:00Z,off_duty,no,stopped",
      "Ann,T1,run,2027-01-06T23:00Z,2027-01-07T03:30Z,driving,yes,moving",
    ])
    write_export("bob.csv", [
      "Bob,T1,run,2027-01-06T00:00Z,2027-01-06T04:00Z,sleeper,yes,moving",
      "Bob,T1,run,2027-01-06T04:00Z,2027-01-06T11:00Z,driving,yes,moving",
      "Bob,T1,run,2027-01-06T11:00Z,2027-01-06T14:00Z,sleeper,yes,moving",
      "Bob,T1,run,2027-01-06T14:00Z,2027-01-06T16:00Z,off_duty,no,stopped",
      "Bob,T1,run,2027-01-06T16:00Z,2027-01-06T20:00Z,sleeper,yes,moving",
      "Bob,T1,run,2027-01-06T20:00Z,2027-01-06T23:00Z,off_duty,no,stopped",
      "Bob,T1,run,2027-01-06T23:00Z,2027-01-07T03:30Z,sleeper,yes,moving",
    ])
    expect run_command("--limits day") == CommandResult {
      exit_code: 1,
      stdout: """
        TEAM TRUCK CROSS-CHECK
        Checked 1 truck: 1 finding.

        TRUCK T1 (times are UTC)
          Shift run, 2027-01-06 00:00 to 2027-01-07 03:30 (27:30): Ann and Bob

        DRIVER Ann (times are UTC)
          OVER THE LIMIT 2027-01-07 03:00 to 03:30 (0:30)
            - past 11 hours of driving (from 2027-01-06 11:00)
            Ann  T1  2027-01-06 23:00 to 2027-01-07 03:30 (4:30)  driving, moving  ann.csv:8

        HOURS
          Driver  Driving  On duty  Off duty  Berth rest  Invalid berth  Total rest
          Ann       15:30     0:00      5:00        7:00           0:00       12:00
          Bob        7:00     0:00      5:00       15:30           0:00       20:30

        LIMITS
          Driver  Longest rest  Over limit  Driving left  Window left  Until break
          Ann             7:00        0:30          0:00         0:30         3:30
          Bob            16:30        0:00         11:00        14:00         8:00

        EXPORTS READ
          ann.csv  7 entries
          bob.csv  7 entries

        """,
    }
  })
}

test "6:59 in the berth doesn't make a split rest" {
  on_machine(() => {
    write_export("ann.csv", [
      "Ann,T1,run,2027-01-06T00:00Z,2027-01-06T05:00Z,driving,yes,moving",
      "Ann,T1,run,2027-01-06T05:00Z,2027-01-06T08:00Z,off_duty,no,stopped",
      "Ann,T1,run,2027-01-06T08:00Z,2027-01-06T14:00Z,driving,yes,moving",
      "Ann,T1,run,2027-01-06T14:00Z,2027-01-06T20:59Z,sleeper,yes,moving",
      "Ann,T1,run,2027-01-06T20:59Z,2027-01-06T21:00Z,off_duty,yes,moving",
      "Ann,T1,run,2027-01-06T21:00Z,2027-01-06T22:00Z,driving,yes,moving",
    ])
    write_export("bob.csv", [
      "Bob,T1,run,2027-01-06T00:00Z,2027-01-06T05:00Z,sleeper,yes,moving",
      "Bob,T1,run,2027-01-06T05:00Z,2027-01-06T08:00Z,off_duty,no,stopped",
      "Bob,T1,run,2027-01-06T08:00Z,2027-01-06T14:00Z,sleeper,yes,moving",
      "Bob,T1,run,2027-01-06T14:00Z,2027-01-06T20:59Z,driving,yes,moving",
      "Bob,T1,run,2027-01-06T20:59Z,2027-01-06T21:00Z,driving,yes,moving",
      "Bob,T1,run,2027-01-06T21:00Z,2027-01-06T22:00Z,sleeper,yes,moving",
    ])
    expect run_command("--limits day") == CommandResult {
      exit_code: 1,
      stdout: """
        TEAM TRUCK CROSS-CHECK
        Checked 1 truck: 1 finding.

        TRUCK T1 (times are UTC)
          Shift run, 2027-01-06 00:00 to 22:00 (22:00): Ann and Bob

        DRIVER Ann (times are UTC)
          OVER THE LIMIT 2027-01-06 21:00 to 22:00 (1:00)
            - past 11 hours of driving (from 2027-01-06 00:00)
            - past the 14th hour (from 2027-01-06 00:00)
            Ann  T1  2027-01-06 21:00 to 22:00 (1:00)  driving, moving  ann.csv:7

        HOURS
          Driver  Driving  On duty  Off duty  Berth rest  Invalid berth  Total rest
          Ann       12:00     0:00      3:01        6:59           0:00       10:00
          Bob        7:00     0:00      3:00       12:00           0:00       15:00

        LIMITS
          Driver  Longest rest  Over limit  Driving left  Window left  Until break
          Ann             7:00        1:00          0:00         0:00         7:00
          Bob            14:00        0:00          4:00         6:00         8:00

        EXPORTS READ
          ann.csv  6 entries
          bob.csv  6 entries

        """,
    }
  })
}

test "time between shifts is rest for the limits, and a gap is work" {
  on_machine(() => {
    write_export("ann.csv", [
      "Ann,T1,night,2027-01-06T00:00Z,2027-01-06T06:00Z,driving,yes,moving",
      "Ann,T1,night,2027-01-06T18:00Z,2027-01-07T00:00Z,driving,yes,moving",
    ])
    write_export("bob.csv", [
      "Bob,T1,night,2027-01-06T00:00Z,2027-01-06T06:00Z,sleeper,yes,moving",
      "Bob,T1,night,2027-01-06T18:00Z,2027-01-07T00:00Z,sleeper,yes,moving",
    ])
    write_export("cy.csv", [
      "Cy,T2,day,2027-01-06T00:00Z,2027-01-06T05:00Z,driving,yes,moving",
      "Cy,T2,day,2027-01-06T15:00Z,2027-01-06T19:00Z,driving,yes,moving",
    ])
    write_export("di.csv", [
      "Di,T2,day,2027-01-06T00:00Z,2027-01-06T05:00Z,sleeper,yes,moving",
      "Di,T2,day,2027-01-06T05:00Z,2027-01-06T15:00Z,off_duty,no,stopped",
      "Di,T2,day,2027-01-06T15:00Z,2027-01-06T19:00Z,sleeper,yes,moving",
    ])
    expect run_command("--limits day") == CommandResult {
      exit_code: 1,
      stdout: """
        TEAM TRUCK CROSS-CHECK
        Checked 2 trucks: 2 findings.

        TRUCK T1 (times are UTC)
          Shift night, 2027-01-06 00:00 to 06:00 (6:00): Ann and Bob
          Shift night, 2027-01-06 18:00 to 2027-01-07 00:00 (6:00): Ann and Bob

        TRUCK T2 (times are UTC)
          Shift day, 2027-01-06 00:00 to 19:00 (19:00): Cy and Di
          DISAGREEMENT 2027-01-06 05:00 to 15:00 (10:00)
            - gap in Cy's log
            Cy  T2  2027-01-06 00:00 to 05:00 (5:00)   driving, moving         cy.csv:2
            Cy  T2  2027-01-06 15:00 to 19:00 (4:00)   driving, moving         cy.csv:3
            Di  T2  2027-01-06 05:00 to 15:00 (10:00)  off duty away, stopped  di.csv:3

        DRIVER Cy (times are UTC)
          OVER THE LIMIT 2027-01-06 15:00 to 19:00 (4:00)
            - past the 14th hour (from 2027-01-06 00:00)
            - past 8 hours of driving with no break (from 2027-01-06 00:00), 2027-01-06 18:00 to 19:00 (1:00)
            Cy  T2  2027-01-06 15:00 to 19:00 (4:00)  driving, moving  cy.csv:3

        HOURS
          Driver  Driving  On duty  Off duty  Berth rest  Invalid berth  Total rest
          Ann       12:00     0:00      0:00        0:00           0:00        0:00
          Bob        0:00     0:00      0:00       12:00           0:00       12:00
          Cy         9:00     0:00      0:00        0:00           0:00        0:00
          Di         0:00     0:00     10:00        9:00           0:00       19:00

        LIMITS
          Driver  Longest rest  Over limit  Driving left  Window left  Until break
          Ann            12:00        0:00          5:00         8:00         2:00
          Bob            24:00        0:00         11:00        14:00         8:00
          Cy              0:00        4:00          2:00         0:00         0:00
          Di             19:00        0:00         11:00        14:00         8:00

        EXPORTS READ
          ann.csv  2 entries
          bob.csv  2 entries
          cy.csv   2 entries
          di.csv   3 entries

        """,
    }
  })
}

test "berth time doesn't count toward a rest while the co-driver is off duty or has a gap" {
  on_machine(() => {
    write_export("ann.csv", ["Ann,T1,day,2027-01-06T06:00Z,2027-01-06T12:00Z,sleeper,yes,stopped"])
    write_export("bob.csv", [
      "Bob,T1,day,2027-01-06T06:00Z,2027-01-06T08:00Z,on_duty,yes,stopped",
      "Bob,T1,day,2027-01-06T08:00Z,2027-01-06T09:00Z,off_duty,yes,stopped",
      "Bob,T1,day,2027-01-06T09:30Z,2027-01-06T12:00Z,on_duty,yes,stopped",
    ])
    expect run_command("--limits day") == CommandResult {
      exit_code: 1,
      stdout: """
        TEAM TRUCK CROSS-CHECK
        Checked 1 truck: 2 findings.

        TRUCK T1 (times are UTC)
          Shift day, 2027-01-06 06:00 to 12:00 (6:00): Ann and Bob
          DISAGREEMENT 2027-01-06 09:00 to 09:30 (0:30)
            - gap in Bob's log
            Ann  T1  2027-01-06 06:00 to 12:00 (6:00)  in the berth, stopped           ann.csv:2
            Bob  T1  2027-01-06 08:00 to 09:00 (1:00)  off duty in the truck, stopped  bob.csv:3
            Bob  T1  2027-01-06 09:30 to 12:00 (2:30)  on duty in the truck, stopped   bob.csv:4

        DRIVER Ann (times are UTC)
          INVALID BERTH PERIOD 2027-01-06 06:00 to 12:00 (6:00)
            - not rest: the co-driver is aboard but not on duty, 2027-01-06 08:00 to 09:00 (1:00)
            - not rest: the co-driver's log has no entry, 2027-01-06 09:00 to 09:30 (0:30)
            Ann  T1  2027-01-06 06:00 to 12:00 (6:00)  in the berth, stopped           ann.csv:2
            Bob  T1  2027-01-06 06:00 to 08:00 (2:00)  on duty in the truck, stopped   bob.csv:2
            Bob  T1  2027-01-06 08:00 to 09:00 (1:00)  off duty in the truck, stopped  bob.csv:3
            Bob  T1  2027-01-06 09:30 to 12:00 (2:30)  on duty in the truck, stopped   bob.csv:4

        HOURS
          Driver  Driving  On duty  Off duty  Berth rest  Invalid berth  Total rest
          Ann        0:00     0:00      0:00        4:30           1:30        4:30
          Bob        0:00     4:30      1:00        0:00           0:00        1:00

        LIMITS
          Driver  Longest rest  Over limit  Driving left  Window left  Until break
          Ann             4:30        0:00         11:00        14:00         8:00
          Bob             1:00        0:00         11:00         8:00         8:00

        EXPORTS READ
          ann.csv  1 entry
          bob.csv  3 entries

        """,
    }
  })
}

test "a pair that's completed later keeps earlier driving within the 14 hours" {
  on_machine(() => {
    write_export("ann.csv", [
      "Ann,T1,day,2027-01-06T00:00Z,2027-01-06T10:00Z,on_duty,yes,stopped",
      "Ann,T1,day,2027-01-06T10:00Z,2027-01-06T12:00Z,off_duty,no,stopped",
      "Ann,T1,day,2027-01-06T12:00Z,2027-01-06T16:00Z,driving,yes,moving",
      "Ann,T1,day,2027-01-06T16:00Z,2027-01-07T02:00Z,sleeper,yes,stopped",
    ])
    write_export("bob.csv", [
      "Bob,T1,day,2027-01-06T00:00Z,2027-01-06T12:00Z,off_duty,no,stopped",
      "Bob,T1,day,2027-01-06T12:00Z,2027-01-06T16:00Z,sleeper,yes,moving",
      "Bob,T1,day,2027-01-06T16:00Z,2027-01-07T02:00Z,on_duty,yes,stopped",
    ])
    expect run_command("--limits day") == CommandResult {
      stdout: """
        TEAM TRUCK CROSS-CHECK
        Checked 1 truck: no findings.

        TRUCK T1 (times are UTC)
          Shift day, 2027-01-06 00:00 to 2027-01-07 02:00 (26:00): Ann and Bob

        HOURS
          Driver  Driving  On duty  Off duty  Berth rest  Invalid berth  Total rest
          Ann        4:00    10:00      2:00       10:00           0:00       12:00
          Bob        0:00    10:00     12:00        4:00           0:00       16:00

        LIMITS
          Driver  Longest rest  Over limit  Driving left  Window left  Until break
          Ann            10:00        0:00         11:00        14:00         8:00
          Bob            16:00        0:00         11:00         4:00         8:00

        EXPORTS READ
          ann.csv  4 entries
          bob.csv  3 entries

        """,
    }
  })
}
