// What --truck leaves in the report, and which names it takes.
import server/scenarios { CommandResult, run_command, write_file }
import ../main { ann, bob, on_machine, refusal, with_logs, write_export }

with scenarios

// T12 has two findings, and T7 has none.
fn with_two_trucks(scene: fn()) {
  on_machine(() => {
    write_export("ann.csv", [
      "Ann,T12,day,2027-01-06T06:00Z,2027-01-06T10:10Z,driving,yes,moving",
      "Ann,T12,day,2027-01-06T10:10Z,2027-01-06T12:00Z,sleeper,yes,moving",
      "Ann,T12,day,2027-01-06T12:00Z,2027-01-06T12:45Z,sleeper,yes,stopped",
    ])
    write_export("bob.csv", [
      "Bob,T12,day,2027-01-06T06:00Z,2027-01-06T10:00Z,sleeper,yes,moving",
      "Bob,T12,day,2027-01-06T10:00Z,2027-01-06T12:00Z,driving,yes,moving",
      "Bob,T12,day,2027-01-06T12:00Z,2027-01-06T12:45Z,off_duty,no,stopped",
    ])
    write_export("christopher.csv", [
      "Christopher,T7,day,2027-01-06T07:00Z,2027-01-06T11:00Z,driving,yes,moving",
      "Christopher,T7,day,2027-01-06T11:00Z,2027-01-06T14:00Z,sleeper,yes,moving",
    ])
    write_export("di.csv", [
      "Di,T7,day,2027-01-06T07:00Z,2027-01-06T11:00Z,sleeper,yes,moving",
      "Di,T7,day,2027-01-06T11:00Z,2027-01-06T14:00Z,driving,yes,moving",
    ])
    scene()
  })
}

test "without --truck, the report has the whole fleet" {
  with_two_trucks(() => {
    expect run_command("day") == CommandResult {
      exit_code: 1,
      stdout: """
        TEAM TRUCK CROSS-CHECK
        Checked 2 trucks: 2 findings.

        TRUCK T12 (times are UTC)
          Shift day, 2027-01-06 06:00 to 12:45 (6:45): Ann and Bob
          DISAGREEMENT 2027-01-06 10:00 to 10:10 (0:10)
            - more than one driver is driving
            Ann  T12  2027-01-06 06:00 to 10:10 (4:10)  driving, moving  ann.csv:2
            Bob  T12  2027-01-06 10:00 to 12:00 (2:00)  driving, moving  bob.csv:3

        TRUCK T7 (times are UTC)
          Shift day, 2027-01-06 07:00 to 14:00 (7:00): Christopher and Di

        DRIVER Ann (times are UTC)
          INVALID BERTH PERIOD 2027-01-06 10:10 to 12:45 (2:35)
            - not rest: the truck is parked with nobody else aboard, 2027-01-06 12:00 to 12:45 (0:45)
            Ann  T12  2027-01-06 10:10 to 12:00 (1:50)  in the berth, moving    ann.csv:3
            Ann  T12  2027-01-06 12:00 to 12:45 (0:45)  in the berth, stopped   ann.csv:4
            Bob  T12  2027-01-06 10:00 to 12:00 (2:00)  driving, moving         bob.csv:3
            Bob  T12  2027-01-06 12:00 to 12:45 (0:45)  off duty away, stopped  bob.csv:4

        HOURS
          Driver       Driving  On duty  Off duty  Berth rest  Invalid berth  Total rest
          Ann             4:10     0:00      0:00        1:50           0:45        1:50
          Bob             2:00     0:00      0:45        4:00           0:00        4:45
          Christopher     4:00     0:00      0:00        3:00           0:00        3:00
          Di              3:00     0:00      0:00        4:00           0:00        4:00

        EXPORTS READ
          ann.csv          3 entries
          bob.csv          3 entries
          christopher.csv  2 entries
          di.csv           2 entries

        """,
    }
  })
}

test "--truck leaves out the other trucks and their drivers" {
  with_two_trucks(() => {
    expect run_command("--truck T12 day") == CommandResult {
      exit_code: 1,
      stdout: """
        TEAM TRUCK CROSS-CHECK
        Checked truck T12 only: 2 findings.

        TRUCK T12 (times are UTC)
          Shift day, 2027-01-06 06:00 to 12:45 (6:45): Ann and Bob
          DISAGREEMENT 2027-01-06 10:00 to 10:10 (0:10)
            - more than one driver is driving
            Ann  T12  2027-01-06 06:00 to 10:10 (4:10)  driving, moving  ann.csv:2
            Bob  T12  2027-01-06 10:00 to 12:00 (2:00)  driving, moving  bob.csv:3

        DRIVER Ann (times are UTC)
          INVALID BERTH PERIOD 2027-01-06 10:10 to 12:45 (2:35)
            - not rest: the truck is parked with nobody else aboard, 2027-01-06 12:00 to 12:45 (0:45)
            Ann  T12  2027-01-06 10:10 to 12:00 (1:50)  in the berth, moving    ann.csv:3
            Ann  T12  2027-01-06 12:00 to 12:45 (0:45)  in the berth, stopped   ann.csv:4
            Bob  T12  2027-01-06 10:00 to 12:00 (2:00)  driving, moving         bob.csv:3
            Bob  T12  2027-01-06 12:00 to 12:45 (0:45)  off duty away, stopped  bob.csv:4

        HOURS
          Driver  Driving  On duty  Off duty  Berth rest  Invalid berth  Total rest
          Ann        4:10     0:00      0:00        1:50           0:45        1:50
          Bob        2:00     0:00      0:45        4:00           0:00        4:45

        EXPORTS READ
          ann.csv          3 entries
          bob.csv          3 entries
          christopher.csv  2 entries
          di.csv           2 entries

        """,
    }
  })
}

test "a clean truck passes on a day when another has findings" {
  with_two_trucks(() => {
    expect run_command("--truck t7 day") == CommandResult {
      stdout: """
        TEAM TRUCK CROSS-CHECK
        Checked truck T7 only: no findings.

        TRUCK T7 (times are UTC)
          Shift day, 2027-01-06 07:00 to 14:00 (7:00): Christopher and Di

        HOURS
          Driver       Driving  On duty  Off duty  Berth rest  Invalid berth  Total rest
          Christopher     4:00     0:00      0:00        3:00           0:00        3:00
          Di              3:00     0:00      0:00        4:00           0:00        4:00

        EXPORTS READ
          ann.csv          3 entries
          bob.csv          3 entries
          christopher.csv  2 entries
          di.csv           2 entries

        """,
    }
  })
}

test "--truck works with --timeline and --limits" {
  on_machine(() => {
    write_export("fleet.csv", [
      "Cy,T1,day,2027-01-06T05:00-06:00,2027-01-06T14:00-06:00,driving,yes,moving",
      "Di,T1,day,2027-01-06T05:00-06:00,2027-01-06T14:00-06:00,sleeper,yes,moving",
      "Ann,Big Red,day,2027-01-06T06:00-06:00,2027-01-06T14:00-06:00,driving,yes,moving",
      "Ann,Big Red,day,2027-01-06T14:00-06:00,2027-01-06T14:30-06:00,on_duty,yes,stopped",
      "Ann,Big Red,day,2027-01-06T14:30-06:00,2027-01-06T18:00-06:00,driving,yes,moving",
      "Bob,BIG RED,day,2027-01-06T06:00-06:00,2027-01-06T14:00-06:00,sleeper,yes,moving",
      "Bob,BIG RED,day,2027-01-06T14:00-06:00,2027-01-06T14:30-06:00,sleeper,yes,stopped",
      "Bob,BIG RED,day,2027-01-06T14:30-06:00,2027-01-06T18:00-06:00,sleeper,yes,moving",
    ])
    expect run_command("--timeline --limits --truck 'big red' day") == CommandResult {
      exit_code: 1,
      stdout: """
        TEAM TRUCK CROSS-CHECK
        Checked truck Big Red only: 1 finding.

        TRUCK Big Red (times are UTC-06:00)
          Shift day, 2027-01-06 06:00 to 18:00 (12:00): Ann and Bob
          Timeline
            2027-01-06 06:00 to 14:00 (8:00)  Ann: driving, moving                Bob: in the berth, moving
            2027-01-06 14:00 to 14:30 (0:30)  Ann: on duty in the truck, stopped  Bob: in the berth, stopped
            2027-01-06 14:30 to 18:00 (3:30)  Ann: driving, moving                Bob: in the berth, moving

        DRIVER Ann (times are UTC-06:00)
          OVER THE LIMIT 2027-01-06 17:30 to 18:00 (0:30)
            - past 11 hours of driving (from 2027-01-06 06:00)
            Ann  Big Red  2027-01-06 14:30 to 18:00 (3:30)  driving, moving  fleet.csv:6

        HOURS
          Driver  Driving  On duty  Off duty  Berth rest  Invalid berth  Total rest
          Ann       11:30     0:30      0:00        0:00           0:00        0:00
          Bob        0:00     0:00      0:00       12:00           0:00       12:00

        LIMITS
          Driver  Longest rest  Over limit  Driving left  Window left  Until break
          Ann             0:00        0:30          0:00         2:00         4:30
          Bob            12:00        0:00         11:00        14:00         8:00

        EXPORTS READ
          fleet.csv  8 entries

        """,
    }
  })
}

test "a truck's report has all of its shifts" {
  on_machine(() => {
    write_export("t1.csv", [
      "Ann,T1,day,2027-01-06T06:00Z,2027-01-06T12:00Z,driving,yes,moving",
      "Bob,T1,day,2027-01-06T06:00Z,2027-01-06T09:00Z,sleeper,yes,moving",
      "Bob,T1,day,2027-01-06T09:20Z,2027-01-06T12:00Z,sleeper,yes,moving",
      "Cy,T1,night,2027-01-06T18:00Z,2027-01-06T22:00Z,driving,yes,moving",
    ])
    write_export("t12.csv", [
      "Di,T12,day,2027-01-06T06:00Z,2027-01-06T12:00Z,driving,yes,moving",
      "Ed,T12,day,2027-01-06T06:00Z,2027-01-06T12:00Z,driving,yes,moving",
    ])
    expect run_command("--truck T1 day") == CommandResult {
      exit_code: 1,
      stdout: """
        TEAM TRUCK CROSS-CHECK
        Checked truck T1 only: 2 findings.

        TRUCK T1 (times are UTC)
          Shift day, 2027-01-06 06:00 to 12:00 (6:00): Ann and Bob
          Shift night, 2027-01-06 18:00 to 22:00 (4:00): Cy
            NOT A TEAM: there's no log from a co-driver
          DISAGREEMENT 2027-01-06 09:00 to 09:20 (0:20)
            - gap in Bob's log
            Ann  T1  2027-01-06 06:00 to 12:00 (6:00)  driving, moving       t1.csv:2
            Bob  T1  2027-01-06 06:00 to 09:00 (3:00)  in the berth, moving  t1.csv:3
            Bob  T1  2027-01-06 09:20 to 12:00 (2:40)  in the berth, moving  t1.csv:4

        HOURS
          Driver  Driving  On duty  Off duty  Berth rest  Invalid berth  Total rest
          Ann        6:00     0:00      0:00        0:00           0:00        0:00
          Bob        0:00     0:00      0:00        5:40           0:00        5:40
          Cy         4:00     0:00      0:00        0:00           0:00        0:00

        EXPORTS READ
          t1.csv   4 entries
          t12.csv  2 entries

        """,
    }
  })
}

test "an empty export is a finding in any truck's report" {
  with_two_trucks(() => {
    write_export("ed.csv", [])
    write_file("day/flo.xlsx", "x")
    expect run_command("--limits --truck T7 day") == CommandResult {
      exit_code: 1,
      stdout: """
        TEAM TRUCK CROSS-CHECK
        Checked truck T7 only: 1 finding.

        TRUCK T7 (times are UTC)
          Shift day, 2027-01-06 07:00 to 14:00 (7:00): Christopher and Di

        HOURS
          Driver       Driving  On duty  Off duty  Berth rest  Invalid berth  Total rest
          Christopher     4:00     0:00      0:00        3:00           0:00        3:00
          Di              3:00     0:00      0:00        4:00           0:00        4:00

        LIMITS
          Driver       Longest rest  Over limit  Driving left  Window left  Until break
          Christopher          3:00        0:00          7:00         7:00         8:00
          Di                   4:00        0:00          8:00        11:00         5:00

        EXPORTS READ
          ann.csv          3 entries
          bob.csv          3 entries
          christopher.csv  2 entries
          di.csv           2 entries
          ed.csv           EMPTY EXPORT

        NOT READ
          flo.xlsx

        """,
    }
  })
}

test "a driver's time on other trucks still counts in a truck's report" {
  on_machine(() => {
    write_export("t1.csv", [
      "Ann,T1,Day,2027-01-06T00:00Z,2027-01-06T08:00Z,driving,yes,moving",
      "Cy,T1,Day,2027-01-06T00:00Z,2027-01-06T08:00Z,driving,yes,moving",
    ])
    write_export("t2.csv", [
      "ANN,T2,DAY,2027-01-06T09:00Z,2027-01-06T13:00Z,driving,yes,moving",
      "Bob,T2,DAY,2027-01-06T09:00Z,2027-01-06T13:00Z,sleeper,yes,moving",
    ])
    expect run_command("--truck T2 day").exit_code == 0
    expect run_command("--limits --truck T2 day") == CommandResult {
      exit_code: 1,
      stdout: """
        TEAM TRUCK CROSS-CHECK
        Checked truck T2 only: 1 finding.

        TRUCK T2 (times are UTC)
          Shift Day, 2027-01-06 09:00 to 13:00 (4:00): Ann and Bob

        DRIVER Ann (times are UTC)
          OVER THE LIMIT 2027-01-06 12:00 to 13:00 (1:00)
            - past 11 hours of driving (from 2027-01-06 00:00)
            Ann  T2  2027-01-06 09:00 to 13:00 (4:00)  driving, moving  t2.csv:2

        HOURS
          Driver  Driving  On duty  Off duty  Berth rest  Invalid berth  Total rest
          Ann       12:00     0:00      0:00        0:00           0:00        0:00
          Bob        0:00     0:00      0:00        4:00           0:00        4:00

        LIMITS
          Driver  Longest rest  Over limit  Driving left  Window left  Until break
          Ann             1:00        1:00          0:00         1:00         4:00
          Bob             4:00        0:00         11:00        14:00         8:00

        EXPORTS READ
          t1.csv  2 entries
          t2.csv  2 entries

        """,
    }
  })
}

test "a mistake in one truck's export leaves no report on any other truck" {
  with_logs(() => {
    write_export("cy.csv", ["Cy,T2,day,2027-01-06T06:00Z,2027-01-06T07:00Z,driving,yes,rolling"])
    expect run_command("--truck {each("T1", "T2")} day")
      == refusal(["cy.csv:2: motion must be moving or stopped"])
  })
}

test "--truck can't be given twice, though a flag can" {
  with_two_trucks(() => {
    expect run_command("--truck T7 --truck {each("T12", "T7")} day")
      == refusal(["--truck was given twice (see --help)"])
    expect run_command("--limits --timeline --limits --timeline day")
      == run_command("--limits --timeline day")
  })
}

test "part of a truck's name doesn't find it" {
  with_two_trucks(() => {
    expect run_command("--truck T1 day") == refusal(["no entries for truck T1"])
  })
}

test "the truck's name is read like a cell, and printed as in the full report" {
  with_logs(() => {
    (logged, typed) = each(
      ("T7", " t7\t"),
      ("T7", "\u{feff}T\u{200e}7\u{a0}"),
      ("Big Red", "BIG\u{a0}RED"),
      ("Big Red", "B\u{1}ig\r\n\u{200b} Red\u{7f}"),
      ("Caf\u{e9}", "CAFE\u{301}"),
      ("Straße", "STRASSE"),
      ("Yıldız", "YİLDIZ"),
      ("-A", "-a"),
    )
    write_file("day/cy.csv", ann.replace("Ann,T1", "Cy,{logged}"))
    write_file("day/di.csv", bob.replace("Bob,T1", "Di,{logged}"))
    result = run_command("'--truck={typed}' day")
    expect result.exit_code == 0
    expect result.stdout.contains("Checked truck {logged} only: no findings.\n\nTRUCK {logged} (")
  })
}

test "a name that no truck has is repeated as it was given" {
  with_logs(() => {
    typed = each("", "t2", "T 1", "T12", "Ann", "day", "Cafe\u{301}")
    expect run_command("--truck '{typed}' day") == refusal(["no entries for truck {typed}"])
  })
}

test "a name that no truck has is repeated with its spaces and control characters tidied" {
  with_logs(() => {
    (typed, shown) = each((" ", ""), ("\u{7f}", ""), (" t2 ", "t2"), ("t\u{1} \t2", "t 2"))
    expect run_command("--truck '{typed}' day") == refusal(["no entries for truck {shown}"])
  })
}

test "a truck's name can't add a line to the summary or to the refusal" {
  with_logs(() => {
    expect run_command("--truck 'T\nHOURS' day").stderr.lines().size == 1
    write_file("day/cy.csv", ann.replace("Ann,T1", "Cy,\"T\nHOURS\""))
    expect run_command("--truck 'T\nHOURS' day").stdout.contains("truck T HOURS only")
  })
}

test "a driver's finding on another truck is shown whole, with that truck's co-driver" {
  on_machine(() => {
    write_export("t1.csv", [
      "Ann,T1,early,2027-01-06T00:00Z,2027-01-06T07:00Z,driving,yes,moving",
      "Cy,T1,early,2027-01-06T00:00Z,2027-01-06T07:00Z,sleeper,yes,moving",
      "Ann,T1,early,2027-01-06T07:00Z,2027-01-06T08:00Z,sleeper,yes,stopped",
      "Cy,T1,early,2027-01-06T07:00Z,2027-01-06T08:00Z,off_duty,no,stopped",
    ])
    write_export("t2.csv", [
      "Ann,T2,day,2027-01-06T09:00Z,2027-01-06T13:30Z,driving,yes,moving",
      "Bob,T2,day,2027-01-06T09:00Z,2027-01-06T13:30Z,sleeper,yes,moving",
    ])
    expect run_command("--limits --truck T2 day") == CommandResult {
      exit_code: 1,
      stdout: """
        TEAM TRUCK CROSS-CHECK
        Checked truck T2 only: 2 findings.

        TRUCK T2 (times are UTC)
          Shift day, 2027-01-06 09:00 to 13:30 (4:30): Ann and Bob

        DRIVER Ann (times are UTC)
          INVALID BERTH PERIOD 2027-01-06 07:00 to 08:00 (1:00)
            - not rest: the truck is parked with nobody else aboard
            Ann  T1  2027-01-06 07:00 to 08:00 (1:00)  in the berth, stopped   t1.csv:4
            Cy   T1  2027-01-06 07:00 to 08:00 (1:00)  off duty away, stopped  t1.csv:5
          OVER THE LIMIT 2027-01-06 13:00 to 13:30 (0:30)
            - past 11 hours of driving (from 2027-01-06 00:00)
            Ann  T2  2027-01-06 09:00 to 13:30 (4:30)  driving, moving  t2.csv:2

        HOURS
          Driver  Driving  On duty  Off duty  Berth rest  Invalid berth  Total rest
          Ann       11:30     0:00      0:00        0:00           1:00        0:00
          Bob        0:00     0:00      0:00        4:30           0:00        4:30

        LIMITS
          Driver  Longest rest  Over limit  Driving left  Window left  Until break
          Ann             1:00        0:30          0:00         0:30         3:30
          Bob             4:30        0:00         11:00        14:00         8:00

        EXPORTS READ
          t1.csv  4 entries
          t2.csv  2 entries

        """,
    }
  })
}
