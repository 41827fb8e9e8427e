// How the command divides a truck's entries into shifts, and which of those aren't a team.
import server/scenarios { CommandResult, remove_file, run_command, write_file }
import ../main { ann, bob, on_machine, with_logs, write_export }

with scenarios

test "last night's shift and tonight's may have the same name" {
  on_machine(() => {
    write_export("ann.csv", [
      "Ann,T1,night,2027-01-06T00:00-06:00,2027-01-06T06:00-06:00,driving,yes,moving",
      "Ann,T1,night,2027-01-06T18:00-06:00,2027-01-07T00:00-06:00,sleeper,yes,moving",
    ])
    write_export("bob.csv", [
      "Bob,T1,night,2027-01-06T00:00-06:00,2027-01-06T06:00-06:00,sleeper,yes,moving",
      "Bob,T1,night,2027-01-06T18:00-06:00,2027-01-07T00:00-06:00,driving,yes,moving",
    ])
    write_export("cy.csv", [
      "Cy,T1,day,2027-01-06T06:00-06:00,2027-01-06T12:00-06:00,driving,yes,moving",
      "Cy,T1,day,2027-01-06T12:00-06:00,2027-01-06T18:00-06:00,sleeper,yes,moving",
    ])
    write_export("di.csv", [
      "Di,T1,day,2027-01-06T06:00-06:00,2027-01-06T12:00-06:00,sleeper,yes,moving",
      "Di,T1,day,2027-01-06T12:00-06:00,2027-01-06T18:00-06:00,driving,yes,moving",
    ])
    expect run_command("day") == CommandResult {
      stdout: """
        TEAM TRUCK CROSS-CHECK
        Checked 1 truck: no findings.

        TRUCK T1 (times are UTC-06:00)
          Shift night, 2027-01-06 00:00 to 06:00 (6:00): Ann and Bob
          Shift day, 2027-01-06 06:00 to 18:00 (12:00): Cy and Di
          Shift night, 2027-01-06 18:00 to 2027-01-07 00:00 (6:00): Ann and Bob

        HOURS
          Driver  Driving  On duty  Off duty  Berth rest  Invalid berth  Total rest
          Ann        6:00     0:00      0:00        6:00           0:00        6:00
          Bob        6:00     0:00      0:00        6:00           0:00        6:00
          Cy         6:00     0:00      0:00        6:00           0:00        6:00
          Di         6:00     0:00      0:00        6:00           0:00        6:00

        EXPORTS READ
          ann.csv  2 entries
          bob.csv  2 entries
          cy.csv   2 entries
          di.csv   2 entries

        """,
    }
  })
}

test "a hole of 8 hours makes two shifts, and a shorter one shows the entries around it" {
  on_machine(() => {
    write_export("t1.csv", [
      "Ann,T1,night,2027-01-06T00:00-06:00,2027-01-06T06:00-06:00,driving,yes,moving",
      "Bob,T1,night,2027-01-06T00:00-06:00,2027-01-06T06:00-06:00,sleeper,yes,moving",
      "Ann,T1,night,2027-01-06T14:00-06:00,2027-01-06T18:00-06:00,sleeper,yes,moving",
      "Cy,T1,night,2027-01-06T14:00-06:00,2027-01-06T18:00-06:00,driving,yes,moving",
    ])
    write_export("t2.csv", [
      "Di,T2,night,2027-01-06T00:00-06:00,2027-01-06T06:00-06:00,driving,yes,moving",
      "Ed,T2,night,2027-01-06T00:00-06:00,2027-01-06T06:00-06:00,sleeper,yes,moving",
      "Di,T2,night,2027-01-06T13:59-06:00,2027-01-06T18:00-06:00,sleeper,yes,moving",
      "Ed,T2,night,2027-01-06T13:59-06:00,2027-01-06T18:00-06:00,driving,yes,moving",
    ])
    expect run_command("day") == CommandResult {
      exit_code: 1,
      stdout: """
        TEAM TRUCK CROSS-CHECK
        Checked 2 trucks: 1 finding.

        TRUCK T1 (times are UTC-06:00)
          Shift night, 2027-01-06 00:00 to 06:00 (6:00): Ann and Bob
          Shift night, 2027-01-06 14:00 to 18:00 (4:00): Ann and Cy

        TRUCK T2 (times are UTC-06:00)
          Shift night, 2027-01-06 00:00 to 18:00 (18:00): Di and Ed
          DISAGREEMENT 2027-01-06 06:00 to 13:59 (7:59)
            - gap in Di's log
            - gap in Ed's log
            Di  T2  2027-01-06 00:00 to 06:00 (6:00)  driving, moving       t2.csv:2
            Di  T2  2027-01-06 13:59 to 18:00 (4:01)  in the berth, moving  t2.csv:4
            Ed  T2  2027-01-06 00:00 to 06:00 (6:00)  in the berth, moving  t2.csv:3
            Ed  T2  2027-01-06 13:59 to 18:00 (4:01)  driving, moving       t2.csv:5

        HOURS
          Driver  Driving  On duty  Off duty  Berth rest  Invalid berth  Total rest
          Ann        6:00     0:00      0:00        4:00           0:00        4:00
          Bob        0:00     0:00      0:00        6:00           0:00        6:00
          Cy         4:00     0:00      0:00        0:00           0:00        0:00
          Di         6:00     0:00      0:00        4:01           0:00        4:01
          Ed         4:01     0:00      0:00        6:00           0:00        6:00

        EXPORTS READ
          t1.csv  4 entries
          t2.csv  4 entries

        """,
    }
  })
}

test "a shift without exactly two drivers is a finding" {
  with_logs(() => {
    write_file("day/cy.csv", ann.replace("Ann", "Cy"))
    write_file("day/di.csv", bob.replace("Bob,T1", "Di,T2"))
    result = run_command("day")
    expect result.exit_code == 1
    expect result.stdout.contains("""
      TRUCK T1 (times are UTC-06:00)
        Shift day, 2027-01-06 06:00 to 14:00 (8:00): Ann, Bob and Cy
          NOT A TEAM: 3 drivers logged this shift
      """)
    expect result.stdout.contains("""
      TRUCK T2 (times are UTC)
        Shift day, 2027-01-06 12:00 to 20:00 (8:00): Di
          NOT A TEAM: there's no log from a co-driver
      """)
  })
}

test "a day that lacks a co-driver's export isn't a clean audit" {
  with_logs(() => {
    // Ann's log is sound by itself, so the shift is the only finding.
    write_file("day/ann.csv", ann.replace("sleeper", "driving"))
    remove_file("day/bob.CSV")
    result = run_command("day")
    expect result.exit_code == 1
    expect result.stdout.contains("""
      Checked 1 truck: 1 finding.

      TRUCK T1 (times are UTC-06:00)
        Shift day, 2027-01-06 06:00 to 14:00 (8:00): Ann
          NOT A TEAM: there's no log from a co-driver

      HOURS
      """)
  })
}

test "two shifts can't have the truck at once, and a crew of three gets no berth rest" {
  on_machine(() => {
    write_export("t1.csv", [
      "Ann,T1,day,2027-01-06T06:00Z,2027-01-06T12:00Z,driving,yes,moving",
      "Bob,T1,day,2027-01-06T06:00Z,2027-01-06T12:00Z,sleeper,yes,moving",
      "Cy,T1,late,2027-01-06T11:45Z,2027-01-06T15:00Z,on_duty,yes,moving",
      "Di,T1,late,2027-01-06T11:45Z,2027-01-06T12:00Z,on_duty,yes,moving",
      "Di,T1,late,2027-01-06T12:00Z,2027-01-06T15:00Z,driving,yes,moving",
      "Ed,T1,late,2027-01-06T11:45Z,2027-01-06T15:00Z,sleeper,yes,moving",
    ])
    expect run_command("day") == CommandResult {
      exit_code: 1,
      stdout: """
        TEAM TRUCK CROSS-CHECK
        Checked 1 truck: 3 findings.

        TRUCK T1 (times are UTC)
          Shift day, 2027-01-06 06:00 to 12:00 (6:00): Ann and Bob
          Shift late, 2027-01-06 11:45 to 15:00 (3:15): Cy, Di and Ed
            NOT A TEAM: 3 drivers logged this shift
          DISAGREEMENT 2027-01-06 11:45 to 12:00 (0:15)
            - more than one shift has the truck
            Ann  T1  2027-01-06 06:00 to 12:00 (6:00)  driving, moving               t1.csv:2
            Bob  T1  2027-01-06 06:00 to 12:00 (6:00)  in the berth, moving          t1.csv:3
            Cy   T1  2027-01-06 11:45 to 15:00 (3:15)  on duty in the truck, moving  t1.csv:4
            Di   T1  2027-01-06 11:45 to 12:00 (0:15)  on duty in the truck, moving  t1.csv:5
            Ed   T1  2027-01-06 11:45 to 15:00 (3:15)  in the berth, moving          t1.csv:7

        DRIVER Ed (times are UTC)
          INVALID BERTH PERIOD 2027-01-06 11:45 to 15:00 (3:15)
            - not rest: the shift doesn't have exactly one co-driver
            Ed  T1  2027-01-06 11:45 to 15:00 (3:15)  in the berth, moving  t1.csv:7

        HOURS
          Driver  Driving  On duty  Off duty  Berth rest  Invalid berth  Total rest
          Ann        6:00     0:00      0:00        0:00           0:00        0:00
          Bob        0:00     0:00      0:00        6:00           0:00        6:00
          Cy         0:00     3:15      0:00        0:00           0:00        0:00
          Di         3:00     0:15      0:00        0:00           0:00        0:00
          Ed         0:00     0:00      0:00        0:00           3:15        0:00

        EXPORTS READ
          t1.csv  6 entries

        """,
    }
  })
}
