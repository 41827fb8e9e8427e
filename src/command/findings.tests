// How the report shows each kind of finding, with its entries.
import server/scenarios { CommandResult, run_command, write_file }
import ../entry { Row }
import ../main { ann, bob, on_machine, run_on, with_logs, write_export }
import ../model
import ../model_report
import ../samples

with scenarios

test "a disagreement is shown with both drivers' entries" {
  with_logs(() => {
    write_file("day/bob.CSV", bob.replace("16:30Z", "16:20Z"))
    result = run_command("day")
    expect result.exit_code == 1
    expect result.stdout.contains("""
      Checked 1 truck: 1 finding.

      TRUCK T1 (times are UTC-06:00)
        Shift day, 2027-01-06 06:00 to 14:00 (8:00): Ann and Bob
        DISAGREEMENT 2027-01-06 10:20 to 10:30 (0:10)
          - the logs differ on whether the truck is moving
          Ann  T1  2027-01-06 10:00 to 10:30 (0:30)  on duty in the truck, stopped  ann.csv:3
          Bob  T1  2027-01-06 10:20 to 14:00 (3:40)  driving, moving                bob.CSV:4
      """)
  })
}

test "a gap shows the missing driver's entries on either side of it" {
  on_machine(() => {
    write_export("ann.csv", [
      "Ann,T1,day,2027-01-06T06:00-06:00,2027-01-06T16:00-06:00,driving,yes,moving",
      "Ann,T1,day,2027-01-06T16:00-06:00,2027-01-06T18:00-06:00,sleeper,yes,moving",
    ])
    write_export("bob.csv", [
      "Bob,T1,day,2027-01-06T06:10-06:00,2027-01-06T06:30-06:00,on_duty,yes,moving",
      "Bob,T1,day,2027-01-06T06:30-06:00,2027-01-06T07:00-06:00,sleeper,yes,moving",
      "Bob,T1,day,2027-01-06T16:00-06:00,2027-01-06T17:00-06:00,driving,yes,moving",
      "Bob,T1,day,2027-01-06T17:00-06:00,2027-01-06T18:00-06:00,driving,yes,moving",
    ])
    expect run_command("day") == CommandResult {
      exit_code: 1,
      stdout: """
        TEAM TRUCK CROSS-CHECK
        Checked 1 truck: 2 findings.

        TRUCK T1 (times are UTC-06:00)
          Shift day, 2027-01-06 06:00 to 18:00 (12:00): Ann and Bob
          DISAGREEMENT 2027-01-06 06:00 to 06:10 (0:10)
            - gap in Bob's log
            Ann  T1  2027-01-06 06:00 to 16:00 (10:00)  driving, moving               ann.csv:2
            Bob  T1  2027-01-06 06:10 to 06:30 (0:20)   on duty in the truck, moving  bob.csv:2
          DISAGREEMENT 2027-01-06 07:00 to 16:00 (9:00)
            - gap in Bob's log
            Ann  T1  2027-01-06 06:00 to 16:00 (10:00)  driving, moving       ann.csv:2
            Bob  T1  2027-01-06 06:30 to 07:00 (0:30)   in the berth, moving  bob.csv:3
            Bob  T1  2027-01-06 16:00 to 17:00 (1:00)   driving, moving       bob.csv:4

        HOURS
          Driver  Driving  On duty  Off duty  Berth rest  Invalid berth  Total rest
          Ann       10:00     0:00      0:00        2:00           0:00        2:00
          Bob        2:00     0:20      0:00        0:30           0:00        0:30

        EXPORTS READ
          ann.csv  2 entries
          bob.csv  4 entries

        """,
    }
  })
}

test "berth time in a parked, unattended truck is reported" {
  with_logs(() => {
    write_file("day/ann.csv", ann.replace("on_duty", "sleeper"))
    result = run_command("day")
    expect result.exit_code == 1
    expect result.stdout.contains("""
      DRIVER Ann (times are UTC-06:00)
        INVALID BERTH PERIOD 2027-01-06 10:00 to 14:00 (4:00)
          - not rest: the truck is parked with nobody else aboard, 2027-01-06 10:00 to 10:30 (0:30)
          Ann  T1  2027-01-06 10:00 to 10:30 (0:30)  in the berth, stopped   ann.csv:3
          Ann  T1  2027-01-06 10:30 to 14:00 (3:30)  in the berth, moving    ann.csv:4
          Bob  T1  2027-01-06 10:00 to 10:30 (0:30)  off duty away, stopped  bob.CSV:3
          Bob  T1  2027-01-06 10:30 to 14:00 (3:30)  driving, moving         bob.CSV:4

      HOURS
        Driver  Driving  On duty  Off duty  Berth rest  Invalid berth  Total rest
        Ann        4:00     0:00      0:00        3:30           0:30        3:30
      """)
  })
}

test "a driver who is on two trucks at once is reported once" {
  with_logs(() => {
    write_file(
      "day/t2.csv",
      """
        driver,truck,shift,start,end,status,aboard,motion
        Ann,T2,yard,2027-01-06T09:00-06:00,2027-01-06T09:20-06:00,on_duty,yes,stopped
        Cy,T2,yard,2027-01-06T09:00-06:00,2027-01-06T09:20-06:00,on_duty,yes,stopped
        """,
    )
    result = run_command("day")
    expect result.exit_code == 1 and result.stdout.count("OVERLAP") == 1
    expect result.stdout.contains("""
        OVERLAP 2027-01-06 09:00 to 09:20 (0:20)
          - the log has the driver on more than one truck
          Ann  T1  2027-01-06 06:00 to 10:00 (4:00)  driving, moving                ann.csv:2
          Ann  T2  2027-01-06 09:00 to 09:20 (0:20)  on duty in the truck, stopped  t2.csv:2
      """)
  })
}

test "a co-driver's entries go by their start, though the later one is met first" {
  on_machine(() => {
    write_export("a.csv", [
      "Bob,T0,day,2027-01-06T06:00Z,2027-01-06T16:00Z,driving,yes,moving",
      "Cy,T0,day,2027-01-06T06:00Z,2027-01-06T16:00Z,on_duty,yes,moving",
      "Bob,T1,day,2027-01-06T06:20Z,2027-01-06T14:20Z,driving,yes,moving",
      "Ann,T1,day,2027-01-06T06:20Z,2027-01-06T14:25Z,sleeper,yes,moving",
    ])
    expect run_command("day") == CommandResult {
      exit_code: 1,
      stdout: """
        TEAM TRUCK CROSS-CHECK
        Checked 2 trucks: 3 findings.

        TRUCK T0 (times are UTC)
          Shift day, 2027-01-06 06:00 to 16:00 (10:00): Bob and Cy

        TRUCK T1 (times are UTC)
          Shift day, 2027-01-06 06:20 to 14:25 (8:05): Ann and Bob
          DISAGREEMENT 2027-01-06 14:20 to 14:25 (0:05)
            - gap in Bob's log
            - the truck is moving, but nobody is driving
            Ann  T1  2027-01-06 06:20 to 14:25 (8:05)  in the berth, moving  a.csv:5
            Bob  T1  2027-01-06 06:20 to 14:20 (8:00)  driving, moving       a.csv:4

        DRIVER Ann (times are UTC)
          INVALID BERTH PERIOD 2027-01-06 06:20 to 14:25 (8:05)
            - not rest: the co-driver's entries overlap, 2027-01-06 06:20 to 14:20 (8:00)
            - not rest: the co-driver isn't in the truck, 2027-01-06 14:20 to 14:25 (0:05)
            Ann  T1  2027-01-06 06:20 to 14:25 (8:05)   in the berth, moving  a.csv:5
            Bob  T0  2027-01-06 06:00 to 16:00 (10:00)  driving, moving       a.csv:2
            Bob  T1  2027-01-06 06:20 to 14:20 (8:00)   driving, moving       a.csv:4

        DRIVER Bob (times are UTC)
          OVERLAP 2027-01-06 06:20 to 14:20 (8:00)
            - the log has the driver on more than one truck
            Bob  T0  2027-01-06 06:00 to 16:00 (10:00)  driving, moving  a.csv:2
            Bob  T1  2027-01-06 06:20 to 14:20 (8:00)   driving, moving  a.csv:4

        HOURS
          Driver  Driving  On duty  Off duty  Berth rest  Invalid berth  Total rest
          Ann        0:00     0:00      0:00        0:00           8:05        0:00
          Bob       10:00     0:00      0:00        0:00           0:00        0:00
          Cy         0:00    10:00      0:00        0:00           0:00        0:00

        EXPORTS READ
          a.csv  4 entries

        """,
    }
  })
}

// One of Bob's rows, while Ann sleeps. Its times are in units of 2 hours, so that limits are
// passed.
data Booking { vehicle: model.Vehicle, start: model.Length, step: model.Step, is_first_file: Bool }

type Bookings = List<Booking> where it.size <= 14

// The model's days seldom have a co-driver on two trucks during a berth period.
test "every finding lists its entries in order, however they overlap" (bookings: Bookings) {
  entries = bookings.map(booking => {
    start = 120 * booking.start
    entry = samples.entry(
      "bob",
      start,
      start + 120 * booking.step.length,
      booking.step.status,
      booking.step.motion,
      truck: booking.vehicle.name,
    )
    Frozen.of(Row { ..entry, file: if booking.is_first_file { "a.csv" } else { "b.csv" } })
  })

  asleep = Frozen.of(Row { ..samples.entry("ann", 0, 1000, :sleeper, truck: "t1"), file: "c.csv" })
  on_machine(() => {
    result = run_on(entries + [asleep])
    expect result.exit_code == 1
    model_report.expect_entries_in_order(model_report.outline(result.stdout))
  })
}

test "a disagreement gives each reason its own time, and the timeline shows its gap" {
  on_machine(() => {
    write_export("ann.csv", [
      "Ann,T1,day,2027-01-06T06:00Z,2027-01-06T08:00Z,driving,yes,moving",
      "Ann,T1,day,2027-01-06T08:00Z,2027-01-06T08:30Z,driving,yes,stopped",
      "Ann,T1,day,2027-01-06T09:00Z,2027-01-06T10:00Z,on_duty,no,stopped",
    ])
    write_export("bob.csv", [
      "Bob,T1,day,2027-01-06T06:00Z,2027-01-06T07:50Z,off_duty,yes,moving",
      "Bob,T1,day,2027-01-06T07:50Z,2027-01-06T08:30Z,off_duty,yes,stopped",
      "Bob,T1,day,2027-01-06T09:00Z,2027-01-06T10:00Z,on_duty,yes,stopped",
    ])
    expect run_command("--timeline day") == CommandResult {
      exit_code: 1,
      stdout: """
        TEAM TRUCK CROSS-CHECK
        Checked 1 truck: 1 finding.

        TRUCK T1 (times are UTC)
          Shift day, 2027-01-06 06:00 to 10:00 (4:00): Ann and Bob
          DISAGREEMENT 2027-01-06 07:50 to 09:00 (1:10)
            - the logs differ on whether the truck is moving, 2027-01-06 07:50 to 08:00 (0:10)
            - the truck is stopped, but a driver is driving, 2027-01-06 08:00 to 08:30 (0:30)
            - gap in Ann's log, 2027-01-06 08:30 to 09:00 (0:30)
            - gap in Bob's log, 2027-01-06 08:30 to 09:00 (0:30)
            Ann  T1  2027-01-06 06:00 to 08:00 (2:00)  driving, moving                 ann.csv:2
            Ann  T1  2027-01-06 08:00 to 08:30 (0:30)  driving, stopped                ann.csv:3
            Ann  T1  2027-01-06 09:00 to 10:00 (1:00)  on duty away, stopped           ann.csv:4
            Bob  T1  2027-01-06 07:50 to 08:30 (0:40)  off duty in the truck, stopped  bob.csv:3
            Bob  T1  2027-01-06 09:00 to 10:00 (1:00)  on duty in the truck, stopped   bob.csv:4
          Timeline
            2027-01-06 06:00 to 07:50 (1:50)  Ann: driving, moving        Bob: off duty in the truck, moving
            2027-01-06 07:50 to 08:00 (0:10)  Ann: driving, moving        Bob: off duty in the truck, stopped
            2027-01-06 08:00 to 08:30 (0:30)  Ann: driving, stopped       Bob: off duty in the truck, stopped
            2027-01-06 08:30 to 09:00 (0:30)  no entries
            2027-01-06 09:00 to 10:00 (1:00)  Ann: on duty away, stopped  Bob: on duty in the truck, stopped

        HOURS
          Driver  Driving  On duty  Off duty  Berth rest  Invalid berth  Total rest
          Ann        2:30     1:00      0:00        0:00           0:00        0:00
          Bob        0:00     1:00      2:30        0:00           0:00        2:30

        EXPORTS READ
          ann.csv  3 entries
          bob.csv  3 entries

        """,
    }
  })
}
