// Which rows the command reads or skips, and which have the day refused.
import server/scenarios { CommandResult, run_command, write_file }
import ../main { ann, on_machine, refusal, with_logs, write_export }

with scenarios

test "every mistake in every export is listed, and there's no report" {
  with_logs(() => {
    write_file("day/ann.csv", ann.replace("moving", "rolling"))
    write_file("day/cy.csv", [0xff])
    expect run_command("day") == refusal([
      "ann.csv:2: motion must be moving or stopped",
      "ann.csv:4: motion must be moving or stopped",
      "day/cy.csv: it isn't UTF-8 text",
    ])
  })
}

// Ann drives for 13 hours in three rows, each of which ends with a remark.
fn ann_with_remarks(remarks: [Str; 3]) -> Text {
  """
    driver,truck,shift,start,end,status,aboard,motion,remarks
    Ann,T1,day,2027-01-06T00:00Z,2027-01-06T04:00Z,driving,yes,moving,{remarks[0]}
    Ann,T1,day,2027-01-06T04:00Z,2027-01-06T07:00Z,driving,yes,moving,{remarks[1]}
    Ann,T1,day,2027-01-06T07:00Z,2027-01-06T13:00Z,driving,yes,moving,{remarks[2]}

    """
}

test "ditto marks can't hide a row" {
  on_machine(() => {
    log = ann_with_remarks(["I-80", "\"", "\""])
    write_file("day/ann.csv", log)
    write_file("day/bob.csv", log.replace("Ann", "Bob").replace("driving", "sleeper"))
    expect run_command("--limits day") == refusal([
      "ann.csv:3: a quoted cell seems to hold a whole row",
      "bob.csv:3: a quoted cell seems to hold a whole row",
    ])
  })
}

test "ditto marks in the first column can't hide a row" {
  on_machine(() => {
    write_file(
      "day/ann.csv",
      """
        remarks,driver,truck,shift,start,end,status,aboard,motion
        ",Ann,T1,day,2027-01-06T00:00Z,2027-01-06T04:00Z,driving,yes,moving
        ",Ann,T1,day,2027-01-06T04:00Z,2027-01-06T07:00Z,driving,yes,moving
        I-80,Ann,T1,day,2027-01-06T07:00Z,2027-01-06T13:00Z,driving,yes,moving
        """,
    )
    write_export("bob.csv", ["Bob,T1,day,2027-01-06T00:00Z,2027-01-06T13:00Z,sleeper,yes,moving"])
    expect run_command("day") == refusal(["ann.csv:2: a quoted cell seems to hold a whole row"])
  })
}

test "a remark may have several lines, or many commas" {
  on_machine(() => {
    write_file("day/ann.csv", ann_with_remarks([
      "\"checked oil, tires, lights, horn,\nbrakes, mirrors, wipers, load\"",
      "\"exits 1, 2, 3, 4, 5, 6, 7, 8, 9, 10\"",
      "same",
    ]))
    write_export("bob.csv", ["Bob,T1,day,2027-01-06T00:00Z,2027-01-06T13:00Z,sleeper,yes,moving"])
    expect run_command("--limits day") == CommandResult {
      exit_code: 1,
      stdout: """
        TEAM TRUCK CROSS-CHECK
        Checked 1 truck: 1 finding.

        TRUCK T1 (times are UTC)
          Shift day, 2027-01-06 00:00 to 13:00 (13:00): Ann and Bob

        DRIVER Ann (times are UTC)
          OVER THE LIMIT 2027-01-06 08:00 to 13:00 (5:00)
            - past 8 hours of driving with no break (from 2027-01-06 00:00)
            - past 11 hours of driving (from 2027-01-06 00:00), 2027-01-06 11:00 to 13:00 (2:00)
            Ann  T1  2027-01-06 07:00 to 13:00 (6:00)  driving, moving  ann.csv:5

        HOURS
          Driver  Driving  On duty  Off duty  Berth rest  Invalid berth  Total rest
          Ann       13:00     0:00      0:00        0:00           0:00        0:00
          Bob        0:00     0:00      0:00       13:00           0:00       13:00

        LIMITS
          Driver  Longest rest  Over limit  Driving left  Window left  Until break
          Ann             0:00        5:00          0:00         1:00         0:00
          Bob            13:00        0:00         11:00        14:00         8:00

        EXPORTS READ
          ann.csv  3 entries
          bob.csv  1 entry

        """,
    }
  })
}

test "blank rows above the header are skipped, and still counted as lines" {
  on_machine(() => {
    write_file(
      "day/ann.csv",
      ",,,,,,,\n \n" + """
        driver,truck,shift,start,end,status,aboard,motion
        Ann,T1,day,2027-01-06T06:00Z,2027-01-06T10:10Z,driving,yes,moving
        Ann,T1,day,2027-01-06T10:10Z,2027-01-06T12:00Z,sleeper,yes,moving
        """,
    )
    write_file(
      "day/bob.csv",
      " , ,\n" + """
        driver,truck,shift,start,end,status,aboard,motion
        Bob,T1,day,2027-01-06T06:00Z,2027-01-06T10:00Z,sleeper,yes,moving
        Bob,T1,day,2027-01-06T10:00Z,2027-01-06T12:00Z,driving,yes,moving
        """,
    )
    expect run_command("day") == CommandResult {
      exit_code: 1,
      stdout: """
        TEAM TRUCK CROSS-CHECK
        Checked 1 truck: 1 finding.

        TRUCK T1 (times are UTC)
          Shift day, 2027-01-06 06:00 to 12:00 (6:00): Ann and Bob
          DISAGREEMENT 2027-01-06 10:00 to 10:10 (0:10)
            - more than one driver is driving
            Ann  T1  2027-01-06 06:00 to 10:10 (4:10)  driving, moving  ann.csv:4
            Bob  T1  2027-01-06 10:00 to 12:00 (2:00)  driving, moving  bob.csv:4

        HOURS
          Driver  Driving  On duty  Off duty  Berth rest  Invalid berth  Total rest
          Ann        4:10     0:00      0:00        1:50           0:00        1:50
          Bob        2:00     0:00      0:00        4:00           0:00        4:00

        EXPORTS READ
          ann.csv  2 entries
          bob.csv  2 entries

        """,
    }
  })
}

test "an export with only blank rows has no header" {
  with_logs(() => {
    write_file("day/cy.csv", each("", "\n\n", ",,,,,,,\n", " ", " , ,\n\n \n"))
    expect run_command("day") == refusal([
      "cy.csv:1: the header lacks driver, truck, shift, start, end, status, aboard, motion",
    ])
  })
}

test "a spreadsheet's export is read, with a title of two lines and a change of offset" {
  on_machine(() => {
    write_file(
      "day/ann.CSV",
      "\u{feff}Motion, Aboard,Status,End,Start,Shift,Truck,Driver,\"Driver's\r\nremarks\"\r\n"
        + "Moving, Yes ,Driving,2027-03-14 04:00:00-05:00,2027-03-14T00:00-06:00,night,T1,\"Lee, Ann\",clocks went forward\r\n"
        + ",,,,,,,,\r\n"
        + "MOVING,yes,Sleeper,2027-03-14T07:00-05:00,2027-03-14T04:00-05:00,night,T1,\"Lee, Ann\",\r\n",
    )
    write_export("bob.csv", [
      "Bob,T1,night,2027-03-14T11:45+05:45,2027-03-14T14:40+05:45,sleeper,yes,moving",
      "Bob,T1,night,2027-03-14T14:40+05:45,2027-03-14T12:00Z,driving,yes,moving",
    ])
    expect run_command("day") == CommandResult {
      exit_code: 1,
      stdout: """
        TEAM TRUCK CROSS-CHECK
        Checked 1 truck: 1 finding.

        TRUCK T1 (times are UTC-06:00)
          Shift night, 2027-03-14 00:00 to 06:00 (6:00): Bob and Lee, Ann
          DISAGREEMENT 2027-03-14 02:55 to 03:00 (0:05)
            - more than one driver is driving
            Bob       T1  2027-03-14 02:55 to 06:00 (3:05)  driving, moving  bob.csv:3
            Lee, Ann  T1  2027-03-14 00:00 to 03:00 (3:00)  driving, moving  ann.CSV:3

        HOURS
          Driver    Driving  On duty  Off duty  Berth rest  Invalid berth  Total rest
          Bob          3:05     0:00      0:00        2:55           0:00        2:55
          Lee, Ann     3:00     0:00      0:00        3:00           0:00        3:00

        EXPORTS READ
          ann.CSV  2 entries
          bob.csv  2 entries

        """,
    }
  })
}

test "an invalid row in each export is listed" {
  on_machine(() => {
    write_export("ann.csv", [
      "Ann,T1,day,2027-01-06T06:00Z,2027-01-06T10:00Z,driving,yes,rolling",
      "Ann,T1,day,2027-01-06T10:00Z,2027-01-06T12:00Z,driving,yes,moving",
    ])
    write_export("bob.csv", [
      "Bob,T1,day,2027-01-06T06:00Z,2027-01-06T10:00Z,sleeper,yes,moving",
      "Bob,T1,day,2027-01-06T10:00Z,2027-01-06T12:00Z,sleeper,no,moving",
    ])
    expect run_command("day") == refusal([
      "ann.csv:2: motion must be moving or stopped",
      "bob.csv:3: aboard must be yes when status is sleeper",
    ])
  })
}

test "a stray quote in the header can take in an export's only row, which then shows as empty" {
  with_logs(() => {
    write_file(
      "day/cy.csv",
      """
        driver,truck,shift,start,end,status,aboard,motion,"remarks
        Cy",T2,day,2027-01-06T06:00Z,2027-01-06T10:00Z,driving,yes,moving,
        """,
    )
    result = run_command("day")
    expect result.exit_code == 1 and result.stdout.contains("cy.csv   EMPTY EXPORT")
  })
}
