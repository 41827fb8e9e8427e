// Runs the real main on a simulated machine. This file has the helpers for that and the tests of a
// plain report, and command/ has a file of tests for each other subject.
import server/scenarios { CommandResult, run_command, write_file }
import ./entry { Entry }
import ./model_report

pub const ann = """
  driver,truck,shift,start,end,status,aboard,motion
  Ann,T1,day,2027-01-06T06:00-06:00,2027-01-06T10:00-06:00,driving,yes,moving
  Ann,T1,day,2027-01-06T10:00-06:00,2027-01-06T10:30-06:00,on_duty,yes,stopped
  Ann,T1,day,2027-01-06T10:30-06:00,2027-01-06T14:00-06:00,sleeper,yes,moving
  """

// Bob's device writes its times in UTC.
pub const bob = """
  driver,truck,shift,start,end,status,aboard,motion
  Bob,T1,day,2027-01-06T12:00Z,2027-01-06T16:00Z,sleeper,yes,moving
  Bob,T1,day,2027-01-06T16:00Z,2027-01-06T16:30Z,off_duty,no,stopped
  Bob,T1,day,2027-01-06T16:30Z,2027-01-06T20:00Z,driving,yes,moving
  """

with scenarios

// Runs a test's commands on a machine with an empty disk.
pub fn on_machine(scene: fn()) { scenarios.run(main, autostart: false, scene) }

// Runs them on one with two logs that agree in the folder day.
pub fn with_logs(scene: fn()) {
  files: [(Str, [u8]); 3] = [("day/ann.csv", ann), ("day/bob.CSV", bob), ("other/notes.txt", "")]
  scenarios.run(main, autostart: false, files: files, scene)
}

// Writes an export in the folder day.
pub fn write_export(file: Str, rows: [Str]) {
  header = "driver,truck,shift,start,end,status,aboard,motion\n"
  write_file("day/{file}", header + rows.map(row => "{row}\n").join(""))
}

// Writes the entries as exports in the folder day, and checks that folder.
pub fn run_on(entries: [Entry], options: Str = "--timeline --limits") -> CommandResult {
  for (file, text) in model_report.exports(entries) { write_file("day/{file}", text) }
  run_command("{options} day")
}

pub fn refusal(reasons: [Str]) -> CommandResult {
  CommandResult { exit_code: 2, stderr: reasons.map(reason => "crosscheck: {reason}\n").join("") }
}

test "logs that agree have no findings, and exit with 0" {
  with_logs(() => {
    write_file("day/notes.txt", "not an export")
    write_file("day/._ann.csv", "nor is this")
    expect run_command("day") == CommandResult {
      stdout: """
        TEAM TRUCK CROSS-CHECK
        Checked 1 truck: no findings.

        TRUCK T1 (times are UTC-06:00)
          Shift day, 2027-01-06 06:00 to 14:00 (8:00): Ann and Bob

        HOURS
          Driver  Driving  On duty  Off duty  Berth rest  Invalid berth  Total rest
          Ann        4:00     0:30      0:00        3:30           0:00        3:30
          Bob        3:30     0:00      0:30        4:00           0:00        4:30

        EXPORTS READ
          ann.csv  3 entries
          bob.CSV  3 entries

        NOT READ
          notes.txt

        """,
    }
  })
}

test "--timeline sets the two logs side by side" {
  with_logs(() => {
    expect run_command("--timeline day").stdout.contains("""
      Ann and Bob
        Timeline
          2027-01-06 06:00 to 10:00 (4:00)  Ann: driving, moving                Bob: in the berth, moving
          2027-01-06 10:00 to 10:30 (0:30)  Ann: on duty in the truck, stopped  Bob: off duty away, stopped
          2027-01-06 10:30 to 14:00 (3:30)  Ann: in the berth, moving           Bob: driving, moving
      """)
  })
}

test "an offset can take a time into the year 10000" {
  on_machine(() => {
    write_export("a.csv", [
      "Ann,T1,day,9999-12-31T20:00+01:00,9999-12-31T23:59Z,driving,yes,moving",
      "Bob,T1,day,9999-12-31T20:00+01:00,9999-12-31T23:59Z,sleeper,yes,moving",
    ])
    expect run_command("--timeline day") == CommandResult {
      stdout: """
        TEAM TRUCK CROSS-CHECK
        Checked 1 truck: no findings.

        TRUCK T1 (times are UTC+01:00)
          Shift day, 9999-12-31 20:00 to 10000-01-01 00:59 (4:59): Ann and Bob
          Timeline
            9999-12-31 20:00 to 10000-01-01 00:59 (4:59)  Ann: driving, moving  Bob: in the berth, moving

        HOURS
          Driver  Driving  On duty  Off duty  Berth rest  Invalid berth  Total rest
          Ann        4:59     0:00      0:00        0:00           0:00        0:00
          Bob        0:00     0:00      0:00        4:59           0:00        4:59

        EXPORTS READ
          a.csv  2 entries

        """,
    }
  })
}
