// These tests run the real main on a simulated machine.
import server/scenarios { CommandResult, run_command, start_command, write_file }

const ann = """
  driver,truck,shift,start,end,status,aboard,motion
  Ann,T1,day,2027-01-06T06:00-06:00,2027-01-06T10:00-06:00,driving,yes,moving
  Ann,T1,day,2027-01-06T10:00-06:00,2027-01-06T10:30-06:00,on_duty,yes,stopped
  Ann,T1,day,2027-01-06T10:30-06:00,2027-01-06T14:00-06:00,sleeper,yes,moving
  """

// Bob's device writes its times in UTC.
const bob = """
  driver,truck,shift,start,end,status,aboard,motion
  Bob,T1,day,2027-01-06T12:00Z,2027-01-06T16:00Z,sleeper,yes,moving
  Bob,T1,day,2027-01-06T16:00Z,2027-01-06T16:30Z,off_duty,no,stopped
  Bob,T1,day,2027-01-06T16:30Z,2027-01-06T20:00Z,driving,yes,moving
  """

// Runs a test's commands on a machine with two logs that agree in the folder day.
fn with_logs(scene: fn()) {
  files: [(Str, [u8]); 3] = [("day/ann.csv", ann), ("day/bob.CSV", bob), ("other/notes.txt", "")]
  scenarios.run(main, autostart: false, files: files, scene)
}

fn refusal(reasons: [Str]) -> CommandResult {
  CommandResult { exit_code: 2, stderr: reasons.map(reason => "crosscheck: {reason}\n").join("") }
}

test "logs that agree" with scenarios {
  with_logs(() => {
    write_file("day/notes.txt", "not an export")
    write_file("day/._ann.csv", "nor is this")
    expect run_command("day") == CommandResult {
      stdout: """
        EXPORTS READ
          ann.csv  3 entries
          bob.CSV  3 entries

        """,
    }
  })
}

test "every mistake in every export is listed, and there's no report" with scenarios {
  with_logs(() => {
    write_file("day/ann.csv", ann.replace("moving", "rolling"))
    write_file("day/cy.csv", [0xff])
    expect run_command("day") == refusal([
      "ann.csv:2: motion must be moving or stopped",
      "ann.csv:4: motion must be moving or stopped",
      "day/cy.csv: it isn't UTF-8 text",
    ])
  })
}

test "a folder with no exports isn't a clean audit" with scenarios {
  with_logs(() => {
    expect run_command("other") == refusal(["the folder has no .csv file with an entry in it"])
    expect run_command("missing") == refusal(["missing: no such file or folder"])
    expect run_command("").exit_code == 2
  })
}

test "a reader that goes away ends the tool with 141" with scenarios {
  with_logs(() => {
    process = start_command("day")
    process.close_output()
    expect process.wait_for_exit(1m) == 141
  })
}
