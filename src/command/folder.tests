// Which of a folder's files the command reads, and what it says of the others.
import server/scenarios { CommandResult, run_command, write_file }
import ../main { ann, on_machine, refusal, with_logs, write_export }
import ../model_report

with scenarios

test "a subfolder is listed and not read, even if it's named like an export" {
  with_logs(() => {
    before = run_command("day")
    name = each("old", "old.csv")
    write_file("day/{name}/ann.csv", ann)
    expect run_command("day") == CommandResult { stdout: "{before.stdout}\nNOT READ\n  {name}\n" }
  })
}

test "whatever else is in the folder is listed, unless it's hidden" {
  on_machine(() => {
    write_export("ann.csv", [
      "Ann,T1,day,2027-01-06T06:00-06:00,2027-01-06T12:00-06:00,driving,yes,moving",
    ])
    write_export("bob.csv", [
      "Bob,T1,day,2027-01-06T06:00-06:00,2027-01-06T12:00-06:00,sleeper,yes,moving",
    ])
    write_file("day/cy.xlsx", "x\n")
    write_file("day/di.txt", "x\n")
    write_file("day/.lock", "x\n")
    write_export("backup/ed.csv", [
      "Ed,T2,day,2027-01-06T06:00-06:00,2027-01-06T12:00-06:00,driving,yes,moving",
    ])
    expect run_command("day") == CommandResult {
      stdout: """
        TEAM TRUCK CROSS-CHECK
        Checked 1 truck: no findings.

        TRUCK T1 (times are UTC-06:00)
          Shift day, 2027-01-06 06:00 to 12:00 (6:00): Ann and Bob

        HOURS
          Driver  Driving  On duty  Off duty  Berth rest  Invalid berth  Total rest
          Ann        6:00     0:00      0:00        0:00           0:00        0:00
          Bob        0:00     0:00      0:00        6:00           0:00        6:00

        EXPORTS READ
          ann.csv  1 entry
          bob.csv  1 entry

        NOT READ
          backup
          cy.xlsx
          di.txt

        """,
    }
  })
}

test "the name of a file that isn't read can't add a line to the report" {
  with_logs(() => {
    write_file("day/x\nHOURS", "")
    expect run_command("day").stdout.ends_with("\nNOT READ\n  x\u{fffd}HOURS\n")
  })
}

test "an export with no entries is a finding" {
  on_machine(() => {
    write_export("ann.csv", [
      "Ann,T1,day,2027-01-06T06:00-06:00,2027-01-06T12:00-06:00,driving,yes,moving",
    ])
    write_export("bob.csv", [
      "Bob,T1,day,2027-01-06T06:00-06:00,2027-01-06T12:00-06:00,sleeper,yes,moving",
    ])
    write_export("cy.csv", [])
    write_export("di.csv", [])
    expect run_command("day") == CommandResult {
      exit_code: 1,
      stdout: """
        TEAM TRUCK CROSS-CHECK
        Checked 1 truck: 2 findings.

        TRUCK T1 (times are UTC-06:00)
          Shift day, 2027-01-06 06:00 to 12:00 (6:00): Ann and Bob

        HOURS
          Driver  Driving  On duty  Off duty  Berth rest  Invalid berth  Total rest
          Ann        6:00     0:00      0:00        0:00           0:00        0:00
          Bob        0:00     0:00      0:00        6:00           0:00        6:00

        EXPORTS READ
          ann.csv  1 entry
          bob.csv  1 entry
          cy.csv   EMPTY EXPORT
          di.csv   EMPTY EXPORT

        """,
    }
  })
}

// The kinds of thing that a folder can have beside a day's logs.
table Extra    | suffix: Str | is_folder: Bool {
  empty_export | ".csv"      | false
  upper_export | ".CSV"      | false
  spreadsheet  | ".xlsx"     | false
  backup       | ".csv.bak"  | false
  bare_file    | ""          | false
  folder       | ""          | true
  csv_folder   | ".csv"      | true
}

type Prefix = Int where 0 <= it <= 3
type Extras = List<(Prefix, Extra)> where it.size <= 6

test "all that isn't hidden is accounted for once, and each empty export is a finding" (
  extras: Extras,
) {
  with_logs(() => {
    var read: List<Text> = ["ann.csv 3 entries", "bob.CSV 3 entries"], unread = List<Text>()
    for at, (prefix, extra) in extras {
      name = "{[".", "b", "Z", "é"][prefix]}{at}{extra.suffix}"
      write_export(if extra.is_folder { "{name}/cy.csv" } else { name }, [])
      if name.starts_with(".") { continue }
      if extra is :empty_export | :upper_export {
        read.push("{name} EMPTY EXPORT")
      } else {
        unread.push(name)
      }
    }

    result = run_command("day")
    lines = model_report.outline(result.stdout)
    expect lines.filter_map(line => line.strip_prefix("EXPORTS READ > ")).join("|")
      == read.sorted().join("|")
    if unread.is_empty() {
      expect not result.stdout.contains("NOT READ")
    } else {
      expect result.stdout.ends_with("\n\nNOT READ\n  {unread.sorted().join("\n  ")}\n")
    }

    empty_count = read.size - 2
    findings = if empty_count == 0 {
      "no findings"
    } else {
      empty_count.with_noun("finding", "findings")
    }

    expect lines[1] == "Checked 1 truck: {findings}."
    expect result.exit_code == min(empty_count, 1)
  })
}

test "a folder with no exports isn't a clean audit" {
  with_logs(() => {
    expect run_command("other") == refusal(["the folder has no .csv file with an entry in it"])
    write_export("ann.csv", [])
    write_export("bob.CSV", [])
    expect run_command("day") == refusal(["the folder has no .csv file with an entry in it"])
    expect run_command("missing") == refusal(["missing: no such file or folder"])
    expect run_command("").exit_code == 2
  })
}
