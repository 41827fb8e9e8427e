// Which names the command takes to be the same, and how it prints them.
import random
import unicode
import server/scenarios { CommandResult, run_command, write_file }
import ../entry { Entry, Row }
import ../main { ann, bob, on_machine, run_on, with_logs, write_export }
import ../model

with scenarios

test "a driver whose name is typed in two ways that look the same is one driver" {
  with_logs(() => {
    (first, second) =
      each(("Ann Lee", "Ann\u{a0}Lee"), ("Jos\u{e9}", "Jose\u{301}"), ("Ann", "Ann\u{200e}"))
    write_file("day/ann.csv", ann.replace("Ann", first))
    write_file("day/ann_t2.csv", ann.replace("Ann,T1", "{second},T2"))
    write_file("day/cy.csv", bob.replace("Bob,T1", "Cy,T2"))
    result = run_command("day")
    expect result.exit_code == 1
    expect result.stdout.contains(
      "DRIVER {first} (times are UTC-06:00)\n  OVERLAP 2027-01-06 06:00 to 14:00 (8:00)\n"
    )
  })
}

test "a driver can't be her own co-driver by dropping a capital" {
  on_machine(() => {
    write_export("a.csv", [
      "Ann,T1,day,2027-01-06T06:00-06:00,2027-01-06T12:00-06:00,driving,yes,moving",
    ])
    write_export("b.csv", [
      "ann,T1,day,2027-01-06T06:00-06:00,2027-01-06T12:00-06:00,sleeper,yes,moving",
    ])
    expect run_command("day") == CommandResult {
      exit_code: 1,
      stdout: """
        TEAM TRUCK CROSS-CHECK
        Checked 1 truck: 3 findings.

        TRUCK T1 (times are UTC-06:00)
          Shift day, 2027-01-06 06:00 to 12:00 (6:00): Ann
            NOT A TEAM: there's no log from a co-driver
          DISAGREEMENT 2027-01-06 06:00 to 12:00 (6:00)
            - Ann's entries overlap
            Ann  T1  2027-01-06 06:00 to 12:00 (6:00)  driving, moving       a.csv:2
            Ann  T1  2027-01-06 06:00 to 12:00 (6:00)  in the berth, moving  b.csv:2

        DRIVER Ann (times are UTC-06:00)
          INVALID BERTH PERIOD 2027-01-06 06:00 to 12:00 (6:00)
            - not rest: the driver's own entries overlap
            Ann  T1  2027-01-06 06:00 to 12:00 (6:00)  driving, moving       a.csv:2
            Ann  T1  2027-01-06 06:00 to 12:00 (6:00)  in the berth, moving  b.csv:2

        HOURS
          Driver  Driving  On duty  Off duty  Berth rest  Invalid berth  Total rest
          Ann        6:00     0:00      0:00        0:00           0:00        0:00

        EXPORTS READ
          a.csv  1 entry
          b.csv  1 entry

        """,
    }
  })
}

test "a driver can't be her own co-driver by a tab, a second space or a control character" {
  on_machine(() => {
    typed = each("Ann\tLee", "Ann  Lee", "\"Ann\nLee\"", "Ann Lee\u{0}", "Ann Lee\u{7f}")
    write_export("a.csv", [
      "Ann Lee,T1,day,2027-01-06T06:00Z,2027-01-06T12:00Z,driving,yes,moving",
      "{typed},T1,day,2027-01-06T06:00Z,2027-01-06T12:00Z,sleeper,yes,moving",
    ])
    expect run_command("day") == CommandResult {
      exit_code: 1,
      stdout: """
        TEAM TRUCK CROSS-CHECK
        Checked 1 truck: 3 findings.

        TRUCK T1 (times are UTC)
          Shift day, 2027-01-06 06:00 to 12:00 (6:00): Ann Lee
            NOT A TEAM: there's no log from a co-driver
          DISAGREEMENT 2027-01-06 06:00 to 12:00 (6:00)
            - Ann Lee's entries overlap
            Ann Lee  T1  2027-01-06 06:00 to 12:00 (6:00)  driving, moving       a.csv:2
            Ann Lee  T1  2027-01-06 06:00 to 12:00 (6:00)  in the berth, moving  a.csv:3

        DRIVER Ann Lee (times are UTC)
          INVALID BERTH PERIOD 2027-01-06 06:00 to 12:00 (6:00)
            - not rest: the driver's own entries overlap
            Ann Lee  T1  2027-01-06 06:00 to 12:00 (6:00)  driving, moving       a.csv:2
            Ann Lee  T1  2027-01-06 06:00 to 12:00 (6:00)  in the berth, moving  a.csv:3

        HOURS
          Driver   Driving  On duty  Off duty  Berth rest  Invalid berth  Total rest
          Ann Lee     6:00     0:00      0:00        0:00           0:00        0:00

        EXPORTS READ
          a.csv  2 entries

        """,
    }
  })
}

test "spaces and control characters are tidied in every name, and in --truck's" {
  on_machine(() => {
    write_export("ann.csv", [
      "Ann  Lee,Big\t1,day  run,2027-01-06T06:00Z,2027-01-06T08:00Z,driving,yes,moving",
      "\"Ann\r\nLee\",Big 1,day run,2027-01-06T08:00Z,2027-01-06T10:00Z,driving,yes,moving",
      "Ann \u{0} Lee\u{7f},Big 1,day\trun,2027-01-06T10:00Z,2027-01-06T12:00Z,driving,yes,moving",
    ])
    write_export("bob.csv", [
      "B\u{1}ob,Big \t 1,day run,2027-01-06T06:00Z,2027-01-06T12:00Z,sleeper,yes,moving",
    ])
    expect run_command("--truck 'big   1' day") == CommandResult {
      stdout: """
        TEAM TRUCK CROSS-CHECK
        Checked truck Big 1 only: no findings.

        TRUCK Big 1 (times are UTC)
          Shift day run, 2027-01-06 06:00 to 12:00 (6:00): Ann Lee and Bob

        HOURS
          Driver   Driving  On duty  Off duty  Berth rest  Invalid berth  Total rest
          Ann Lee     6:00     0:00      0:00        0:00           0:00        0:00
          Bob         0:00     0:00      0:00        6:00           0:00        6:00

        EXPORTS READ
          ann.csv  3 entries
          bob.csv  1 entry

        """,
    }
  })
}

test "a name is printed as its earliest entry spells it" {
  on_machine(() => {
    write_export("a.csv", [
      "JOSÉ,T1,DAY,2027-01-06T10:00-06:00,2027-01-06T14:00-06:00,sleeper,yes,moving",
      "José,t1,Day,2027-01-06T06:00-06:00,2027-01-06T10:00-06:00,driving,yes,moving",
    ])
    write_export("b.csv", [
      "Bob,T1,day,2027-01-06T06:00-06:00,2027-01-06T10:00-06:00,sleeper,yes,moving",
      "bob,T1,day,2027-01-06T10:00-06:00,2027-01-06T14:00-06:00,driving,yes,moving",
    ])
    expect run_command("day") == CommandResult {
      stdout: """
        TEAM TRUCK CROSS-CHECK
        Checked 1 truck: no findings.

        TRUCK t1 (times are UTC-06:00)
          Shift Day, 2027-01-06 06:00 to 14:00 (8:00): Bob and José

        HOURS
          Driver  Driving  On duty  Off duty  Berth rest  Invalid berth  Total rest
          Bob        4:00     0:00      0:00        4:00           0:00        4:00
          José       4:00     0:00      0:00        4:00           0:00        4:00

        EXPORTS READ
          a.csv  2 entries
          b.csv  2 entries

        """,
    }
  })
}

test "a driver's name can't add a line to the report" {
  with_logs(() => {
    write_file("day/ann.csv", ann.replace("Ann", "\"Ann\nHOURS\u{1b}[2J\""))
    report = run_command("--timeline day").stdout
    expect report.contains("Ann HOURS[2J and Bob")
    expect report.count("\nHOURS") == 1 and not report.contains("\u{1b}")
  })
}

// Gives one of the model's names some letters beyond ASCII, and puts about half in capitals.
fn miscapitalized(name: Str, edit generator: random.Rng) -> Text {
  var typed = ""
  for letter in "{name}éßσı".chars {
    typed.add(if generator.below(2) == 0 { "{letter}" } else { unicode.upper("{letter}") })
  }

  typed
}

test "capitals change nothing but how a name is printed" (
  first: model.Log,
  second: model.Log,
  strays: model.Strays,
  seed: u64,
) {
  entries = model.entries_for(first, second, strays)
  var generator = random.new(seed)
  typed = entries.map(entry => Frozen.of(Row {
    ..entry,
    driver: miscapitalized(entry.driver, edit generator),
    truck: miscapitalized(entry.truck, edit generator),
    shift: miscapitalized(entry.shift, edit generator),
  }))

  // The same day, with each name spelled throughout as it's to be printed.
  by_time = List
    .filled_by(entries.size, at => at)
    .sorted_by(at => (entries[at].span.start, entries[at].file[..], entries[at].line))
  printed = entries.map(entry => Frozen.of(Row {
    ..entry,
    driver: typed[by_time.filter(at => entries[at].driver == entry.driver)[0]].driver,
    truck: typed[by_time.filter(at => entries[at].truck == entry.truck)[0]].truck,
    shift: typed[by_time.filter(at => entries[at].shift == entry.shift)[0]].shift,
  }))

  on_machine(() => { expect run_on(typed) == run_on(printed) })
}

// Gives one of the model's names a second word, after any one of `gaps`.
fn spaced(name: Str, gaps: [Str], edit generator: random.Rng) -> Text {
  "{name}{gaps[generator.below(gaps.size)]}x"
}

fn run_spaced(entries: [Entry], gaps: [Str], seed: u64) -> (CommandResult, CommandResult) {
  var generator = random.new(seed)
  whole = run_on(entries.map(entry => Frozen.of(Row {
    ..entry,
    driver: spaced(entry.driver, gaps, edit generator),
    truck: spaced(entry.truck, gaps, edit generator),
    shift: spaced(entry.shift, gaps, edit generator),
  })))

  (whole, run_command("--truck '{spaced("t2", gaps, edit generator)}' day"))
}

test "doubling a space in a name, or making it a tab, changes nothing" (
  first: model.Log,
  second: model.Log,
  strays: model.Strays,
  seed: u64,
) {
  entries = model.entries_for(first, second, strays)
  on_machine(() => {
    expect run_spaced(entries, [" ", "  ", "\t", " \t"], seed) == run_spaced(entries, [" "], seed)
  })
}
