// What the command does when its readers are reordered or slow, or its disk or its output fails.
import tasks
import server/scenarios { run_command, start_command, write_file }
import ../main { ann, bob, refusal, with_logs }

with scenarios

test "whatever fails or is read first, the report is the same or the run says why not" {
  with_logs(() => {
    write_file("day/cy.csv", ann.replace("Ann,T1", "Cy,T0"))
    write_file("day/di.csv", bob.replace("Bob,T1", "Di,T0"))
    expected = run_command("day")
    result = simulate(() => run_command("day"))
    match result.exit_code {
      2 => expect result.stdout == "" and result.stderr != ""
      3 => expect expected.stdout.starts_with(result.stdout)
        and result.stderr.contains("the report is incomplete")
      137 => expect expected.stdout.starts_with(result.stdout)  // The simulation killed it.
      else => expect result == expected
    }
  })
}

test "if only the readers' order changes, the report is exactly the same" {
  with_logs(() => {
    // These entries start together and are in several files, so only the files' names order them.
    write_file("day/ann_again.csv", ann.replace("-06:00,driving", "-06:00,on_duty"))
    write_file("day/ann_in_utc.csv", bob.replace("Bob", "Ann"))
    expected = run_command("--timeline day")
    expect expected.exit_code == 1
    expect simulate(only: [], () => run_command("--timeline day")) == expected
  })
}

test "a slow export doesn't hold up the reading of another" {
  with_logs(() => {
    (slow, quick) = each(("day/ann.csv", "day/bob.CSV"), ("day/bob.CSV", "day/ann.csv"))
    scenarios.main_host().edit_disk(disk => { expect disk.stall(slow) })
    process = start_command("day")
    _ = tasks.sleep(1s)

    // This would have the day refused, unless the quick one has been read already.
    write_file(quick, "")
    scenarios.main_host().edit_disk(disk => { _ = disk.stall(none) })
    expect process.wait_for_exit(1m) == 0
  })
}

test "an export that can't be read isn't left out of the report" {
  with_logs(() => {
    scenarios.main_host().edit_disk(disk => disk.denied = ["day/bob.CSV"])
    expect run_command("day") == refusal(["day/bob.CSV: access is denied"])
  })
}

test "the command exits with 141 if its output is closed" {
  with_logs(() => {
    process = start_command("day")
    process.close_output()
    expect process.wait_for_exit(1m) == 141
  })
}
