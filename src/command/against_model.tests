// Compares the command's whole report with the minute-by-minute model's, on generated days.
import server/scenarios { CommandResult, run_command, write_file }
import ../main { on_machine, refusal, run_on }
import ../model
import ../model_report

with scenarios

fn options_for(shows_timelines: Bool, checks_limits: Bool) -> Text {
  "{if checks_limits { "--limits" } else { "" }} {if shows_timelines { "--timeline" } else { "" }}"
}

// The folder has notes.txt as well as the model's exports.
fn expect_as_modeled(result: CommandResult, expected: model_report.Report) {
  expect model_report.outline(result.stdout).sorted()
    == (expected.lines + ["NOT READ", "NOT READ > notes.txt"]).sorted()
  expect result.exit_code == min(expected.finding_count, 1) and result.stderr == ""
}

test "the report and the exit code match the model" (
  first: model.Log,
  second: model.Log,
  strays: model.Strays,
  shows_timelines: Bool,
  checks_limits: Bool,
) {
  entries = model.entries_for(first, second, strays)
  on_machine(() => {
    write_file("day/notes.txt", "")
    result = run_on(entries, options_for(shows_timelines, checks_limits))
    if entries.is_empty() {
      expect result == refusal(["the folder has no .csv file with an entry in it"])
      return
    }

    expect_as_modeled(result, model_report.of(entries, shows_timelines, checks_limits))
    lines = model_report.outline(result.stdout)
    model_report.expect_in_order_of_time(lines)
    model_report.expect_entries_in_order(lines)
  })
}

test "each truck's report and exit code match the model" (
  first: model.Log,
  second: model.Log,
  strays: model.Strays,
  shows_timelines: Bool,
  checks_limits: Bool,
) {
  entries = model.entries_for(first, second, strays)
  on_machine(() => {
    write_file("day/notes.txt", "")
    options = options_for(shows_timelines, checks_limits)
    whole = run_on(entries, options)
    for truck in model.Vehicle.all {
      typed = truck.name.upper_ascii()
      result = run_command("--truck {typed} {options} day")
      if entries.is_empty() {
        expect result == whole
      } else if entries.all(entry => entry.truck != truck.name) {
        expect result == refusal(["no entries for truck {typed}"])
      } else {
        expected = model_report.of(entries, shows_timelines, checks_limits, truck.name)
        expect_as_modeled(result, expected)

        // Only the summary and the tables differ from the full report's, even in padding or order.
        sections = result.stdout.split_text("\n\n")
          .list()[1..]
          .filter(section => not section.starts_with("HOURS") and not section.starts_with("LIMITS"))
        expect whole.stdout.split_text("\n\n").filter(section => sections.has(section)) == sections
      }
    }
  })
}
