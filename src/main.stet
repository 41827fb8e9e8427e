// crosscheck [--timeline] [--limits] [--truck NAME] FOLDER
import cli
import io
import system
import ./audit
import ./ingest
import ./one_truck
import ./report

const exit_findings: u8 = 1
const exit_no_report: u8 = 2
const exit_output_lost: u8 = 3

// Checks that co-drivers' duty logs tell the same story, and prints a report.
data Options {
  folder: cli.File,  // the day's exports, as .csv files
  timeline: Bool,    // also print each truck's whole timeline
  limits: Bool,      // also check each driver against the driving limits
  truck: Text?,      // report on just this truck and its drivers
}

Options is cli.Cli { folder as "FOLDER", truck as "--truck NAME" }

fn complain(message: Str) { Log.line("crosscheck: {system.unquoted_line(message)}") }

fn main() -> u8 {
  // The audit is of the fleet that was read, and there's no report if the folder was refused.
  claim before audit.of(audited, _) {
    last ingest.read_folder returned day and identical(audited, day.1)
  }

  claim before audit.of(_, checks_limits) {
    last cli.read<Options> returned options and checks_limits == options.limits
  }

  claim before io.with_stdout(_) { audit.of returned _ }
  claim never uses Stdout except [io.with_stdout, cli.read, cli.report]
  claim if ingest.read_folder failed _ { result == 2 }

  // A valid command line always leads to a refusal or a report.
  claim cli.read called
  claim after cli.read(_, _, _, _, _) returned _ { ingest.read_folder called }
  claim after ingest.read_folder(_) returned _ { audit.of returned _ and io.with_stdout called }

  // Unless the report was lost, the exit code says whether there are any findings.
  claim every ingest.read_folder(_) returned day {
    every audit.of(_, _) returned checked {
      if io.with_stdout failed _ {
        result == 3
      } else if checked.is_clean() and every source in day.0.sources { source.entry_count > 0 } {
        result == 0
      } else {
        result == 1
      }
    }
  }

  // No day passes with an empty log.
  claim every ingest.read_folder(_) returned day {
    result != 0 or every source in day.0.sources { source.entry_count > 0 }
  }

  options = cli.read<Options>("crosscheck", reject_repeats: true) catch e { return cli.report(e) }
  (listing, fleet) = ingest.read_folder(options.folder.path()) catch refused {
    for reason in refused.reasons { complain(reason) }
    return exit_no_report
  }

  var checked = audit.of(fleet, options.limits)
  if options.truck is some(name) {
    checked = one_truck.narrow(checked, name) else {
      complain("no entries for truck {name}")
      return exit_no_report
    }
  }

  io.with_stdout(print => print(report.render(checked, listing, options.timeline))) catch e {
    complain("the report is incomplete: {e}")
    return exit_output_lost
  }

  if report.finding_count(checked, listing) == 0 { 0 } else { exit_findings }
}
