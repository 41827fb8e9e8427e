// crosscheck [--timeline] [--limits] [--truck NAME] FOLDER
import cli
import io
import system
import ./audit { Audit }
import ./ingest { Listing }
import ./names
import ./one_truck
import ./report

const exit_findings: u8 = 1
const exit_no_report: u8 = 2
const exit_output_lost: u8 = 3

// Checks that co-drivers' duty logs tell the same story, and prints a report.
data Options {
  folder: cli.File,  // the day's exports, as .csv files
  timeline: Bool,    // also print each truck's whole timeline
  limits: Bool,      // also check each driver against the driving limits
  truck: Text?,      // report on just this truck and its drivers
}

Options is cli.Cli { folder as "FOLDER", truck as "--truck NAME" }

fn complain(message: Str) { Log.line("crosscheck: {system.unquoted_line(message)}") }

// An empty export is a finding too, so no day passes with one.
spec fn exit_code_for(shown: Audit, listing: Listing) -> Int {
  if shown.is_clean() and every source in listing.sources { source.entry_count > 0 } {
    0
  } else {
    1
  }
}

fn main() -> u8 {
  // The audit is of the fleet that was read, and there's no report if the folder was refused.
  claim before audit.of(audited, _) {
    last ingest.read_folder returned day and identical(audited, day.1)
  }

  claim before audit.of(_, checks_limits) {
    last cli.read<Options> returned options and checks_limits == options.limits
  }

  claim before io.with_stdout(_) { audit.of returned _ }
  claim never uses Stdout except [io.with_stdout, cli.read, cli.report]
  claim if ingest.read_folder failed _ { result == 2 }

  // The report is of the whole audit, or with --truck, of what's left once that's narrowed.
  claim before one_truck.narrow(given, typed) {
    last audit.of returned whole
      and identical(given, whole)
      and last cli.read<Options> returned options
      and options.truck == typed
  }

  claim before report.render(shown, _, _) {
    last cli.read<Options> returned options
      and if options.truck is none {
        last audit.of returned whole and identical(shown, whole)
      } else {
        last one_truck.narrow returned some(narrowed) and identical(shown, narrowed)
      }
  }

  claim if one_truck.narrow returned none { result == 2 and io.with_stdout never called }

  // A valid command line always leads to a refusal or a report.
  claim cli.read called
  claim after cli.read(_, _, _, _, _) returned _ { ingest.read_folder called }
  claim after ingest.read_folder(_) returned _ {
    audit.of returned _ and (io.with_stdout called or one_truck.narrow returned none)
  }

  // Unless the report was lost, the exit code says whether it has any findings.
  claim every ingest.read_folder(_) returned day {
    if io.with_stdout failed _ {
      result == 3
    } else if one_truck.narrow called {
      every one_truck.narrow(_, _) returned found {
        if found is some(narrowed) { result == exit_code_for(narrowed, day.0) }
      }
    } else {
      every audit.of(_, _) returned whole { result == exit_code_for(whole, day.0) }
    }
  }

  options = cli.read<Options>("crosscheck", reject_repeats: true) catch e { return cli.report(e) }
  (listing, fleet) = ingest.read_folder(options.folder.path()) catch refused {
    for reason in refused.reasons { complain(reason) }
    return exit_no_report
  }

  var checked = audit.of(fleet, options.limits)
  if options.truck is some(name) {
    checked = one_truck.narrow(checked, name) else {
      // The officer is shown what they typed, and not the name that it was read as. It's only
      // tidied, which keeps it to one line.
      complain("no entries for truck {names.tidy(name)}")
      return exit_no_report
    }
  }

  io.with_stdout(print => print(report.render(checked, listing, options.timeline))) catch e {
    complain("the report is incomplete: {e}")
    return exit_output_lost
  }

  if report.finding_count(checked, listing) == 0 { 0 } else { exit_findings }
}
