// Reads a folder of exports at once. Each has its own task, which sends its entries to the one task
// that owns the fleet.
import io
import tasks
import server/mailbox
import ./entry { Entry }
import ./export
import ./fleet { Fleet }
import ./names

// A large fleet has more logs than a process may have open.
const max_open_files = 64

// The owner's reply is the number of entries that it filed.
shared port Inbox = mailbox.Mailbox<List<Entry>, Size>

pub data Source { file: Text, entry_count: Size }

pub fn Source.is_empty(self) -> Bool { @entry_count == 0 }

// All that's in the folder and isn't hidden, in order of name.
pub data Listing { sources: List<Source>, unread: List<Text> }

// Each reason names a file, and a line if it has one.
pub data Refused { reasons: List<Text> } where not reasons.is_empty()

type Outcome = filed(Source) | refused(Refused) | subfolder

// Fails unless every export can be read in full, since a report on part of them would mislead.
pub fn read_folder(folder: Path) -> (Listing, Fleet) {
  claim if succeeds { read_export never failed }

  // Nothing in the folder goes unmentioned, unless it's hidden.
  claim if succeeds {
    any io.list_names(_) returned listed {
      every name in listed {
        name.starts_with(".")
          or result.0.unread.has(name)
          or any source in result.0.sources { source.file == name }
      }
    }
  }

  listed = io.list_names(folder) catch e { fail Refused { reasons: [e.unquoted()] } }

  // Hidden files are skipped, since editors and file systems leave them beside the real ones.
  visible = listed.filter(name => not name.starts_with("."))
  (fleet, outcomes) = with Inbox = mailbox.new() {
    tasks.all(
      () => own_fleet(),
      () => read_exports(folder, visible.filter(name => is_export(name))),
    )
  }

  var sources = List<Source>(), reasons = List<Text>()
  for at, outcome in outcomes {
    invariant if reasons.is_empty() {
      every earlier in outcomes[..at] { earlier is not :refused(_) }
    }

    match outcome {
      :filed(source) => sources.push(source)
      :refused(refused) => reasons.extend(refused.reasons)
      :subfolder => {}
    }
  }

  if not reasons.is_empty() { fail Refused { reasons } }
  if sources.all(source => source.is_empty()) {
    fail Refused { reasons: ["the folder has no .csv file with an entry in it"] }
  }

  filed = Set.of(sources.map(source => source.file))
  (Listing { sources, unread: visible.filter(name => not filed.has(name)) }, fleet)
}

fn is_export(name: Str) -> Bool { name.lower_ascii().ends_with(".csv") }

// Returns once the inbox is closed. No name's spelling is known until then.
fn own_fleet() -> Fleet {
  var received = List<Entry>()
  mailbox.serve(Inbox, entries => {
    received.extend(entries)
    entries.size
  })

  var fleet = Fleet.new()
  fleet.add(names.unify(received))
  fleet
}

// A refusal is kept as a value, so that it doesn't cancel the other readers and hide their
// mistakes.
fn read_exports(folder: Path, files: [Text]) -> List<Outcome> {
  claim if result.all(outcome => outcome is not :refused(_)) { read_export never failed }
  claim if succeeds { read_export.calls.size == files.size }

  outcomes = tasks.map(files, max_tasks: max_open_files, file => {
    read_export(folder, file) catch refused { Outcome.refused(refused) }
  })

  Inbox.close()
  outcomes
}

fn read_export(folder: Path, file: Str) -> Outcome {
  // An export is filed only if it was read with no mistake, and the owner took all its entries.
  claim if succeeds and result is not :subfolder {
    any io.read_text(_, _) returned text {
      any export.parse(_, parsed_text) returned parsed {
        parsed_text == text
          and parsed.mistakes.is_empty()
          and any mailbox.call<List<Entry>, Size>(request: sent) returned _ {
            sent == parsed.entries
          }
      }
    }
  }

  claim if succeeds and result is :subfolder {
    io.read_text failed io.Error { reason: :is_folder, .. }
  }

  text = io.read_text("{folder}/{file}") catch e {
    if e.reason is :is_folder { return :subfolder }
    fail Refused { reasons: [e.unquoted()] }
  }

  parsed = export.parse(file, text)
  if not parsed.mistakes.is_empty() {
    fail Refused {
      reasons: parsed.mistakes.map(mistake => "{file}:{mistake.line}: {mistake.message}"),
    }
  }

  entry_count = mailbox.call(Inbox, parsed.entries) catch e {
    fail Refused { reasons: ["{file}: {e}"] }
  }

  :filed(Source { file, entry_count })
}
