// Reads a folder of exports.
import io
import ./export

pub data Source { file: Text, entry_count: Size }

// Each reason names a file, and a line if it has one.
pub data Refused { reasons: List<Text> }

// Fails unless every export can be read in full, since a report on part of them would mislead.
pub fn read_folder(folder: Path) -> List<Source> {
  names = io.list_names(folder) catch e { fail Refused { reasons: [e.unquoted()] } }
  var sources = List<Source>(), reasons = List<Text>()
  for file in names.filter(name => is_export(name)) {
    sources.push(read_export(folder, file) catch refused {
      reasons.extend(refused.reasons)
      continue
    })
  }

  if not reasons.is_empty() { fail Refused { reasons } }
  if sources.all(source => source.entry_count == 0) {
    fail Refused { reasons: ["the folder has no .csv file with an entry in it"] }
  }

  sources
}

// Hidden files are skipped, since editors and file systems leave them beside the real ones.
fn is_export(name: Str) -> Bool {
  name.lower_ascii().ends_with(".csv") and not name.starts_with(".")
}

fn read_export(folder: Path, file: Str) -> Source {
  text = io.read_text("{folder}/{file}") catch e { fail Refused { reasons: [e.unquoted()] } }
  parsed = export.parse(file, text)
  if not parsed.mistakes.is_empty() {
    fail Refused {
      reasons: parsed.mistakes.map(mistake => "{file}:{mistake.line}: {mistake.message}"),
    }
  }

  Source { file, entry_count: parsed.entries.size }
}
