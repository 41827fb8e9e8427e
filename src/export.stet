// Reads the entries in one exported CSV file.
import csv
import time
import unicode
import ./entry { Entry, Motion, Row, Status }
import ./span { Minute, Span }

const columns: [Str; 8] = ["driver", "truck", "shift", "start", "end", "status", "aboard", "motion"]

pub data Mistake { line: Int, message: Text }
pub data Export { entries: List<Entry> = [], mistakes: List<Mistake> = [] }

type Invalid { message: Text }

// Carries on after an invalid row, so that one run shows all that has to be mended.
pub fn parse(file: Str, text: Str) -> Export {
  var export = Export {}
  add_rows(edit export, file, text) catch e {
    export.mistakes.push(Mistake { line: e.line, message: "{e.kind.message()}" })
  }

  export
}

fn add_rows(edit export: Export, file: Str, text: Str) {
  var reader = csv.named_reader(text, ',')
  reader.rename_columns(name => name.trim().lower_ascii())
  missing = columns.filter(column => not reader.names.any(name => name == column))
  if not missing.is_empty() {
    export.mistakes.push(Mistake { line: 1, message: "the header lacks {missing.join(", ")}" })
    return
  }

  while reader.next() {
    // Spreadsheets write a row of commas for a blank line.
    if reader.row.all(cell => cell.is_blank()) { continue }
    row = read_row(reader, file) catch e {
      export.mistakes.push(Mistake { line: reader.line, message: e.message })
      continue
    }

    export.entries.push(Frozen.of(row))
  }
}

fn read_row(reader: csv.Reader, file: Str) -> Row {
  driver = read_cell(reader, "driver")
  truck = read_cell(reader, "truck")
  shift = read_cell(reader, "shift")
  (start, utc_offset) = read_time(reader, "start")
  (end, _) = read_time(reader, "end")
  if end <= start { fail Invalid { message: "end must be after start" } }

  status = Status.from_name(read_cell(reader, "status").lower_ascii())
    else fail Invalid { message: "status must be driving, on_duty, sleeper or off_duty" }
  is_aboard = match read_cell(reader, "aboard").lower_ascii() {
    "yes" => true
    "no" => false
    else => fail Invalid { message: "aboard must be yes or no" }
  }

  if not is_aboard and status is :driving | :sleeper {
    fail Invalid { message: "aboard must be yes when status is {status.name}" }
  }

  motion = Motion.from_name(read_cell(reader, "motion").lower_ascii())
    else fail Invalid { message: "motion must be moving or stopped" }

  span = Span { start, end }
  Row { driver, truck, shift, span, status, is_aboard, motion, utc_offset, file, line: reader.line }
}

fn read_cell(reader: csv.Reader, column: Str) -> Text {
  cell = as_seen(reader.get(column) else panic("the header has every column"))
  if cell.is_empty() { fail Invalid { message: "{column} is blank" } }
  cell
}

// Leaves out the differences that a reader can't see, or one driver could pass for two.
fn as_seen(cell: Str) -> Text {
  if cell.is_ascii() { return unicode.trim(cell) }
  var seen = ""
  for char in cell.chars {
    if unicode.is_default_ignorable(char) { continue }
    seen.push_char(if unicode.category(char) is :space_separator { ' ' } else { char })
  }

  unicode.nfc(unicode.trim(seen))
}

// A time needs its offset, since a truck crosses time zones and drives through clock changes.
fn read_time(reader: csv.Reader, column: Str) -> (Minute, time.Offset) {
  cell = read_cell(reader, column)
  (timestamp, utc_offset) = time.Timestamp.parse_zoned(with_seconds(cell)) catch _ {
    fail Invalid {
      message: "{column} must be a time with its offset, as in 2027-01-06T08:30-06:00",
    }
  }

  (seconds, nanoseconds) = timestamp.to_parts()
  if seconds % 60 != 0 or nanoseconds != 0 {
    fail Invalid { message: "{column} must be a whole minute" }
  }

  (seconds / 60, utc_offset)
}

// RFC 3339 requires the seconds, which a log may leave out.
fn with_seconds(written: Str) -> Text {
  to_the_minute = written.first_bytes("2027-01-06T08:30".size)
  rest = written.trim_prefix(to_the_minute)
  if rest.starts_with(":") { written } else { "{to_the_minute}:00{rest}" }
}
