// Reads the entries in one exported CSV file.
import csv
import time
import ./entry { Entry, Motion, Row, Status }
import ./names
import ./span { Minute, Span }

const columns: [Str; 8] = ["driver", "truck", "shift", "start", "end", "status", "aboard", "motion"]
const line_ends = ascii_set("\r\n")

pub data Mistake { line: Int, message: Text }
pub data Export { entries: List<Entry> = [], mistakes: List<Mistake> = [] }

type Invalid { message: Text }

// One row's cells, and the names of their columns.
type Record { header: [Text], cells: [Text] }

// Carries on after an invalid row, so that one run shows all that has to be mended.
pub fn parse(file: Str, text: Str) -> Export {
  var export = Export {}
  add_rows(edit export, file, text) catch e {
    export.mistakes.push(Mistake { line: e.line, message: "{e.kind.message()}" })
  }

  export
}

fn add_rows(edit export: Export, file: Str, text: Str) {
  // A named reader would stop for good at the first row of the wrong length.
  var reader = csv.reader(text, ',')

  // If there's no header, the row is left blank, and so lacks every column.
  header_line = if next_row(edit reader) { reader.line } else { 1 }
  header = reader.row.map(name => names.as_seen(name).lower_ascii())
  check_header(header) catch e {
    export.mistakes.push(Mistake { line: header_line, message: e.message })
    return
  }

  check_no_hidden_row(Record { header, cells: reader.row }) catch e {
    export.mistakes.push(Mistake { line: header_line, message: e.message })
  }

  while next_row(edit reader) {
    row = read_row(Record { header, cells: reader.row }, file, reader.line) catch e {
      export.mistakes.push(Mistake { line: reader.line, message: e.message })
      continue
    }

    export.entries.push(Frozen.of(row))
  }
}

// Skips blank rows, since spreadsheets write a row of commas for a blank line. Returns false if no
// other row is left.
fn next_row(edit reader: csv.Reader) -> Bool {
  while reader.next() {
    if not reader.row.all(cell => cell.is_blank()) { return true }
  }

  false
}

fn check_header(header: [Text]) {
  if columns.any(column => header.count(name => name == column) > 1) {
    fail Invalid { message: "two columns have the same name" }
  }

  missing = columns.filter(column => not header.any(name => name == column))
  if not missing.is_empty() {
    fail Invalid { message: "the header lacks {missing.join(", ")}" }
  }
}

// Two stray quotes in a column, such as ditto marks, make one valid cell of all that's between
// them, and leave the row with the right number of cells.
fn check_no_hidden_row(record: Record) {
  commas = record.header.size - 1
  if record.cells.any(cell => cell.find_in(line_ends) is not none and cell.count(",") >= commas) {
    fail Invalid { message: "a quoted cell seems to hold a whole row" }
  }
}

fn read_row(record: Record, file: Str, line: Int) -> Row {
  check_no_hidden_row(record)
  if record.cells.size != record.header.size {
    fail Invalid { message: "a row has a different number of cells than the header" }
  }

  driver = read_cell(record, "driver", names.read)
  truck = read_cell(record, "truck", names.read)
  shift = read_cell(record, "shift", names.read)
  (start, utc_offset) = read_time(record, "start")
  (end, _) = read_time(record, "end")
  if end <= start { fail Invalid { message: "end must be after start" } }

  status = Status.from_name(read_cell(record, "status").lower_ascii())
    else fail Invalid { message: "status must be driving, on_duty, sleeper or off_duty" }
  is_aboard = match read_cell(record, "aboard").lower_ascii() {
    "yes" => true
    "no" => false
    else => fail Invalid { message: "aboard must be yes or no" }
  }

  if not is_aboard and status is :driving | :sleeper {
    fail Invalid { message: "aboard must be yes when status is {status.name}" }
  }

  motion = Motion.from_name(read_cell(record, "motion").lower_ascii())
    else fail Invalid { message: "motion must be moving or stopped" }

  span = Span { start, end }
  Row { driver, truck, shift, span, status, is_aboard, motion, utc_offset, file, line }
}

fn read_cell(record: Record, column: Str, read: fn(Str) -> Text = names.as_seen) -> Text {
  at = record.header.find_where(name => name == column) else panic("the header has every column")
  cell = read(record.cells[at])
  if cell.is_empty() { fail Invalid { message: "{column} is blank" } }
  cell
}

// A time needs its offset, since a truck crosses time zones and drives through clock changes.
fn read_time(record: Record, column: Str) -> (Minute, time.Offset) {
  cell = read_cell(record, column)
  (timestamp, utc_offset) = time.Timestamp.parse_zoned(with_seconds(cell)) catch _ {
    fail Invalid {
      message: "{column} must be a time with its offset, as in 2027-01-06T08:30-06:00",
    }
  }

  (seconds, nanoseconds) = timestamp.to_parts()
  if seconds % 60 != 0 or nanoseconds != 0 {
    fail Invalid { message: "{column} must be a whole minute" }
  }

  (seconds / 60, utc_offset)
}

// RFC 3339 requires the seconds, which a log may leave out.
fn with_seconds(written: Str) -> Text {
  to_the_minute = written.first_bytes("2027-01-06T08:30".size)
  rest = written.trim_prefix(to_the_minute)
  if rest.starts_with(":") { written } else { "{to_the_minute}:00{rest}" }
}
