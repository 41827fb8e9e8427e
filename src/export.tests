import random

const header = "driver,truck,shift,start,end,status,aboard,motion\n"
const row = "Ann,T1,day,1970-01-01T01:00Z,1970-01-01T02:00Z,driving,yes,moving\n"
const wrong_length = "a row has a different number of cells than the header"

fn mistakes_in(text: Str) -> List<Text> {
  parse("a.csv", text).mistakes.map(mistake => "{mistake.line}: {mistake.message}")
}

fn mistakes_with(old_text: Str, new_text: Str) -> List<Text> {
  mistakes_in(header + row.replace(old_text, new_text))
}

test "a row becomes an entry" {
  export = parse("a.csv", header + row)
  expect export.mistakes.is_empty()
  expect export.entries.map(entry => entry.value) == [
    Row {
      driver: "Ann",
      truck: "T1",
      shift: "day",
      span: Span { start: 60, end: 120 },
      status: :driving,
      is_aboard: true,
      motion: :moving,
      utc_offset: 0,
      file: "a.csv",
      line: 2,
    },
  ]
}

test "a spreadsheet's habits are accepted" {
  export = parse(
    "a.csv",
    "\u{feff}Motion, Aboard,Status,End,Start,Shift,Truck,Driver,Remarks\r\n"
      + ",,,,,,,,\r\n"
      + "Stopped, No ,Off_Duty,1970-01-01 02:00:00Z,1969-12-31T19:00-06:00,day,T1,\"Lee, Ann \",\r\n",
  )
  expect export.mistakes.is_empty()
  expect export.entries.map(entry => entry.value) == [
    Row {
      driver: "Lee, Ann",
      truck: "T1",
      shift: "day",
      span: Span { start: 60, end: 120 },
      status: :off_duty,
      is_aboard: false,
      motion: :stopped,
      utc_offset: -360,
      file: "a.csv",
      line: 3,
    },
  ]
}

// What a reader sees, and two ways to type it.
table Glyph | usual: Str | other: Str {
  small_e   | "e"        | "e"
  capital_e | "E"        | "E"
  acute_e   | "\u{e9}"   | "e\u{301}"
  angstrom  | "\u{c5}"   | "\u{212b}"
  hangul    | "\u{ac00}" | "\u{1100}\u{1161}"
  space     | " "        | "\u{a0}"
  narrow    | " "        | "\u{202f}"
}

table Unseen  | text: Str {
  nothing     | ""
  soft_hyphen | "\u{ad}"
  zero_width  | "\u{200b}"
  direction   | "\u{200e}"
  order_mark  | "\u{feff}"
}

data Keystroke { glyph: Glyph, is_usual: Bool, after: Unseen }

test "a name is what a reader sees, however it was typed" (lead: Unseen, keys: List<Keystroke>) {
  var typed = "{lead.text}", seen = ""
  for key in keys {
    typed.add("{if key.is_usual { key.glyph.usual } else { key.glyph.other }}{key.after.text}")
    seen.add(key.glyph.usual)
  }

  text = header + row.replace("Ann,T1,day", "{typed},{typed},{typed}")
  name = seen.words().list().join(" ")
  if name.is_empty() {
    expect mistakes_in(text) == ["2: driver is blank"]
  } else {
    expect parse("a.csv", text).entries.map(entry => "{entry.driver},{entry.truck},{entry.shift}")
      == ["{name},{name},{name}"]
  }
}

// All of Unicode's tabs and line breaks, and some of its spaces.
const spaces = " \t\n\u{b}\u{c}\r\u{85}\u{a0}\u{2028}\u{2029}\u{3000}"

test "each control character in a name is a space, or is dropped" {
  code = if each(true, false) { each(0..=0x1f) } else { each(0x7f..=0x9f) }
  control = Char.of(u32(code)) else panic("it's a character")
  between = if spaces.contains("{control}") { " " } else { "" }
  expect name_read("{control}A{control}B{control}") == "A{between}B"
}

table Word | before: Str | after: Str | seen: Str {
  ascii    | "Le"        | "e"        | "Lee"
  accented | "Jose"      | "\u{301}"  | "Jos\u{e9}"
}

table Noise  | text: Str {
  nothing    | ""
  null       | "\u{0}"
  escape     | "\u{1b}"
  delete     | "\u{7f}"
  high       | "\u{9b}"
  zero_width | "\u{200b}"
}

type SpaceAt = Int where 0 <= it <= 10
data Spacing { first: (SpaceAt, Noise), more: List<(SpaceAt, Noise)> }

fn Spacing.text(self) -> Text {
  ([@first] + @more).map(((at, noise)) => "{spaces.char_list()[at]}{noise.text}").join("")
}

test "a name is its words with one space between them, whatever else was typed" (
  lead: Spacing,
  words: List<(Word, Noise, Spacing)>,
) {
  typed = words.map(((word, noise, gap)) => "{word.before}{noise.text}{word.after}{gap.text()}")
  expect name_read(lead.text() + typed.join(""))
    == words.map(((word, _, _)) => "{word.seen}").join(" ")
}

// Types a name in each of the three columns, and returns how it's read. That's "" if it's blank.
fn name_read(typed: Str) -> Text {
  (column, usual) = each(("driver", "Ann"), ("truck", "T1"), ("shift", "day"))
  text = header + row.replace(usual, "\"{typed}\"")
  [entry] = parse("a.csv", text).entries else {
    expect mistakes_in(text) == ["2: {column} is blank"]
    return ""
  }

  name = match column {
    "driver" => entry.driver
    "truck" => entry.truck
    else => entry.shift
  }

  expect not name.is_empty()
  name
}

test "a cell that isn't a name keeps its control characters and its spaces" {
  expect mistakes_with("yes", "yes\u{0}") == ["2: aboard must be yes or no"]
  expect mistakes_with("01T01", each("01  01", "01\t01"))
    == ["2: start must be a time with its offset, as in 2027-01-06T08:30-06:00"]
  expect mistakes_in(header.replace("truck", "truck\u{0}")) == ["1: the header lacks truck"]
}

test "columns that aren't used may share a name" {
  export = parse("a.csv", header.replace("\n", ",note,Note\n") + row.replace("\n", ",a,b\n"))
  expect export == parse("a.csv", header + row)
}

table Extra | title: Str {
  note      | "note"
  big_note  | " Note"
  untitled  | ""
  status    | "Status"
}

test "only a repeat of a column that's used can change what a row says" (
  extras: List<Extra>,
  seed: u64,
) {
  names = header.trim().split(',').list()
  cells = row.trim().split(',').list()
  var pairs = List.filled_by(names.size, at => (names[at], cells[at]))
  for extra in extras { pairs.push((extra.title, "sleeper")) }
  var generator = random.new(seed)
  generator.shuffle(edit pairs)

  text = "{pairs.map(pair => pair.0).join(",")}\n{pairs.map(pair => pair.1).join(",")}\n"
  if extras.has(:status) {
    expect mistakes_in(text) == ["1: two columns have the same name"]
  } else {
    expect parse("a.csv", text) == parse("a.csv", header + row)
  }
}

test "the first and last minutes of the calendar can be read" {
  text = row
    .replace("1970-01-01T01:00", "0000-01-01T00:00")
    .replace("1970-01-01T02:00", "9999-12-31T23:59")
  expect parse("a.csv", header + text).entries.map(entry => entry.span)
    == [Span { start: -1_036_120_320, end: 4_223_371_679 }]
}

test "each kind of invalid row is named" {
  expect mistakes_with("Ann", " ") == ["2: driver is blank"]
  expect mistakes_with("01:00Z", each("01:00", "25:00Z", "01:0é"))
    == ["2: start must be a time with its offset, as in 2027-01-06T08:30-06:00"]
  expect mistakes_with("02:00Z", each("02:00:30Z", "02:00:00.5Z"))
    == ["2: end must be a whole minute"]
  expect mistakes_with("02:00Z", each("01:00Z", "00:59Z")) == ["2: end must be after start"]
  expect mistakes_with("driving", "napping")
    == ["2: status must be driving, on_duty, sleeper or off_duty"]
  expect mistakes_with("yes", "maybe") == ["2: aboard must be yes or no"]
  expect mistakes_with("yes", "no") == ["2: aboard must be yes when status is driving"]
  expect mistakes_with("driving,yes", "sleeper,no")
    == ["2: aboard must be yes when status is sleeper"]
  expect mistakes_with("moving", "flying") == ["2: motion must be moving or stopped"]
}

test "reading goes on after an invalid row" {
  expect mistakes_in(header + row.replace("T1", "") + row + row.replace("day", ""))
    == ["2: truck is blank", "4: shift is blank"]
}

test "reading goes on after a row with too few cells" {
  expect mistakes_in(header + "Ann,T1\n" + row.replace("day", ""))
    == ["2: a row has a different number of cells than the header", "3: shift is blank"]
}

test "a row that's hidden in any cell is named, and reading goes on" {
  hidden = "a quoted cell seems to hold a whole row"
  invalid = row.replace("day", "")
  opened = row.replace("Ann", "\"Ann")
  expect mistakes_in(header + opened + row.replace(each("Ann", "day"), "x\"") + invalid)
    == ["2: {hidden}", "4: shift is blank"]
  expect mistakes_in((header + row).replace("\n", ",\"\n") + invalid.replace("\n", ",\n"))
    == ["1: {hidden}", "3: shift is blank"]
}

test "a line with nothing to see isn't a mistake" {
  expect mistakes_in(header + row + each(" \n", ",,\n")).is_empty()
}

test "a mistake in the header has the header's line" {
  expect mistakes_in("\n\n" + header.replace(",motion", "")) == ["3: the header lacks motion"]
}

test "a file that isn't an export is refused" {
  expect mistakes_in("driver,truck,shift,start,end,status\n")
    == ["1: the header lacks aboard, motion"]
  expect mistakes_in("").size == 1
  expect mistakes_in(header + "\"Ann") == ["2: a quote isn't closed"]
  expect mistakes_in(header + "Ann,T1\n").size == 1
}

// The kinds of line that can follow a header.
type Line = valid | invalid | short(Cells) | long | blank(Cells) | spaces
type Cells = Int where 1 <= it <= 7

test "each row is an entry or a mistake at its own line, whatever is around it" (
  lead: Cells,
  lines: List<Line>,
) {
  var text = "\n".repeat(lead - 1) + header, entries = List<Int>(), mistakes = List<Text>()
  for at, line in lines {
    number = lead + 1 + at
    text.add(match line {
      :valid => row
      :invalid => row.replace("day", "")
      :short(cells) => row.split(',').list()[..cells].join(",") + "\n"
      :long => "Lee," + row
      :blank(cells) => ",".repeat(2 * cells - 1) + "\n"
      :spaces => " \t\n"
    })

    match line {
      :valid => entries.push(number)
      :invalid => mistakes.push("{number}: shift is blank")
      :short(_) | :long => mistakes.push("{number}: {wrong_length}")
      :blank(_) | :spaces => {}
    }
  }

  expect mistakes_in(text) == mistakes
  expect parse("a.csv", text).entries.map(entry => entry.line) == entries
}

table Cell   | text: Str {
  empty      | ""
  space      | " "
  tab        | "\t"
  no_break   | "\u{a0}"
  zero_width | "\u{200b}"
  quoted     | "\"\""
  two_lines  | "\" \n\""
  word       | "x"
}

test "rows are skipped above the header just if they're skipped below it" (rows: List<List<Cell>>) {
  lines = rows.map(cells => cells.map(cell => cell.text).join(",") + "\n").join("")
  below = parse("a.csv", header + lines + row)
  above = parse("a.csv", lines + header + row)
  if rows.any(cells => cells.has(:word)) {
    expect not below.mistakes.is_empty() and not above.mistakes.is_empty()
  } else {
    expect above == below and above.mistakes.is_empty()
    expect above.entries.map(entry => entry.line) == [lines.count("\n") + 2]
  }
}

test "a damaged row is read or refused, and never dropped" (position: u16, damage: Text) {
  at = Int(position) % row.size
  export = parse("a.csv", header + row[..at] + damage + row[at + 1..])
  expect export.entries.size + export.mistakes.size >= 1
}

// Returns `line` with each remark as one more cell, at its place among the others.
fn with_remarks(line: Str, remarks: [(Place, Text)]) -> Text {
  var cells = line.trim().split(',').map(cell => "{cell}")
  for (place, remark) in remarks { cells.insert(place, remark) }
  cells.join(",") + "\n"
}

type Place = Int where 0 <= it <= 8

// What someone might type in a column of remarks, with no thought for CSV's quotes.
table Remark | text: Str {
  nothing    | ""
  ditto      | "\""
  opening    | "\"late"
  closing    | "6\""
  quoted     | "\"a,\nb\""
}

table Break | text: Str {
  lf        | "\n"
  cr_lf     | "\r\n"
  cr        | "\r"
}

fn expect_read_or_refused(text: Str, row_count: Int) {
  export = parse("a.csv", text)
  expect export.entries.size == row_count or not export.mistakes.is_empty()
}

test "every row is read or the export is refused, whatever quotes are in its remarks" (
  places: (Place, Place),
  remarks: List<(Remark, Remark)>,
) {
  var text = with_remarks(header, [(places.0, "note"), (places.1, "remark")])
  for at, (first, second) in remarks {
    text.add(with_remarks(row, [(places.0, first.text), (places.1, second.text)]))
    expect_read_or_refused(text, at + 1)
  }
}

test "no row is lost in the header's cell or a row's, however their lines end" (
  place: Place,
  title: Remark,
  lines: List<(Break, Remark)>,
) {
  var text: Text = with_remarks(header, [(place, title.text)]).trim_suffix("\n")
  for at, (line_break, remark) in lines {
    text.add(line_break.text + with_remarks(row, [(place, remark.text)]).trim_suffix("\n"))
    expect_read_or_refused(text, at + 1)
  }
}

type Commas = Int where 0 <= it <= 6

test "a remark is refused just if it has a line break and a row's commas" (
  place: Place,
  is_wide: Bool,
  commas: (Commas, Commas),
  line_break: Break?,
) {
  remark = "\"{",".repeat(commas.0)}{line_break?.text else " "}{",".repeat(commas.1)}\""
  extras: List<(Place, Text)> = if is_wide { [(0, "note")] } else { [] }
  text = with_remarks(header, extras + [(place, "remark")])
    + with_remarks(row, extras + [(place, remark)])
  if line_break is not none and commas.0 + commas.1 >= 8 + extras.size {
    expect mistakes_in(text) == ["2: a quoted cell seems to hold a whole row"]
  } else {
    expect parse("a.csv", text) == parse("a.csv", header + row)
  }
}
