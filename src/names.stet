// The rule for the name of a driver, a truck or a shift, whether it's in an export or in --truck:
// - `read` turns what was typed into a name.
// - Two names match just if they have the same `key`.
// - `unify` gives names that match one spelling, so that the audit can compare them exactly.
import unicode
import ./entry { Entry, Row }

// Returns the name as it's seen, and tidied. That's empty if the name is blank.
pub fn read(typed: Str) -> Text {
  seen = as_seen(typed)

  // Tidying is slow, and most names don't need it.
  if is_plain(seen) { return seen }

  // Dropping a control character can bring a letter and its accent together.
  unicode.nfc(tidy(seen))
}

// Leaves out the differences that a reader can't see, or one driver could pass for two. An export's
// other cells take just this step.
pub fn as_seen(typed: Str) -> Text {
  if typed.is_ascii() { return unicode.trim(typed) }
  var seen = ""
  for char in typed.chars {
    if unicode.is_default_ignorable(char) { continue }
    seen.push_char(if unicode.category(char) is :space_separator { ' ' } else { char })
  }

  unicode.nfc(unicode.trim(seen))
}

// It has only ASCII that can be printed, and no space after another.
fn is_plain(name: Str) -> Bool {
  for at, byte in name.bytes {
    if byte is not ' '..='~' or (byte == ' ' and name.get(at + 1) == ' ') { return false }
  }

  true
}

// Drops control characters, apart from tabs and line breaks, and leaves one space between words.
pub fn tidy(name: Str) -> Text {
  var kept = ""
  for char in name.chars {
    if char.is_space() or unicode.category(char) is not :control { kept.push_char(char) }
  }

  unicode.words(kept).join(" ")
}

// Names that differ only in capitals have the same key. Turkish pairs ı with I and i with İ,
// which `name_key` alone would keep apart.
pub fn key(name: Str) -> Text {
  unicode.name_key(unicode.upper(name)).replace("i\u{307}", "i")
}

type Column = driver | truck | shift

fn name_in(entry: Entry, column: Column) -> Str {
  match column {
    :driver => entry.driver
    :truck => entry.truck
    :shift => entry.shift
  }
}

// Respells each name as the earliest entry spells it in that column. It needs the whole folder's.
pub fn unify(entries: [Entry]) -> List<Entry> {
  // No entry is lost, and only its names can change.
  claim result.size == entries.size
  claim every at, entry in entries {
    Row { ..result[at], driver: entry.driver, truck: entry.truck, shift: entry.shift }
      == Row { ..entry }
  }

  // Two names end up the same just if they have the same key.
  claim every column: Column {
    every i in 0..entries.size {
      every j in 0..entries.size {
        (name_in(result[i], column) == name_in(result[j], column))
          == (key(name_in(entries[i], column)) == key(name_in(entries[j], column)))
      }
    }
  }

  drivers = spellings(entries, :driver)
  trucks = spellings(entries, :truck)
  shifts = spellings(entries, :shift)
  entries.map(entry => {
    driver = printed(drivers, entry.driver)
    truck = printed(trucks, entry.truck)
    shift = printed(shifts, entry.shift)
    is_unchanged = driver == entry.driver and truck == entry.truck and shift == entry.shift
    if is_unchanged { entry } else { Frozen.of(Row { ..entry, driver, truck, shift }) }
  })
}

fn printed(spellings: Map<Text, Text>, typed: Str) -> Str {
  spellings.get(typed) else panic("every name in the entries has a spelling")
}

// Maps each way that a name was typed to the way that it's printed.
fn spellings(entries: [Entry], column: Column) -> Map<Text, Text> {
  claim every typed, shown in result { key(shown) == key(typed) }
  claim every a, shown_a in result {
    every b, shown_b in result { key(a) != key(b) or shown_a == shown_b }
  }

  // A key is slow to work out, so that's done once for each spelling and not for each entry.
  var firsts = Map<Str, Entry>()
  for entry in entries {
    edit first = firsts.get_or_insert(name_in(entry, column), entry)
    if entry.order() < first.order() { first = entry }
  }

  var by_key = Map<Text, Text>(), by_typed = Map<Text, Text>()
  for first in firsts.values().sorted_by(entry => entry.order()) {
    invariant every known, shown in by_key { key(shown) == known }
    invariant every known, shown in by_typed { by_key.get(key(known)) == shown }

    typed = name_in(first, column)
    by_typed[typed] = by_key.get_or_insert(key(typed), typed)
  }

  by_typed
}
