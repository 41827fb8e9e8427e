// Pairs co-drivers: those whose entries name the same truck and the same shift, with no long hole
// between them.
part proofs/shift

import ./entry { Entry }
import ./fleet
import ./span { Span, are_in_order }

// A shift ends once this many minutes pass that no entry with its truck and name covers.
const long_hole_minutes = 8 * 60

// `span` runs from the shift's first entry to its last, in any of its drivers' logs.
pub data Shift { name: Text, span: Span, drivers: List<Text> }

// `entry` is one of the truck's.
pub spec fn Shift.has(self, entry: Entry) -> Bool {
  entry.shift == @name and @span.has(entry.span.start)
}

// The entry covers none of the 8 hours that begin at `from`.
spec fn misses(entry: Entry, from: Int) -> Bool {
  entry.span.end <= from or from + 8 * 60 <= entry.span.start
}

// None of a truck's entries with this shift name covers any of the 8 hours that begin at `from`.
pub spec fn is_long_hole(entries: [Entry], name: Text, from: Int) -> Bool {
  every entry in entries { entry.shift != name or misses(entry, from) }
}

// The shift has the drivers of its entries, each once, and just spans those entries. There's a
// long hole on either side of it, and none in it.
pub spec fn Shift.sums_up(self, entries: [Entry]) -> Bool {
  @drivers.all_distinct(driver => driver)
    and every entry in entries {
      if @has(entry) { @drivers.has(entry.driver) and entry.span.end <= @span.end }
    }
    and every driver in @drivers {
      any entry in entries { @has(entry) and entry.driver == driver }
    }
    and any entry in entries { @has(entry) and entry.span.start == @span.start }
    and any entry in entries { @has(entry) and entry.span.end == @span.end }
    and is_long_hole(entries, @name, @span.start - 8 * 60)
    and is_long_hole(entries, @name, @span.end)
    and every from in @span.start..@span.end { not is_long_hole(entries, @name, from) }
}

// Shifts with the same name follow one another, so none is there twice.
pub spec fn are_apart(shifts: [Shift]) -> Bool {
  every later in 0..shifts.size {
    every first in 0..later {
      if shifts[first].name == shifts[later].name {
        shifts[first].span.end <= shifts[later].span.start
      }
    }
  }
}

// Each of a truck's entries is in just one shift, and there's no other shift.
pub spec fn are_shifts_of(shifts: [Shift], entries: [Entry]) -> Bool {
  are_apart(shifts)
    and every entry in entries {
      any shift in shifts { shift.has(entry) }
    }
    and every shift in shifts { shift.sums_up(entries) }
}

pub spec fn are_by_start(shifts: [Shift]) -> Bool {
  every i in 1..shifts.size { shifts[i - 1].span.start <= shifts[i].span.start }
}

// Returns the shifts in one truck's entries, in order of first mention.
pub fn find_all(entries: [Entry]) -> List<Shift> {
  proved require every i in 1..entries.size { entries[i - 1].span.start <= entries[i].span.start }
  claim are_shifts_of(result, entries)
  claim are_by_start(result)

  var shifts = List<Shift>(), latest = Map<Text, Size>(), listed = Set<(Size, Str)>()
  for done, entry in entries {
    invariant are_shifts_of(shifts, entries[..done])
    invariant are_by_start(shifts)
    invariant are_latest(latest, shifts)
    invariant every at: Size {
      every later in entries {
        listed.has((at, later.driver))
          == (at < shifts.size and shifts[at].drivers.has(later.driver))
      }
    }

    if latest.get(entry.shift) is some(at)
        and entry.span.start - shifts[at].span.end < long_hole_minutes {
      spec before = shifts
      shifts[at].span = shifts[at].span.joined(entry.span)
      if listed.add((at, entry.driver)) { shifts[at].drivers.push(entry.driver) }
      proof carries_on(before, shifts, at, entries[..done], entry)
    } else {
      shift = Shift { name: entry.shift, span: entry.span, drivers: [entry.driver] }
      proof begins(shifts, shift, entries[..done], entry)
      latest[entry.shift] = shifts.size
      listed.add((shifts.size, entry.driver))
      shifts.push(shift)
    }
  }

  sorted = shifts.map(shift => Shift { ..shift, drivers: shift.drivers.sorted() })
  prove every at in 0..shifts.size { sorted[at].sums_up(entries) } by {
    order_is_ignored(shifts[at], sorted[at], entries)
  }

  sorted
}

pub fn Shift.is_team(self) -> Bool { @drivers.size == 2 }

pub spec fn times_of(shifts: [Shift], driver: Text) -> [Span] {
  shifts.filter(shift => shift.drivers.has(driver)).map(shift => shift.span)
}

// Returns the times of each driver's shifts.
pub fn by_driver(shifts: [Shift]) -> Map<Text, List<Span>> {
  proved require every shift in shifts { shift.drivers.all_distinct(driver => driver) }
  claim every name: Text { (result.get(name) else []) == times_of(shifts, name) }

  var spans = Map<Text, List<Span>>()
  for done, shift in shifts {
    invariant every name: Text { (spans.get(name) else []) == times_of(shifts[..done], name) }

    for nth, driver in shift.drivers {
      invariant every name: Text {
        (spans.get(name) else [])
          == times_of(shifts[..done], name)
            + if shift.drivers[..nth].has(name) { [shift.span] } else { [] }
      }

      spans.get_or_insert(driver, []).push(shift.span)
    }
  }

  spans
}

// They name the same truck and shift, and there's no long hole between them.
pub spec fn is_same_shift(a: Entry, b: Entry, entries: [Entry]) -> Bool {
  a.truck == b.truck
    and a.shift == b.shift
    and every from in min(a.span.start, b.span.start)..max(a.span.start, b.span.start) {
      not is_long_hole(fleet.on_truck(entries, b.truck), b.shift, from)
    }
}

// `name` is the only other driver with an entry for the same shift as `own`.
pub spec fn is_co_driver(name: Text, own: Entry, entries: [Entry]) -> Bool {
  name != own.driver
    and any entry in entries { is_same_shift(entry, own, entries) and entry.driver == name }
    and every entry in entries {
      if is_same_shift(entry, own, entries) { entry.driver == own.driver or entry.driver == name }
    }
}

// Who shares a truck with whom, across the fleet.
pub type Teams { by_truck_and_name: Map<(Text, Text), List<Shift>> = Map() }
  claim every _, shifts in @by_truck_and_name { are_in_order(shifts.map(shift => shift.span)) }

// `co_driver` gives each entry's co-driver if it has one, and otherwise none.
pub spec fn Teams.are_right_for(self, entries: [Entry]) -> Bool {
  every own in entries { @is_right_for(own, entries) }
}

pub spec fn Teams.is_right_for(self, own: Entry, entries: [Entry]) -> Bool {
  match @co_driver(own) {
    some(name) => is_co_driver(name, own, entries)
    none => every other in entries { not is_co_driver(other.driver, own, entries) }
  }
}

pub spec fn Teams.named(self, truck: Text, name: Text) -> [Shift] {
  @by_truck_and_name.get((truck, name)) else []
}

pub spec fn Teams.knows(self, truck: Text, shifts: [Shift]) -> Bool {
  every shift in shifts { @named(truck, shift.name).has(shift) }
}

pub fn Teams.new() -> Teams {
  claim every truck: Text {
    every name: Text { result.named(truck, name).is_empty() }
  }

  Teams {}
}

pub fn Teams.add(edit self, truck: Text, shifts: [Shift]) {
  proved require are_apart(shifts)
  proved require every shift in shifts { @named(truck, shift.name).is_empty() }
  claim @knows(truck, shifts)
  claim every other: Text {
    every name: Text {
      other == truck or @named(other, name) == (old self).named(other, name)
    }
  }

  for at, shift in shifts {
    invariant every later in shifts[at..] {
      every known in @named(truck, later.name) { known.span.end <= later.span.start }
    }

    @by_truck_and_name.get_or_insert((truck, shift.name), []).push(shift)
  }
}

// Returns none unless the entry's shift has exactly two drivers.
pub fn Teams.co_driver(self, entry: Entry) -> Text? {
  shifts = try @by_truck_and_name.get((entry.truck, entry.shift))
  shift = try shifts.get(shifts.partition_point(shift => shift.span.end <= entry.span.start))
  [first, second] = shift.drivers else return none
  if first == entry.driver { second } else { first }
}
