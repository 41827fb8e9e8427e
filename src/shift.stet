// Pairs co-drivers: those whose entries name the same truck and the same shift.
import ./entry { Entry }
import ./span { Span }

// `span` runs from the shift's first entry to its last, in any of its drivers' logs.
pub data Shift { name: Text, span: Span, drivers: List<Text> }

// Returns the shifts in one truck's entries, in order of first mention.
pub fn find_all(entries: [Entry]) -> List<Shift> {
  claim every entry in entries {
    any shift in result {
      shift.name == entry.shift
        and shift.drivers.has(entry.driver)
        and shift.span.start <= entry.span.start
        and entry.span.end <= shift.span.end
    }
  }

  var shifts = Map<Text, Shift>()
  for at, entry in entries {
    invariant every name, known in shifts { known.name == name }
    invariant every earlier in entries[..at] {
      shifts.get(earlier.shift) is some(known)
        and known.drivers.has(earlier.driver)
        and known.span.start <= earlier.span.start
        and earlier.span.end <= known.span.end
    }

    edit shift = shifts.get_or_insert_by(entry.shift, () => Shift {
      name: entry.shift,
      span: entry.span,
      drivers: [],
    })

    shift.span = shift.span.joined(entry.span)
    shift.drivers.push_unique(entry.driver)
  }

  shifts.map((_, shift) => Shift { ..shift, drivers: shift.drivers.sorted() })
}

pub fn Shift.is_team(self) -> Bool { @drivers.size == 2 }

// Who shares a truck with whom, across the fleet.
pub type Teams { by_truck_and_shift: Map<(Text, Text), (Text, Text)> = Map() }

pub fn Teams.new() -> Teams { Teams {} }

pub fn Teams.add(edit self, truck: Str, shifts: [Shift]) {
  for shift in shifts {
    if shift.drivers is [first, second] {
      @by_truck_and_shift[(truck, shift.name)] = (first, second)
    }
  }
}

// Returns none unless the entry's shift has exactly two drivers.
pub fn Teams.co_driver(self, entry: Entry) -> Text? {
  (first, second) = try @by_truck_and_shift.get((entry.truck, entry.shift))
  if first == entry.driver { second } else { first }
}
