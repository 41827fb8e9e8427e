// Pairs co-drivers: those whose entries name the same truck and the same shift.
import ./entry { Entry }
import ./fleet
import ./span { Span }

// `span` runs from the shift's first entry to its last, in any of its drivers' logs.
pub data Shift { name: Text, span: Span, drivers: List<Text> }

// The shift has the drivers of the entries that name it, each once, and just spans those entries.
pub spec fn Shift.sums_up(self, entries: [Entry]) -> Bool {
  @drivers.all_distinct(driver => driver)
    and every entry in entries {
      if entry.shift == @name {
        @drivers.has(entry.driver)
          and @span.start <= entry.span.start
          and entry.span.end <= @span.end
      }
    }
    and every driver in @drivers {
      any entry in entries { entry.shift == @name and entry.driver == driver }
    }
    and any entry in entries { entry.shift == @name and entry.span.start == @span.start }
    and any entry in entries { entry.shift == @name and entry.span.end == @span.end }
}

// There's one shift for each name in a truck's entries, and no other.
pub spec fn are_shifts_of(shifts: [Shift], entries: [Entry]) -> Bool {
  shifts.all_distinct(shift => shift.name)
    and every entry in entries {
      any shift in shifts { shift.name == entry.shift }
    }
    and every shift in shifts { shift.sums_up(entries) }
}

// Returns the shifts in one truck's entries, in order of first mention.
pub fn find_all(entries: [Entry]) -> List<Shift> {
  claim are_shifts_of(result, entries)

  var shifts = Map<Text, Shift>(), listed = Set<(Str, Str)>()
  for at, entry in entries {
    invariant every earlier in entries[..at] { shifts.has(earlier.shift) }
    invariant every name, known in shifts { known.name == name and known.sums_up(entries[..at]) }
    invariant every later in entries {
      listed.has((later.shift, later.driver))
        == (shifts.get(later.shift) is some(known) and known.drivers.has(later.driver))
    }

    edit shift = shifts.get_or_insert_by(entry.shift, () => Shift {
      name: entry.shift,
      span: entry.span,
      drivers: [],
    })

    shift.span = shift.span.joined(entry.span)
    if listed.add((entry.shift, entry.driver)) { shift.drivers.push(entry.driver) }
  }

  shifts.map((_, shift) => Shift { ..shift, drivers: shift.drivers.sorted() })
}

pub fn Shift.is_team(self) -> Bool { @drivers.size == 2 }

pub spec fn is_same_shift(a: Entry, b: Entry) -> Bool { a.truck == b.truck and a.shift == b.shift }

// `name` is the only other driver with an entry for the same truck and shift as `own`.
pub spec fn is_co_driver(name: Text, own: Entry, entries: [Entry]) -> Bool {
  name != own.driver
    and any entry in entries { is_same_shift(entry, own) and entry.driver == name }
    and every entry in entries {
      if is_same_shift(entry, own) { entry.driver == own.driver or entry.driver == name }
    }
}

// Who shares a truck with whom, across the fleet.
pub type Teams { by_truck_and_shift: Map<(Text, Text), (Text, Text)> = Map() }

// `co_driver` gives each entry's co-driver if it has one, and otherwise none.
pub spec fn Teams.are_right_for(self, entries: [Entry]) -> Bool {
  every own in entries { @is_right_for(own, entries) }
}

pub spec fn Teams.is_right_for(self, own: Entry, entries: [Entry]) -> Bool {
  match @co_driver(own) {
    some(name) => is_co_driver(name, own, entries)
    none => every other in entries { not is_co_driver(other.driver, own, entries) }
  }
}

pub spec fn Teams.pair(self, truck: Text, shift: Text) -> (Text, Text)? {
  @by_truck_and_shift.get((truck, shift))
}

// It has the drivers of those of the truck's shifts that are teams, and none for the others.
pub spec fn Teams.knows(self, truck: Text, shifts: [Shift]) -> Bool {
  every shift in shifts {
    match @pair(truck, shift.name) {
      some((first, second)) => shift.drivers == [first, second]
      none => shift.drivers.size != 2
    }
  }
}

pub fn Teams.new() -> Teams {
  claim every truck: Text {
    every shift: Text { result.pair(truck, shift) is none }
  }

  Teams {}
}

pub fn Teams.add(edit self, truck: Text, shifts: [Shift]) {
  proved require shifts.all_distinct(shift => shift.name)
  proved require every shift in shifts { @pair(truck, shift.name) is none }
  claim @knows(truck, shifts)
  claim every other: Text {
    every shift: Text {
      other == truck or @pair(other, shift) == (old self).pair(other, shift)
    }
  }

  for at, shift in shifts {
    invariant every later in shifts[at..] { @pair(truck, later.name) is none }

    if shift.drivers is [first, second] {
      @by_truck_and_shift[(truck, shift.name)] = (first, second)
    }
  }
}

// Returns none unless the entry's shift has exactly two drivers.
pub fn Teams.co_driver(self, entry: Entry) -> Text? {
  (first, second) = try @by_truck_and_shift.get((entry.truck, entry.shift))
  if first == entry.driver { second } else { first }
}

pub proof fn finds_co_driver(teams: Teams, shifts: [Shift], own: Entry, entries: [Entry]) {
  require entries.has(own)
  require are_shifts_of(shifts, fleet.on_truck(entries, own.truck))
    and teams.knows(own.truck, shifts)
  claim teams.is_right_for(own, entries)

  if shifts.first_where(shift => shift.name == own.shift) is some(shift) {
    has_just_the_crew(shift, own, entries)
    prove shift.drivers.has(own.driver)
    prove shift.drivers.all_distinct(driver => driver)
    if shift.drivers.size > 2 {
      prove shift.drivers[0] != shift.drivers[1]
        and shift.drivers[1] != shift.drivers[2]
        and shift.drivers[2] != shift.drivers[0]
    }
  }
}

proof fn has_just_the_crew(shift: Shift, own: Entry, entries: [Entry]) {
  require shift.name == own.shift and shift.sums_up(fleet.on_truck(entries, own.truck))
  claim every entry in entries {
    if is_same_shift(entry, own) { shift.drivers.has(entry.driver) }
  }

  claim every driver in shift.drivers {
    any entry in entries { is_same_shift(entry, own) and entry.driver == driver }
  }
}
