part of shift

// `latest` has the position of the last shift with each name.
spec fn are_latest(latest: Map<Text, Size>, shifts: [Shift]) -> Bool {
  every name, at in latest { at < shifts.size and shifts[at].name == name }
    and every first in 0..shifts.size { latest.get(shifts[first].name) is some(at) and first <= at }
}

// An entry that comes after a long hole, or has a new name, begins a shift.
proof fn begins(shifts: [Shift], new: Shift, done: [Entry], entry: Entry) {
  require are_shifts_of(shifts, done)
  require every shift in shifts {
    shift.name != entry.shift or shift.span.end + 8 * 60 <= entry.span.start
  }

  require new.name == entry.shift and new.span == entry.span and new.drivers == [entry.driver]
  claim are_shifts_of(shifts + [new], done + [entry])
}

// Any other entry carries on the last shift with its name.
proof fn carries_on(before: [Shift], after: [Shift], at: Int, done: [Entry], entry: Entry) {
  require are_shifts_of(before, done)
  require every earlier in done { earlier.span.start <= entry.span.start }
  require 0 <= at < before.size and after.size == before.size
  require every other in 0..before.size { other == at or after[other] == before[other] }
  require every later in at + 1..before.size { before[later].name != entry.shift }
  require is_extended(before[at], after[at], entry)
  claim are_shifts_of(after, done + [entry])

  prove every other in 0..after.size { after[other].sums_up(done + [entry]) }
}

spec fn is_extended(before: Shift, after: Shift, entry: Entry) -> Bool {
  before.name == entry.shift
    and after.name == entry.shift
    and entry.span.start < before.span.end + 8 * 60
    and after.span == before.span.joined(entry.span)
    and after.drivers
      == if before.drivers.has(entry.driver) {
        before.drivers
      } else {
        before.drivers + [entry.driver]
      }
}

proof fn order_is_ignored(shift: Shift, sorted: Shift, entries: [Entry]) {
  require shift.sums_up(entries) and sorted.name == shift.name and sorted.span == shift.span
  require is_permutation(sorted.drivers, shift.drivers)
  claim sorted.sums_up(entries)
}

pub proof fn finds_co_driver(teams: Teams, shifts: [Shift], own: Entry, entries: [Entry]) {
  require entries.has(own)
  require are_shifts_of(shifts, fleet.on_truck(entries, own.truck))
    and teams.knows(own.truck, shifts)
  claim teams.is_right_for(own, entries)

  if shifts.first_where(shift => shift.has(own)) is some(shift) {
    has_just_the_crew(shift, own, entries)
    looks_up(teams, shift, own)
    prove shift.drivers.has(own.driver)
    prove shift.drivers.all_distinct(driver => driver)
    if shift.drivers.size > 2 {
      prove shift.drivers[0] != shift.drivers[1]
        and shift.drivers[1] != shift.drivers[2]
        and shift.drivers[2] != shift.drivers[0]
    }
  }
}

proof fn looks_up(teams: Teams, shift: Shift, own: Entry) {
  require shift.has(own) and teams.named(own.truck, own.shift).has(shift)
  claim match teams.co_driver(own) {
    some(name) => shift.drivers.size == 2
      and name == shift.drivers[if shift.drivers[0] == own.driver { 1 } else { 0 }]
    none => shift.drivers.size != 2
  }
}

proof fn has_just_the_crew(shift: Shift, own: Entry, entries: [Entry]) {
  require shift.has(own) and shift.sums_up(fleet.on_truck(entries, own.truck))
  claim every entry in entries {
    if is_same_shift(entry, own, entries) { shift.drivers.has(entry.driver) }
  }

  claim every driver in shift.drivers {
    any entry in entries {
      is_same_shift(entry, own, entries) and entry.driver == driver
    }
  }

  prove every entry in entries {
    is_same_shift(entry, own, entries) == (entry.truck == own.truck and shift.has(entry))
  }
}

// Another entry is in the shift that has `own` just if there's no long hole between the two.
pub proof fn has_the_same_shift(shift: Shift, other: Entry, own: Entry, entries: [Entry]) {
  require entries.has(other)
  require shift.has(own) and shift.sums_up(fleet.on_truck(entries, own.truck))
  claim is_same_shift(other, own, entries) == (other.truck == own.truck and shift.has(other))
}
