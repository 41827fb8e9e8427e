// Compares the audit with the minute-by-minute model.
import random
import ./entry { Entry }
import ./model { Log, Strays, at, day_length, drivers_in, entries_for }
import ./samples { audit_of }
import ./span { Span }

fn reasons_at<R: Copy>(findings: [Finding<R>], minute: Int) -> List<R> {
  findings
    .flat_map(found => found.causes)
    .filter(cause => cause.span.start <= minute and minute < cause.span.end)
    .map(cause => cause.reason)
}

// No finding could be joined to the next, and no cause to another with the same reason.
fn expect_each_once<R: Equal>(findings: [Finding<R>]) {
  for i in 1..findings.size { expect findings[i - 1].span.end < findings[i].span.start }
  for found in findings {
    expect Set.of(found.entries).size == found.entries.size
    for cause in found.causes {
      expect found.span.start <= cause.span.start and cause.span.end <= found.span.end
      expect not found.causes.any(
        next => next.reason == cause.reason and next.span.start == cause.span.end
      )
    }
  }
}

fn touching(entries: [Entry], span: Span) -> Set<Entry> {
  Set.of(entries.filter(entry => entry.span.start < span.end and span.start < entry.span.end))
}

test "shifts and disagreements match the model" (ann: Log, bob: Log, strays: Strays) {
  entries = entries_for(ann, bob, strays)
  trucks = audit_of(entries).trucks
  expect trucks.map(truck => truck.name)
    == Set.of(entries.map(entry => entry.truck)).keys().sorted()
  for truck in trucks {
    on_truck = entries.filter(entry => entry.truck == truck.name)
    shifts = model.shifts_of(on_truck)
    expect truck.shifts.sorted_by(shift => shift.name[..]) == shifts
    for minute in 0..day_length {
      expected = model.problems_at(on_truck, shifts, minute)
      reasons = reasons_at(truck.disagreements, minute)
      expect Set.of(reasons) == expected and reasons.size == expected.size
      expect truck.disagreements.count(found => found.span.has(minute)) == min(expected.size, 1)
    }

    expect_each_once(truck.disagreements)
    for found in truck.disagreements {
      var shown = touching(on_truck, found.span)
      for minute in found.span.start..found.span.end {
        problems = model.problems_at(on_truck, shifts, minute)
        shown.extend(model.gap_edges_at(on_truck, problems, minute))
      }

      expect Set.of(found.entries) == shown
      for driver in drivers_in(on_truck) {
        own = found.entries.filter(entry => entry.driver == driver)
        expect own == own.sorted_by(entry => (entry.span.start, entry.file[..], entry.line))
      }
    }
  }
}

test "hours and drivers' findings match the model" (ann: Log, bob: Log, strays: Strays) {
  entries = entries_for(ann, bob, strays)
  drivers = audit_of(entries).drivers
  expect drivers.map(driver => driver.name) == drivers_in(entries).keys().sorted()
  for driver in drivers {
    own = entries.filter(entry => entry.driver == driver.name)
    for minute in 0..day_length {
      expect reasons_at(driver.invalid_berth, minute)
        == match model.objection_at(entries, driver.name, minute) {
          some(objection) => [objection]
          none => []
        }

      expect reasons_at(driver.double_bookings, minute).size
        == if model.is_double_booked(entries, driver.name, minute) { 1 } else { 0 }
    }

    expect driver.hours == model.hours_of(entries, driver.name)
    expect_each_once(driver.double_bookings)
    expect_each_once(driver.invalid_berth)

    // A period is the whole of the time in the berth, and no more.
    in_berth = own.filter(entry => entry.status == :sleeper)
    for period in driver.invalid_berth {
      expect not period.causes.is_empty()
      expect at(in_berth, period.span.start - 1).is_empty()
        and at(in_berth, period.span.end).is_empty()
      for minute in period.span.start..period.span.end {
        expect not at(in_berth, minute).is_empty()
      }

      expect Set.of(period.entries).has_all(touching(own, period.span))
    }
  }
}

test "the order in which entries arrive changes nothing" (
  ann: Log,
  bob: Log,
  strays: Strays,
  seed: u64,
  checks_limits: Bool,
) {
  entries = entries_for(ann, bob, strays)
  var shuffled = copy entries, generator = random.new(seed)
  generator.shuffle(edit shuffled)
  expect audit_of(shuffled, checks_limits) == audit_of(entries, checks_limits)
}

test "checking the limits changes nothing else" (ann: Log, bob: Log, strays: Strays) {
  entries = entries_for(ann, bob, strays)
  var checked = audit_of(entries, checks_limits: true)
  for edit driver in checked.drivers { driver.limits = none }
  expect checked == audit_of(entries)
}
