// Compares the audit with a model that asks the spec's questions of one minute at a time.
import random
import ./entry { Entry, Motion, Row, Status }
import ./span { Span }

// Few names and a short day, so that entries often meet.
type Person = ann | bob | cy
type Vehicle = t1 | t2
type Turn = day | night
type Length = Int where 1 <= it <= 4
type Start = Int where 0 <= it <= 10
data Step { length: Length, status: Status, is_away: Bool, motion: Motion }
type Log = List<Step> where it.size <= 6
data Stray { person: Person, vehicle: Vehicle, turn: Turn, start: Start, step: Step }
type Strays = List<Stray> where it.size <= 5

const day_length = 24

// Ann and Bob each keep an unbroken log of one shift, and the strays may fall anywhere.
fn entries_for(ann: Log, bob: Log, strays: Strays) -> List<Entry> {
  var entries = List<Entry>()
  for (person, log) in [(Person.ann, ann), (Person.bob, bob)] {
    var start = 0
    for step in log {
      add_entry(edit entries, person, :t1, :day, start, step)
      start += step.length
    }
  }

  for stray in strays {
    add_entry(edit entries, stray.person, stray.vehicle, stray.turn, stray.start, stray.step)
  }

  entries
}

fn add_entry(
  edit entries: List<Entry>,
  person: Person,
  vehicle: Vehicle,
  turn: Turn,
  start: Int,
  step: Step,
) {
  entries.push(Frozen.of(Row {
    driver: person.name,
    truck: vehicle.name,
    shift: turn.name,
    span: Span { start, end: start + step.length },
    status: step.status,
    is_aboard: not step.is_away or step.status is :driving | :sleeper,
    motion: step.motion,
    utc_offset: start,
    file: person.name,
    line: entries.size,
  }))
}

fn audit_of(entries: [Entry]) -> Audit {
  var fleet = Fleet.new()
  for entry in entries { fleet.add([entry]) }
  of(fleet)
}

fn at(entries: [Entry], minute: Int) -> List<Entry> {
  entries.filter(entry => entry.span.start <= minute and minute < entry.span.end)
}

fn drivers_in(entries: [Entry]) -> Set<Text> { Set.of(entries.map(entry => entry.driver)) }

fn model_problems(on_truck: [Entry], minute: Int) -> Set<Problem> {
  now = at(on_truck, minute)
  var problems = Set<Problem>(), shift_count = 0
  for turn in Turn.all {
    in_shift = on_truck.filter(entry => entry.shift == turn.name)
    has_begun = in_shift.any(entry => entry.span.start <= minute)
    if not has_begun or in_shift.all(entry => entry.span.end <= minute) { continue }
    shift_count += 1
    for driver in drivers_in(in_shift) {
      if not drivers_in(now).has(driver) { problems.add(:gap(driver)) }
      if now.count(entry => entry.driver == driver) > 1 { problems.add(:overlap(driver)) }
    }
  }

  motions = Set.of(now.map(entry => entry.motion))
  driving = drivers_in(now.filter(entry => entry.status == :driving)).size
  if shift_count > 1 { problems.add(:shifts_overlap) }
  if motions.size > 1 { problems.add(:motion_differs) }
  if driving > 1 { problems.add(:several_driving) }
  if motions.keys() == [:moving] and driving == 0 { problems.add(:nobody_driving) }
  if motions.keys() == [:stopped] and driving > 0 { problems.add(:driving_while_stopped) }
  problems
}

fn model_is_berth_rest(entries: [Entry], driver: Str, minute: Int) -> Bool {
  [own] = at(entries, minute).filter(entry => entry.driver == driver) else return false
  crew = drivers_in(entries.filter(entry => entry.truck == own.truck and entry.shift == own.shift))
  [partner] = crew.keys().filter(name => name != driver) else return false
  [other] = at(entries, minute).filter(entry => entry.driver == partner) else return false
  own.status == :sleeper
    and other.truck == own.truck
    and other.is_aboard
    and other.status is :driving | :on_duty
}

fn reasons_at<R: Copy>(findings: [Finding<R>], minute: Int) -> List<R> {
  findings
    .flat_map(found => found.causes)
    .filter(cause => cause.span.start <= minute and minute < cause.span.end)
    .map(cause => cause.reason)
}

// No finding could be joined to the next, and no cause to another with the same reason.
fn expect_each_once<R: Equal>(findings: [Finding<R>]) {
  for i in 1..findings.size { expect findings[i - 1].span.end < findings[i].span.start }
  for found in findings {
    expect Set.of(found.entries).size == found.entries.size
    for cause in found.causes {
      expect found.span.start <= cause.span.start and cause.span.end <= found.span.end
      expect not found.causes.any(
        next => next.reason == cause.reason and next.span.start == cause.span.end
      )
    }
  }
}

fn touching(entries: [Entry], span: Span) -> Set<Entry> {
  Set.of(entries.filter(entry => entry.span.start < span.end and span.start < entry.span.end))
}

test "disagreements match the model" (ann: Log, bob: Log, strays: Strays) {
  entries = entries_for(ann, bob, strays)
  trucks = audit_of(entries).trucks
  expect trucks.map(truck => truck.name)
    == Set.of(entries.map(entry => entry.truck)).keys().sorted()
  for truck in trucks {
    on_truck = entries.filter(entry => entry.truck == truck.name)
    for minute in 0..day_length {
      expected = model_problems(on_truck, minute)
      reasons = reasons_at(truck.disagreements, minute)
      expect Set.of(reasons) == expected and reasons.size == expected.size
      expect truck.disagreements.count(found => found.span.has(minute)) == min(expected.size, 1)
    }

    expect_each_once(truck.disagreements)
    for found in truck.disagreements {
      expect Set.of(found.entries) == touching(on_truck, found.span)
    }
  }
}

test "hours and drivers' findings match the model" (ann: Log, bob: Log, strays: Strays) {
  entries = entries_for(ann, bob, strays)
  drivers = audit_of(entries).drivers
  expect drivers.map(driver => driver.name) == drivers_in(entries).keys().sorted()
  for driver in drivers {
    own = entries.filter(entry => entry.driver == driver.name)
    var expected = Hours { driving: 0, on_duty: 0, off_duty: 0, berth_rest: 0, invalid_berth: 0 }
    for minute in 0..day_length {
      statuses = at(own, minute).map(entry => entry.status)
      is_rest = model_is_berth_rest(entries, driver.name, minute)
      if statuses.has(:driving) {
        expected.driving += 1
      } else if statuses.has(:on_duty) {
        expected.on_duty += 1
      } else if is_rest {
        expected.berth_rest += 1
      } else if statuses.has(:sleeper) {
        expected.invalid_berth += 1
      } else if statuses.has(:off_duty) {
        expected.off_duty += 1
      }

      is_invalid = statuses.has(:sleeper) and not is_rest
      expect reasons_at(driver.invalid_berth, minute).size == if is_invalid { 1 } else { 0 }
      truck_count = Set.of(at(own, minute).map(entry => entry.truck)).size
      expect reasons_at(driver.double_bookings, minute).size == if truck_count > 1 { 1 } else { 0 }
    }

    expect driver.hours == expected
    expect_each_once(driver.double_bookings)
    expect_each_once(driver.invalid_berth)

    // A period is the whole of the time in the berth, and no more.
    in_berth = own.filter(entry => entry.status == :sleeper)
    for period in driver.invalid_berth {
      expect not period.causes.is_empty()
      expect at(in_berth, period.span.start - 1).is_empty()
        and at(in_berth, period.span.end).is_empty()
      for minute in period.span.start..period.span.end {
        expect not at(in_berth, minute).is_empty()
      }

      expect Set.of(period.entries).has_all(touching(own, period.span))
    }
  }
}

test "the order in which entries arrive changes nothing" (
  ann: Log,
  bob: Log,
  strays: Strays,
  seed: u64,
) {
  entries = entries_for(ann, bob, strays)
  var shuffled = copy entries, generator = random.new(seed)
  generator.shuffle(edit shuffled)
  expect audit_of(shuffled) == audit_of(entries)
}
