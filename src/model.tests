// Generates a day's logs, and asks the spec's questions of them one minute at a time. It shares no
// logic with the program.
import ./berth { Objection }
import ./disagreement { Problem }
import ./entry { Entry, Motion, Row, Status }
import ./hours { Hours }
import ./shift { Shift }
import ./span { Span }

// Few names and a short day, so that entries often meet.
pub type Person = ann | bob | cy
pub type Vehicle = t1 | t2
pub type Turn = day | night
pub type Length = Int where 1 <= it <= 4
pub type Start = Int where 0 <= it <= 10
pub data Step { length: Length, status: Status, is_away: Bool, motion: Motion }
pub type Log = List<Step> where it.size <= 6
pub data Stray { person: Person, vehicle: Vehicle, turn: Turn, start: Start, step: Step }
pub type FewStrays = List<Stray> where it.size <= 5

// The late ones start 8 or 16 hours on, and the long ones last 8 hours more, so that a hole is
// often within a minute or two of ending a shift, or is covered by somebody else.
pub data Strays { early: FewStrays, far: FarStrays }
pub type FarStrays = List<(Reach, Stray)> where it.size <= 5

pub table Reach | delay: Int | extra: Int {
  late          | 480        | 0
  later         | 960        | 0
  long          | 0          | 480
}

pub const day_length = 984

// Ann and Bob each keep an unbroken log of one shift, and the strays may fall anywhere.
pub fn entries_for(ann: Log, bob: Log, strays: Strays) -> List<Entry> {
  var entries = List<Entry>()
  for (person, log) in [(Person.ann, ann), (Person.bob, bob)] {
    var start = 0
    for step in log {
      span = Span { start, end: start + step.length }
      add_entry(edit entries, "{person}.csv", person, :t1, :day, span, step)
      start += step.length
    }
  }

  for stray in strays.early { add_stray(edit entries, stray, 0, 0) }
  for (reach, stray) in strays.far { add_stray(edit entries, stray, reach.delay, reach.extra) }
  entries
}

fn add_stray(edit entries: List<Entry>, stray: Stray, delay: Int, extra: Int) {
  start = stray.start + delay
  span = Span { start, end: start + stray.step.length + extra }
  add_entry(edit entries, "strays.csv", stray.person, stray.vehicle, stray.turn, span, stray.step)
}

fn add_entry(
  edit entries: List<Entry>,
  file: Str,
  person: Person,
  vehicle: Vehicle,
  turn: Turn,
  span: Span,
  step: Step,
) {
  entries.push(Frozen.of(Row {
    driver: person.name,
    truck: vehicle.name,
    shift: turn.name,
    span,
    status: step.status,
    is_aboard: not step.is_away or step.status is :driving | :sleeper,
    motion: step.motion,
    utc_offset: span.start % 60,
    file,
    line: entries.count(entry => entry.file == file) + 2,
  }))
}

pub fn at(entries: [Entry], minute: Int) -> List<Entry> {
  entries.filter(entry => entry.span.start <= minute and minute < entry.span.end)
}

pub fn drivers_in(entries: [Entry]) -> Set<Text> { Set.of(entries.map(entry => entry.driver)) }

pub fn problems_at(on_truck: [Entry], shifts: [Shift], minute: Int) -> Set<Problem> {
  now = at(on_truck, minute)
  var problems = Set<Problem>(), shift_count = 0
  for shift in shifts {
    if minute < shift.span.start or shift.span.end <= minute { continue }
    shift_count += 1
    for driver in shift.drivers {
      if not drivers_in(now).has(driver) { problems.add(:gap(driver)) }
      if now.count(entry => entry.driver == driver) > 1 { problems.add(:overlap(driver)) }
    }
  }

  motions = Set.of(now.map(entry => entry.motion))
  driving = drivers_in(now.filter(entry => entry.status == :driving)).size
  if shift_count > 1 { problems.add(:shifts_overlap) }
  if motions.size > 1 { problems.add(:motion_differs) }
  if driving > 1 { problems.add(:several_driving) }
  if motions.keys() == [:moving] and driving == 0 { problems.add(:nobody_driving) }
  if motions.keys() == [:stopped] and driving > 0 { problems.add(:driving_while_stopped) }
  problems
}

// The entries that end just as a gap in their driver's log starts, or start just as one ends, if
// the gap has this minute.
pub fn gap_edges_at(on_truck: [Entry], problems: Set<Problem>, minute: Int) -> List<Entry> {
  on_truck.filter(entry => {
    (entry.span.end == minute or entry.span.start == minute + 1)
      and problems.has(:gap(entry.driver))
  })
}

// Counts the minutes that no entry with the name covers, and ends the shift once there are 8 hours.
pub fn shifts_of(on_truck: [Entry]) -> List<Shift> {
  var shifts = List<Shift>()
  for turn in Turn.all {
    named = on_truck.filter(entry => entry.shift == turn.name)
    var idle = 8 * 60
    for minute in 0..(named.map(entry => entry.span.end).max() else 0) {
      now = at(named, minute)
      if now.is_empty() {
        idle += 1
        continue
      }

      span = Span { start: minute, end: minute + 1 }
      if idle >= 8 * 60 { shifts.push(Shift { name: turn.name, span, drivers: [] }) }
      idle = 0
      edit shift = shifts[shifts.size - 1]
      shift.span.end = span.end
      for entry in now { _ = shift.drivers.push_unique(entry.driver) }
      shift.drivers.sort()
    }
  }

  shifts
}

pub fn own_at(entries: [Entry], driver: Str, minute: Int) -> List<Entry> {
  at(entries, minute).filter(entry => entry.driver == driver)
}

pub fn partner_of(entries: [Entry], own: Entry) -> Text? {
  // Takes in each entry that's less than 8 hours from those found so far, until there are no more.
  var crew: List<Entry> = [own], size = 0
  while crew.size > size {
    size = crew.size
    crew = entries.filter(entry => {
      entry.truck == own.truck and entry.shift == own.shift and crew.any(known => {
        entry.span.start < known.span.end + 8 * 60 and known.span.start < entry.span.end + 8 * 60
      })
    })
  }

  [partner] = drivers_in(crew).keys().filter(name => name != own.driver) else return none
  partner
}

pub fn is_berth_rest(entries: [Entry], driver: Str, minute: Int) -> Bool {
  [own] = own_at(entries, driver, minute) else return false
  partner = partner_of(entries, own) else return false
  [other] = own_at(entries, partner, minute) else return false
  own.status == :sleeper
    and other.truck == own.truck
    and other.is_aboard
    and other.status is :driving | :on_duty
}

// Returns none if the driver is resting, or isn't in the berth.
pub fn objection_at(entries: [Entry], driver: Str, minute: Int) -> Objection? {
  now = own_at(entries, driver, minute)
  if now.all(entry => entry.status != :sleeper) or is_berth_rest(entries, driver, minute) {
    return none
  }

  [own] = now else return :own_entries_overlap
  partner = partner_of(entries, own) else return :no_co_driver
  match own_at(entries, partner, minute) {
    [] => :co_driver_has_gap
    [other] if other.truck == own.truck and other.is_aboard => :co_driver_not_on_duty
    [_] if own.motion == :moving => :co_driver_away
    [_] => :parked_unattended
    else => :co_driver_overlaps
  }
}

pub fn is_double_booked(entries: [Entry], driver: Str, minute: Int) -> Bool {
  Set.of(own_at(entries, driver, minute).map(entry => entry.truck)).size > 1
}

pub fn hours_of(entries: [Entry], driver: Str) -> Hours {
  var hours = Hours { driving: 0, on_duty: 0, off_duty: 0, berth_rest: 0, invalid_berth: 0 }
  for minute in 0..day_length {
    statuses = own_at(entries, driver, minute).map(entry => entry.status)
    if statuses.has(:driving) {
      hours.driving += 1
    } else if statuses.has(:on_duty) {
      hours.on_duty += 1
    } else if is_berth_rest(entries, driver, minute) {
      hours.berth_rest += 1
    } else if statuses.has(:sleeper) {
      hours.invalid_berth += 1
    } else if statuses.has(:off_duty) {
      hours.off_duty += 1
    }
  }

  hours
}
