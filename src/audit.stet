// Puts together all that the report says. It uses no ports.
part harm

import time
import ./berth { Objection }
import ./disagreement { Problem }
import ./double_booking { Conflict }
import ./duty { Duty }
import ./entry { Entry }
import ./finding { Finding }
import ./fleet { Fleet, Group, by_driver, on_truck }
import ./hours { Hours }
import ./limits { Excess, Limits }
import ./shift { Shift, Teams }
import ./span { Minute, Span, first_minute, last_minute }
import ./timeline { Timeline, covering, logged }

pub data Truck {
  name: Text,
  utc_offset: time.Offset,
  shifts: List<Shift>,
  timeline: Timeline,
  disagreements: List<Finding<Problem>>,
}

pub data Driver {
  name: Text,
  utc_offset: time.Offset,
  double_bookings: List<Finding<Conflict>>,
  invalid_berth: List<Finding<Objection>>,
  hours: Hours,
  limits: Limits?,  // if they were checked
}

pub data Audit {
  trucks: List<Truck>,
  drivers: List<Driver>,
  only_truck: Text? = none,  // its name, if the rest of the fleet was left out
}

// Whether to check the driving limits. That takes the times of each driver's shifts.
type LimitCheck = off | on(roster: Map<Text, List<Span>>)

// At every minute, the timeline has just the truck's entries that cover it.
spec fn Truck.has_right_timeline(self, entries: [Entry]) -> Bool {
  every minute: Int {
    is_permutation(@timeline.at(minute), covering(entries, minute))
  }
}

// A minute is in a disagreement just if the truck's entries break a rule at that minute. It's then
// in only one, which lists all of those entries.
spec fn Truck.has_right_disagreements(self, entries: [Entry]) -> Bool {
  finding.are_apart(@disagreements) and every minute: Int {
    now = covering(entries, minute)
    finding.is_reported(@disagreements, minute)
        == not disagreement.meets_the_rules(now, @shifts, minute)
      and finding.lists(@disagreements, minute, now)
  }
}

// A disagreement lists a driver's entries that end just as a gap in their log starts, or start just
// as it ends.
spec fn Truck.shows_gap_edges(self, entries: [Entry], minute: Int) -> Bool {
  now = covering(entries, minute)
  (before, after) = (covering(entries, minute - 1), covering(entries, minute + 1))
  disagreement.lists_gap_edges(@disagreements, minute, now, @shifts, before)
    and disagreement.lists_gap_edges(@disagreements, minute, now, @shifts, after)
}

// A minute is in a double booking just if the driver is logged on more than one truck. It's then in
// only one, which lists all of those entries.
spec fn Driver.has_right_double_bookings(self, entries: [Entry]) -> Bool {
  finding.are_apart(@double_bookings) and every minute: Int {
    now = logged(entries, @name, minute)
    finding.is_reported(@double_bookings, minute) == double_booking.has_several_trucks(now)
      and finding.lists(@double_bookings, minute, now)
  }
}

// `shifts` has the times of the driver's shifts. All duties that follow them agree at every minute.
spec fn Driver.has_right_limits(self, entries: [Entry], shifts: [Span]) -> Bool {
  @limits is some(checked) and any duty: Duty {
    duty.follows(entries, @name, shifts) and checked.are_right_for(duty)
  }
}

pub fn of(fleet: Fleet, checks_limits: Bool = false) -> Audit {
  // Each truck is checked once, with the shifts that its entries name.
  claim result.trucks.all_distinct(truck => truck.name)
  claim every entry in fleet.entries {
    any truck in result.trucks { truck.name == entry.truck }
  }

  claim every truck in result.trucks {
    shift.are_shifts_of(truck.shifts, on_truck(fleet.entries, truck.name))
  }

  claim every truck in result.trucks {
    truck.has_right_timeline(on_truck(fleet.entries, truck.name))
  }

  claim every truck in result.trucks {
    truck.has_right_disagreements(on_truck(fleet.entries, truck.name))
  }

  claim every truck in result.trucks {
    every minute: Minute {
      truck.shows_gap_edges(on_truck(fleet.entries, truck.name), minute)
    }
  }

  // Each driver is checked once, across all trucks.
  claim result.drivers.all_distinct(driver => driver.name)
  claim every entry in fleet.entries {
    any driver in result.drivers { driver.name == entry.driver }
  }

  claim every driver in result.drivers { driver.has_right_double_bookings(fleet.entries) }
  claim every driver in result.drivers {
    berth.are_invalid_periods(driver.invalid_berth, fleet.entries, driver.name)
  }

  claim every driver in result.drivers { driver.hours.are_right(fleet.entries, driver.name) }
  claim every driver in result.drivers {
    if checks_limits {
      driver.has_right_limits(fleet.entries, shift.times_of(all_shifts(result.trucks), driver.name))
    } else {
      driver.limits is none
    }
  }

  // Each driver is checked from the same teams and logs, with or without the limits.
  claim result.drivers.size == fleet.drivers().size
  spec known_teams = find_teams(result.trucks, fleet.entries)
  spec known_logs = lay_out(fleet.drivers(), fleet.entries)
  spec known_check = if checks_limits {
    LimitCheck.on(roster_of(result.trucks, fleet.entries))
  } else {
    :off
  }

  claim every at, group in fleet.drivers() {
    check_driver(group, known_teams, known_logs, known_check, fleet.entries) returns _
      and result.drivers[at]
        == check_driver(group, known_teams, known_logs, known_check, fleet.entries)
  }

  // It's of the whole fleet, and has no truck that isn't in the entries.
  claim result.only_truck is none
  claim every truck in result.trucks { not on_truck(fleet.entries, truck.name).is_empty() }

  trucks = fleet.trucks().map(group => check_truck(group, fleet.entries))
  teams = find_teams(trucks, fleet.entries)
  drivers = fleet.drivers()
  logs = lay_out(drivers, fleet.entries)
  limit_check: LimitCheck = if checks_limits { :on(roster_of(trucks, fleet.entries)) } else { :off }

  Audit {
    trucks,
    drivers: drivers.map(group => check_driver(group, teams, logs, limit_check, fleet.entries)),
  }
}

fn check_truck(group: Group, entries: ProofOnly<List<Entry>>) -> Truck {
  proved require group.holds(on_truck(entries, group.name))
  claim result.name == group.name
  claim not on_truck(entries, result.name).is_empty()
  claim shift.are_shifts_of(result.shifts, on_truck(entries, group.name))
  claim result.has_right_timeline(on_truck(entries, group.name))
  claim result.has_right_disagreements(on_truck(entries, group.name))
  claim every minute: Minute {
    result.shows_gap_edges(on_truck(entries, group.name), minute)
  }

  shifts = shift.find_all(group.entries)
  timeline = timeline.of(group.entries)
  spec own = on_truck(entries, group.name)
  prove every minute: Int { is_permutation(timeline.at(minute), covering(own, minute)) } by {
    permutation_filter(group.entries, own, entry => entry.span.start <= minute < entry.span.end)
  }

  prove every minute: Int {
    disagreement.meets_the_rules(timeline.at(minute), shifts, minute)
      == disagreement.meets_the_rules(covering(own, minute), shifts, minute)
  } by {
    disagreement.order_is_ignored(timeline.at(minute), covering(own, minute), shifts, minute)
  }

  truck = Truck {
    name: group.name,
    utc_offset: group.utc_offset(),
    shifts,
    timeline,
    disagreements: disagreement.find_all(timeline, shifts),
  }

  prove every minute: Minute { truck.shows_gap_edges(own, minute) }

  truck
}

fn find_teams(trucks: [Truck], entries: ProofOnly<List<Entry>>) -> Teams {
  proved require trucks.all_distinct(truck => truck.name)
  proved require every entry in entries {
    any truck in trucks { truck.name == entry.truck }
  }

  proved require every truck in trucks {
    shift.are_shifts_of(truck.shifts, on_truck(entries, truck.name))
  }

  claim result.are_right_for(entries)

  var teams = Teams.new()
  for at, truck in trucks {
    invariant every earlier in trucks[..at] { teams.knows(earlier.name, earlier.shifts) }
    invariant every later in trucks[at..] {
      every name: Text { teams.named(later.name, name).is_empty() }
    }

    teams.add(truck.name, truck.shifts)
  }

  prove every own in entries { teams.is_right_for(own, entries) } by {
    if trucks.first_where(truck => truck.name == own.truck) is some(truck) {
      shift.finds_co_driver(teams, truck.shifts, own, entries)
    }
  }

  teams
}

fn lay_out(drivers: [Group], entries: ProofOnly<List<Entry>>) -> Map<Text, Timeline> {
  proved require every group in drivers { group.holds(by_driver(entries, group.name)) }
  claim every group in drivers { result.has(group.name) }
  claim every name, log in result { log.is_log_of(name, entries) }

  Map.of(drivers, group => (group.name, log_of(group, entries)))
}

fn log_of(driver: Group, entries: ProofOnly<List<Entry>>) -> Timeline {
  proved require driver.holds(by_driver(entries, driver.name))
  claim result.is_log_of(driver.name, entries)

  timeline.of(driver.entries)
}

spec fn is_within(entry: Entry, shifts: [Span]) -> Bool {
  any shift in shifts {
    shift.start <= entry.span.start and entry.span.end <= shift.end
  }
}

spec fn all_shifts(trucks: [Truck]) -> [Shift] { trucks.flat_map(truck => truck.shifts) }

// Returns the times of each driver's shifts, on all trucks.
fn roster_of(trucks: [Truck], entries: ProofOnly<List<Entry>>) -> Map<Text, List<Span>> {
  proved require every entry in entries {
    any truck in trucks { truck.name == entry.truck }
  }

  proved require every truck in trucks {
    shift.are_shifts_of(truck.shifts, on_truck(entries, truck.name))
  }

  claim every name: Text {
    (result.get(name) else []) == shift.times_of(all_shifts(trucks), name)
  }

  claim every entry in entries { is_within(entry, result.get(entry.driver) else []) }

  shifts = trucks.flat_map(truck => truck.shifts)
  prove every entry in entries { is_within(entry, shift.times_of(shifts, entry.driver)) } by {
    if trucks.first_where(truck => truck.name == entry.truck) is some(truck) {
      prove on_truck(entries, truck.name).has(entry)
      if truck.shifts.first_where(team => team.has(entry)) is some(team) {
        prove shifts.has(team) and team.drivers.has(entry.driver)
      }
    }
  }

  shift.by_driver(shifts)
}

// A driver is checked across all trucks, since one who changes trucks still has only one day.
fn check_driver(
  group: Group,
  teams: Teams,
  logs: Map<Text, Timeline>,
  limit_check: LimitCheck,
  entries: ProofOnly<List<Entry>>,
) -> Driver {
  proved require teams.are_right_for(entries)
  proved require every entry in entries { logs.has(entry.driver) }
  proved require every name, log in logs { log.is_log_of(name, entries) }
  proved require if limit_check is :on(roster) {
    every entry in entries { is_within(entry, roster.get(entry.driver) else []) }
  }

  claim result.name == group.name
  claim result.has_right_double_bookings(entries)
  claim berth.are_invalid_periods(result.invalid_berth, entries, group.name)
  claim result.hours.are_right(entries, group.name)
  claim match limit_check {
    :on(roster) => result.has_right_limits(entries, roster.get(group.name) else [])
    :off => result.limits is none
  }

  log = logs.get(group.name) else panic("every driver has a log")
  prove every minute: Int {
    double_booking.has_several_trucks(log.at(minute))
      == double_booking.has_several_trucks(logged(entries, group.name, minute))
  } by {
    double_booking.order_is_ignored(log.at(minute), logged(entries, group.name, minute))
  }

  stretches = berth.review(log, teams, logs)
  proof berth.review_is_right(stretches, teams, logs, entries, group.name)
  checked = if limit_check is :on(roster) {
    own = roster.get(group.name) else panic("every driver has a shift")
    limits.check(duty.of(stretches, own, entries, proof_only(group.name)), log)
  } else {
    none
  }

  Driver {
    name: group.name,
    utc_offset: group.utc_offset(),
    double_bookings: double_booking.find_all(log),
    invalid_berth: berth.invalid_periods(stretches, entries, proof_only(group.name)),
    hours: hours.add_up(stretches, entries, proof_only(group.name)),
    limits: checked,
  }
}

pub spec fn Audit.is_clean(self) -> Bool {
  every truck in @trucks { truck.is_clean() } and every driver in @drivers { driver.is_clean() }
}

spec fn Truck.is_clean(self) -> Bool {
  @disagreements.is_empty() and every shift in @shifts { shift.drivers.size == 2 }
}

spec fn Driver.is_clean(self) -> Bool {
  @double_bookings.is_empty() and @invalid_berth.is_empty() and @over_limit().is_empty()
}

pub fn Driver.over_limit(self) -> [Finding<Excess>] {
  limits = @limits else return []
  limits.over
}

pub fn Truck.finding_count(self) -> Int {
  claim result >= 0 and (result == 0) == @is_clean()

  @shifts.count(shift => not shift.is_team()) + @disagreements.size
}

pub fn Driver.finding_count(self) -> Int {
  claim result >= 0 and (result == 0) == @is_clean()

  @double_bookings.size + @invalid_berth.size + @over_limit().size
}

pub fn Audit.finding_count(self) -> Int {
  claim result >= 0 and (result == 0) == @is_clean()

  @trucks.sum(truck => truck.finding_count()) + @drivers.sum(driver => driver.finding_count())
}
