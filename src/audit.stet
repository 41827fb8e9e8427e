// Puts together all that the report says. It uses no ports.
import time
import ./berth { Objection }
import ./disagreement { Problem }
import ./double_booking { Conflict }
import ./finding { Finding }
import ./fleet { Fleet, Group }
import ./hours { Hours }
import ./shift { Shift, Teams }
import ./timeline { Timeline }

pub data Truck {
  name: Text,
  utc_offset: time.Offset,
  shifts: List<Shift>,
  timeline: Timeline,
  disagreements: List<Finding<Problem>>,
}

pub data Driver {
  name: Text,
  utc_offset: time.Offset,
  double_bookings: List<Finding<Conflict>>,
  invalid_berth: List<Finding<Objection>>,
  hours: Hours,
}

pub data Audit { trucks: List<Truck>, drivers: List<Driver> }

pub fn of(fleet: Fleet) -> Audit {
  trucks = fleet.trucks().map(group => check_truck(group))
  var teams = Teams.new()
  for truck in trucks { teams.add(truck.name, truck.shifts) }

  drivers = fleet.drivers()
  logs = Map.of(drivers, group => (group.name, timeline.of(group.entries)))
  Audit { trucks, drivers: drivers.map(group => check_driver(group, teams, logs)) }
}

fn check_truck(group: Group) -> Truck {
  shifts = shift.find_all(group.entries)
  timeline = timeline.of(group.entries)
  Truck {
    name: group.name,
    utc_offset: group.utc_offset(),
    shifts,
    timeline,
    disagreements: disagreement.find_all(timeline, shifts),
  }
}

// A driver is checked across all trucks, since one who changes trucks still has only one day.
fn check_driver(group: Group, teams: Teams, logs: Map<Text, Timeline>) -> Driver {
  log = logs.get(group.name) else panic("every driver has a log")
  stretches = berth.review(log, teams, logs)
  Driver {
    name: group.name,
    utc_offset: group.utc_offset(),
    double_bookings: double_booking.find_all(log),
    invalid_berth: berth.invalid_periods(stretches),
    hours: hours.add_up(stretches),
  }
}

pub fn Truck.finding_count(self) -> Int {
  @shifts.count(shift => not shift.is_team()) + @disagreements.size
}

pub fn Driver.finding_count(self) -> Int { @double_bookings.size + @invalid_berth.size }

pub fn Audit.finding_count(self) -> Int {
  @trucks.sum(truck => truck.finding_count()) + @drivers.sum(driver => driver.finding_count())
}
