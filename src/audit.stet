// Puts together all that the report says. It uses no ports.
import time
import ./disagreement { Problem }
import ./finding { Finding }
import ./fleet { Fleet, Group }
import ./shift { Shift }
import ./timeline { Timeline }

pub data Truck {
  name: Text,
  utc_offset: time.Offset,
  shifts: List<Shift>,
  timeline: Timeline,
  disagreements: List<Finding<Problem>>,
}

pub data Audit { trucks: List<Truck> }

pub fn of(fleet: Fleet) -> Audit {
  Audit { trucks: fleet.trucks().map(group => check_truck(group)) }
}

fn check_truck(group: Group) -> Truck {
  shifts = shift.find_all(group.entries)
  timeline = timeline.of(group.entries)
  Truck {
    name: group.name,
    utc_offset: group.entries[0].utc_offset,
    shifts,
    timeline,
    disagreements: disagreement.find_all(timeline, shifts),
  }
}

pub fn Audit.finding_count(self) -> Int {
  @trucks.sum(truck => truck.shifts.count(shift => not shift.is_team()) + truck.disagreements.size)
}
