// Narrows the fleet's audit to one truck and its drivers. Auditing just that truck's entries would
// miss what its drivers did on other trucks, and could spell a name differently.
import ./audit { Audit, Driver, Truck }
import ./entry { Entry }
import ./fleet { Fleet, on_truck }
import ./names
import ./shift

spec fn is_name_of(typed: Str, truck: Str) -> Bool {
  names.key(names.read(typed)) == names.key(truck)
}

spec fn is_in_a_shift(driver: Text, truck: Truck) -> Bool {
  any team in truck.shifts { team.drivers.has(driver) }
}

// Returns none if no truck has the name, which is read like one in an export.
pub fn narrow(whole: Audit, typed: Str) -> Audit? {
  claim (result is none) == every truck in whole.trucks { not is_name_of(typed, truck.name) }

  // It names its one truck. That truck and its drivers are just as they were in the whole audit.
  claim if result is some(narrowed) {
    narrowed.trucks is [only]
      and is_name_of(typed, only.name)
      and narrowed.only_truck == only.name
      and whole.trucks.has(only)
      and narrowed.drivers == whole.drivers.filter(driver => is_in_a_shift(driver.name, only))
  }

  wanted = names.key(names.read(typed))
  truck = try whole.trucks.first_where(each => names.key(each.name) == wanted)
  Audit { trucks: [truck], drivers: drivers_of(truck, whole.drivers), only_truck: truck.name }
}

fn drivers_of(truck: Truck, drivers: [Driver]) -> List<Driver> {
  claim result == drivers.filter(driver => is_in_a_shift(driver.name, truck))

  crew = Set.of(truck.shifts.flat_map(team => team.drivers))
  prove every name: Text { crew.has(name) == is_in_a_shift(name, truck) }

  drivers.filter(driver => crew.has(driver.name))
}

// A truck that's in the logs is never turned away, and no other is reported on.
pub proof fn finds_just_logged_trucks(fleet: Fleet, checks_limits: Bool, whole: Audit, typed: Str) {
  require identical(whole, audit.of(fleet, checks_limits))
  claim (narrow(whole, typed) is not none)
    == any entry in fleet.entries { is_name_of(typed, entry.truck) }

  prove every truck in whole.trucks {
    any entry in fleet.entries { entry.truck == truck.name }
  }
}

// Nobody with an entry on the truck is left out, and nobody else is shown.
pub proof fn shows_just_its_drivers(
  fleet: Fleet,
  checks_limits: Bool,
  whole: Audit,
  typed: Str,
  narrowed: Audit,
  name: Text,
) {
  require identical(whole, audit.of(fleet, checks_limits))
  require narrow(whole, typed) is some(found) and identical(found, narrowed)
  claim (any driver in narrowed.drivers { driver.name == name })
    == any entry in fleet.entries { entry.truck == narrowed.only_truck and entry.driver == name }

  shifts_have_its_drivers(narrowed.trucks[0], fleet.entries, name)
}

proof fn shifts_have_its_drivers(truck: Truck, entries: [Entry], driver: Text) {
  require shift.are_shifts_of(truck.shifts, on_truck(entries, truck.name))
  claim is_in_a_shift(driver, truck)
    == any entry in entries { entry.truck == truck.name and entry.driver == driver }
}
