// Narrows the fleet's audit to one truck and its drivers. Auditing just that truck's entries would
// miss what its drivers did on other trucks, and could spell a name differently.
import ./audit { Audit }
import ./export
import ./names

// Returns none if no truck has the name, which is read like a cell of an export.
pub fn narrow(whole: Audit, typed: Str) -> Audit? {
  wanted = names.key(export.as_seen(typed))
  truck = try whole.trucks.first_where(each => names.key(each.name) == wanted)
  crew = Set.of(truck.shifts.flat_map(shift => shift.drivers))
  Audit {
    trucks: [truck],
    drivers: whole.drivers.filter(driver => crew.has(driver.name)),
    only_truck: truck.name,
  }
}
