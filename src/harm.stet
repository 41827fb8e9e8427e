part of audit

// What an officer relies on never happening. These claims are about the raw entries, and use none
// of the terms that the rules are written in, so that they don't share a mistake with those.

spec fn is_at(entry: Entry, minute: Int) -> Bool { entry.span.start <= minute < entry.span.end }

// `other` is somebody else's entry for the same truck as `own`, at that minute.
spec fn is_beside(other: Entry, own: Entry, minute: Int) -> Bool {
  other.driver != own.driver and other.truck == own.truck and is_at(other, minute)
}

spec fn is_watching(other: Entry, own: Entry, minute: Int) -> Bool {
  is_beside(other, own, minute) and other.is_aboard and other.status is :driving | :on_duty
}

// With no findings, no truck moves without a driver or has two, and nobody drives a stopped one.
pub proof fn clean_trucks_are_driven_properly(
  fleet: Fleet,
  checks_limits: Bool,
  own: Entry,
  minute: Minute,
) {
  require of(fleet, checks_limits).is_clean() and fleet.entries.has(own) and is_at(own, minute)
  claim (own.motion is :moving) == any entry in fleet.entries {
    entry.truck == own.truck and is_at(entry, minute) and entry.status is :driving
  }

  claim every other in fleet.entries {
    not (is_beside(other, own, minute) and own.status is :driving and other.status is :driving)
  }

  audit = of(fleet, checks_limits)
  now = covering(on_truck(fleet.entries, own.truck), minute)
  prove now.has(own)
  prove every entry in fleet.entries {
    now.has(entry) == (entry.truck == own.truck and is_at(entry, minute))
  }

  if audit.trucks.first_where(truck => truck.name == own.truck) is some(truck) {
    prove disagreement.meets_the_rules(now, truck.shifts, minute)
  }
}

// With no findings, nobody has logged a minute twice, or one that no co-driver's log has.
pub proof fn clean_logs_are_whole(fleet: Fleet, checks_limits: Bool, own: Entry, minute: Minute) {
  require of(fleet, checks_limits).is_clean() and fleet.entries.has(own) and is_at(own, minute)
  claim fleet.entries.count(entry => entry.driver == own.driver and is_at(entry, minute)) == 1
  claim any other in fleet.entries { is_beside(other, own, minute) }

  audit = of(fleet, checks_limits)
  now = covering(on_truck(fleet.entries, own.truck), minute)
  mine = logged(fleet.entries, own.driver, minute)
  prove now.has(own) and mine.has(own)
  if audit.drivers.first_where(driver => driver.name == own.driver) is some(driver) {
    prove not double_booking.has_several_trucks(mine)
  }

  prove every entry in fleet.entries {
    if entry.driver == own.driver and is_at(entry, minute) { entry.truck == own.truck }
  }

  counts_on_one_truck(fleet.entries, own, minute)
  if audit.trucks.first_where(truck => truck.name == own.truck) is some(truck) {
    prove disagreement.meets_the_rules(now, truck.shifts, minute)
    if truck.shifts.first_where(shift => shift.has(own)) is some(team) {
      prove team.span.has(minute) and team.drivers.has(own.driver) and team.drivers.size == 2
      prove now.count(entry => entry.driver == own.driver) == 1
      prove team.drivers[0] != team.drivers[1]
      prove every driver in team.drivers { now.count(entry => entry.driver == driver) == 1 }
      prove any entry in now { entry.driver == team.drivers[0] }
      prove any entry in now { entry.driver == team.drivers[1] }
    }
  }
}

proof fn counts_on_one_truck(entries: [Entry], own: Entry, minute: Int) {
  require every entry in entries {
    if entry.driver == own.driver and is_at(entry, minute) { entry.truck == own.truck }
  }

  claim entries.count(entry => entry.driver == own.driver and is_at(entry, minute))
    == covering(on_truck(entries, own.truck), minute).count(entry => entry.driver == own.driver)
}

// From the start of either to the start of the other, no 8 hours pass without an entry for their
// truck and shift name.
spec fn are_linked(a: Entry, b: Entry, entries: [Entry]) -> Bool {
  a.truck == b.truck
    and a.shift == b.shift
    and every from in min(a.span.start, b.span.start)..max(a.span.start, b.span.start) {
      any entry in entries {
        entry.truck == b.truck
          and entry.shift == b.shift
          and entry.span.start < from + 480
          and from < entry.span.end
      }
    }
}

// With no findings, a driver has logged every minute between any two entries of their shift.
pub proof fn clean_logs_have_no_gap(
  fleet: Fleet,
  checks_limits: Bool,
  own: Entry,
  first: Entry,
  last: Entry,
  minute: Minute,
) {
  require of(fleet, checks_limits).is_clean() and first.span.start <= minute < last.span.end
  require every entry in [own, first, last] {
    fleet.entries.has(entry) and are_linked(entry, own, fleet.entries)
  }

  claim any entry in fleet.entries {
    entry.driver == own.driver and entry.truck == own.truck and is_at(entry, minute)
  }

  audit = of(fleet, checks_limits)
  all = on_truck(fleet.entries, own.truck)
  prove all.has(own) and all.has(first) and all.has(last)
  if audit.trucks.first_where(truck => truck.name == own.truck) is some(truck) {
    prove disagreement.meets_the_rules(covering(all, minute), truck.shifts, minute)
    if truck.shifts.first_where(shift => shift.has(own)) is some(team) {
      linked_is_in_shift(team, first, own, fleet.entries)
      linked_is_in_shift(team, last, own, fleet.entries)
      prove team.span.has(minute) and team.drivers.has(own.driver)
      prove any entry in covering(all, minute) { entry.driver == own.driver }
    }
  }
}

proof fn linked_is_in_shift(team: Shift, other: Entry, own: Entry, entries: [Entry]) {
  require entries.has(other) and are_linked(other, own, entries)
  require team.has(own) and team.sums_up(on_truck(entries, own.truck))
  claim team.has(other)

  shift.has_the_same_shift(team, other, own, entries)
}

// Whatever the disagreement, it has an entry from each driver of each shift that it touches.
pub proof fn disagreements_show_every_driver(
  fleet: Fleet,
  checks_limits: Bool,
  truck: Truck,
  found: Finding<Problem>,
  team: Shift,
  driver: Text,
) {
  require of(fleet, checks_limits).trucks.has(truck) and truck.disagreements.has(found)
  require truck.shifts.has(team) and team.drivers.has(driver)
  require team.span.start < found.span.end and found.span.start < team.span.end
  claim any entry in found.entries { entry.driver == driver }

  all = on_truck(fleet.entries, truck.name)
  prove team.sums_up(all)
  if all.first_where(entry => team.has(entry) and entry.driver == driver) is some(own) {
    walks_to_an_entry(truck, all, found, team, own, max(team.span.start, found.span.start))
  }
}

// Going from `minute` toward `own`, the finding lasts until it meets one of that driver's entries.
proof fn walks_to_an_entry(
  truck: Truck,
  all: [Entry],
  found: Finding<Problem>,
  team: Shift,
  own: Entry,
  minute: Int,
) {
  require truck.has_right_disagreements(all)
  require every each: Minute { truck.shows_gap_edges(all, each) }
  require truck.disagreements.has(found) and truck.shifts.has(team)
  require all.has(own) and team.has(own) and team.drivers.has(own.driver)
  require found.span.has(minute) and team.span.has(minute)
  decreases max(minute - own.span.start, own.span.start - minute)
  claim any entry in found.entries { entry.driver == own.driver }

  now = covering(all, minute)
  if now.any(entry => entry.driver == own.driver) {
    prove finding.lists(truck.disagreements, minute, now)
    return
  }

  prove disagreement.has_gap(own.driver, now, truck.shifts, minute)
  next = if minute < own.span.start { minute + 1 } else { minute - 1 }
  nearby = covering(all, next)
  prove disagreement.lists_gap_edges(truck.disagreements, minute, now, truck.shifts, nearby)
  if not nearby.any(entry => entry.driver == own.driver) {
    prove not disagreement.meets_the_rules(nearby, truck.shifts, next)
    finding.carries_on(truck.disagreements, found, minute, next)
    walks_to_an_entry(truck, all, found, team, own, next)
  }
}

// With no findings, nobody is in a berth without somebody else at work in that truck.
pub proof fn clean_berths_are_attended(
  fleet: Fleet,
  checks_limits: Bool,
  own: Entry,
  minute: Minute,
) {
  require of(fleet, checks_limits).is_clean() and fleet.entries.has(own) and is_at(own, minute)
  claim if own.status is :sleeper {
    any other in fleet.entries { is_watching(other, own, minute) }
  }

  audit = of(fleet, checks_limits)
  if audit.drivers.first_where(driver => driver.name == own.driver) is some(driver) {
    prove not berth.is_invalid(fleet.entries, own.driver, minute)
  }

  rest_is_watched(fleet.entries, own.driver, minute)
}

// The driver has logged the minute, and only as off duty, or as berth time with somebody at work.
spec fn could_be_rest(entries: [Entry], driver: Text, minute: Int) -> Bool {
  any own in entries { own.driver == driver and is_at(own, minute) } and every own in entries {
    if own.driver == driver and is_at(own, minute) {
      own.status is :off_duty
        or (own.status is :sleeper and any other in entries { is_watching(other, own, minute) })
    }
  }
}

proof fn rest_is_watched(entries: [Entry], driver: Text, minute: Int) {
  claim if berth.is_berth_rest(entries, driver, minute) { could_be_rest(entries, driver, minute) }

  mine = logged(entries, driver, minute)
  prove every own in entries {
    mine.has(own) == (own.driver == driver and is_at(own, minute))
  }
}

// Whatever the findings, nobody gets more rest than that, or less driving than they logged.
pub proof fn hours_never_flatter(fleet: Fleet, checks_limits: Bool, driver: Driver) {
  require of(fleet, checks_limits).drivers.has(driver)
  claim driver.hours.rest() <= range_list(first_minute, last_minute)
    .count(minute => could_be_rest(fleet.entries, driver.name, minute))
  claim driver.hours.driving
    >= range_list(first_minute, last_minute).count(minute => fleet.entries.any(own => {
      own.driver == driver.name and is_at(own, minute) and own.status is :driving
    }))

  bounds_the_totals(first_minute, last_minute, fleet.entries, driver.name)
}

proof fn bounds_the_totals(from: Int, to: Int, entries: [Entry], driver: Text) {
  decreases to - from
  claim hours.count_between(from, to, :off_duty, entries, driver)
      + hours.count_between(from, to, :berth_rest, entries, driver)
    <= range_list(from, to).count(minute => could_be_rest(entries, driver, minute))
  claim hours.count_between(from, to, :driving, entries, driver)
    >= range_list(from, to).count(minute => entries.any(own => {
      own.driver == driver and is_at(own, minute) and own.status is :driving
    }))

  if from < to {
    bounds_the_totals(from, to - 1, entries, driver)
    rest_is_watched(entries, driver, to - 1)
    prove every own in entries {
      logged(entries, driver, to - 1).has(own) == (own.driver == driver and is_at(own, to - 1))
    }
  }
}

// Checking the limits changes nothing else in the audit.
pub proof fn limits_change_nothing_else(fleet: Fleet, plain: Audit, checked: Audit) {
  require identical(plain, of(fleet, false)) and identical(checked, of(fleet, true))
  claim checked.trucks == plain.trucks and checked.drivers.size == plain.drivers.size
  claim every at, driver in checked.drivers {
    Driver { ..driver, limits: none } == plain.drivers[at]
  }
}

spec fn is_driving(entries: [Entry], driver: Text, minute: Int) -> Bool {
  any own in entries {
    own.driver == driver and is_at(own, minute) and own.status is :driving
  }
}

// A minute that could be rest by the logs, or that's in none of the driver's shifts.
spec fn could_be_free(entries: [Entry], trucks: [Truck], driver: Text, minute: Int) -> Bool {
  could_be_rest(entries, driver, minute) or every truck in trucks {
    every team in truck.shifts {
      not (team.drivers.has(driver) and team.span.start <= minute < team.span.end)
    }
  }
}

// However the rests are split, nobody drives on unreported after 11 hours at the wheel unless they
// had 10 hours free along the way. And nobody is reported for a minute that they didn't drive.
pub proof fn tired_driving_is_reported(
  fleet: Fleet,
  audit: Audit,
  driver: Driver,
  from: Minute,
  minute: Minute,
) {
  require identical(audit, of(fleet, true)) and audit.drivers.has(driver) and from <= minute
  claim if is_driving(fleet.entries, driver.name, minute) {
    finding.is_reported(driver.over_limit(), minute)
      or range_list(from, minute).count(earlier => is_driving(fleet.entries, driver.name, earlier))
        < 660
      or range_list(from, minute)
          .count(earlier => could_be_free(fleet.entries, audit.trucks, driver.name, earlier))
        >= 600
  } else {
    not finding.is_reported(driver.over_limit(), minute)
  }

  shifts = shift.times_of(all_shifts(audit.trucks), driver.name)
  if driver.limits is some(checked) {
    prove every duty: Duty {
      if duty.follows(fleet.entries, driver.name, shifts) and checked.are_right_for(duty) {
        finding.is_reported(checked.over, minute) == is_driving(fleet.entries, driver.name, minute)
          or (is_driving(fleet.entries, driver.name, minute)
            and (range_list(from, minute)
                  .count(earlier => is_driving(fleet.entries, driver.name, earlier))
                < 660
              or range_list(from, minute).count(
                earlier => could_be_free(fleet.entries, audit.trucks, driver.name, earlier)
              ) >= 600))
      }
    } by {
      limits.needs_rest(checked, duty, from, minute)
      is_as_logged(duty, fleet.entries, audit.trucks, driver.name, minute)
      bounds_the_duty(duty, fleet.entries, audit.trucks, driver.name, from, minute)
    }
  }
}

proof fn is_as_logged(own: Duty, entries: [Entry], trucks: [Truck], driver: Text, minute: Int) {
  require own.follows(entries, driver, shift.times_of(all_shifts(trucks), driver))
  claim own.spends(minute, [:driving]) == is_driving(entries, driver, minute)
  claim if own.spends(minute, [:off_duty, :berth_rest]) {
    could_be_free(entries, trucks, driver, minute)
  }

  shifts = shift.times_of(all_shifts(trucks), driver)
  duty.is_followed(own, entries, driver, shifts, minute)
  rest_is_watched(entries, driver, minute)
  prove every entry in entries {
    logged(entries, driver, minute).has(entry) == (entry.driver == driver and is_at(entry, minute))
  }

  prove every truck in trucks {
    every team in truck.shifts {
      if team.drivers.has(driver) { shifts.has(team.span) }
    }
  }
}

proof fn bounds_the_duty(
  own: Duty,
  entries: [Entry],
  trucks: [Truck],
  driver: Text,
  from: Int,
  to: Int,
) {
  require own.follows(entries, driver, shift.times_of(all_shifts(trucks), driver))
  decreases to - from
  claim own.minutes(from, to, [:driving])
    == range_list(from, to).count(minute => is_driving(entries, driver, minute))
  claim own.minutes(from, to, [:off_duty, :berth_rest])
    <= range_list(from, to).count(minute => could_be_free(entries, trucks, driver, minute))

  if from < to {
    bounds_the_duty(own, entries, trucks, driver, from, to - 1)
    is_as_logged(own, entries, trucks, driver, to - 1)
  }
}
