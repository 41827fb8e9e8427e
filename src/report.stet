// Writes the report as plain text.
import printf
import time
import unicode
import ./audit { Audit, Driver, Truck }
import ./berth { Objection }
import ./clock
import ./disagreement { Problem }
import ./entry { Entry }
import ./finding { Finding }
import ./ingest { Listing, Source }
import ./limits { Excess }

pub fn render(audit: Audit, listing: Listing, shows_timelines: Bool) -> Text {
  var sections: List<List<Text>> = [summary(audit, listing)]
  for truck in audit.trucks { sections.push(truck_section(truck, shows_timelines)) }
  for driver in audit.drivers {
    if driver.finding_count() > 0 { sections.push(driver_section(driver)) }
  }

  sections.push(hours_section(audit.drivers))
  if audit.drivers.any(driver => driver.limits is not none) {
    sections.push(limits_section(audit.drivers))
  }

  sections.push(sources_section(listing.sources))
  if not listing.unread.is_empty() { sections.push(under("NOT READ", listing.unread)) }

  // Names come from the exports, so they mustn't be able to add a line or drive the terminal.
  sections
    .map(lines => lines.map(line => printf.replace_control_chars(line) + "\n").join(""))
    .join("\n")
}

// An empty export is a finding too, since a whole team's logs could be missing from the audit.
pub fn finding_count(audit: Audit, listing: Listing) -> Int {
  audit.finding_count() + listing.sources.count(source => source.is_empty())
}

fn summary(audit: Audit, listing: Listing) -> List<Text> {
  count = finding_count(audit, listing)
  findings = if count == 0 { "no findings" } else { count.with_noun("finding", "findings") }
  scope = match audit.only_truck {
    some(name) => "truck {name} only"
    none => audit.trucks.size.with_noun("truck", "trucks")
  }

  ["TEAM TRUCK CROSS-CHECK", "Checked {scope}: {findings}."]
}

fn truck_section(truck: Truck, shows_timeline: Bool) -> List<Text> {
  var lines = List<Text>()
  for shift in truck.shifts {
    period = clock.period(shift.span, truck.utc_offset)
    lines.push("Shift {shift.name}, {period}: {listed(shift.drivers)}")
    if shift.is_team() { continue }
    lines.push(match shift.drivers.size {
      1 => "  NOT A TEAM: there's no log from a co-driver"
      else => "  NOT A TEAM: {shift.drivers.size} drivers logged this shift"
    })
  }

  for found in truck.disagreements {
    lines += finding_lines("DISAGREEMENT", found, truck.utc_offset, describe_problem)
  }

  if shows_timeline { lines += under("Timeline", timeline_lines(truck)) }
  under("TRUCK {truck.name} (times are {clock.zone(truck.utc_offset)})", lines)
}

fn describe_problem(problem: Problem) -> Text {
  match problem {
    :gap(driver) => "gap in {driver}'s log"
    :overlap(driver) => "{driver}'s entries overlap"
    :shifts_overlap => "more than one shift has the truck"
    :motion_differs => "the logs differ on whether the truck is moving"
    :several_driving => "more than one driver is driving"
    :nobody_driving => "the truck is moving, but nobody is driving"
    :driving_while_stopped => "the truck is stopped, but a driver is driving"
  }
}

fn driver_section(driver: Driver) -> List<Text> {
  var lines = List<Text>()
  for found in driver.double_bookings {
    lines += finding_lines("OVERLAP", found, driver.utc_offset, conflict => match conflict {
      :several_trucks => "the log has the driver on more than one truck"
    })
  }

  for period in driver.invalid_berth {
    lines += finding_lines("INVALID BERTH PERIOD", period, driver.utc_offset, describe_objection)
  }

  for found in driver.over_limit() {
    lines += finding_lines(
      "OVER THE LIMIT",
      found,
      driver.utc_offset,
      excess => describe_excess(excess, driver.utc_offset),
    )
  }

  under("DRIVER {driver.name} (times are {clock.zone(driver.utc_offset)})", lines)
}

fn describe_objection(objection: Objection) -> Text {
  "not rest: " + match objection {
    :own_entries_overlap => "the driver's own entries overlap"
    :no_co_driver => "the shift doesn't have exactly one co-driver"
    :co_driver_has_gap => "the co-driver's log has no entry"
    :co_driver_overlaps => "the co-driver's entries overlap"
    :parked_unattended => "the truck is parked with nobody else aboard"
    :co_driver_away => "the co-driver isn't in the truck"
    :co_driver_not_on_duty => "the co-driver is aboard but not on duty"
  }
}

fn describe_excess(excess: Excess, utc_offset: time.Offset) -> Text {
  limit = match excess.limit {
    :driving => "11 hours of driving"
    :window => "the 14th hour"
    :without_break => "8 hours of driving with no break"
  }

  "past {limit} (from {clock.instant(excess.from, utc_offset)})"
}

fn finding_lines<R>(
  title: Str,
  found: Finding<R>,
  utc_offset: time.Offset,
  describe: fn(R) -> Text,
) -> List<Text> {
  // A cause's time is left out if it's that of the whole finding.
  causes = found.causes.map(cause => if cause.span == found.span {
    "- {describe(cause.reason)}"
  } else {
    "- {describe(cause.reason)}, {clock.period(cause.span, utc_offset)}"
  })

  entries = found.entries.sorted_by(entry => (entry.driver[..], entry.order()))
  rows: List<List<Text>> = entries.map(entry => [
    entry.driver,
    entry.truck,
    clock.period(entry.span, utc_offset),
    activity(entry),
    "{entry.file}:{entry.line}",
  ])
  under("{title} {clock.period(found.span, utc_offset)}", causes + columns(rows))
}

fn timeline_lines(truck: Truck) -> List<Text> {
  columns(truck.timeline.segments.map(segment => {
    accounts = segment.entries
      .sorted_by(entry => entry.driver[..])
      .map(entry => "{entry.driver}: {activity(entry)}")
    period = clock.period(segment.span, truck.utc_offset)
    if accounts.is_empty() { [period, "no entries"] } else { [period] + accounts }
  }))
}

fn activity(entry: Entry) -> Text {
  place = if entry.is_aboard { "in the truck" } else { "away" }
  doing = match entry.status {
    :driving => "driving"
    :on_duty => "on duty {place}"
    :sleeper => "in the berth"
    :off_duty => "off duty {place}"
  }

  "{doing}, {entry.motion.name}"
}

fn hours_section(drivers: [Driver]) -> List<Text> {
  var rows: List<List<Text>> = [
    ["Driver", "Driving", "On duty", "Off duty", "Berth rest", "Invalid berth", "Total rest"],
  ]
  for driver in drivers {
    hours = driver.hours
    totals = [
      hours.driving,
      hours.on_duty,
      hours.off_duty,
      hours.berth_rest,
      hours.invalid_berth,
      hours.rest(),
    ]
    rows.push([driver.name] + totals.map(minutes => clock.length(minutes)))
  }

  under("HOURS", columns(rows, [:left, :right, :right, :right, :right, :right, :right]))
}

fn limits_section(drivers: [Driver]) -> List<Text> {
  var rows: List<List<Text>> = [
    ["Driver", "Longest rest", "Over limit", "Driving left", "Window left", "Until break"],
  ]
  for driver in drivers {
    limits = driver.limits else panic("the limits are checked for every driver or for none")
    figures = [
      limits.longest_rest,
      limits.minutes_over(),
      limits.driving_left,
      limits.window_left,
      limits.until_break,
    ]
    rows.push([driver.name] + figures.map(minutes => clock.length(minutes)))
  }

  under("LIMITS", columns(rows, [:left, :right, :right, :right, :right, :right]))
}

fn sources_section(sources: [Source]) -> List<Text> {
  rows: List<List<Text>> = sources.map(source => [
    source.file,
    if source.is_empty() {
      "EMPTY EXPORT"
    } else {
      source.entry_count.with_noun("entry", "entries")
    },
  ])
  under("EXPORTS READ", columns(rows))
}

fn under(heading: Str, lines: [Text]) -> List<Text> {
  ["{heading}"] + lines.map(line => "  {line}")
}

fn columns(rows: [List<Text>], alignments: [unicode.Align] = []) -> List<Text> {
  unicode.format_table(rows, alignments).lines().map(line => "{line}")
}

// As in "Ann, Bob and Cy".
fn listed(names: [Text]) -> Text {
  if names.size < 2 { return names.join("") }
  "{names[..names.size - 1].join(", ")} and {names[names.size - 1]}"
}
