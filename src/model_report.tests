// Writes the model's answers as the lines that an officer should read. It has its own copy of the
// report's words, so that a reason can't be printed as another.
import ./berth { Objection }
import ./disagreement { Problem }
import ./entry { Entry }
import ./limits { Limit }
import ./model { at, day_length }
import ./model_limits
import ./span { Span }

// Each line comes after the headings that it's under, as in "HOURS > ann 0:04 …".
pub data Report { lines: List<Text> = [], finding_count: Int = 0 }

// Puts a real report in that form, without its padding.
pub fn outline(report: Str) -> List<Text> {
  var lines = List<Text>(), path = List<Text>()
  for line in report.lines() {
    if line.is_empty() { continue }
    path.truncate((line.size - line.trim_start().size) / 2)
    path.push(line.words().list().join(" "))
    lines.push(path.join(" > "))
  }

  lines
}

// Under each heading, the shifts, each kind of finding, the reasons and the timeline go by time.
pub fn expect_in_order_of_time(outline: [Text]) {
  var latest = Map<Text, Text>()
  for line in outline {
    (headings, some(own)) = line.cut_last('>') else continue
    kind = own.words().first() else continue
    (_, some(time)) = without_origin(own).cut_text("1970-01-01 ") else continue
    if kind is not "Shift" | "DISAGREEMENT" | "OVERLAP" | "INVALID" | "OVER" | "-" | "1970-01-01" {
      continue
    }

    start = time.first_bytes("00:00".size)
    edit before = latest.get_or_insert("{headings}{kind}", start)
    expect before <= start
    before = start
  }
}

// Under each finding, of whatever kind, the entries go by driver, start, file name and line.
pub fn expect_entries_in_order(outline: [Text]) {
  var listed = Map<Str, List<(Str, Str, Str, Int)>>()
  for line in outline {
    (headings, some(own)) = line.cut_last('>') else continue
    (account, some(number)) = own.cut_text(".csv:") else continue
    [driver, _, _, start, ..] = account.words().list() else panic("an entry has a time")
    (_, some(name)) = own.cut_last(' ') else panic("an entry ends with its file")
    line_number = number.to_int() else panic("a file is followed by its line")
    listed.get_or_insert(headings, []).push((driver, start, name.cut(':').0, line_number))
  }

  for _, entries in listed { expect entries == entries.sorted() }
}

// Drops the "(from …)" of a limit, which isn't the time of the line itself.
fn without_origin(line: Str) -> Str {
  (_, some(origin)) = line.cut_text("(from ") else return line
  origin.cut(')').1 else panic("the bracket is closed")
}

// Returns the name and the text of each file that the entries came from.
pub fn exports(entries: [Entry]) -> List<(Text, Text)> {
  var files = Map<Text, Text>()
  for entry in entries {
    edit text =
      files.get_or_insert(entry.file, "driver,truck,shift,start,end,status,aboard,motion\n")
    times = [entry.span.start, entry.span.end].map(minute => {
      "1970-01-01T{hour_and_minute(minute + entry.utc_offset)}+{hour_and_minute(entry.utc_offset)}"
    })

    aboard = if entry.is_aboard { "yes" } else { "no" }
    text.add("{entry.driver},{entry.truck},{entry.shift},{times.join(",")},")
    text.add("{entry.status},{aboard},{entry.motion}\n")
  }

  files.map((file, text) => (file, text))
}

pub fn of(
  entries: [Entry],
  shows_timelines: Bool,
  checks_limits: Bool,
  only_truck: Str? = none,
) -> Report {
  var report = Report {}
  chosen = entries.filter(entry => entry.truck == (only_truck else entry.truck))
  trucks = Set.of(chosen.map(entry => entry.truck))
  for truck in trucks {
    report.add_truck(entries.filter(entry => entry.truck == truck), shows_timelines)
  }

  report.lines.push("HOURS")
  report.lines.push("HOURS > Driver Driving On duty Off duty Berth rest Invalid berth Total rest")
  if checks_limits {
    report.lines.push("LIMITS")
    report.lines.push(
      "LIMITS > Driver Longest rest Over limit Driving left Window left Until break"
    )
  }

  for driver in model.drivers_in(chosen) {
    report.add_driver(entries, driver, checks_limits)
    hours = model.hours_of(entries, driver)
    rest = hours.off_duty + hours.berth_rest
    totals = [
      hours.driving,
      hours.on_duty,
      hours.off_duty,
      hours.berth_rest,
      hours.invalid_berth,
      rest,
    ]
    report.lines.push("HOURS > {driver} {totals.map(minutes => length(minutes)).join(" ")}")
  }

  report.lines.push("EXPORTS READ")
  for file in Set.of(entries.map(entry => entry.file)) {
    count = entries.count(entry => entry.file == file)
    report.lines.push("EXPORTS READ > {file} {count.with_noun("entry", "entries")}")
  }

  findings = report.finding_count.with_noun("finding", "findings")
  summary = if report.finding_count == 0 { "no findings" } else { findings }
  report.lines.push("TEAM TRUCK CROSS-CHECK")
  report.lines.push(match only_truck {
    some(name) => "Checked truck {name} only: {summary}."
    none => "Checked {trucks.size.with_noun("truck", "trucks")}: {summary}."
  })

  report
}

fn Report.add_truck(edit self, on_truck: [Entry], shows_timeline: Bool) {
  section = section_for("TRUCK {on_truck[0].truck}", on_truck)
  @lines.push(section.heading)
  shifts = model.shifts_of(on_truck)
  for shift in shifts {
    (names, complaint) = match shift.drivers {
      [a] => ("{a}", "there's no log from a co-driver")
      [a, b] => ("{a} and {b}", "")
      [a, b, c] => ("{a}, {b} and {c}", "3 drivers logged this shift")
      else => panic("the model has three drivers")
    }

    line = "{section.heading} > Shift {shift.name}, {section.period(shift.span)}: {names}"
    @lines.push(line)
    if complaint.is_empty() { continue }
    @lines.push("{line} > NOT A TEAM: {complaint}")
    @finding_count += 1
  }

  minutes = List.filled_by(day_length, minute => {
    problems = model.problems_at(on_truck, shifts, minute)
    Minute {
      is_included: not problems.is_empty(),
      reasons: problems.map(problem => problem_words(problem)),
      entries: at(on_truck, minute) + model.gap_edges_at(on_truck, problems, minute),
    }
  })

  @add_findings(section, "DISAGREEMENT", minutes)
  if shows_timeline { @add_timeline(section, on_truck) }
}

fn Report.add_timeline(edit self, section: Section, on_truck: [Entry]) {
  heading = "{section.heading} > Timeline"
  @lines.push(heading)
  cuts = Set.of(on_truck.map(entry => entry.span.start) + on_truck.map(entry => entry.span.end))
    .keys()
    .sorted()
  for i in 1..cuts.size {
    accounts = at(on_truck, cuts[i - 1])
      .sorted_by(entry => (entry.driver[..], entry.span.start, entry.file[..]))
      .map(entry => "{entry.driver}: {activity_words(entry)}, {entry.motion}")
    period = section.period(Span { start: cuts[i - 1], end: cuts[i] })
    @lines.push(
      "{heading} > {period} {if accounts.is_empty() { "no entries" } else { accounts.join(" ") }}"
    )
  }
}

fn Report.add_driver(edit self, entries: [Entry], driver: Str, checks_limits: Bool) {
  section = section_for("DRIVER {driver}", entries.filter(entry => entry.driver == driver))
  count_before = @finding_count
  @add_findings(section, "OVERLAP", List.filled_by(day_length, minute => Minute {
    is_included: model.is_double_booked(entries, driver, minute),
    reasons: ["the log has the driver on more than one truck"],
    entries: model.own_at(entries, driver, minute),
  }))

  berth_minutes = List.filled_by(day_length, minute => berth_minute(entries, driver, minute))
  @add_findings(section, "INVALID BERTH PERIOD", berth_minutes)
  if checks_limits { @add_limits(section, entries, driver) }
  if @finding_count > count_before { @lines.push(section.heading) }
}

fn Report.add_limits(edit self, section: Section, entries: [Entry], driver: Str) {
  verdicts = model_limits.of(entries, driver)
  minutes = List.filled_by(day_length, minute => {
    excesses = verdicts.excesses.get(minute) else []
    Minute {
      is_included: not excesses.is_empty(),
      reasons: excesses.map(excess => {
        from = hour_and_minute(excess.from + section.utc_offset)
        "{limit_words(excess.limit)} (from 1970-01-01 {from})"
      }),
      entries: model.own_at(entries, driver, minute),
    }
  })

  @add_findings(section, "OVER THE LIMIT", minutes)
  figures = [verdicts.longest_rest, minutes.count(minute => minute.is_included)] + verdicts.left
  @lines.push("LIMITS > {driver} {figures.map(figure => length(figure)).join(" ")}")
}

fn berth_minute(entries: [Entry], driver: Str, minute: Int) -> Minute {
  own = model.own_at(entries, driver, minute)
  var reasons = List<Text>(), shown = copy own
  if model.objection_at(entries, driver, minute) is some(objection) {
    reasons.push("not rest: {objection_words(objection)}")
  }

  if own is [sleeper] and model.partner_of(entries, sleeper) is some(partner) {
    theirs = model.own_at(entries, partner, minute)
    shown += if theirs.size == 1 {
      theirs
    } else {
      theirs.filter(entry => entry.truck == sleeper.truck)
    }
  }

  Minute { is_included: own.any(entry => entry.status == :sleeper), reasons, entries: shown }
}

// A finding is a run of included minutes, at least one of which has a reason.
data Minute { is_included: Bool, reasons: List<Text>, entries: List<Entry> }

fn Report.add_findings(edit self, section: Section, title: Str, minutes: [Minute]) {
  for whole in runs(minute => minutes[minute].is_included) {
    within = minutes[whole.start..whole.end]
    reasons = Set.of(within.flat_map(minute => minute.reasons))
    if reasons.is_empty() { continue }

    heading = "{section.heading} > {title} {section.period(whole)}"
    @lines.push(heading)
    @finding_count += 1
    for reason in reasons {
      for part in runs(minute => whole.has(minute) and minutes[minute].reasons.has(reason)) {
        time = if part == whole { "" } else { ", {section.period(part)}" }
        @lines.push("{heading} > - {reason}{time}")
      }
    }

    for entry in Set.of(within.flat_map(minute => minute.entries)) {
      account = "{section.period(entry.span)} {activity_words(entry)}, {entry.motion}"
      @lines.push("{heading} > {entry.driver} {entry.truck} {account} {entry.file}:{entry.line}")
    }
  }
}

fn runs(is_member: fn(Int) -> Bool) -> List<Span> {
  var spans = List<Span>()
  for start in 0..day_length {
    if not is_member(start) or (start > 0 and is_member(start - 1)) { continue }
    var end = start + 1
    while end < day_length and is_member(end) { end += 1 }
    spans.push(Span { start, end })
  }

  spans
}

data Section { heading: Text, utc_offset: Int }

fn section_for(title: Str, entries: [Entry]) -> Section {
  earliest = entries.min_by(entry => entry.span.start) else panic("a section has an entry")
  zone = if earliest.utc_offset == 0 { "" } else { "+{hour_and_minute(earliest.utc_offset)}" }
  Section { heading: "{title} (times are UTC{zone})", utc_offset: earliest.utc_offset }
}

fn Section.period(self, span: Span) -> Text {
  (start, end) =
    (hour_and_minute(span.start + @utc_offset), hour_and_minute(span.end + @utc_offset))
  "1970-01-01 {start} to {end} ({length(span.end - span.start)})"
}

// The model's day is over before midnight, at any of its offsets.
fn hour_and_minute(minute: Int) -> Text { length(minute).pad_start(5, '0') }
fn length(minutes: Int) -> Text { "{minutes / 60}:{(minutes % 60).zero_pad(2)}" }

fn problem_words(problem: Problem) -> Text {
  match problem {
    :nobody_driving => "the truck is moving, but nobody is driving"
    :driving_while_stopped => "the truck is stopped, but a driver is driving"
    :several_driving => "more than one driver is driving"
    :motion_differs => "the logs differ on whether the truck is moving"
    :gap(driver) => "gap in {driver}'s log"
    :overlap(driver) => "{driver}'s entries overlap"
    :shifts_overlap => "more than one shift has the truck"
  }
}

table objection_words(objection: Objection) -> Str {
  :parked_unattended     => "the truck is parked with nobody else aboard"
  :co_driver_away        => "the co-driver isn't in the truck"
  :co_driver_not_on_duty => "the co-driver is aboard but not on duty"
  :co_driver_has_gap     => "the co-driver's log has no entry"
  :co_driver_overlaps    => "the co-driver's entries overlap"
  :no_co_driver          => "the shift doesn't have exactly one co-driver"
  :own_entries_overlap   => "the driver's own entries overlap"
}

table limit_words(limit: Limit) -> Str {
  :driving       => "past 11 hours of driving"
  :window        => "past the 14th hour"
  :without_break => "past 8 hours of driving with no break"
}

fn activity_words(entry: Entry) -> Str {
  match (entry.status, entry.is_aboard) {
    (:driving, _) => "driving"
    (:sleeper, _) => "in the berth"
    (:on_duty, true) => "on duty in the truck"
    (:on_duty, false) => "on duty away"
    (:off_duty, true) => "off duty in the truck"
    (:off_duty, false) => "off duty away"
  }
}
