import ./samples { audit_of, entry }

// Each of A's invalid periods, as its span and its causes.
fn invalid(entries: [Entry]) -> List<Text> {
  audit_of(entries).drivers[0].invalid_berth.map(period => {
    causes = period.causes.map(cause => "{cause.span.start}-{cause.span.end} {cause.reason}")
    "{period.span.start}-{period.span.end}: {causes.join(", ")}"
  })
}

fn asleep() -> Entry { entry("A", 0, 9, :sleeper) }

test "the berth counts while the co-driver drives or works in the truck" {
  expect invalid([entry("A", 0, 9, :sleeper, :moving), entry("B", 0, 9, :driving, :moving)])
    .is_empty()
  expect invalid([asleep(), entry("B", 0, 9, :on_duty)]).is_empty()
}

test "the berth doesn't count while the co-driver is away, even on duty" {
  expect invalid([asleep(), entry("B", 0, 9, each(:on_duty, :off_duty), is_aboard: false)])
    == ["0-9: 0-9 parked_unattended"]
  expect invalid([entry("A", 0, 9, :sleeper, :moving), entry("B", 0, 9, is_aboard: false)])
    == ["0-9: 0-9 co_driver_away"]
}

test "the berth doesn't count while the co-driver is aboard but not on duty" {
  expect invalid([asleep(), entry("B", 0, 9, each(:sleeper, :off_duty))])
    == ["0-9: 0-9 co_driver_not_on_duty"]
}

test "the berth doesn't count while the co-driver is in another truck" {
  expect invalid([asleep(), entry("B", 0, 4), entry("B", 4, 9, truck: "T2")])
    == ["0-9: 4-9 parked_unattended"]
  expect invalid([asleep(), entry("B", 0, 9), entry("B", 4, 6, truck: "T2")])
    == ["0-9: 4-6 co_driver_overlaps"]
}

test "a log with a gap or an overlap vouches for nothing" {
  expect invalid([asleep(), entry("B", 2, 7)])
    == ["0-9: 0-2 co_driver_has_gap, 7-9 co_driver_has_gap"]
  expect invalid([asleep(), entry("A", 8, 9), entry("B", 0, 9)]) == ["0-9: 8-9 own_entries_overlap"]
}

test "the berth counts only in a team of two" {
  expect invalid([asleep()]) == ["0-9: 0-9 no_co_driver"]
  expect invalid([asleep(), entry("B", 0, 9), entry("C", 0, 9)]) == ["0-9: 0-9 no_co_driver"]
}

test "each shift of one name has its own co-driver" {
  earlier = [entry("A", -600, -480, :sleeper), entry("B", -600, -480)]
  later = [entry("A", 489, 500, :sleeper), entry("D", 489, 500)]
  expect invalid(earlier + [asleep(), entry("C", 0, 9)] + later).is_empty()

  // B is in the truck, but for another shift.
  expect invalid(earlier + [asleep(), entry("B", 0, 9, shift: "yard")]) == ["0-9: 0-9 no_co_driver"]
}

test "a period is reported once, however many rows it has" {
  away = entry("B", 0, 9, is_aboard: false)
  expect invalid([entry("A", 0, 4, :sleeper), entry("A", 4, 9, :sleeper), away])
    == ["0-9: 0-9 parked_unattended"]
  expect invalid([entry("A", 0, 4, :sleeper), entry("A", 5, 9, :sleeper), away])
    == ["0-4: 0-4 parked_unattended", "5-9: 5-9 parked_unattended"]
}

test "a period shows the co-driver's entry on another truck, unless that's one of several" {
  audit = audit_of([
    asleep(),
    entry("B", 0, 4),
    entry("B", 2, 3, truck: "T2"),
    entry("B", 4, 9, truck: "T3"),
  ])
  shown = audit.drivers[0].invalid_berth[0].entries
  expect shown.map(each => "{each.driver} {each.truck}") == ["A T1", "B T1", "B T3"]
}
