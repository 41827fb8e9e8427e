part of hours

spec fn total(stretches: [Stretch], kind: Activity) -> Int {
  stretches.sum(stretch => if activity.of(stretch) == kind {
    stretch.span.end - stretch.span.start
  } else {
    0
  })
}

// Adding up the stretches of one kind is the same as counting the minutes of that kind.
proof fn counts_minutes(stretches: [Stretch], kind: Activity, entries: [Entry], driver: Text) {
  require berth.account_for(stretches, entries, driver)
  claim total(stretches, kind) == count_between(first_minute, last_minute, kind, entries, driver)

  activity.is_as_logged(stretches, entries, driver)
  if not stretches.is_empty() {
    (start, end) = (stretches[0].span.start, stretches[stretches.size - 1].span.end)
    prove every stretch in stretches { start <= stretch.span.start and stretch.span.end <= end }
    counts_chain(stretches, start, kind, entries, driver)

    // Nothing is logged before the first stretch, or after the last.
    counts_alike(first_minute, first_minute, start, none, kind, entries, driver)
    counts_alike(first_minute, end, last_minute, none, kind, entries, driver)
  }
}

proof fn counts_chain(
  stretches: [Stretch],
  start: Int,
  kind: Activity,
  entries: [Entry],
  driver: Text,
) {
  require not stretches.is_empty() and stretches[0].span.start == start
  require span.is_chain(stretches.map(stretch => stretch.span))
  require every stretch in stretches {
    every minute in stretch.span.start..stretch.span.end {
      activity.logged_at(entries, driver, minute) == activity.of(stretch)
    }
  }

  claim start < stretches[stretches.size - 1].span.end
  claim total(stretches, kind)
    == count_between(start, stretches[stretches.size - 1].span.end, kind, entries, driver)

  last = stretches[stretches.size - 1]
  if stretches.size > 1 {
    counts_chain(stretches[..stretches.size - 1], start, kind, entries, driver)
  }

  counts_alike(start, last.span.start, last.span.end, activity.of(last), kind, entries, driver)
}

// The minutes from `middle` up to `to` are all of the kind `actual`, or all unlogged if it's none.
proof fn counts_alike(
  from: Int,
  middle: Int,
  to: Int,
  actual: Activity?,
  kind: Activity,
  entries: [Entry],
  driver: Text,
) {
  require from <= middle <= to
  require every minute in middle..to { activity.logged_at(entries, driver, minute) == actual }
  decreases to - middle
  claim count_between(from, to, kind, entries, driver)
    == count_between(from, middle, kind, entries, driver)
      + if actual == kind { to - middle } else { 0 }

  if middle < to {
    counts_alike(from, middle, to - 1, actual, kind, entries, driver)
  }
}
