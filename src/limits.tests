import random
import ./activity { Activity }
import ./entry { Entry, Status }
import ./model_limits
import ./samples

// Checks a driver who does these things in turn, from minute 0, beside a co-driver who's there for
// the whole shift.
fn limits_of(steps: [(Activity, Duration)]) -> Limits {
  var entries = List<Entry>(), start = 0
  for (activity, length) in steps {
    end = start + minutes(length)
    match activity {
      :driving => entries.push(samples.entry("A", start, end, :driving))
      :on_duty => entries.push(samples.entry("A", start, end, :on_duty))
      :off_duty => entries.push(samples.entry("A", start, end, :off_duty))
      :berth_rest | :invalid_berth => entries.push(samples.entry("A", start, end, :sleeper))
      :gap => {}
    }

    entries.push(samples.entry("B", start, end, is_aboard: activity != :invalid_berth))
    start = end
  }

  samples.audit_of(entries, checks_limits: true).drivers[0].limits else panic("they were asked for")
}

fn minutes(length: Duration) -> Int { length.seconds() / 60 }

test "invalid berth time adds nothing to a rest, and doesn't end it" {
  limits = limits_of([(:berth_rest, 5h), (:invalid_berth, 30m), (:off_duty, 4h), (:driving, 1h)])
  expect limits.longest_rest == minutes(9h)
}

test "a minute of work ends a rest" {
  work = each(Activity.driving, :on_duty, :gap)
  expect limits_of([(:berth_rest, 4h), (work, 1m), (:off_duty, 5h)]).longest_rest == minutes(5h)
}

expect limits_of([(:on_duty, 1h), (:gap, 11h)]).longest_rest == 0

// A limit that's counted from `from`, and is exceeded from `start` to `end`.
fn past(limit: Limit, from: Duration, start: Duration, end: Duration) -> Cause<Excess> {
  span = Span { start: minutes(start), end: minutes(end) }
  Cause { span, reason: Excess { limit, from: minutes(from) } }
}

fn Limits.causes(self) -> List<Cause<Excess>> { @over.flat_map(found => found.causes) }

test "exactly 8 hours of driving is allowed, and so is other work after it" {
  limits = limits_of([(:driving, 8h), (:on_duty, 29m)])
  expect limits.over.is_empty() and limits.until_break == 0
}

test "a break may be made of anything but driving and gaps" {
  limits = limits_of([
    (:driving, 8h),
    (:on_duty, 10m),
    (:invalid_berth, 10m),
    (:berth_rest, 5m),
    (:off_duty, 5m),
    (:driving, 1h),
  ])
  expect limits.over.is_empty() and limits.until_break == minutes(7h)
}

test "29 minutes aren't a break, and a gap doesn't complete one" {
  limits = limits_of([
    (:on_duty, 10m),
    (:driving, 470m),
    (:off_duty, 29m),
    (:gap, 2m),
    (:off_duty, 29m),
    (:driving, 1h),
  ])
  expect limits.causes() == [past(:without_break, 10m, 9h + 10m, 10h)]
}

test "each unbroken run of minutes over the limit is one finding" {
  limits = limits_of([(:driving, 8h), (:driving, 1h), (:on_duty, 1m), (:driving, 59m)])
  expect limits.over.size == 2 and limits.minutes_over() == minutes(119m)
}

fn Limits.left(self) -> [Int; 3] { [@driving_left, @window_left, @until_break] }

const in_full = [11 * 60, 14 * 60, 8 * 60]

test "a driver with no work has all three limits in full" {
  expect limits_of([(:berth_rest, 3h), (:invalid_berth, 20h)]).left() == in_full
}

test "the count starts at the first work, of whatever kind" {
  work = each(Activity.on_duty, :gap)
  limits = limits_of([(:off_duty, 3h), (work, 13h), (:driving, 2h), (:on_duty, 1h)])
  expect limits.causes() == [past(:window, 3h, 17h, 18h)]
}

test "a rest of 10 hours starts the count again, and one a minute shorter doesn't" {
  expect limits_of([(:driving, 8h), (:off_duty, 10h), (:driving, 4h)]).over.is_empty()
  expect limits_of([(:driving, 8h), (:off_duty, 599m), (:invalid_berth, 1m), (:driving, 4h)])
      .causes()
    == [past(:window, 0h, 18h, 22h), past(:driving, 0h, 21h, 22h)]
}

test "a rest that runs to the end of the last shift ends there" {
  expect limits_of([(:driving, 8h), (:berth_rest, 10h)]).left() == in_full
}

test "reasons that begin together come in the order of the limits" {
  limits = limits_of([(:driving, 3h), (:on_duty, 3h), (:driving, 9h)])
  expect limits.causes() == [
    past(:driving, 0h, 14h, 15h),
    past(:window, 0h, 14h, 15h),
    past(:without_break, 6h, 14h, 15h),
  ]
}

// What's left after 3 hours of driving, the first rest, 2 more hours and the second rest.
fn left_after(first: [(Activity, Duration)], second: [(Activity, Duration)]) -> [Int; 3] {
  limits_of([(Activity.driving, 3h)] + first + [(Activity.driving, 2h)] + second).left()
}

test "a pair that just meets the minimums starts the count from the first rest's end" {
  (long, short) = each((7h, 3h), (8h, 2h))
  expect left_after([(:berth_rest, long)], [(:off_duty, short)]) == [9 * 60, 12 * 60, 8 * 60]
  expect left_after([(:off_duty, short)], [(:berth_rest, long)]) == [9 * 60, 12 * 60, 8 * 60]
}

test "rests that miss any minimum by a minute don't pair" {
  expect left_after([(:berth_rest, 9h)], [(:off_duty, 119m), (:invalid_berth, 1m)])[0] == 6 * 60
  expect left_after([(:berth_rest, 7h)], [(:off_duty, 179m), (:invalid_berth, 1m)])[0] == 6 * 60
  expect left_after([(:berth_rest, 419m), (:off_duty, 1h)], [(:berth_rest, 4h)])[0] == 6 * 60
}

test "a paired rest's invalid minutes stay in the 14 hours" {
  expect left_after([(:off_duty, 3h)], [(:berth_rest, 7h), (:invalid_berth, 1h)])[1] == 11 * 60
}

test "a rest of 10 hours can end a pair, which takes the first rest out of the 14 hours" {
  day: List<(Activity, Duration)> = [(:on_duty, 10h), (:off_duty, 2h), (:driving, 4h)]
  paired = limits_of(day + [(Activity.berth_rest, 10h)])
  expect paired.over.is_empty() and paired.left() == in_full
  expect limits_of(day + [(Activity.off_duty, 10h)]).causes() == [past(:window, 0h, 14h, 16h)]
}

test "a pair doesn't excuse 11 hours of driving from before it was completed" {
  limits = limits_of([(:driving, 6h), (:off_duty, 3h), (:driving, 6h), (:berth_rest, 7h)])
  expect limits.causes() == [past(:driving, 0h, 14h, 15h)]
}

test "neither a rest before the first work nor one of 10 hours begins a pair" {
  expect limits_of([(:berth_rest, 8h), (:driving, 2h), (:off_duty, 2h)]).window_left == 10 * 60
  expect left_after([(:berth_rest, 10h)], [(:off_duty, 2h)])[1] == 10 * 60
}

test "a rest pairs with the latest that meets the minimums, and can begin another pair" {
  day: List<(Activity, Duration)> = [
    (:driving, 1h),
    (:off_duty, 4h),
    (:driving, 1h),
    (:off_duty, 3h),
    (:driving, 1h),
    (:off_duty, 2h),
    (:driving, 1h),
    (:berth_rest, 7h),
  ]
  expect limits_of(day).left() == [9 * 60, 10 * 60, 8 * 60]

  // The 7 hours end one pair and begin another.
  expect limits_of(day + [(Activity.driving, 1h), (Activity.off_duty, 3h)]).left()
    == [10 * 60, 13 * 60, 8 * 60]
}

test "a short rest can end one pair and begin the next" {
  limits = limits_of([
    (:driving, 1h),
    (:berth_rest, 7h),
    (:driving, 1h),
    (:off_duty, 2h),
    (:driving, 1h),
    (:off_duty, 3h),
    (:driving, 1h),
    (:off_duty, 2h),
    (:driving, 1h),
    (:berth_rest, 7h),
  ])

  // The 3 hours end the first pair and begin the second, since 2 and 7 don't make 10.
  expect limits.left() == [9 * 60, 10 * 60, 8 * 60]
}

// What a team does for a while. Two of the ways to sleep are invalid, and two leave a gap.
table Leg      | ann: Status? | bob: Status? {
  ann_drives   | :driving     | :sleeper
  bob_drives   | :sleeper     | :driving
  ann_works    | :on_duty     | :sleeper
  both_work    | :on_duty     | :driving
  both_off     | :off_duty    | :off_duty
  both_sleep   | :sleeper     | :sleeper
  ann_missing  | none         | :sleeper
  both_missing | none         | none
}

// Each leg lasts for about one of these, so that the limits and the minimums are often just met.
const leg_minutes = [2, 30, 60, 120, 180, 240, 420, 480, 600]

// A few days of a team's work, in which it sometimes changes trucks.
fn long_run(seed: u64) -> List<Entry> {
  var generator = random.new(seed), entries = List<Entry>(), start = 0, truck = 1
  legs: List<Leg> = Leg.all + [Leg.ann_drives, :ann_drives, :bob_drives, :bob_drives, :both_off]
  for _ in 0..=generator.below(40) {
    leg = legs[generator.below(legs.size)]
    end = start + leg_minutes[generator.below(leg_minutes.size)] + [-1, 0, 0, 1][generator.below(4)]
    if generator.below(6) == 0 { truck = 3 - truck }
    for (driver, status) in [("ann", leg.ann), ("bob", leg.bob)] {
      if status is some(logged) {
        entries.push(samples.entry(driver, start, end, logged, truck: "T{truck}"))
      }
    }

    start = end
  }

  entries
}

test "long runs match the model" (seed: u64) {
  set_time_limit(120s)
  entries = long_run(seed)
  for driver in samples.audit_of(entries, checks_limits: true).drivers {
    limits = driver.limits else panic("they were asked for")
    expected = model_limits.of(entries, driver.name)
    expect limits.longest_rest == expected.longest_rest and limits.left() == expected.left
    expect limits.minutes_over() == expected.excesses.count(over => not over.is_empty())
    causes = limits.causes()
    for minute, over in expected.excesses {
      reasons = causes.filter(cause => cause.span.has(minute)).map(cause => cause.reason)
      expect reasons.sorted_by(reason => Int(reason.limit)) == over
      expect limits.over.count(found => found.span.has(minute)) == min(over.size, 1)
    }

    for i in 1..limits.over.size {
      expect limits.over[i - 1].span.end < limits.over[i].span.start
    }

    for found in limits.over {
      expect found.causes
        == found.causes.sorted_by(cause => (cause.span.start, Int(cause.reason.limit)))
      expect found.entries == entries.filter(entry => {
        entry.driver == driver.name
          and entry.span.start < found.span.end
          and found.span.start < entry.span.end
      })
    }
  }
}
