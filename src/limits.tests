import ./audit
import ./duty { Activity }
import ./entry { Entry }
import ./fleet { Fleet }
import ./samples

// Checks a driver who does these things in turn, from minute 0, beside a co-driver who's there for
// the whole shift.
fn limits_of(steps: [(Activity, Duration)]) -> Limits {
  var entries = List<Entry>(), start = 0
  for (activity, length) in steps {
    end = start + minutes(length)
    match activity {
      :driving => entries.push(samples.entry("A", start, end, :driving))
      :on_duty => entries.push(samples.entry("A", start, end, :on_duty))
      :off_duty => entries.push(samples.entry("A", start, end, :off_duty))
      :berth_rest | :invalid_berth => entries.push(samples.entry("A", start, end, :sleeper))
      :gap => {}
    }

    entries.push(samples.entry("B", start, end, is_aboard: activity != :invalid_berth))
    start = end
  }

  var fleet = Fleet.new()
  fleet.add(entries)
  audit.of(fleet, checks_limits: true).drivers[0].limits else panic("they were asked for")
}

fn minutes(length: Duration) -> Int { length.seconds() / 60 }

test "invalid berth time adds nothing to a rest, and doesn't end it" {
  limits = limits_of([(:berth_rest, 5h), (:invalid_berth, 30m), (:off_duty, 4h), (:driving, 1h)])
  expect limits.longest_rest == minutes(9h)
}

test "a minute of work ends a rest" {
  work = each(Activity.driving, :on_duty, :gap)
  expect limits_of([(:berth_rest, 4h), (work, 1m), (:off_duty, 5h)]).longest_rest == minutes(5h)
}

expect limits_of([(:on_duty, 1h), (:gap, 11h)]).longest_rest == 0
