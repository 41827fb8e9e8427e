// Follows a driver one minute at a time, as README.md words the driving limits. It shares no logic
// with the program.
import ./activity { Activity }
import ./entry { Entry }
import ./limits { Excess }
import ./model

// `excesses` has the limits that each minute is over, from minute 0 to the end of the last shift.
pub data Verdicts { excesses: List<List<Excess>>, longest_rest: Int, left: List<Int> }

data Rest { start: Int, end: Int, counted: Int, berth: Int, is_paired: Bool = false }

pub fn of(entries: [Entry], driver: Str) -> Verdicts {
  day = day_of(entries, driver)
  var rests = rests_in(day)
  starts = count_starts(day, edit rests)

  // How many minutes before each were driven, and how many are in the 14 hours.
  var driven: List<Int> = [0], elapsed: List<Int> = [0]
  for minute, activity in day {
    is_left_out =
      counts(activity) and rests.any(rest => rest.is_paired and rest.start <= minute < rest.end)
    driven.push(driven[minute] + Int(activity == :driving))
    elapsed.push(elapsed[minute] + Int(not is_left_out))
  }

  var excesses = List<List<Excess>>(), since_break = List<Int>(), pause = 0
  for minute, activity in day {
    var over = List<Excess>()
    if activity == :driving {
      from = starts[minute]
      if driven[minute] - driven[from] >= 11 * 60 { over.push(Excess { limit: :driving, from }) }
      if elapsed[minute] - elapsed[from] >= 14 * 60 { over.push(Excess { limit: :window, from }) }
      if since_break.size >= 8 * 60 {
        over.push(Excess { limit: :without_break, from: since_break[0] })
      }

      since_break.push(minute)
    }

    excesses.push(over)
    pause = if activity == :driving or activity == :gap { 0 } else { pause + 1 }
    if pause == 30 { since_break.clear() }
  }

  (from, end) = (starts[day.size], day.size)
  left = [
    11 * 60 - (driven[end] - driven[from]),
    14 * 60 - (elapsed[end] - elapsed[from]),
    8 * 60 - since_break.size,
  ]
  Verdicts {
    excesses,
    longest_rest: rests.map(rest => rest.counted).max() else 0,
    left: left.map(minutes => max(minutes, 0)),
  }
}

// What the driver did at each minute until their last shift's end. It's none before their first.
fn day_of(entries: [Entry], driver: Str) -> List<Activity?> {
  shifts = Set.of(entries.map(entry => entry.truck))
    .keys()
    .flat_map(truck => model.shifts_of(entries.filter(entry => entry.truck == truck)))
    .filter(shift => shift.drivers.has(driver))
  end = shifts.map(shift => shift.span.end).max() else panic("every driver has a shift")
  List.filled_by(end, minute => {
    if shifts.all(shift => minute < shift.span.start) { return none }
    statuses = model.own_at(entries, driver, minute).map(entry => entry.status)
    if statuses.has(:driving) { return :driving }
    if statuses.has(:on_duty) { return :on_duty }
    if statuses.has(:sleeper) {
      return if model.is_berth_rest(entries, driver, minute) { :berth_rest } else { :invalid_berth }
    }

    if statuses.is_empty() and shifts.any(shift => shift.span.has(minute)) {
      :gap
    } else {
      :off_duty
    }
  })
}

fn is_work(activity: Activity?) -> Bool { activity is some(:driving | :on_duty | :gap) }
fn counts(activity: Activity?) -> Bool { activity is some(:off_duty | :berth_rest) }

fn rests_in(day: [Activity?]) -> List<Rest> {
  var rests = List<Rest>()
  for minute, activity in day {
    if activity is none or is_work(activity) { continue }
    if rests.last()?.end != minute {
      rests.push(Rest { start: minute, end: minute, counted: 0, berth: 0 })
    }

    edit rest = rests[rests.size - 1]
    rest.end += 1
    rest.counted += Int(counts(activity))
    rest.berth += Int(activity == :berth_rest)
  }

  rests
}

// Marks the rests that pair, and returns the count's start at each minute and at the day's end.
fn count_starts(day: [Activity?], edit rests: List<Rest>) -> List<Int> {
  var starts = List<Int>(), start = day.find_where(activity => is_work(activity)) else day.size
  for minute in 0..=day.size {
    if rests.find_where(rest => rest.end == minute) is some(second) {
      partner = rests[..second].find_last_where(
        first => first.start > start and meet_minimums(first, rests[second])
      )
      if partner is some(first) {
        rests[first].is_paired = true
        rests[second].is_paired = true
        start = rests[first].end
      }

      if rests[second].counted >= 10 * 60 { start = minute }
    }

    starts.push(start)
  }

  starts
}

fn meet_minimums(a: Rest, b: Rest) -> Bool {
  a.counted >= 2 * 60
    and b.counted >= 2 * 60
    and a.counted + b.counted >= 10 * 60
    and (a.berth >= 7 * 60 or b.berth >= 7 * 60)
}
