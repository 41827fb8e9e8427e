part of berth

// What `review` claims of the teams and logs that it's given is true of the entries behind them.
pub proof fn review_is_right(
  stretches: [Stretch],
  teams: Teams,
  logs: Map<Text, Timeline>,
  entries: [Entry],
  driver: Text,
) {
  require teams.are_right_for(entries)
  require every entry in entries { logs.has(entry.driver) }
  require every name, log in logs { log.is_log_of(name, entries) }
  require logs.get(driver) is some(log) and cover(stretches, log)
  require every stretch in stretches { stretch.is_judged(teams, logs) }
  claim account_for(stretches, entries, driver)

  prove every stretch in stretches {
    every minute in stretch.span.start..stretch.span.end {
      is_permutation(stretch.own, logged(entries, driver, minute))
        and (stretch.objection is not none) == is_invalid(entries, driver, minute)
    }
  } by {
    watched_is_rest(stretch.own, minute, teams, logs, entries, driver)
  }
}

proof fn watched_is_rest(
  own: [Entry],
  minute: Int,
  teams: Teams,
  logs: Map<Text, Timeline>,
  entries: [Entry],
  driver: Text,
) {
  require teams.are_right_for(entries)
  require every entry in entries { logs.has(entry.driver) }
  require every name, log in logs { log.is_log_of(name, entries) }
  require Int.min_value() <= minute <= Int.max_value()
  require is_permutation(own, logged(entries, driver, minute))
  claim own.any(entry => entry.status is :sleeper) == is_berth_time(entries, driver, minute)
  claim if is_berth_time(entries, driver, minute) {
    is_watched(own, minute, teams, logs) == is_berth_rest(entries, driver, minute)
  }

  if own.size == 1 {
    prove entries.has(own[0])
    if teams.co_driver(own[0]) is some(name) {
      if logs.get(name) is some(log) {
        prove is_permutation(log.at(minute), logged(entries, name, minute))
      }
    }
  }
}

proof fn berth_time_is_in_stretches(stretches: [Stretch], entries: [Entry], driver: Text) {
  require account_for(stretches, entries, driver)
  claim every stretch in stretches {
    every minute in stretch.span.start..stretch.span.end {
      is_berth_time(entries, driver, minute) == stretch.own.any(entry => entry.status is :sleeper)
    }
  }
}
