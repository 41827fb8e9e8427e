// Decides which minutes in the sleeper berth count as rest.
part proofs/berth

import ./entry { Entry }
import ./finding { Finding, Verdict }
import ./shift { Teams, is_co_driver }
import ./span { Span, is_chain, make_up }
import ./timeline { Segment, Timeline, logged }

// Why time in the berth doesn't count.
pub type Objection =
  | own_entries_overlap
  | no_co_driver
  | co_driver_has_gap
  | co_driver_overlaps
  | parked_unattended
  | co_driver_away
  | co_driver_not_on_duty

// A part of one driver's timeline. While the driver is in the berth, `witnesses` has all of the
// co-driver's entries for that time, on any truck.
pub type Stretch {
  pub readonly span: Span,
  pub readonly own: List<Entry>,
  pub readonly witnesses: List<Entry> = [],
  pub readonly objection: Objection? = none,
}
  // Berth time goes without an objection only if it's attended.
  claim if @objection is none and @own.any(entry => entry.status is :sleeper) {
    @own.size == 1 and is_attended(@own[0].truck, @witnesses)
  }

// These three put the rule to the whole day's entries, for one driver at one minute.
pub spec fn is_berth_time(entries: [Entry], driver: Text, minute: Int) -> Bool {
  any entry in logged(entries, driver, minute) { entry.status is :sleeper }
}

pub spec fn is_berth_rest(entries: [Entry], driver: Text, minute: Int) -> Bool {
  own = logged(entries, driver, minute)
  own.size == 1 and own[0].status is :sleeper and any other in entries {
    is_co_driver(other.driver, own[0], entries)
      and is_attended(own[0].truck, logged(entries, other.driver, minute))
  }
}

pub spec fn is_invalid(entries: [Entry], driver: Text, minute: Int) -> Bool {
  is_berth_time(entries, driver, minute) and not is_berth_rest(entries, driver, minute)
}

// Each minute that the driver has logged is in one stretch, which has that minute's entries, and
// has an objection just if it's invalid berth time.
pub spec fn account_for(stretches: [Stretch], entries: [Entry], driver: Text) -> Bool {
  is_chain(stretches.map(stretch => stretch.span))
    and every minute: Int {
      logged(entries, driver, minute).is_empty()
        or any stretch in stretches { stretch.span.has(minute) }
    }
    and every stretch in stretches {
      every minute in stretch.span.start..stretch.span.end {
        is_permutation(stretch.own, logged(entries, driver, minute))
          and (stretch.objection is not none) == is_invalid(entries, driver, minute)
      }
    }
}

// The driver has one entry, and the log of that entry's co-driver says that the truck was attended.
spec fn is_watched(own: [Entry], minute: Int, teams: Teams, logs: Map<Text, Timeline>) -> Bool {
  own.size == 1
    and teams.co_driver(own[0]) is some(name)
    and logs.get(name) is some(log)
    and is_attended(own[0].truck, log.at(minute))
}

spec fn Stretch.is_judged(self, teams: Teams, logs: Map<Text, Timeline>) -> Bool {
  every minute in @span.start..@span.end {
    (@objection is not none)
      == (@own.any(entry => entry.status is :sleeper) and not is_watched(@own, minute, teams, logs))
  }
}

// The stretches follow one another, have what the log has, and leave none of it out.
spec fn cover(stretches: [Stretch], log: Timeline) -> Bool {
  is_chain(stretches.map(stretch => stretch.span))
    and every stretch in stretches {
      every minute in stretch.span.start..stretch.span.end { stretch.own == log.at(minute) }
    }
    and every minute: Int {
      log.at(minute).is_empty() or any stretch in stretches { stretch.span.has(minute) }
    }
}

// Returns a driver's timeline, cut further wherever the co-driver's changes during berth time.
// `logs` has every driver's timeline.
pub fn review(log: Timeline, teams: Teams, logs: Map<Text, Timeline>) -> List<Stretch> {
  claim cover(result, log)
  claim every stretch in result { stretch.is_judged(teams, logs) }

  proof timeline.segments_agree(log)
  proof span.chain_is_in_order(log.segments.map(segment => segment.span))
  var stretches = List<Stretch>()
  for at, segment in log.segments {
    invariant if at == 0 {
      stretches.is_empty()
    } else {
      make_up(
        stretches.map(stretch => stretch.span),
        log.segments[0].span.joined(log.segments[at - 1].span),
      )
    }

    invariant every stretch in stretches {
      every minute in stretch.span.start..stretch.span.end { stretch.own == log.at(minute) }
    }

    stretches += review_segment(segment, teams, logs)
  }

  prove every minute: Int {
    log.at(minute).is_empty() or any stretch in stretches { stretch.span.has(minute) }
  } by {
    place = span.place_in_chain(stretches.map(stretch => stretch.span), minute)
    prove log.at(minute).is_empty() or stretches[place].span.has(minute)
  }

  stretches
}

fn review_segment(segment: Segment, teams: Teams, logs: Map<Text, Timeline>) -> List<Stretch> {
  // Cutting a segment neither adds time nor loses any.
  claim make_up(result.map(stretch => stretch.span), segment.span)
  claim every stretch in result { stretch.own == segment.entries }
  claim every stretch in result { stretch.is_judged(teams, logs) }

  // The witnesses are what the co-driver's own log has for that time.
  claim every stretch in result {
    stretch.witnesses.is_empty()
      or (stretch.own.size == 1
        and teams.co_driver(stretch.own[0]) is some(name)
        and logs.get(name) is some(log)
        and log.matches(stretch.span, stretch.witnesses))
  }

  (span, own) = (segment.span, segment.entries)
  if not is_in_berth(own) { return [Stretch { span, own }] }
  [sleeper] = own else return [Stretch { span, own, objection: :own_entries_overlap }]
  co_driver = teams.co_driver(sleeper) else return [Stretch { span, own, objection: :no_co_driver }]
  co_driver_log = logs.get(co_driver) else panic("every driver in a team has a log")

  co_driver_log.during(span).map(part => Stretch {
    span: part.span,
    own,
    witnesses: part.entries,
    objection: objection_to(sleeper, part.entries),
  })
}

pub fn is_in_berth(entries: [Entry]) -> Bool { entries.any(entry => entry.status is :sleeper) }

// The co-driver's log says one thing about this time: that they were on duty in this truck.
pub spec fn is_attended(truck: Text, witnesses: [Entry]) -> Bool {
  witnesses.size == 1
    and witnesses[0].truck == truck
    and witnesses[0].is_aboard
    and witnesses[0].status is :driving | :on_duty
}

fn objection_to(sleeper: Entry, witnesses: [Entry]) -> Objection? {
  claim (result is none) == is_attended(sleeper.truck, witnesses)

  if witnesses.is_empty() { return :co_driver_has_gap }
  [witness] = witnesses else return :co_driver_overlaps
  if not witness.is_aboard or witness.truck != sleeper.truck {
    return if sleeper.motion is :stopped { :parked_unattended } else { :co_driver_away }
  }

  match witness.status {
    :driving | :on_duty => none
    :sleeper | :off_duty => :co_driver_not_on_duty
  }
}

// It's the whole of an unbroken time in the berth, and its causes are at just the invalid minutes.
spec fn is_period(period: Finding<Objection>, entries: [Entry], driver: Text) -> Bool {
  not is_berth_time(entries, driver, period.span.start - 1)
    and not is_berth_time(entries, driver, period.span.end)
    and every minute in period.span.start..period.span.end {
      is_berth_time(entries, driver, minute)
    }
    and every minute: Int {
      finding.has_cause(period.causes, minute)
        == (period.span.has(minute) and is_invalid(entries, driver, minute))
    }
}

// Each berth period that has an invalid minute is here once, and no other is.
pub spec fn are_invalid_periods(
  periods: [Finding<Objection>],
  entries: [Entry],
  driver: Text,
) -> Bool {
  finding.are_apart(periods)
    and every period in periods {
      is_period(period, entries, driver) and not period.causes.is_empty()
    }
    and every minute: Int {
      if is_invalid(entries, driver, minute) { finding.is_reported(periods, minute) }
    }
}

// A period is unbroken time in the berth, however many rows it was logged in.
pub fn invalid_periods(
  stretches: [Stretch],
  entries: ProofOnly<List<Entry>>,
  driver: ProofOnly<Text>,
) -> List<Finding<Objection>> {
  proved require account_for(stretches, entries, driver)
  claim are_invalid_periods(result, entries, driver)

  proof span.chain_is_in_order(stretches.map(stretch => stretch.span))
  runs = finding.runs(stretches, stretch => is_in_berth(stretch.own))
  prove every later in 0..runs.size {
    every first in 0..later { runs[first].to < runs[later].from }
  }

  periods = runs.map(run => period_of(stretches, run, entries, driver))
  prove every later in 0..periods.size {
    every first in 0..later { periods[first].span.end < periods[later].span.start }
  }

  prove every minute: Int {
    if is_invalid(entries, driver, minute) { finding.is_reported(periods, minute) }
  }

  periods.filter(period => not period.causes.is_empty())
}

fn period_of(
  stretches: [Stretch],
  run: finding.Run,
  entries: ProofOnly<List<Entry>>,
  driver: ProofOnly<Text>,
) -> Finding<Objection> {
  proved require account_for(stretches, entries, driver) and run.to <= stretches.size
  proved require every at in run.from..run.to { is_in_berth(stretches[at].own) }
  proved require run.from == 0 or not is_in_berth(stretches[run.from - 1].own)
  proved require run.to == stretches.size or not is_in_berth(stretches[run.to].own)
  claim result.span.start == stretches[run.from].span.start
    and result.span.end == stretches[run.to - 1].span.end
  claim is_period(result, entries, driver)

  proof span.chain_is_in_order(stretches.map(stretch => stretch.span))
  proof berth_time_is_in_stretches(stretches, entries, driver)
  period = finding.merge(stretches[run.from..run.to].map(stretch => stretch.verdict()))

  // The stretches on either side of the run aren't in the berth, so the period is whole.
  prove not is_berth_time(entries, driver, period.span.start - 1)
    and not is_berth_time(entries, driver, period.span.end)
  prove every minute in period.span.start..period.span.end {
    is_berth_time(entries, driver, minute)
  }

  period
}

fn Stretch.verdict(self) -> Verdict<Objection> {
  claim result.span == @span and result.reasons.is_empty() == (@objection is none)

  reasons: List<Objection> = if @objection is some(objection) { [objection] } else { [] }

  // A co-driver who is on many trucks at once has a finding of their own for that. Repeating those
  // entries for each partner would make the report grow as the square of the fleet.
  shown = @witnesses.filter(
    witness => @witnesses.size == 1 or @own.any(entry => entry.truck == witness.truck)
  )
  Verdict { span: @span, reasons, entries: @own + shown }
}
