// Adds up a driver's time. Each logged minute goes into exactly one total.
part proofs/hours

import ./berth { Stretch }
import ./entry { Entry }
import ./span { first_minute, last_minute }
import ./timeline { logged }

// All in minutes.
pub data Hours { driving: Int, on_duty: Int, off_duty: Int, berth_rest: Int, invalid_berth: Int }

pub fn Hours.rest(self) -> Int { @off_duty + @berth_rest }

pub type Kind = driving | on_duty | off_duty | berth_rest | invalid_berth | unlogged

// Which total one minute of a driver's belongs in, going by the whole day's entries.
pub spec fn kind_at(entries: [Entry], driver: Text, minute: Int) -> Kind {
  now = logged(entries, driver, minute)
  if any entry in now { entry.status is :driving } { return :driving }
  if any entry in now { entry.status is :on_duty } { return :on_duty }
  if berth.is_berth_rest(entries, driver, minute) { return :berth_rest }
  if any entry in now { entry.status is :sleeper } { return :invalid_berth }
  if any entry in now { entry.status is :off_duty } { :off_duty } else { :unlogged }
}

pub spec fn count_between(from: Int, to: Int, kind: Kind, entries: [Entry], driver: Text) -> Int {
  range_list(from, to).count(minute => kind_at(entries, driver, minute) == kind)
}

// Each total is the number of minutes of its kind, in the whole calendar. Rest is two of them.
pub spec fn Hours.are_right(self, entries: [Entry], driver: Text) -> Bool {
  @driving == count_between(first_minute, last_minute, :driving, entries, driver)
    and @on_duty == count_between(first_minute, last_minute, :on_duty, entries, driver)
    and @off_duty == count_between(first_minute, last_minute, :off_duty, entries, driver)
    and @berth_rest == count_between(first_minute, last_minute, :berth_rest, entries, driver)
    and @invalid_berth == count_between(first_minute, last_minute, :invalid_berth, entries, driver)
    and @rest() == @off_duty + @berth_rest
}

pub fn add_up(
  stretches: [Stretch],
  entries: ProofOnly<List<Entry>>,
  driver: ProofOnly<Text>,
) -> Hours {
  proved require berth.account_for(stretches, entries, driver)
  claim result.are_right(entries, driver)

  proof counts_minutes(stretches, :driving, entries, driver)
  proof counts_minutes(stretches, :on_duty, entries, driver)
  proof counts_minutes(stretches, :off_duty, entries, driver)
  proof counts_minutes(stretches, :berth_rest, entries, driver)
  proof counts_minutes(stretches, :invalid_berth, entries, driver)
  Hours {
    driving: minutes_of(stretches, :driving),
    on_duty: minutes_of(stretches, :on_duty),
    off_duty: minutes_of(stretches, :off_duty),
    berth_rest: minutes_of(stretches, :berth_rest),
    invalid_berth: minutes_of(stretches, :invalid_berth),
  }
}

fn minutes_of(stretches: [Stretch], kind: Kind) -> Int {
  stretches.sum(stretch => if kind_of(stretch) == kind { stretch.span.minutes() } else { 0 })
}

// Where a driver's own entries overlap, the least restful one decides.
pub fn kind_of(stretch: Stretch) -> Kind {
  if stretch.own.is_empty() { return :unlogged }
  if stretch.own.any(entry => entry.status is :driving) { return :driving }
  if stretch.own.any(entry => entry.status is :on_duty) { return :on_duty }
  if not berth.is_in_berth(stretch.own) { return :off_duty }
  if stretch.objection is none { :berth_rest } else { :invalid_berth }
}
