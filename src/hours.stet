// Adds up a driver's time. Each logged minute goes into exactly one total.
part proofs/hours

import ./activity { Activity }
import ./berth { Stretch }
import ./entry { Entry }
import ./span { first_minute, last_minute }

// All in minutes.
pub data Hours { driving: Int, on_duty: Int, off_duty: Int, berth_rest: Int, invalid_berth: Int }

pub fn Hours.rest(self) -> Int { @off_duty + @berth_rest }

pub spec fn count_between(
  from: Int,
  to: Int,
  kind: Activity,
  entries: [Entry],
  driver: Text,
) -> Int {
  range_list(from, to).count(minute => activity.logged_at(entries, driver, minute) == kind)
}

// Each total is the number of minutes of its kind, in the whole calendar. Rest is two of them.
pub spec fn Hours.are_right(self, entries: [Entry], driver: Text) -> Bool {
  @driving == count_between(first_minute, last_minute, :driving, entries, driver)
    and @on_duty == count_between(first_minute, last_minute, :on_duty, entries, driver)
    and @off_duty == count_between(first_minute, last_minute, :off_duty, entries, driver)
    and @berth_rest == count_between(first_minute, last_minute, :berth_rest, entries, driver)
    and @invalid_berth == count_between(first_minute, last_minute, :invalid_berth, entries, driver)
    and @rest() == @off_duty + @berth_rest
}

pub fn add_up(
  stretches: [Stretch],
  entries: ProofOnly<List<Entry>>,
  driver: ProofOnly<Text>,
) -> Hours {
  proved require berth.account_for(stretches, entries, driver)
  claim result.are_right(entries, driver)

  // For each total, adding up its stretches is the same as counting its minutes.
  proof counts_minutes(stretches, :driving, entries, driver)
  proof counts_minutes(stretches, :on_duty, entries, driver)
  proof counts_minutes(stretches, :off_duty, entries, driver)
  proof counts_minutes(stretches, :berth_rest, entries, driver)
  proof counts_minutes(stretches, :invalid_berth, entries, driver)
  Hours {
    driving: minutes_of(stretches, :driving),
    on_duty: minutes_of(stretches, :on_duty),
    off_duty: minutes_of(stretches, :off_duty),
    berth_rest: minutes_of(stretches, :berth_rest),
    invalid_berth: minutes_of(stretches, :invalid_berth),
  }
}

fn minutes_of(stretches: [Stretch], kind: Activity) -> Int {
  stretches.sum(stretch => if activity.of(stretch) == kind { stretch.span.minutes() } else { 0 })
}
