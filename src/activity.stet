// The kinds of minute in a driver's day, for both the hours and the limits.
import ./berth { Stretch }
import ./entry { Entry }
import ./timeline { logged }

// A gap is a minute of one of the driver's shifts that they didn't log.
pub type Activity = driving | on_duty | gap | off_duty | berth_rest | invalid_berth

// README.md's terms for the limits. Claims and models spell these lists out for themselves, so that
// a slip here can't change them too.
pub const in_a_rest: [Activity; 3] = [:off_duty, :berth_rest, :invalid_berth]
pub const counted_in_a_rest: [Activity; 2] = [:off_duty, :berth_rest]
pub const in_a_break: [Activity; 4] = [:on_duty, :off_duty, :berth_rest, :invalid_berth]

// What a driver did at one minute, going by the whole day's entries. It's none if they didn't log
// it, since only their shifts can say whether that's a gap.
pub spec fn logged_at(entries: [Entry], driver: Text, minute: Int) -> Activity? {
  now = logged(entries, driver, minute)
  if any entry in now { entry.status is :driving } { return :driving }
  if any entry in now { entry.status is :on_duty } { return :on_duty }
  if berth.is_berth_rest(entries, driver, minute) { return :berth_rest }
  if any entry in now { entry.status is :sleeper } { return :invalid_berth }
  if any entry in now { entry.status is :off_duty } { :off_duty } else { none }
}

// Where a driver's own entries overlap, the least restful one decides. Returns none if the stretch
// has no entry.
pub fn of(stretch: Stretch) -> Activity? {
  if stretch.own.is_empty() { return none }
  if stretch.own.any(entry => entry.status is :driving) { return :driving }
  if stretch.own.any(entry => entry.status is :on_duty) { return :on_duty }
  if not berth.is_in_berth(stretch.own) { return :off_duty }
  if stretch.objection is none { :berth_rest } else { :invalid_berth }
}

// Each minute of a stretch has that stretch's activity.
pub proof fn is_as_logged(stretches: [Stretch], entries: [Entry], driver: Text) {
  require berth.account_for(stretches, entries, driver)
  claim every stretch in stretches {
    every minute in stretch.span.start..stretch.span.end {
      logged_at(entries, driver, minute) == of(stretch)
    }
  } by {
    agree(stretch, minute, entries, driver)
  }
}

proof fn agree(stretch: Stretch, minute: Int, entries: [Entry], driver: Text) {
  require is_permutation(stretch.own, logged(entries, driver, minute))
  require (stretch.objection is not none) == berth.is_invalid(entries, driver, minute)
  claim logged_at(entries, driver, minute) == of(stretch)
}
