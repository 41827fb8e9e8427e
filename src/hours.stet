// Adds up a driver's time. Each logged minute goes into exactly one total.
import ./berth { Stretch }

// All in minutes.
pub data Hours { driving: Int, on_duty: Int, off_duty: Int, berth_rest: Int, invalid_berth: Int }

pub fn Hours.rest(self) -> Int { @off_duty + @berth_rest }

type Kind = driving | on_duty | off_duty | berth_rest | invalid_berth | unlogged

pub fn add_up(stretches: [Stretch]) -> Hours {
  // The totals add up to the time that was logged, and no driving is left out of its total.
  claim result.driving + result.on_duty + result.off_duty + result.berth_rest + result.invalid_berth
    == stretches.sum(stretch => if stretch.own.is_empty() { 0 } else { length(stretch) })
  claim result.driving == stretches.sum(stretch => {
    if stretch.own.any(entry => entry.status is :driving) { length(stretch) } else { 0 }
  })

  // No time is rest unless it's off duty by every entry, or in an attended berth.
  claim result.off_duty + result.berth_rest
    <= stretches.sum(stretch => if may_be_rest(stretch) { length(stretch) } else { 0 })

  Hours {
    driving: minutes_of(stretches, :driving),
    on_duty: minutes_of(stretches, :on_duty),
    off_duty: minutes_of(stretches, :off_duty),
    berth_rest: minutes_of(stretches, :berth_rest),
    invalid_berth: minutes_of(stretches, :invalid_berth),
  }
}

spec fn length(stretch: Stretch) -> Int { stretch.span.end - stretch.span.start }

spec fn may_be_rest(stretch: Stretch) -> Bool {
  not stretch.own.is_empty() and every entry in stretch.own {
    entry.status is :off_duty
      or (entry.status is :sleeper and berth.is_attended(entry.truck, stretch.witnesses))
  }
}

fn minutes_of(stretches: [Stretch], kind: Kind) -> Int {
  stretches.sum(stretch => if kind_of(stretch) == kind { stretch.span.minutes() } else { 0 })
}

// Where a driver's own entries overlap, the least restful one decides.
fn kind_of(stretch: Stretch) -> Kind {
  if stretch.own.is_empty() { return :unlogged }
  if stretch.own.any(entry => entry.status is :driving) { return :driving }
  if stretch.own.any(entry => entry.status is :on_duty) { return :on_duty }
  if not berth.is_in_berth(stretch.own) { return :off_duty }
  if stretch.objection is none { :berth_rest } else { :invalid_berth }
}
