// Adds up a driver's time. Each logged minute goes into exactly one total.
import ./berth { Stretch }

// All in minutes.
pub data Hours { driving: Int, on_duty: Int, off_duty: Int, berth_rest: Int, invalid_berth: Int }

pub fn Hours.rest(self) -> Int { @off_duty + @berth_rest }

type Kind = driving | on_duty | off_duty | berth_rest | invalid_berth | unlogged

pub fn add_up(stretches: [Stretch]) -> Hours {
  Hours {
    driving: minutes_of(stretches, :driving),
    on_duty: minutes_of(stretches, :on_duty),
    off_duty: minutes_of(stretches, :off_duty),
    berth_rest: minutes_of(stretches, :berth_rest),
    invalid_berth: minutes_of(stretches, :invalid_berth),
  }
}

fn minutes_of(stretches: [Stretch], kind: Kind) -> Int {
  stretches.sum(stretch => if kind_of(stretch) == kind { stretch.span.minutes() } else { 0 })
}

// Where a driver's own entries overlap, the least restful one decides.
fn kind_of(stretch: Stretch) -> Kind {
  if stretch.own.is_empty() { return :unlogged }
  if stretch.own.any(entry => entry.status is :driving) { return :driving }
  if stretch.own.any(entry => entry.status is :on_duty) { return :on_duty }
  if not berth.is_in_berth(stretch.own) { return :off_duty }
  if stretch.objection is none { :berth_rest } else { :invalid_berth }
}
