import ./entry { Entry }
import ./samples

const zero = Hours { driving: 0, on_duty: 0, off_duty: 0, berth_rest: 0, invalid_berth: 0 }

fn hours_of_a(entries: [Entry]) -> Hours { samples.audit_of(entries).drivers[0].hours }

test "only the attended part of a berth period is rest" {
  hours = hours_of_a([
    samples.entry("A", 0, 60, :sleeper),
    samples.entry("A", 60, 65, :off_duty),
    samples.entry("B", 0, 20),
    samples.entry("B", 20, 65, is_aboard: false),
  ])
  expect hours == Hours { ..zero, berth_rest: 20, invalid_berth: 40, off_duty: 5 }
  expect hours.rest() == 25
}

test "a gap isn't rest" {
  expect hours_of_a([samples.entry("A", 0, 10, :driving), samples.entry("A", 50, 55, :on_duty)])
    == Hours { ..zero, driving: 10, on_duty: 5 }
}

test "overlapping entries count once, as the least restful" {
  expect hours_of_a([samples.entry("A", 0, 10, :driving), samples.entry("A", 5, 20, :off_duty)])
    == Hours { ..zero, driving: 10, off_duty: 10 }
  expect hours_of_a([
    samples.entry("A", 0, 10, :driving),
    samples.entry("A", 5, 20, :driving, truck: "T2"),
  ]) == Hours { ..zero, driving: 20 }
}
