import ./entry { Entry }
import ./samples
import ./shift { Teams }
import ./timeline

fn spans(times: [(Int, Int)]) -> List<Span> { times.map(((start, end)) => Span { start, end }) }

// The driver has no co-driver, so all berth time is invalid.
fn duty_of(entries: [Entry], shifts: [(Int, Int)]) -> Duty {
  of(
    berth.review(timeline.of(entries), Teams.new(), Map()),
    spans(shifts),
    proof_only(entries),
    proof_only("A"),
  )
}

test "unlogged time is a gap within a shift, and off duty between shifts" {
  duty = duty_of(
    [samples.entry("A", 10, 20, :driving), samples.entry("A", 60, 70, :sleeper, truck: "T2")],
    [(50, 80), (0, 30)],
  )
  expect duty.span == Span { start: 0, end: 80 }
  expect duty.runs([:gap]) == spans([(0, 10), (20, 30), (50, 60), (70, 80)])
  expect duty.runs([:off_duty]) == spans([(30, 50)])
  expect duty.runs([:invalid_berth]) == spans([(60, 70)])
  expect duty.runs([:driving, :gap]) == spans([(0, 30), (50, 60), (70, 80)])
}

test "a shift that lies within another doesn't end it" {
  duty = duty_of(
    [samples.entry("A", 0, 10), samples.entry("A", 20, 30, :off_duty, truck: "T2")],
    [(0, 100), (20, 30)],
  )
  expect duty.span == Span { start: 0, end: 100 }
  expect duty.runs([:gap]) == spans([(10, 20), (30, 100)])
  expect duty.runs([:off_duty]) == spans([(20, 30)])
}

test "a minute with overlapping entries is the kind that it is in the hours" {
  duty =
    duty_of([samples.entry("A", 0, 30, :off_duty), samples.entry("A", 10, 20, :driving)], [(0, 30)])
  expect duty.runs([:driving]) == spans([(10, 20)])
  expect duty.runs([:off_duty]) == spans([(0, 10), (20, 30)])
}
