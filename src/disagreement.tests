import ./samples { entry }

// Each finding as its span, its causes and how many entries it shows.
fn found(entries: [Entry]) -> List<Text> {
  sorted = entries.sorted_by(each => each.span.start)
  find_all(timeline.of(sorted), shift.find_all(sorted)).map(each => {
    causes = each.causes
      .map(cause => "{cause.span.start}-{cause.span.end} {cause.reason}")
      .join(", ")
      .replace("\"", "")
    "{each.span.start}-{each.span.end}: {causes}; {each.entries.size} entries"
  })
}

test "a handover on the minute isn't a disagreement" {
  expect found([
    entry("A", 0, 5, :driving, :moving),
    entry("A", 5, 9, :sleeper, :moving),
    entry("B", 0, 5, :sleeper, :moving),
    entry("B", 5, 9, :driving, :moving),
  ]).is_empty()
}

test "a handover that's a minute early or late is a disagreement" {
  ann = [entry("A", 0, 5, :driving, :moving), entry("A", 5, 9, :sleeper, :moving)]
  expect found(ann + [entry("B", 0, 4, :sleeper, :moving), entry("B", 4, 9, :driving, :moving)])
    == ["4-5: 4-5 several_driving; 2 entries"]
  expect found(ann + [entry("B", 0, 6, :sleeper, :moving), entry("B", 6, 9, :driving, :moving)])
    == ["5-6: 5-6 nobody_driving; 2 entries"]
}

test "nobody drives a stopped truck" {
  expect found([entry("A", 0, 5, :driving, :stopped), entry("B", 0, 5)])
    == ["0-5: 0-5 driving_while_stopped; 2 entries"]
}

test "a disagreement that spans several rows and reasons is reported once" {
  expect found([
    entry("A", 0, 3, :driving, :moving),
    entry("A", 3, 6, :driving, :stopped),
    entry("A", 6, 9, :driving, :moving),
    entry("B", 0, 9, :driving, :moving),
  ]) == ["0-9: 0-9 several_driving, 3-6 motion_differs; 4 entries"]
}

test "a log has to cover the shift from its start to its end" {
  expect found([entry("A", 0, 9), entry("B", 1, 4), entry("B", 5, 8)])
    == ["0-1: 0-1 gap(B); 2 entries", "4-5: 4-5 gap(B); 3 entries", "8-9: 8-9 gap(B); 2 entries"]
}

test "a gap that both logs share is found" {
  expect found([entry("A", 0, 4), entry("A", 6, 9), entry("B", 0, 4), entry("B", 6, 9)])
    == ["4-6: 4-6 gap(A), 4-6 gap(B); 4 entries"]
}

test "a driver who overlaps their own driving isn't two drivers" {
  expect found([
    entry("A", 0, 5, :driving, :moving),
    entry("A", 4, 9, :driving, :moving),
    entry("B", 0, 9, :sleeper, :moving),
  ]) == ["4-5: 4-5 overlap(A); 3 entries"]
}

test "time between shifts isn't a gap, but two shifts can't share the truck" {
  day = [entry("A", 0, 5), entry("B", 0, 5)]
  expect found(day + [entry("C", 7, 9, shift: "night"), entry("D", 7, 9, shift: "night")])
    .is_empty()
  expect found(day + [entry("C", 4, 9, shift: "night"), entry("D", 4, 9, shift: "night")])
    == ["4-5: 4-5 shifts_overlap; 4 entries"]
}

test "a hole in both logs is a gap up to 7:59, and from 8 hours it ends the shift" {
  before = [entry("A", 0, 60), entry("B", 0, 60)]
  expect found(before + [entry("A", 539, 600), entry("B", 539, 600)])
    == ["60-539: 60-539 gap(A), 60-539 gap(B); 4 entries"]
  expect found(before + [entry("A", 540, 600), entry("B", 540, 600)]).is_empty()
}

test "a hole that the co-driver's entries cover is a gap, however long" {
  expect found([entry("A", 0, 2000), entry("B", 0, 10), entry("B", 1990, 2000)])
    == ["10-1990: 10-1990 gap(B); 3 entries"]
}

test "an entry between two gaps is listed once" {
  expect found([entry("A", 0, 9, :driving, :moving), entry("B", 3, 6, :driving, :moving)])
    == ["0-9: 0-3 gap(B), 3-6 several_driving, 6-9 gap(B); 2 entries"]
}

test "a gap's edge may be in the driver's next shift" {
  day = [entry("A", 0, 5), entry("B", 0, 3)]
  expect found(day + [entry("B", 5, 9, shift: "night"), entry("C", 5, 9, shift: "night")])
    == ["3-5: 3-5 gap(B); 3 entries"]
}
