import ./samples { entry }

fn outline(segments: [Segment]) -> List<Text> {
  segments.map(segment => {
    drivers = segment.entries.map(entry => entry.driver).join("+")
    "{segment.span.start}-{segment.span.end} {drivers}"
  })
}

test "a timeline is cut wherever an entry starts or ends" {
  timeline = of([entry("A", 0, 10), entry("B", 0, 4), entry("C", 4, 6), entry("D", 12, 15)])
  expect outline(timeline.segments) == ["0-4 A+B", "4-6 A+C", "6-10 A", "10-12 ", "12-15 D"]
}

test "no entries make an empty timeline" { expect of([]).segments.is_empty() }

test "an entry that lasts for centuries is still one segment" {
  expect outline(of([entry("A", 0, 4_000_000_000)]).segments) == ["0-4000000000 A"]
}

test "any span of a timeline can be looked up" {
  timeline = of([entry("A", 10, 20), entry("B", 20, 30)])
  expect outline(timeline.during(Span { start: 12, end: 25 })) == ["12-20 A", "20-25 B"]
  expect outline(timeline.during(Span { start: 5, end: 35 }))
    == ["5-10 ", "10-20 A", "20-30 B", "30-35 "]
  expect outline(timeline.during(Span { start: 0, end: 5 })) == ["0-5 "]
}
