import ./samples

fn drivers_of(entries: [Entry]) -> List<Text> { unify(entries).map(entry => entry.driver) }

test "capitals don't tell names apart, in any alphabet" {
  (first, second) = each(
    ("José", "JOSÉ"),
    ("Strauß", "STRAUSS"),
    ("Νίκος", "ΝΊΚΟΣ"),
    ("Yılmaz", "YILMAZ"),
    ("Ali", "ALİ"),
  )
  expect drivers_of([samples.entry(second, 1, 2), samples.entry(first, 0, 1)]) == [first, first]
}

test "accents and spaces tell names apart" {
  (first, second) = each(("José", "Jose"), ("JOSÉ", "JOSE"), ("Jo Ann", "Joann"))
  expect drivers_of([samples.entry(first, 0, 1), samples.entry(second, 1, 2)]) == [first, second]
}

test "of entries that start together, the first file and then the first line gives the spelling" {
  entries = [("ann", "b.csv", 2), ("ANN", "a.csv", 10), ("Ann", "a.csv", 9)].map(
    ((driver, file, line)) => Frozen.of(Row { ..samples.entry(driver, 0, 1), file, line })
  )
  expect drivers_of(entries) == ["Ann", "Ann", "Ann"]
}

test "each column has its own spellings, which hold for the whole folder" {
  unified = unify([
    samples.entry("Lee", 0, 1, truck: "LEE", shift: "lee"),
    samples.entry("lee", 1, 2, truck: "T2", shift: "Lee"),
  ])
  expect unified.map(entry => "{entry.driver} {entry.truck} {entry.shift}")
    == ["Lee LEE lee", "Lee T2 lee"]
}
