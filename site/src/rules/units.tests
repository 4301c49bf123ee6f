import ./ticks { mm, sixteenth }

expect [13_400, 28_000, 5, 0, -1575].map(it => Units.metric.exact(mm(it)))
  == ["13.4 m", "28 m", "0.005 m", "0 m", "-1.575 m"]

expect [15_240, 1981, 38, 13, 0, 311].map(it => Units.imperial.exact(mm(it)))
  == ["50' 0\"", "6' 6\"", "1 1/2\"", "1/2\"", "0\"", "1' 0 1/4\""]

expect Units.imperial.rough(mm(30_480)) == "100.0 ft" and Units.metric.rough(mm(30_480)) == "30.5 m"

expect Units.imperial.area(mm(929_030) * mm(1)) == "10.0 ft²"
  and Units.metric.area(mm(929_030) * mm(1)) == "0.93 m²"

test "a length can be typed in any units" {
  for typed in [
    "1.524", " 1524MM ", "152.4 cm", "5 ft", "5'", "4' 12\"", "4' 12", "60 in", "4 1/2 ft 6in",
  ] {
    expect Units.metric.read(typed) == mm(1524)
  }

  expect Units.metric.read(".5") == mm(500)
  expect Units.metric.read("50", is_fine: true) == mm(50)
  expect Units.imperial.read("-5") == mm(-1524)
  expect Units.imperial.read("2", is_fine: true) == 32 * sixteenth
}

test "a sixteenth of an inch is exact, and anything finer goes to the nearest tick" {
  expect ["1/16 in", "1/3 in", "0.01 mm", "0.006 mm"].filter_map(it => Units.metric.read(it))
    == [127, 677, 1, 0]
}

test "any number of sixteenths reads back exactly" (count: i32) {
  length: Int = count * sixteenth
  expect Units.imperial.read(Units.imperial.exact(length)) == length
}

test "what isn't a length is refused" {
  for typed in [
    "",
    "m",
    "wide",
    "1,500",
    "1/0",
    "--2",
    "nan",
    "1e3",
    "2 3",
    "4' -2",
    "9".repeat(400),
  ] {
    expect Units.metric.read(typed) is none
  }
}

test "what's shown reads back, to the nearest sixteenth of an inch" (millimeters: i32) {
  expect Units.metric.read(Units.metric.exact(mm(millimeters))) == mm(millimeters)
  again = Units.imperial.read(Units.imperial.exact(mm(millimeters))) else panic("unreadable")
  expect (again - mm(millimeters)).abs() <= mm(1)
}

// A field writes out what it has read, to compare it with its limits.
test "whatever length is read can be written" (millimeters: Int) {
  (units, sign) = (each(Units.all), each("", "-"))
  for number in ["{millimeters}", "{millimeters / millimeter}"] {
    ticks = units.read("{sign}{number} mm") else continue
    expect units.exact(ticks).starts_with("-") == (ticks < 0) and not units.fine(ticks).is_empty()
  }
}
