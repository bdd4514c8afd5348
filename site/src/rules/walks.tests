test "a walk goes to the nearest foot, with a half going up, or else up to a tenth of a meter" {
  feet =
    [0, 152_399, 152_400, 27_584_399, 27_584_400].map(it => WalkUnit.feet.walk(Size(it)).text())
  expect feet == ["0 ft", "0 ft", "1 ft", "90 ft", "91 ft"]
  expect WalkUnit.meters.walk(10_000_000).text() == "10.0 m"
  expect WalkUnit.meters.walk(10_000_001).text() == "10.1 m"
}

fn converted(typed: Str, from: WalkUnit, to: WalkUnit) -> Text? {
  to.limit(micrometers_in(try from.read(typed))).text()
}

test "a limit is shown to the nearest figure of the other unit" {
  expect ["75", "90", "125", "1", "32,805"].map(typed => converted(typed, :feet, :meters))
    == ["22.9 m", "27.4 m", "38.1 m", "0.3 m", "9999.0 m"]
  expect ["25", "45", "0.1", "9999"].map(typed => converted(typed, :meters, :feet))
    == ["82 ft", "148 ft", "0 ft", "32805 ft"]
}

test "every limit reads as it was typed" {
  for feet in 1..=32_805 { expect converted("{feet}", :feet, :feet) == "{feet} ft" }
  for tenths in 1..=99_990 {
    typed = "{Meters.units(tenths)}"
    expect converted(typed, :meters, :meters) == "{typed} m"
  }
}

test "a limit in feet is a whole number from 1 to 32,805" {
  for typed in ["0", "82.5", "32806", "far", "", "-1", "9".repeat(18)] {
    expect WalkUnit.feet.read(typed) is none
  }
}

test "an excess gets one more digit only where the usual figures would hide it" {
  cases: List<(WalkUnit, Size, Size, Text)> = [
    (:feet, 27_584_400, 27_432_000, "91 ft > 90 ft"),
    (:feet, 27_584_399, 27_432_000, "90.5 ft > 90 ft"),
    (:feet, 27_432_001, 27_432_000, "90.1 ft > 90 ft"),
    (:feet, 45_050_000, 45_000_000, "147.9 ft > 147.6 ft"),
    (:meters, 22_900_001, 22_860_000, "23.0 m > 22.9 m"),
    (:meters, 22_870_000, 22_860_000, "22.9 m > 22.86 m"),
    (:meters, 3_070_000, 3_050_000, "3.1 m > 3.05 m"),
  ]
  for (unit, walk, limit, text) in cases {
    (over, most) = unit.excess(walk, limit)
    expect "{over.text()} > {most.text()}" == text and unit.judged(walk, limit) == over
  }
}

test "a walk that's within its limit isn't shown above it" {
  // The limit is 90 ft, which reads 27.4 m.
  expect [27_300_001, 27_432_000, 27_432_001].map(
    walk => WalkUnit.meters.judged(Size(walk), 27_432_000).text()
  ) == ["27.4 m", "27.4 m", "27.5 m"]
}
