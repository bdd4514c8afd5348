// Walks and their limits. Both are kept as exact lengths, and are only rounded to be shown.
import ./numbers

pub type Meters = Decimal(1)

// Four decimals hold any whole number of feet exactly.
pub type ExactMeters = Decimal(4)
pub type WalkLimit = ExactMeters where 0.1 <= it <= 9999

pub const allowed_meters = "Enter a distance from 0.1 to 9,999 m, with at most one decimal."

pub fn micrometers_in(limit: WalkLimit) -> Size {
  claim result == limit.units * 100

  limit.units * 100
}

pub fn read_meters(typed: Str) -> WalkLimit? {
  tenths = try numbers.read(typed, places: 1)
  WalkLimit.of(ExactMeters.units(try tenths.checked_mul(1000)))
}

// A walk in meters is rounded up, so that it's never understated.
pub fn in_tenths(micrometers: Size) -> Int {
  claim (result - 1) * 100_000 < micrometers <= result * 100_000

  micrometers.ceil_div(100_000)
}
