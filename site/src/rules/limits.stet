// The local limits, and the warnings that a measurement over one of them raises.
import ./grid { Square }

pub type Meters = Decimal(1)
pub type WalkLimit = Meters where 0.1 <= it <= 9999, "Enter a distance from 0.1 to 9,999 m."
pub type PeopleLimit = Int where 0 <= it <= 999_999, "Enter a whole number from 0 to 999,999."

// The defaults are examples, and aren't taken from any one code.
pub data Limits {
  walk: WalkLimit = 25,
  blocked_walk: WalkLimit = 45,
  crowding: PeopleLimit = 200,
  blocked_crowding: PeopleLimit = 250,
  dependence: PeopleLimit = 60,
}

// A walk is measured in tenths of a meter, crowding in people per meter of a door's width, and
// dependence in people who have no other way out.
pub table Rule     | label: Str {
  walk             | "Longest walk"
  crowding         | "Door load"
  blocked_walk     | "Longest walk with an exit blocked"
  blocked_crowding | "Door load with an exit blocked"
  dependence       | "People who depend on one passage"
}

pub fn Limits.of(self, rule: Rule) -> Int {
  match rule {
    :walk => @walk.units
    :blocked_walk => @blocked_walk.units
    :crowding => @crowding
    :blocked_crowding => @blocked_crowding
    :dependence => @dependence
  }
}

pub fn Rule.amount(self, value: Int) -> Text {
  match self {
    :walk | :blocked_walk => "{Meters.units(value)} m"
    :crowding | :blocked_crowding => "{value.with_noun("person", "people")} per meter"
    :dependence => value.with_noun("person", "people")
  }
}

// Measurements are rounded up to the last digit that a limit can have. So one is shown as over its
// limit exactly when it really is.
pub fn walk_in_tenths(micrometers: Size) -> Int {
  claim every limit: WalkLimit {
    (result > limit.units) == (micrometers > limit.units * 100_000)
  }

  micrometers.ceil_div(100_000)
}

pub fn people_per_meter(people: Int, millimeters: Int) -> Int {
  require people >= 0 and millimeters > 0
  claim every limit: PeopleLimit { (result > limit) == (people * 1000 > limit * millimeters) }

  (people * 1000).ceil_div(millimeters)
}

// Each number is a position in the building's list of such places. A gap is a line across a room.
pub type Place = room(Size) | door(Size) | exit(Size) | gap(room: Size, squares: List<Square>)

// `blocked` is the exit that was blocked when this was measured.
pub data Reading { place: Place, rule: Rule, measured: Int, blocked: Size? = none }

pub type Warning { pub readonly reading: Reading, pub readonly limit: Int }
  claim @reading.measured > @limit

pub fn Warning.text(self) -> Text {
  claim result.contains(@reading.rule.amount(@reading.measured))
  claim result.contains(@reading.rule.amount(@limit))

  rule = @reading.rule
  "{rule.amount(@reading.measured)}, over your limit of {rule.amount(@limit)}"
}

pub fn judge(readings: [Reading], limits: Limits) -> List<Warning> {
  claim result.map(warning => warning.reading)
    == readings.filter(reading => reading.measured > limits.of(reading.rule))
  claim every warning in result { warning.limit == limits.of(warning.reading.rule) }

  var warnings = List<Warning>()
  for reading in readings {
    limit = limits.of(reading.rule)
    if reading.measured > limit { warnings.push(Warning { reading, limit }) }
  }

  warnings
}
