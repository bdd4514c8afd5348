// The local limits, and the warnings that a measurement over one of them raises.
import json { Json }
import ./grid { Square }
import ./numbers
import ./walks { ExactMeters, Meters, WalkLimit, WalkUnit }

pub type PeopleLimit = Int where 0 <= it <= 999_999

pub const allowed_people = "Enter a whole number from 0 to 999,999."

pub fn read_people(typed: Str) -> PeopleLimit? { PeopleLimit.of(try numbers.read(typed)) }

// The defaults are examples, and aren't taken from any one code. `walks_in` is only for
// showing and typing lengths, and plays no part in judging them.
pub data Limits {
  walk: WalkLimit = 25,
  blocked_walk: WalkLimit = 45,
  crowding: PeopleLimit = 200,
  blocked_crowding: PeopleLimit = 250,
  dependence: PeopleLimit = 60,
  walks_in: WalkUnit = :meters,
}

pub Limits is Json {
  version = 2

  fn upgrade(take old: LimitsV1) -> Limits {
    Limits {
      walk: ExactMeters.units(old.walk.units * 1000),
      blocked_walk: ExactMeters.units(old.blocked_walk.units * 1000),
      crowding: old.crowding,
      blocked_crowding: old.blocked_crowding,
      dependence: old.dependence,
    }
  }
}

// The limits as they were saved while a walk's had only one decimal.
data LimitsV1 {
  walk: WalkLimitV1 = 25,
  blocked_walk: WalkLimitV1 = 45,
  crowding: PeopleLimit = 200,
  blocked_crowding: PeopleLimit = 250,
  dependence: PeopleLimit = 60,
}

type WalkLimitV1 = Meters where 0.1 <= it <= 9999

pub LimitsV1 is Json

// A walk is measured in micrometers, crowding in people per meter of a door's width, and
// dependence in people who have no other way out. The limit on a room's people is its own, and is
// as many as its area holds.
pub type Rule = walk | crowding | blocked_walk | blocked_crowding | dependence | area(holds: Size)

// The rules that have one limit for the whole floor.
pub const floor_rules: List<Rule> = [
  :walk, :crowding, :blocked_walk, :blocked_crowding, :dependence,
]

pub table label(rule: Rule) -> Str {
  :walk             => "Longest walk"
  :crowding         => "Door load"
  :blocked_walk     => "Longest walk with an exit blocked"
  :blocked_crowding => "Door load with an exit blocked"
  :dependence       => "People who depend on one passage"
  :area(_)          => "Floor area for each person"
}

pub fn Limits.of(self, rule: Rule) -> Int {
  claim if rule == :walk { result == @walk.units * 100 }
  claim if rule == :blocked_walk { result == @blocked_walk.units * 100 }
  claim if rule == :crowding { result == @crowding }
  claim if rule == :blocked_crowding { result == @blocked_crowding }
  claim if rule == :dependence { result == @dependence }
  claim if rule is :area(holds) { result == holds }

  match rule {
    :walk => walks.micrometers_in(@walk)
    :blocked_walk => walks.micrometers_in(@blocked_walk)
    :crowding => @crowding
    :blocked_crowding => @blocked_crowding
    :dependence => @dependence
    :area(holds) => holds
  }
}

// How a number of people reads, digit by digit and with its unit.
pub spec fn written(rule: Rule, value: Int) -> [u8] {
  people = decimal_with_commas(value) + if value == 1 { " person" } else { " people" }
  if rule is :dependence | :area(_) { people } else { people + " per meter" }
}

fn Rule.people(self, value: Int) -> Text {
  claim if value >= 0 { result == written(self, value) }

  people = value.with_noun("person", "people")
  if self is :dependence | :area(_) { people } else { "{people} per meter" }
}

pub fn Limits.text_of(self, rule: Rule) -> Text {
  claim result
    == if rule is :walk | :blocked_walk {
      @walks_in.limit(Size(@of(rule))).written()
    } else {
      written(rule, @of(rule))
    }

  if rule is :walk | :blocked_walk {
    @walks_in.limit(Size(@of(rule))).text()
  } else {
    rule.people(@of(rule))
  }
}

// A load is rounded up to a whole person. So it's shown as over its limit exactly when it really
// is.
pub fn people_per_meter(people: Int, millimeters: Int) -> Int {
  require people >= 0 and millimeters > 0
  claim result == (people * 1000 + millimeters - 1) / millimeters
  claim every limit: PeopleLimit { (result > limit) == (people * 1000 > limit * millimeters) }

  (people * 1000).ceil_div(millimeters)
}

// The narrowest door, in millimeters, that lets these people through within the limit.
pub fn width_needed(people: Int, limit: Int) -> Int {
  require limit > 0
  claim every millimeters: Size {
    (millimeters >= result) == (people * 1000 <= limit * millimeters)
  }

  (people * 1000).ceil_div(limit)
}

// Each number is a position in the building's list of such places. A gap is a line across a room,
// and its width is in millimeters.
pub type Place =
  | room(Size)
  | door(Size)
  | exit(Size)
  | gap(room: Size, squares: List<Square>, width: Int)

// `blocked` is the exit that was blocked when this was measured.
pub data Reading { place: Place, rule: Rule, measured: Int, blocked: Size? = none }

pub type Warning { pub readonly reading: Reading, pub readonly limit: Int }
  claim @reading.measured > @limit
  claim @limit >= 0

pub fn Warning.text(self, walks_in: WalkUnit) -> Text {
  // The measured value comes first, and it's the limit that's called the limit.
  claim if @reading.rule is :walk | :blocked_walk {
    (walk, limit) = walks_in.excess(Size(@reading.measured), Size(@limit))
    result == walk.written() + ", over your limit of " + limit.written()
  } else {
    result
      == written(@reading.rule, @reading.measured)
        + ", over your limit of "
        + written(@reading.rule, @limit)
  }

  rule = @reading.rule
  if rule is :walk | :blocked_walk {
    (walk, limit) = walks_in.excess(Size(@reading.measured), Size(@limit))
    return "{walk.text()}, over your limit of {limit.text()}"
  }

  "{rule.people(@reading.measured)}, over your limit of {rule.people(@limit)}"
}

pub fn Warning.is_long_walk_from(self, room: Size) -> Bool {
  @reading.place == :room(room) and @reading.rule is :walk | :blocked_walk
}

pub fn judge(readings: [Reading], limits: Limits) -> List<Warning> {
  claim result.map(warning => warning.reading)
    == readings.filter(reading => reading.measured > limits.of(reading.rule))
  claim every warning in result { warning.limit == limits.of(warning.reading.rule) }

  var warnings = List<Warning>()
  for reading in readings {
    limit = limits.of(reading.rule)
    if reading.measured > limit { warnings.push(Warning { reading, limit }) }
  }

  warnings
}

// The same measurements raise the same warnings, whichever unit is chosen.
pub proof fn the_unit_changes_no_warning(readings: [Reading], limits: Limits, unit: WalkUnit) {
  claim judge(readings, Limits { ..limits, walks_in: unit }) == judge(readings, limits)
}
