import ./helpers/drafting { drawn, plan_of }
import ./helpers/generators { HoleSize, divided, generated_plan, in_feet, with_counts }
import ./helpers/geometry { numbers }
import ./limits { Reading, Rule }
import ./model

// Three people are 1, 2 and 3 m from exit A, and 8, 7 and 6 m from exit B, which is through a door.
fn readings(local: Limits) -> List<Reading> {
  source = Plan { ..plan_of(drawn("EsssD....E")), limits: local }
  inspect(source).warnings.map(warning => warning.reading)
}

test "a floor within its limits has no warnings" {
  expect readings(Limits {
    walk: 3,
    blocked_walk: 8,
    crowding: 3,
    blocked_crowding: 3,
    dependence: 0,
  }) == []
}

test "each exit is blocked in turn, and judged by the limits for that" {
  expect readings(Limits { blocked_walk: 7.9, blocked_crowding: 2 }) == [
    Reading { place: :exit(1), rule: :blocked_crowding, measured: 3, blocked: 0 },
    Reading { place: :door(0), rule: :blocked_crowding, measured: 3, blocked: 0 },
    Reading { place: :room(0), rule: :blocked_walk, measured: 8_000_000, blocked: 0 },
    Reading { place: :exit(0), rule: :blocked_crowding, measured: 3, blocked: 1 },
  ]
}

test "a warning isn't repeated for a blocked exit that doesn't change it" {
  expect readings(Limits { walk: 2, blocked_walk: 2 }) == [
    Reading { place: :room(0), rule: :walk, measured: 3_000_000 },
    Reading { place: :room(0), rule: :blocked_walk, measured: 8_000_000, blocked: 0 },
  ]
}

test "nor is a long walk that a blocked exit leaves the same to a tenth of a meter" {
  // It's 7 straight steps to exit A, and 5 diagonal ones to exit B.
  picture = """
    s......E
    ......##
    ......##
    ......##
    ......##
    .....E##
    """
  source = Plan {
    ..plan_of(drawn(picture)),
    scale: :quarter_meter,
    limits: Limits { walk: 1, blocked_walk: 1 },
  }

  report = inspect(source)
  expect report.warnings_in(0).map(warning => warning.reading.measured) == [1_768_750]
  expect report.warnings.map(warning => warning.reading.measured) == [1_750_000]
}

test "a place's warnings share one number" {
  source = Plan { ..plan_of(drawn("Esss")), limits: Limits { walk: 2, crowding: 2, dependence: 2 } }
  found = inspect(source).findings().map(it => (it.number, it.place, Int(it.warnings.size)))
  expect found == [(1, :exit(0), 2), (2, :room(0), 1)]
}

test "a wide door in a slanting wall is one door, on which the room behind it depends" {
  picture = """
    #.......E
    s#......#
    ssD.....#
    sssD....#
    ssssD...#
    sssss#..#
    ssssss#.E
    """
  report = inspect(Plan { ..plan_of(drawn(picture)), limits: Limits { dependence: 20 } })
  expect report.site.doors.map(door => door.width()) == [3000]
  expect report.warnings.map(warning => warning.reading)
    == [Reading { place: :door(0), rule: :dependence, measured: 21 }]
}

test "a doorway at any angle is one door, and its whole width takes the whole crowd" (
  seed: u64,
  size: HoleSize,
) {
  var hall = divided(seed)
  for square in hall.middle[..size] { hall.plan.floor.paint(square, :door) }
  report = inspect(hall.plan)
  crowd = report.site.occupants.size
  expect report.site.doors.map(door => door.width()) == [size * 1000]
  expect report.open.through_doors == [crowd]
  expect report.warnings.any(
    warning => warning.reading == Reading { place: :door(0), rule: :dependence, measured: crowd }
  )
}

test "an empty sheet has nothing to report" { expect inspect(plan_of(drawn(""))).findings() == [] }

test "a run's own warnings and distant squares go by the limits for that run" {
  report =
    inspect(Plan { ..plan_of(drawn("EsssD....E")), limits: Limits { walk: 2, blocked_walk: 2.5 } })
  expect report.warnings_in(1).map(warning => warning.text(:meters))
    == ["3.0 m, over your limit of 2.5 m"]
  expect report.too_far(none) == [3] and report.too_far(0) == [1, 2, 3]
}

// A warning, with its place given by its squares.
data Told { squares: List<Int>, blocked: Int?, rule: Rule, measured: Int, limit: Int }

// The least whole number of units that holds this much.
fn rounded_up(amount: Int, unit: Int) -> Int {
  if amount % unit == 0 { amount / unit } else { amount / unit + 1 }
}

// Measures one run by the model. The loads and the painted widths come from the report, since other
// tests check those.
fn model_run(source: Plan, report: Inspection, blocked: Size?) -> List<Told> {
  (tiles, local) = (model.tiles_of(source.floor), source.limits)
  exits = model.patches(tiles, tile => tile == :exit)
  walled: List<Int> = if blocked is some(exit) { exits[exit] } else { [] }
  (crowding, most, walk, longest) = if blocked is none {
    (Rule.crowding, local.crowding, Rule.walk, local.walk.units * 100)
  } else {
    (
      Rule.blocked_crowding,
      local.blocked_crowding,
      Rule.blocked_walk,
      local.blocked_walk.units * 100,
    )
  }

  var all = List<Told>()
  loads = report.run(blocked).headcount.at_exits + report.run(blocked).through_doors
  painted = (report.site.exits + report.site.doors).map(opening => opening.painted_width)
  for index, squares in exits + model.patches(tiles, tile => tile == :door) {
    taped = source.widths.first_where(it => numbers(it.squares) == squares)?.millimeters
    measured = rounded_up(loads[index] * 1000, taped else painted[index])
    all.push(Told { squares, blocked, rule: crowding, measured, limit: most })
  }

  lengths = model.lengths(model.tiles_of(source.floor, walled: walled))
  for squares in model.patches(tiles, tile => tile is :room(use) and use != :corridor) {
    if model_count(source, squares) == 0 { continue }
    farthest = squares.filter_map(square => lengths.get(square)).max() else continue
    measured = farthest * source.scale.millimeters
    all.push(Told { squares, blocked, rule: walk, measured, limit: longest })
  }

  if blocked is none { all.append(model_counts(source)) }
  all.filter(it => it.measured > it.limit)
}

fn model_count(source: Plan, room: [Int]) -> Int? {
  source.counts.first_where(it => room.has(it.square)).map(it => Int(it.people))
}

// Each count, set against its room's area.
fn model_counts(source: Plan) -> List<Told> {
  tiles = model.tiles_of(source.floor)
  model.patches(tiles, tile => tile is :room(_)).filter_map(squares => {
    measured = try model_count(source, squares)
    :room(use) = tiles[squares[0]] else return none
    each = (try source.allowance(use)).units * 10_000
    limit = rounded_up(squares.size * source.scale.millimeters.pow(2), each)
    Told { squares, blocked: none, rule: :area(Size(limit)), measured, limit }
  })
}

// Gaps have their own model, in overloads.tests.
fn told(report: Inspection, warnings: [Warning]) -> List<Told> {
  warnings.filter(warning => warning.reading.place is not :gap(_, _, _)).map(warning => {
    Reading { place, rule, measured, blocked } = copy warning.reading
    Told {
      squares: numbers(report.squares_of(place)),
      blocked,
      rule,
      measured,
      limit: warning.limit,
    }
  })
}

test "the warnings are just those of a slow model, in every run" (seed: u64) {
  expect_as_the_model(generated_plan(seed))
}

test "with counts, the warnings are still just those of the slow model" (seed: u64) {
  expect_as_the_model(with_counts(generated_plan(seed), seed))
}

test "with limits in feet, the warnings are still just those of the slow model" (seed: u64) {
  expect_as_the_model(in_feet(generated_plan(seed), seed))
}

test "switching between Meters and Feet never adds or removes a warning" (seed: u64) {
  var source = in_feet(with_counts(generated_plan(seed), seed), seed)
  before = inspect(source)
  source.limits.walks_in = :meters
  after = inspect(source)
  expect after.warnings == before.warnings
  for run in [after.open] + after.blocked {
    expect after.warnings_in(run.blocked) == before.warnings_in(run.blocked)
    expect after.too_far(run.blocked) == before.too_far(run.blocked)
  }
}

test "a count that's too many doesn't hide a long walk that has the same digits" {
  var source = Plan { ..plan_of(drawn("EsssD....E")), limits: Limits { blocked_walk: 7 } }
  source.limits.dependence = 100
  expect source.set_count([1, 2, 3], 80)
  expect inspect(source).warnings.map(warning => warning.text(:meters))
    == ["80 people, over your limit of 3 people", "8.0 m, over your limit of 7.0 m"]
}

fn as_listed(warning: Told) -> Int {
  rounded_up(warning.measured, if warning.rule is :walk | :blocked_walk { 100_000 } else { 1 })
}

fn expect_as_the_model(source: Plan) {
  report = inspect(source)
  usual = model_run(source, report, none)
  expect told(report, report.warnings_in(none)).filter(it => it.rule != :dependence) == usual

  var listed = copy usual
  for exit in 0..report.site.exits.size {
    over = model_run(source, report, exit)
    expect told(report, report.warnings_in(exit)) == over
    listed.append(over.filter(it => not usual.any(first => {
      first.rule is not :area(_)
        and (first.squares, as_listed(first)) == (it.squares, as_listed(it))
    })))
  }

  expect told(report, report.warnings).filter(it => it.rule != :dependence) == listed
}
