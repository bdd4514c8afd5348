// Floors that are made from a test's generated values.
import random
import ../building
import ../floor { Floor, Tile, Use }
import ../grid { Scale, Square }
import ../limits { Limits, PeopleLimit }
import ../occupants { Allowance, SquareMeters }
import ../painting { Stroke }
import ../plan { Count, Millimeters, Plan }
import ../walks { ExactMeters, WalkLimit }
import ./drafting { Patch, paint_box, plan_of, stroke }
import ./geometry { Turn, as_it_is, width_across }

// A 9 by 7 floor of jumbled tiles, with enough open floor for routes to form.
pub fn jumbled(dice: [u8; 63]) -> Floor {
  var floor = Floor()
  for index, die in dice {
    tile: Tile = match (Int(die) * 7 + index * index) % 23 {
      0 => :exit
      1 | 2 => :door
      3..=7 => :wall
      8..=12 => :room(:corridor)
      else => :room(:standing)
    }

    floor.paint(grid.square_at(index % 9, index / 9), tile)
  }

  floor
}

// Six rooms behind walls, one of which is two squares thick. Doors, exits and holes are knocked
// through the walls at random, and a few odd squares are left about.
fn partitioned(edit dice: random.Rng) -> Floor {
  var floor = Floor()
  paint_box(edit floor, (0, 0), (14, 9), :wall)
  for left in [1, 5, 10] {
    for top in [1, 5] {
      use = [Use.corridor, :standing, :standing, :dining, :office][dice.below(5)]
      paint_box(edit floor, (left, top), (3, 3), :room(use))
      along = (dice.below(3), dice.below(3))
      (across, down) = (1 + dice.below(3 - along.0), 1 + dice.below(3 - along.1))
      outer: Tile = if dice.below(2) == 0 { :exit } else { :wall }
      paint_box(edit floor, (left + along.0, if top == 1 { 0 } else { 8 }), (across, 1), outer)
      if top == 1 {
        paint_box(edit floor, (left + along.0, 4), (across, 1), inner(edit dice, use))
      }

      if left < 10 {
        thickness = if left == 5 { 2 } else { 1 }
        paint_box(edit floor, (left + 3, top + along.1), (thickness, down), inner(edit dice, use))
      }
    }
  }

  for _ in 0..dice.below(5) {
    odd = [Tile.wall, :outside, :door, :exit, :room(:stage)][dice.below(5)]
    paint_box(edit floor, (dice.below(14), dice.below(9)), (1, 1), odd)
  }

  floor
}

fn inner(edit dice: random.Rng, use: Use) -> Tile {
  [Tile.door, :door, :door, :wall, :room(use)][dice.below(5)]
}

// A plan at any scale, with its own areas and some measured widths. Each limit is either out of
// reach or near what such a floor measures, so that some plans are clear and some only just fail.
pub fn generated_plan(seed: u64) -> Plan {
  var dice = random.new(seed)
  var plan = Plan { floor: partitioned(edit dice), scale: Scale.all[dice.below(3)] }
  side = plan.scale.millimeters
  for use in [Use.standing, :dining] {
    plan.allowances[use] = Allowance(SquareMeters.units(10 + dice.below(side * side / 5000)))
  }

  site = building.survey(plan)
  for opening in site.exits + site.doors {
    if dice.below(3) == 0 {
      plan.set_width(opening.squares, Millimeters(300 + dice.below(1500)))
    }
  }

  people = 1 + site.occupants.size
  plan.limits = Limits {
    walk: WalkLimit(ExactMeters.units(1000 * (1 + near(edit dice, side / 8)))),
    blocked_walk: WalkLimit(ExactMeters.units(1000 * (1 + near(edit dice, side / 6)))),
    crowding: PeopleLimit(near(edit dice, people)),
    blocked_crowding: PeopleLimit(near(edit dice, people)),
    dependence: PeopleLimit(near(edit dice, people / 2 + 1)),
  }

  plan
}

fn near(edit dice: random.Rng, most: Int) -> Int {
  if dice.below(3) == 0 { 9999 } else { dice.below(most) }
}

// One crowd, which runs to the paper's edge, with pillars, doors and exits scattered through it.
pub fn pillared_plan(seed: u64) -> Plan {
  var dice = random.new(seed)
  var plan = Plan { floor: Floor(), scale: Scale.all[dice.below(3)] }
  paint_box(edit plan.floor, (0, 0), (12, 8), :room(:standing))
  for (tile, count) in [(Tile.wall, dice.below(20)), (Tile.door, dice.below(4)), (Tile.exit, 2)] {
    for _ in 0..count {
      size = (1 + dice.below(2), 1 + dice.below(2))
      paint_box(edit plan.floor, (dice.below(12), dice.below(8)), size, tile)
    }
  }

  plan.allowances[:standing] =
    Allowance(SquareMeters.units(10 + dice.below(plan.scale.millimeters / 5)))
  plan.limits = Limits {
    crowding: PeopleLimit(dice.below(30)),
    blocked_crowding: PeopleLimit(dice.below(30)),
  }

  plan
}

// Enters a count for some of the rooms. It may be 0, or more than the area holds.
pub fn with_counts(take source: Plan, seed: u64) -> Plan {
  var dice = random.new(seed)
  for room in building.survey(source).rooms {
    if room.use == :corridor or dice.chance(0.5) { continue }
    people = if dice.chance(0.2) { 0 } else { dice.below(room.area_holds * 3 / 2 + 2) }
    expect source.set_count(room.squares, Count(people))
  }

  source
}

// Chooses Feet, and may enter either walk limit in them, near what such a floor measures.
pub fn in_feet(take source: Plan, seed: u64) -> Plan {
  var dice = random.new(seed)
  most = source.scale.millimeters / 20
  source.limits.walks_in = :feet
  if dice.chance(0.7) { source.limits.walk = feet(1 + dice.below(most / 2)) }
  if dice.chance(0.7) { source.limits.blocked_walk = feet(1 + dice.below(most)) }
  source
}

fn feet(count: Int) -> WalkLimit { WalkLimit(ExactMeters.units(count * 3048)) }

// A crowd, which a wall shuts off from a lobby with two exits. `middle` has ten of that wall's
// squares in order, well away from its ends.
pub data Divided { plan: Plan, middle: List<Square> }

pub type HoleSize = Int where 1 <= it <= 10

// The wall runs along a row, down a column, or at any angle between.
pub fn divided(seed: u64) -> Divided {
  var dice = random.new(seed)
  turn = Turn { ..as_it_is, is_on_its_side: dice.chance(0.5) }
  left = dice.between(8, 31)
  right = if dice.chance(0.25) { left } else { dice.between(8, 31) }

  var plan = plan_of(Floor())
  wall = laid(stroke(:wall, (0, left), (23, right)), turn)
  painting.apply(edit plan, laid(stroke(:room, (0, 0), (23, 39)), turn))
  painting.apply(edit plan, wall)
  painting.apply(edit plan, laid(stroke(:fill, (1, 38), (1, 38), use: :corridor), turn))
  painting.apply(edit plan, laid(stroke(:exit, (1, 39), (4, 39)), turn))
  painting.apply(edit plan, laid(stroke(:exit, (19, 39), (22, 39)), turn))
  Divided { middle: wall.tiles(plan.floor).keys()[7..17], plan }
}

fn laid(painted: Stroke, turn: Turn) -> Stroke {
  Stroke { ..painted, from: turn.of(painted.from), to: turn.of(painted.to) }
}

// Whether each square of a hole is a door, or else bare floor.
pub type Hole = List<Bool> where 1 <= it.size <= 8

// A divided hall with a hole in its wall, and the hole's width in millimeters.
pub fn divided_with_hole(seed: u64, has_door: Hole, scale: Scale) -> (Plan, Int) {
  var hall = divided(seed)
  for at, is_door in has_door {
    hall.plan.floor.paint(hall.middle[1 + at], if is_door { :door } else { :room(:corridor) })
  }

  // It's measured between the nearest corners of the wall's two ends.
  (one, other) = (Int(hall.middle[0]), Int(hall.middle[has_door.size + 1]))
  clear = [one % 72 - other % 72, one / 72 - other / 72].map(apart => max(apart.abs() - 1, 0))
  (Plan { ..hall.plan, scale }, width_across(clear[0], clear[1], scale))
}

pub type Few = Int where 1 <= it <= 8

// A hall with a corridor off its top right corner, which is `deep` squares wide. An exit in the top
// wall begins `early` squares before that corner, and is `long` squares long. Nobody stands between
// the exit's jamb and the corner, so the whole crowd is behind that gap.
pub fn hall_with_nook(early: Few, deep: Few, long: Int) -> List<Patch> {
  [
    Patch { tile: :room(:standing), from: (4, 4), to: (27, 27) },
    Patch { tile: :room(:corridor), from: (27 - early, 4), to: (27, 5 + deep) },
    Patch { tile: :room(:corridor), from: (28, 4), to: (44, 3 + deep) },
    Patch { tile: :exit, from: (28 - early, 3), to: (27 - early + long, 3) },
  ]
}
