import random
import ./building
import ./floor { Floor, Tile, Use }
import ./grid { Column, Row, Scale, Square }
import ./limits { Limits, PeopleLimit }
import ./occupants { Allowance, SquareMeters }
import ./painting { Stroke, Tool }
import ./plan { Count, Millimeters, Plan }
import ./walks { ExactMeters, WalkLimit }

pub fn drawn(picture: Str) -> Floor {
  Floor.from_lines(picture.lines().map(line => Text(line))) else panic("the picture can't be read")
}

// A 9 by 7 floor of jumbled tiles, with enough open floor for routes to form.
pub fn jumbled(dice: [u8; 63]) -> Floor {
  var floor = Floor()
  for index, die in dice {
    tile: Tile = match (Int(die) * 7 + index * index) % 23 {
      0 => :exit
      1 | 2 => :door
      3..=7 => :wall
      8..=12 => :room(:corridor)
      else => :room(:standing)
    }

    floor.paint(grid.square_at(index % 9, index / 9), tile)
  }

  floor
}

// Each square is a square meter, and holds one person if it's a standing crowd.
pub fn plan_of(floor: Floor) -> Plan {
  var plan = Plan { floor, scale: :one_meter }
  plan.allowances[:standing] = 1
  plan
}

// The model knows squares only as numbers.
pub fn numbers(squares: [Square]) -> List<Int> { squares.map(square => Int(square)) }

// Six rooms behind walls, one of which is two squares thick. Doors, exits and holes are knocked
// through the walls at random, and a few odd squares are left about.
fn partitioned(edit dice: random.Rng) -> Floor {
  var floor = Floor()
  paint_box(edit floor, (0, 0), (14, 9), :wall)
  for left in [1, 5, 10] {
    for top in [1, 5] {
      use = [Use.corridor, :standing, :standing, :dining, :office][dice.below(5)]
      paint_box(edit floor, (left, top), (3, 3), :room(use))
      along = (dice.below(3), dice.below(3))
      (across, down) = (1 + dice.below(3 - along.0), 1 + dice.below(3 - along.1))
      outer: Tile = if dice.below(2) == 0 { :exit } else { :wall }
      paint_box(edit floor, (left + along.0, if top == 1 { 0 } else { 8 }), (across, 1), outer)
      if top == 1 {
        paint_box(edit floor, (left + along.0, 4), (across, 1), inner(edit dice, use))
      }

      if left < 10 {
        thickness = if left == 5 { 2 } else { 1 }
        paint_box(edit floor, (left + 3, top + along.1), (thickness, down), inner(edit dice, use))
      }
    }
  }

  for _ in 0..dice.below(5) {
    odd = [Tile.wall, :outside, :door, :exit, :room(:stage)][dice.below(5)]
    paint_box(edit floor, (dice.below(14), dice.below(9)), (1, 1), odd)
  }

  floor
}

fn inner(edit dice: random.Rng, use: Use) -> Tile {
  [Tile.door, :door, :door, :wall, :room(use)][dice.below(5)]
}

fn paint_box(edit floor: Floor, corner: (Int, Int), size: (Int, Int), tile: Tile) {
  for row in corner.1..corner.1 + size.1 {
    for column in corner.0..corner.0 + size.0 {
      floor.paint(grid.square_at(Column(column), Row(row)), tile)
    }
  }
}

// A plan at any scale, with its own areas and some measured widths. Each limit is either out of
// reach or near what such a floor measures, so that some plans are clear and some only just fail.
pub fn generated_plan(seed: u64) -> Plan {
  var dice = random.new(seed)
  var plan = Plan { floor: partitioned(edit dice), scale: Scale.all[dice.below(3)] }
  side = plan.scale.millimeters
  for use in [Use.standing, :dining] {
    plan.allowances[use] = Allowance(SquareMeters.units(10 + dice.below(side * side / 5000)))
  }

  site = building.survey(plan)
  for opening in site.exits + site.doors {
    if dice.below(3) == 0 {
      plan.set_width(opening.squares, Millimeters(300 + dice.below(1500)))
    }
  }

  people = 1 + site.occupants.size
  plan.limits = Limits {
    walk: WalkLimit(ExactMeters.units(1000 * (1 + near(edit dice, side / 8)))),
    blocked_walk: WalkLimit(ExactMeters.units(1000 * (1 + near(edit dice, side / 6)))),
    crowding: PeopleLimit(near(edit dice, people)),
    blocked_crowding: PeopleLimit(near(edit dice, people)),
    dependence: PeopleLimit(near(edit dice, people / 2 + 1)),
  }

  plan
}

// One crowd, which runs to the paper's edge, with pillars, doors and exits scattered through it.
pub fn pillared_plan(seed: u64) -> Plan {
  var dice = random.new(seed)
  var plan = Plan { floor: Floor(), scale: Scale.all[dice.below(3)] }
  paint_box(edit plan.floor, (0, 0), (12, 8), :room(:standing))
  for (tile, count) in [(Tile.wall, dice.below(20)), (Tile.door, dice.below(4)), (Tile.exit, 2)] {
    for _ in 0..count {
      size = (1 + dice.below(2), 1 + dice.below(2))
      paint_box(edit plan.floor, (dice.below(12), dice.below(8)), size, tile)
    }
  }

  plan.allowances[:standing] =
    Allowance(SquareMeters.units(10 + dice.below(plan.scale.millimeters / 5)))
  plan.limits = Limits {
    crowding: PeopleLimit(dice.below(30)),
    blocked_crowding: PeopleLimit(dice.below(30)),
  }

  plan
}

// Enters a count for some of the rooms. It may be 0, or more than the area holds.
pub fn with_counts(take source: Plan, seed: u64) -> Plan {
  var dice = random.new(seed)
  for room in building.survey(source).rooms {
    if room.use == :corridor or dice.chance(0.5) { continue }
    people = if dice.chance(0.2) { 0 } else { dice.below(room.area_holds * 3 / 2 + 2) }
    expect source.set_count(room.squares, Count(people))
  }

  source
}

// Chooses Feet, and may enter either walk limit in them, near what such a floor measures.
pub fn in_feet(take source: Plan, seed: u64) -> Plan {
  var dice = random.new(seed)
  most = source.scale.millimeters / 20
  source.limits.walks_in = :feet
  if dice.chance(0.7) { source.limits.walk = feet(1 + dice.below(most / 2)) }
  if dice.chance(0.7) { source.limits.blocked_walk = feet(1 + dice.below(most)) }
  source
}

fn feet(count: Int) -> WalkLimit { WalkLimit(ExactMeters.units(count * 3048)) }

fn near(edit dice: random.Rng, most: Int) -> Int {
  if dice.below(3) == 0 { 9999 } else { dice.below(most) }
}

// A crowd, which a wall shuts off from a lobby with two exits. `middle` has ten of that wall's
// squares in order, well away from its ends.
pub data Divided { plan: Plan, middle: List<Square> }

pub type HoleSize = Int where 1 <= it <= 10

// The wall runs along a row, down a column, or at any angle between.
pub fn divided(seed: u64) -> Divided {
  var dice = random.new(seed)
  turn = Turn { ..as_it_is, is_on_its_side: dice.chance(0.5) }
  left = dice.between(8, 31)
  right = if dice.chance(0.25) { left } else { dice.between(8, 31) }

  var plan = plan_of(Floor())
  wall = laid(stroke(:wall, (0, left), (23, right)), turn)
  painting.apply(edit plan, laid(stroke(:room, (0, 0), (23, 39)), turn))
  painting.apply(edit plan, wall)
  painting.apply(edit plan, laid(stroke(:fill, (1, 38), (1, 38), use: :corridor), turn))
  painting.apply(edit plan, laid(stroke(:exit, (1, 39), (4, 39)), turn))
  painting.apply(edit plan, laid(stroke(:exit, (19, 39), (22, 39)), turn))
  Divided { middle: wall.tiles(plan.floor).keys()[7..17], plan }
}

fn laid(painted: Stroke, turn: Turn) -> Stroke {
  Stroke { ..painted, from: turn.of(painted.from), to: turn.of(painted.to) }
}

// Whether each square of a hole is a door, or else bare floor.
pub type Hole = List<Bool> where 1 <= it.size <= 8

// A divided hall with a hole in its wall, and the hole's width in millimeters.
pub fn divided_with_hole(seed: u64, has_door: Hole, scale: Scale) -> (Plan, Int) {
  var hall = divided(seed)
  for at, is_door in has_door {
    hall.plan.floor.paint(hall.middle[1 + at], if is_door { :door } else { :room(:corridor) })
  }

  // It's measured between the nearest corners of the wall's two ends.
  (one, other) = (Int(hall.middle[0]), Int(hall.middle[has_door.size + 1]))
  clear = [one % 72 - other % 72, one / 72 - other / 72].map(apart => max(apart.abs() - 1, 0))
  (Plan { ..hall.plan, scale }, width_across(clear[0], clear[1], scale))
}

// A drag from one column and row to another.
pub fn stroke(tool: Tool, from: (Int, Int), to: (Int, Int), use: Use = :standing) -> Stroke {
  Stroke {
    tool,
    use,
    from: grid.square_at(Column(from.0), Row(from.1)),
    to: grid.square_at(Column(to.0), Row(to.1)),
  }
}

// A box of one tile, from its first column and row to its last.
pub data Patch { tile: Tile, from: (Int, Int), to: (Int, Int) }

// Paints the patches in order, and puts walls round all their floor. The scale, the limits and the
// areas are the starting ones.
pub fn walled_plan(patches: [Patch]) -> Plan {
  var floor = Floor()
  for patch in patches.filter(it => it.tile is :room(_)) {
    size = (patch.to.0 - patch.from.0 + 3, patch.to.1 - patch.from.1 + 3)
    paint_box(edit floor, (patch.from.0 - 1, patch.from.1 - 1), size, :wall)
  }

  for patch in patches {
    size = (patch.to.0 - patch.from.0 + 1, patch.to.1 - patch.from.1 + 1)
    paint_box(edit floor, patch.from, size, patch.tile)
  }

  Plan { floor }
}

// 200 people, with an exit of 1 m on each side.
pub fn annex() -> Plan {
  walled_plan([
    Patch { tile: :room(:standing), from: (4, 4), to: (23, 23) },
    Patch { tile: :exit, from: (3, 13), to: (3, 14) },
    Patch { tile: :exit, from: (24, 13), to: (24, 14) },
  ])
}

pub const annex_exit_a: List<Square> = [grid.square_at(3, 13), grid.square_at(3, 14)]

// 150 people reach a room of 200 by a hole of 0.5 m, and that room has the only exit.
pub fn rooms_in_a_row() -> Plan {
  plan = walled_plan([
    Patch { tile: :room(:standing), from: (4, 4), to: (18, 23) },
    Patch { tile: :room(:standing), from: (20, 4), to: (39, 23) },
    Patch { tile: :room(:corridor), from: (19, 13), to: (19, 13) },
    Patch { tile: :exit, from: (40, 13), to: (40, 14) },
  ])

  Plan { ..plan, limits: Limits { dependence: 1000 } }
}

pub const hole_between_the_rooms: List<Square> = [grid.square_at(19, 13)]

// Enters counts for the rooms that have these names.
pub fn counted(take source: Plan, counts: [(Str, Count)]) -> Plan {
  rooms = building.survey(source).rooms
  for (name, people) in counts {
    room = rooms.first_where(it => it.name == name) else panic("there's no such room")
    expect source.set_count(room.squares, people)
  }

  source
}

// A lobby of corridor on rows 4 to 23, from this column to column 51, with two exits beyond that.
pub fn lobby_from(column: Int) -> List<Patch> {
  [
    Patch { tile: :room(:corridor), from: (column, 4), to: (51, 23) },
    Patch { tile: :exit, from: (52, 5), to: (52, 9) },
    Patch { tile: :exit, from: (52, 18), to: (52, 22) },
  ]
}

// 400 people leave a hall by two holes of 0.5 m. The limit on walks is raised, so none is too long.
pub fn hall_with_holes() -> Plan {
  plan = walled_plan(
    lobby_from(45) + [
      Patch { tile: :room(:standing), from: (4, 4), to: (43, 23) },
      Patch { tile: :room(:corridor), from: (44, 8), to: (44, 8) },
      Patch { tile: :room(:corridor), from: (44, 19), to: (44, 19) },
    ]
  )

  Plan { ..plan, limits: Limits { walk: 30 } }
}

// 240 people leave by a hole in a thick wall, and 3 more stand in it. It's narrowest on a slant.
pub fn hall_with_slanting_hole() -> Plan {
  crowd = List.filled(12, Text("#{"s".repeat(40)}#"))
  hole = [12, 13].map(left => "{"#".repeat(left)}sss".pad_end(42, '#'))
  exit = "E".repeat(10)
  lobby = List.filled(14, Text("#{".".repeat(40)}#")) + ["#{exit}{"#".repeat(20)}{exit}#"]
  Plan { floor: drawn((crowd + hole + lobby).join("\n")) }
}

// One of the eight ways to lay a floor on the paper. Only its first 48 columns can be turned.
pub data Turn { is_on_its_side: Bool, is_mirrored: Bool, is_upside_down: Bool }

pub const as_it_is = Turn { is_on_its_side: false, is_mirrored: false, is_upside_down: false }

pub fn Turn.of(self, square: Square) -> Square {
  var column = Int(square % 72), row = Int(square / 72)
  if @is_on_its_side { (column, row) = (row, column) }
  if @is_mirrored { column = 71 - column }
  if @is_upside_down { row = 47 - row }
  grid.square_at(Column(column), Row(row))
}

pub fn turned(source: Plan, turn: Turn) -> Plan {
  var result = Plan { ..source, floor: Floor(), widths: [] }
  for square, tile in source.floor.tiles {
    if tile != :outside { result.floor.paint(turn.of(square), tile) }
  }

  for width in source.widths {
    result.set_width(width.squares.map(square => turn.of(square)).sorted(), width.millimeters)
  }

  result
}

// By Pythagoras, the millimeters between two corners that are this many squares apart, rounded up
// to the next 50.
pub fn width_across(across: Int, down: Int, scale: Scale) -> Int {
  var width = 50
  while width.pow(2) < (across.pow(2) + down.pow(2)) * scale.millimeters.pow(2) { width += 50 }

  width
}

pub type Few = Int where 1 <= it <= 8

// A hall with a corridor off its top right corner, which is `deep` squares wide. An exit in the top
// wall begins `early` squares before that corner, and is `long` squares long. Nobody stands between
// the exit's jamb and the corner, so the whole crowd is behind that gap.
pub fn hall_with_nook(early: Few, deep: Few, long: Int) -> List<Patch> {
  [
    Patch { tile: :room(:standing), from: (4, 4), to: (27, 27) },
    Patch { tile: :room(:corridor), from: (27 - early, 4), to: (27, 5 + deep) },
    Patch { tile: :room(:corridor), from: (28, 4), to: (44, 3 + deep) },
    Patch { tile: :exit, from: (28 - early, 3), to: (27 - early + long, 3) },
  ]
}
