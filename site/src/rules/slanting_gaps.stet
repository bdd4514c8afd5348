// Finds where two walls come close on a slant, as the ends of a broken wall do. Such a gap only
// counts where they come closest, or every corner of a room would have some.
import ./building { Building }
import ./flooding { flood }
import ./floor { Floor, Tile }
import ./gaps { Gap, widest_gap }
import ./grid { Column, Direction, Row, Spot, Square, row_of, spot_of, square_count }
import ./regions

// Two walls, and the line between them. At each step, `abreast` has the square that's nearest to
// the line, or both if two are equally near. So it's the same however the floor is turned.
data Slant { from: Spot, to: Spot, width: Int, abreast: List<List<Square>> }

// It's none if the squares are all door.
fn Slant.gap_on(self, squares: [Square], site: Building) -> Gap? {
  room = try squares.filter_map(square => site.room_regions.index_at(square)).first()
  Gap { room, squares, width: @width, from: @from, to: @to }
}

// The gaps whose loads are judged, between any two walls. Each has both of two squares abreast, so
// that nobody slips through it uncounted.
pub fn for_loads(site: Building) -> List<Gap> {
  among(solid_squares(site.floor), site).filter_map(slant => {
    slant.gap_on(slant.abreast.flat_map(squares => squares), site)
  })
}

// The gaps that people may depend on. Only one between two parts of the same wall can shut anyone
// in, so the many between pillars and tables are left out. Each is one square thick, since whoever
// stands on the near one of two squares abreast has yet to cross it.
pub fn for_only_ways_out(site: Building) -> List<Gap> {
  walls_of(site.floor).flat_map(wall => among(wall, site)).flat_map(slant => {
    (one, other) = (slant.abreast.map(it => it[0]), slant.abreast.map(it => it[it.size - 1]))
    lines: List<List<Square>> = if one == other { [one] } else { [one, other] }
    lines.filter_map(squares => slant.gap_on(squares, site))
  })
}

fn among(walls: [Square], site: Building) -> List<Slant> {
  var found = List<Slant>()
  faces = walls.filter(square => around(square).any(next => is_floor(site.floor.at(next)))).sorted()
  for at, one in faces {
    for other in faces[at + 1..] {
      if (row_of(other) - row_of(one) - 1) * site.scale.millimeters > widest_gap { break }
      if between(spot_of(one), spot_of(other), site) is some(slant) { found.push(slant) }
    }
  }

  found
}

fn solid_squares(floor: Floor) -> List<Square> {
  List
    .filled_by(square_count, square => Square(square))
    .filter(square => not floor.at(square).is_walkable())
}

// The joined pieces of wall and bare paper. The paper's edge stops people too, so it joins all
// those that reach it.
fn walls_of(floor: Floor) -> List<List<Square>> {
  solid = solid_squares(floor)
  var walls = List<List<Square>>(), seen = Set<Square>()
  for start in solid {
    if seen.has(start) { continue }
    var wall = wall_from([start], floor)
    if wall.any(is_at_edge) { wall = wall_from(solid.filter(is_at_edge), floor) }
    for square in wall { seen.add(square) }
    walls.push(wall)
  }

  walls
}

fn is_at_edge(square: Square) -> Bool { around(square).size < 8 }

fn wall_from(starts: [Square], floor: Floor) -> List<Square> {
  flood(starts, Direction.all, (_, to) => not floor.at(to).is_walkable())
}

fn between(one: Spot, other: Spot, site: Building) -> Slant? {
  if one.column == other.column or one.row == other.row { return none }
  width = clear_width(one, other, site.scale.millimeters)
  if not 0 < width <= widest_gap { return none }
  floor = site.floor
  if comes_closer(floor, one, other) or comes_closer(floor, other, one) { return none }

  // A shallow line from a wall's middle sets out along that wall's own row, where an exit may be.
  abreast = squares_abreast(:middles, one, other, floor)
    else try squares_abreast(:corners, one, other, floor)
  if are_jambs(one, other, floor) { return none }
  Slant { from: one, to: other, width, abreast }
}

// A line joins the middles of two walls, or their nearest corners.
type Ends = middles | corners

// It's none if a wall or an exit is in the way. An exit that's abreast of floor isn't, since the
// line only runs along it.
fn squares_abreast(ends: Ends, one: Spot, other: Spot, floor: Floor) -> List<List<Square>>? {
  (across, down) = (other.column - one.column, other.row - one.row)
  (long, short) = (max(across.abs(), down.abs()), min(across.abs(), down.abs()))
  var line = List<List<Square>>()
  for step in 1..long {
    // By this step, the line is `part / whole` squares to the side.
    (part, whole) = match ends {
      :middles => (short * step, long)
      :corners => (long - 1 + (short - 1) * (2 * step - 1), 2 * (long - 1))
    }

    var nearest = List<Square>()
    for aside in (2 * part - whole).ceil_div(2 * whole)..=(2 * part + whole) / (2 * whole) {
      (x, y) = if across.abs() == long { (step, aside) } else { (aside, step) }
      square = grid.square_at(
        Column(one.column + x * across.clamp(-1, 1)),
        Row(one.row + y * down.clamp(-1, 1)),
      )

      if not floor.at(square).is_walkable() { return none }
      if floor.at(square) != :exit { nearest.push(square) }
    }

    if nearest.is_empty() { return none }
    line.push(nearest)
  }

  line
}

// Whether a whole door or exit lies between the two walls, and touches both. They don't narrow it
// then, so it's judged by its own width.
fn are_jambs(one: Spot, other: Spot, floor: Floor) -> Bool {
  Direction.all.any(direction => {
    start = one.toward(direction).square() else return false
    if floor.at(start) is not :door | :exit { return false }
    opening = regions.region_around(floor, start).map(spot_of)
    opening.any(spot => steps(spot, other) == 1)
      and opening.all(spot => max(steps(spot, one), steps(spot, other)) < steps(one, other))
  })
}

// Between the two squares' nearest corners, rounded up to 50 mm.
fn clear_width(one: Spot, other: Spot, side: Int) -> Int {
  (across, down) = ((one.column - other.column).abs() - 1, (one.row - other.row).abs() - 1)
  exact = F64(across * across + down * down).sqrt() * F64(side)
  ((exact / 50.0).ceil().to_int() else panic("the paper is finite")) * 50
}

// Whether the wall at `spot` goes on toward `target`, so that it's narrower further along. It has
// to go on beside the floor, since whatever is behind an exit narrows nothing.
fn comes_closer(floor: Floor, spot: Spot, target: Spot) -> Bool {
  Direction.all.any(direction => {
    next = spot.toward(direction)
    if squared_distance(next, target) >= squared_distance(spot, target) { return false }
    if tile_at(next, floor).is_walkable() { return false }
    next.column == spot.column
      or next.row == spot.row
      or is_floor(tile_at(Spot { ..spot, row: next.row }, floor))
      or is_floor(tile_at(Spot { ..next, row: spot.row }, floor))
  })
}

// The paper's edge stops people as bare paper does.
fn tile_at(spot: Spot, floor: Floor) -> Tile { floor.at(spot.square() else return :outside) }

fn is_floor(tile: Tile) -> Bool { tile is :room(_) | :door }

fn squared_distance(a: Spot, b: Spot) -> Int {
  (a.column - b.column).pow(2) + (a.row - b.row).pow(2)
}

// Straight or diagonal.
fn steps(a: Spot, b: Spot) -> Int { max((a.column - b.column).abs(), (a.row - b.row).abs()) }

fn around(square: Square) -> List<Square> {
  Direction.all.filter_map(direction => grid.neighbor(square, direction))
}
