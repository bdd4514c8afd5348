// Finds where two walls come close at any angle, as the ends of a broken wall do.
import ./building { Building }
import ./flooding { flood }
import ./floor { Floor }
import ./grid { Direction, Square, column_of, row_of, square_count }
import ./lines { Gap, widest_gap }

// Only a pinch between two parts of the same wall can shut anyone in, so the many between pillars
// and tables are left out.
pub fn within_walls(site: Building) -> List<Gap> {
  walls_of(site.floor).flat_map(wall => among(wall, site))
}

// The paper behind an exit is no side of a gap, so it mustn't hide one that ends at the exit's
// jamb.
pub fn all(site: Building) -> List<Gap> {
  walls = solid_squares(site.floor).filter(square => {
    around(square).any(next => site.floor.at(next) is :room(_) | :door)
  })

  among(walls, site)
}

fn among(walls: [Square], site: Building) -> List<Gap> {
  var found = List<Gap>()
  is_wall = grid.marked(walls)
  faces =
    walls.filter(square => around(square).any(next => site.floor.at(next).is_walkable())).sorted()
  for at, one in faces {
    for other in faces[at + 1..] {
      if (row_of(other) - row_of(one) - 1) * site.scale.millimeters > widest_gap { break }
      if between(one, other, is_wall, site) is some(pinch) { found.push(pinch) }
    }
  }

  found
}

fn solid_squares(floor: Floor) -> List<Square> {
  List
    .filled_by(square_count, square => Square(square))
    .filter(square => not floor.at(square).is_walkable())
}

// The joined pieces of wall and bare paper. The paper's edge stops people too, so it joins all
// those that reach it.
fn walls_of(floor: Floor) -> List<List<Square>> {
  solid = solid_squares(floor)
  var walls = List<List<Square>>(), seen = Set<Square>()
  for start in solid {
    if seen.has(start) { continue }
    var wall = wall_from([start], floor)
    if wall.any(is_at_edge) { wall = wall_from(solid.filter(is_at_edge), floor) }
    for square in wall { seen.add(square) }
    walls.push(wall)
  }

  walls
}

fn is_at_edge(square: Square) -> Bool { around(square).size < 8 }

fn wall_from(starts: [Square], floor: Floor) -> List<Square> {
  flood(starts, Direction.all, (_, to) => not floor.at(to).is_walkable())
}

fn between(one: Square, other: Square, is_wall: [Bool], site: Building) -> Gap? {
  width = clear_width(one, other, site.scale.millimeters)
  if not 0 < width <= widest_gap { return none }
  if comes_closer(is_wall, one, other) or comes_closer(is_wall, other, one) { return none }
  line = grid.line(one, other)
  squares: List<Square> = line[1..line.size - 1]
  if squares.any(square => site.floor.at(square) is not :room(_) | :door) { return none }
  room = try squares.filter_map(square => site.room_regions.index_at(square)).first()
  Gap { room, squares, width }
}

// Between the two squares' nearest corners, rounded up to 50 mm.
fn clear_width(one: Square, other: Square, side: Int) -> Int {
  across = max((column_of(one) - column_of(other)).abs() - 1, 0)
  down = max((row_of(one) - row_of(other)).abs() - 1, 0)
  exact = F64(across * across + down * down).sqrt() * F64(side)
  ((exact / 50.0).ceil().to_int() else panic("the paper is finite")) * 50
}

// Whether the wall at `square` goes on toward `target`, so that it's narrower further along.
fn comes_closer(is_wall: [Bool], square: Square, target: Square) -> Bool {
  Direction.all.any(direction => {
    next = grid.neighbor(square, direction) else return false
    is_wall[next] and squared_distance(next, target) < squared_distance(square, target)
  })
}

fn squared_distance(a: Square, b: Square) -> Int {
  (column_of(a) - column_of(b)).pow(2) + (row_of(a) - row_of(b)).pow(2)
}

fn around(square: Square) -> List<Square> {
  Direction.all.filter_map(direction => grid.neighbor(square, direction))
}
