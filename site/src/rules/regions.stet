// Gathers a floor's squares into rooms, doors and exits.
import ./floor { Floor, Tile }
import ./grid { Direction, Square, square_count }

pub type Kind = room | door | exit

pub fn kind_of(tile: Tile) -> Kind? {
  match tile {
    :room(_) => :room
    :door => :door
    :exit => :exit
    :wall | :outside => none
  }
}

// All the regions of one kind, in the reading order of their first squares.
pub type Regions { pub readonly all: List<List<Square>>, by_square: List<Size?> }
  claim @by_square.size == square_count
  claim every found in @by_square {
    if found is some(index) { index < @all.size }
  }

// Returns the position in `all` of the region that has this square.
pub fn Regions.index_at(self, square: Square) -> Size? { @by_square[square] }

pub fn find(floor: Floor, kind: Kind) -> Regions {
  claim every square: Square {
    if kind_of(floor.at(square)) == kind { result.index_at(square) is not none }
  }

  var all = List<List<Square>>(), by_square = List<Size?>.filled(square_count, none)
  for start in 0..square_count {
    if kind_of(floor.at(start)) != kind or by_square[start] is not none { continue }
    squares = region_around(floor, start)
    by_square[start] = all.size
    for square in squares { by_square[square] = all.size }
    all.push(squares)
  }

  Regions { all, by_square }
}

// The squares that are painted like `start` and are joined to it, in reading order. Exits also join
// at their corners, or one in a slanting wall would pass for several that back each other up.
pub fn region_around(floor: Floor, start: Square) -> List<Square> {
  tile = floor.at(start)
  directions: List<Direction> = if tile == :exit { Direction.all } else { grid.sides }
  flood([start], directions, square => floor.at(square) == tile).sorted()
}

// The squares that can be reached from `starts`, which are among them.
pub fn flood(
  starts: [Square],
  directions: [Direction],
  can_enter: fn(Square) -> Bool,
) -> List<Square> {
  var reached: List<Square> = starts, is_reached = List.filled(square_count, false)
  for start in starts { is_reached[start] = true }
  var visited = 0
  while visited < reached.size {
    for direction in directions {
      next = grid.neighbor(reached[visited], direction) else continue
      if is_reached[next] or not can_enter(next) { continue }
      is_reached[next] = true
      reached.push(next)
    }

    visited += 1
  }

  reached
}

// How many squares wide a door or an exit is. That goes by how many of its squares open toward each
// side, so one in a thick wall isn't measured along the passage. An exit is as wide as its widest
// side. A door needs a way in and a way out, so it's as wide as its second widest.
pub fn squares_across(floor: Floor, opening: [Square]) -> Int {
  claim result >= 1

  tile = floor.at(opening[0])
  open_sides = grid.sides.map(side => opening.count(square => opens_toward(floor, square, side)))
  [_, _, second_widest, widest] = open_sides.sorted() else panic("a square has four sides")
  max(if tile == :exit { widest } else { second_widest }, 1)
}

fn opens_toward(floor: Floor, square: Square, side: Direction) -> Bool {
  beside = floor.at(grid.neighbor(square, side) else return false)
  beside.is_walkable() and beside != floor.at(square)
}
