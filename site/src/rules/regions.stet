// Gathers a floor's squares into rooms, doors and exits.
import ./flooding { flood, is_next_to, next_to_is_touching }
import ./floor { Floor, Tile }
import ./grid { Direction, Square, square_count }
import ./jambs

pub type Kind = room | door | exit

pub fn kind_of(tile: Tile) -> Kind? {
  match tile {
    :room(_) => :room
    :door => :door
    :exit => :exit
    :wall | :outside => none
  }
}

// Squares are joined if they're painted alike and share a side. Exits also join at their corners,
// or one in a slanting wall would pass for several that back each other up. So do doors that have
// floor on both sides of the corner. Where a wall meets them there, they belong to different rooms.
pub spec fn are_joined(floor: Floor, a: Square, b: Square) -> Bool {
  if floor.at(a) != floor.at(b) or not grid.are_touching(a, b) { return false }
  if floor.at(a) == :exit or not grid.is_diagonal(a, b) { return true }
  floor.at(a) == :door
    and floor.at(grid.square_at(grid.column_of(a), grid.row_of(b))) is :room(_)
    and floor.at(grid.square_at(grid.column_of(b), grid.row_of(a))) is :room(_)
}

// Nothing outside the patch is joined to it.
pub spec fn is_whole(floor: Floor, patch: [Square]) -> Bool {
  every a in patch {
    every b: Square {
      if are_joined(floor, a, b) { patch.has(b) }
    }
  }
}

// A region is painted alike all over, leaves out nothing that's joined to it, and is in one piece.
pub spec fn is_region(floor: Floor, squares: [Square]) -> Bool {
  squares.size > 0
    and squares.all_distinct(square => square)
    and (every square in squares { floor.at(square) == floor.at(squares[0]) })
    and is_whole(floor, squares)
    and every patch: List<Square> { not splits(floor, patch, squares) }
}

// The patch is whole, and has some of the squares but not all.
pub spec fn splits(floor: Floor, patch: [Square], squares: [Square]) -> Bool {
  is_whole(floor, patch) and any square in squares { patch.has(square) != patch.has(squares[0]) }
}

// All the regions of one kind, in the reading order of their first squares.
pub type Regions { pub readonly all: List<List<Square>>, by_square: List<Size?> }
  claim @by_square.size == square_count
  claim every found in @by_square {
    if found is some(index) { index < @all.size }
  }
  // No two regions share a square, and each square knows which one has it.
  claim every index, squares in @all {
    every square: Square { squares.has(square) == (@by_square[square] == index) }
  }

// Returns the position in `all` of the region that has this square.
pub fn Regions.index_at(self, square: Square) -> Size? { @by_square[square] }

// These are all the floor's regions of that kind, and no others.
pub spec fn Regions.are_those_of(self, floor: Floor, kind: Kind) -> Bool {
  (every square: Square {
    (@index_at(square) is not none) == (kind_of(floor.at(square)) == kind)
  }) and every squares in @all { is_region(floor, squares) }
}

pub fn find(floor: Floor, kind: Kind) -> Regions {
  claim result.are_those_of(floor, kind)

  var all = List<List<Square>>(), by_square = List<Size?>.filled(square_count, none)
  for start in 0..square_count {
    invariant every squares in all { is_region(floor, squares) }

    // Only squares of this kind are gathered, and only into regions that have been found.
    invariant every square: Square {
      if by_square[square] is some(index) { index < all.size and kind_of(floor.at(square)) == kind }
    }

    // Each square that's been gathered knows its region.
    invariant every index, squares in all {
      every square: Square { squares.has(square) == (by_square[square] == index) }
    }

    if kind_of(floor.at(start)) != kind or by_square[start] is not none { continue }
    squares = region_around(floor, start)

    // An earlier region that had one of these squares would have had `start` too.
    prove every square in squares { by_square[square] is none } by {
      if by_square[square] is some(index) { prove not splits(floor, all[index], squares) }
    }

    spec before = by_square
    for at, square in squares {
      invariant every other: Square {
        by_square[other] == if squares[..at].has(other) { some(all.size) } else { before[other] }
      }

      by_square[square] = all.size
    }

    all.push(squares)
  }

  Regions { all, by_square }
}

// The squares that are painted like `start` and are joined to it, in reading order.
pub fn region_around(floor: Floor, start: Square) -> List<Square> {
  claim result.has(start) and is_region(floor, result)

  tile = floor.at(start)
  directions: List<Direction> = if tile is :exit | :door { Direction.all } else { grid.sides }
  reached = flood([start], directions, (from, to) => {
    floor.at(to) == tile and (tile != :door or floor.allows_step(from, to))
  })

  prove every square in reached { floor.at(square) == tile }
  prove is_whole(floor, reached)
  prove every i in 1..reached.size {
    any j in 0..i { are_joined(floor, reached[j], reached[i]) }
  }

  prove every patch: List<Square> {
    if is_whole(floor, patch) {
      every square in reached { patch.has(square) == patch.has(start) }
    }
  }

  reached.sorted()
}

// How many squares wide a door or an exit is. That goes by how many of its squares open toward each
// side, so one in a thick wall isn't measured along the passage. An exit is as wide as its widest
// side. A door needs a way in and a way out, so it's as wide as its second widest. Neither is wider
// than its narrowest point between walls, since its whole load may have to get through there.
pub fn squares_across(floor: Floor, opening: [Square]) -> Int {
  claim result >= 1

  // The part of an opening that has no floor beside it adds nothing to its width.
  claim result
    <= max(opening.count(square => grid.sides.any(side => opens_toward(floor, square, side))), 1)

  tile = floor.at(opening[0])
  open_sides = grid.sides.map(side => opening.count(square => opens_toward(floor, square, side)))
  [_, _, second_widest, widest] = open_sides.sorted() else panic("a square has four sides")
  facing = if tile == :exit { widest } else { second_widest }
  max(min(facing, jambs.narrowest(floor, opening) else facing), 1)
}

fn opens_toward(floor: Floor, square: Square, side: Direction) -> Bool {
  beside = floor.at(grid.neighbor(square, side) else return false)
  beside.is_walkable() and beside != floor.at(square)
}
