// Finds the gaps that lie along a row or a column.
import ./building { Building }
import ./floor { Floor }
import ./gaps { Gap, widest_gap }
import ./grid { Direction, Square, spot_of, square_count }

part proofs/straight_gaps

// Bare paper and the paper's edge stop people as a wall does.
pub fn is_wall_beside(floor: Floor, square: Square, direction: Direction) -> Bool {
  not floor.at(grid.neighbor(square, direction) else return true).is_walkable()
}

// Each square is floor or door and is next to the one before, and there's a wall at each end.
pub spec fn is_wall_to_wall(
  floor: Floor,
  line: [Square],
  ahead: Direction,
  back: Direction,
) -> Bool {
  line.size > 0
    and (every square in line { floor.at(square) is :room(_) | :door })
    and (every i in 1..line.size { grid.neighbor(line[i - 1], ahead) == line[i] })
    and is_wall_beside(floor, line[0], back)
    and is_wall_beside(floor, line[line.size - 1], ahead)
}

// It's up to 3 m long, and isn't all door.
pub spec fn is_narrow(site: Building, line: [Square]) -> Bool {
  line.size * site.scale.millimeters <= 3000
    and any square in line { site.floor.at(square) is :room(_) }
}

// A gap along a row or a column.
pub spec fn is_straight(site: Building, line: [Square]) -> Bool {
  is_narrow(site, line)
    and (is_wall_to_wall(site.floor, line, :east, :west)
      or is_wall_to_wall(site.floor, line, :south, :north))
}

// The gap is on such a line, and has that line's own walls, width and first room.
pub spec fn is_along(gap: Gap, ahead: Direction, back: Direction, site: Building) -> Bool {
  is_narrow(site, gap.squares)
    and is_wall_to_wall(site.floor, gap.squares, ahead, back)
    and gap.from == spot_of(gap.squares[0]).toward(back)
    and gap.to == spot_of(gap.squares[gap.squares.size - 1]).toward(ahead)
    and gap.width == gap.squares.size * site.scale.millimeters
    and gap.squares.filter_map(square => site.room_regions.index_at(square)).first() == gap.room
}

pub spec fn is_straight_gap(gap: Gap, site: Building) -> Bool {
  is_along(gap, :east, :west, site) or is_along(gap, :south, :north, site)
}

// Unlike a slanting gap, a straight one counts even where the walls come closer beside it.
pub fn find(site: Building) -> List<Gap> {
  claim every gap: Gap { result.has(gap) == is_straight_gap(gap, site) }

  running(site, :east, :west) + running(site, :south, :north)
}

fn running(site: Building, ahead: Direction, back: Direction) -> List<Gap> {
  claim every gap: Gap { result.has(gap) == is_along(gap, ahead, back, site) }

  var found = List<Gap>()
  for start in 0..square_count {
    invariant every gap: Gap {
      found.has(gap) == (is_along(gap, ahead, back, site) and gap.squares[0] < start)
    }

    if not site.floor.at(start).is_walkable() or not is_wall_beside(site.floor, start, back) {
      continue
    }

    squares = up_to_wall(site.floor, start, ahead)
    prove every line: List<Square> {
      if is_wall_to_wall(site.floor, line, ahead, back) and line[0] == start { line == squares }
    } by {
      prove every i in 0..min(line.size, squares.size) {
        if is_wall_to_wall(site.floor, line, ahead, back) and line[0] == start {
          line[i] == squares[i]
        }
      }
    }

    width = squares.size * site.scale.millimeters
    if width > widest_gap or squares.any(square => site.floor.at(square) == :exit) { continue }
    room = squares.filter_map(square => site.room_regions.index_at(square)).first() else continue
    (from, to) = (spot_of(start).toward(back), spot_of(squares[squares.size - 1]).toward(ahead))
    found.push(Gap { room, squares, width, from, to })
  }

  found
}

fn up_to_wall(floor: Floor, start: Square, ahead: Direction) -> List<Square> {
  claim result.first() == start and is_wall_beside(floor, result[result.size - 1], ahead)
  claim every i in 1..result.size {
    grid.neighbor(result[i - 1], ahead) == result[i] and floor.at(result[i]).is_walkable()
  }

  var squares: List<Square> = [start], here = start
  while grid.neighbor(here, ahead) is some(next) and floor.at(next).is_walkable() {
    invariant squares.first() == start and squares.last() == here

    squares.push(next)
    here = next
  }

  squares
}
