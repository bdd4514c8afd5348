// The gaps whose loads are judged.
import ./building { Building }
import ./floor { Floor }
import ./grid { Direction, Square }

// Bare paper and the paper's edge stop people as a wall does.
pub fn is_wall_beside(floor: Floor, square: Square, direction: Direction) -> Bool {
  not floor.at(grid.neighbor(square, direction) else return true).is_walkable()
}

// Each square is floor or door and is next to the one before, and there's a wall at each end.
pub spec fn is_wall_to_wall(floor: Floor, line: [Square], ahead: Direction, back: Direction) -> Bool {
  line.size > 0
    and (every square in line { floor.at(square) is :room(_) | :door })
    and (every i in 1..line.size { grid.neighbor(line[i - 1], ahead) == line[i] })
    and is_wall_beside(floor, line[0], back)
    and is_wall_beside(floor, line[line.size - 1], ahead)
}

// A gap along a row or a column. It's up to 3 m from wall to wall, and doors may fill part of it.
pub spec fn is_straight(site: Building, line: [Square]) -> Bool {
  line.size * site.scale.millimeters <= 3000
    and (any square in line { site.floor.at(square) is :room(_) })
    and (is_wall_to_wall(site.floor, line, :east, :west)
      or is_wall_to_wall(site.floor, line, :south, :north))
}
