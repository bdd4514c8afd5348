// Finds the narrow lines across the floor, any of which may be a passage.
import ./building { Building }
import ./grid { Direction, Spot, Square, square_count }
import ./limits { Place }

part proofs/lines

// A stretch of floor counts as a passage if it's at most this many millimeters from wall to wall.
pub const widest_gap = 3000

// A straight line `from` one wall `to` another. Doors may fill part of it, but not all. `room` is
// one that it's in, and `width` is in millimeters.
pub data Gap { room: Size, squares: List<Square>, width: Int, from: Spot, to: Spot }
  where width > 0 and is_by_the_paper(from) and is_by_the_paper(to)

// The paper's edge counts as a wall, which is just off it.
fn is_by_the_paper(spot: Spot) -> Bool {
  -1 <= spot.column <= grid.columns and -1 <= spot.row <= grid.rows
}

pub fn Gap.place(self) -> Place { :gap(@room, @squares, @width) }

// Both squares are floor, and one is the next after the other.
pub spec fn leads_on(site: Building, from: Square, to: Square, direction: Direction) -> Bool {
  site.floor.at(from) is :room(_)
    and site.floor.at(to) is :room(_)
    and grid.neighbor(from, direction) == to
}

// A straight line of floor that can't be made longer at either end.
pub spec fn is_line(site: Building, line: [Square], direction: Direction) -> Bool {
  line.size > 0
    and site.floor.at(line[0]) is :room(_)
    and (every i in 1..line.size { leads_on(site, line[i - 1], line[i], direction) })
    and every other: Square {
      not leads_on(site, other, line[0], direction)
        and not leads_on(site, line[line.size - 1], other, direction)
    }
}

// A line of floor along a row or a column that's at most 3 m from wall to wall.
pub spec fn is_gap(site: Building, line: [Square]) -> Bool {
  line.size * site.scale.millimeters <= 3000
    and (is_line(site, line, :east) or is_line(site, line, :south))
}

// The straight lines of floor that run in this direction, and are short enough to be passages.
pub fn gaps_across(site: Building, direction: Direction) -> List<List<Square>> {
  proved require direction is :east | :south
  claim every line: List<Square> {
    result.has(line)
      == (is_line(site, line, direction) and line.size * site.scale.millimeters <= 3000)
  }

  var gaps = List<List<Square>>(), is_seen = List.filled(square_count, false)
  for start in 0..square_count {
    invariant every square: Square {
      if square < start and site.floor.at(square) is :room(_) { is_seen[square] }
    }

    invariant every from: Square {
      every to: Square {
        if leads_on(site, from, to, direction) { is_seen[from] == is_seen[to] }
      }
    }

    invariant every gap: List<Square> {
      if is_line(site, gap, direction)
          and gap.size * site.scale.millimeters <= 3000
          and is_seen[gap[0]] {
        gaps.has(gap)
      }
    }

    spec before = is_seen
    var line = List<Square>(), next: Square? = start
    while next is some(square) and not is_seen[square] and site.floor.at(square) is :room(_) {
      invariant every other: Square { is_seen[other] == (before[other] or line.has(other)) }
      invariant every other in line { not before[other] and site.floor.at(other) is :room(_) }
      invariant if line.is_empty() {
        next == start
      } else {
        line[0] == start and next == grid.neighbor(line[line.size - 1], direction)
      }

      invariant every other in line {
        if next is some(ahead) { other < ahead }
      }

      invariant every i in 1..line.size { leads_on(site, line[i - 1], line[i], direction) }

      is_seen[square] = true
      line.push(square)
      next = grid.neighbor(square, direction)
    }

    prove if line.size > 0 { is_line(site, line, direction) }
    prove every from: Square {
      every to: Square {
        if leads_on(site, from, to, direction) { line.has(from) == line.has(to) }
      }
    } by {
      if line.size > 0 { a_line_has_its_links(site, line, direction, from, to) }
    }

    prove every gap: List<Square> {
      if is_line(site, gap, direction) and line.has(gap[0]) { gap == line }
    } by {
      lines_dont_overlap(site, gap, line, direction)
    }

    if 0 < line.size * site.scale.millimeters <= widest_gap { gaps.push(line) }
  }

  gaps
}
