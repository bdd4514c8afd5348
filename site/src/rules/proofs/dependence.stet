// The proofs that a flood from one side of a gap finds all who are shut in there, and that they all
// walk through the gap.
part of dependence

proof fn a_flood_stays_in(
  patch: [Square],
  side: Side,
  gap: Gap,
  floor: Floor,
  reached: [Square],
  starts: Size,
) {
  require is_shut_in(patch, side, gap, floor)
  require every i, square in reached {
    if i < starts {
      patch.has(square)
    } else {
      floor.at(square).is_walkable()
        and not gap.squares.has(square)
        and any j in 0..i { is_next_to(reached[j], square, grid.sides) }
    }
  }

  claim every square in reached { patch.has(square) }

  if reached.size > 0 {
    a_flood_stays_in(patch, side, gap, floor, reached[..reached.size - 1], starts)
  }
}

// A diagonal step is two straight ones, by way of either corner.
proof fn a_step_has_corners(floor: Floor, from: Square, to: Square) {
  require floor.allows_step(from, to)

  spec (one, other) = (
    grid.square_at(grid.column_of(from), grid.row_of(to)),
    grid.square_at(grid.column_of(to), grid.row_of(from)),
  )
  claim if grid.is_diagonal(from, to) {
    grid.is_diagonal(one, other)
      and are_linked(floor, from, one)
      and are_linked(floor, one, to)
      and are_linked(floor, from, other)
      and are_linked(floor, other, to)
  } else {
    are_linked(floor, from, to)
  }
}

spec fn are_linked(floor: Floor, a: Square, b: Square) -> Bool {
  floor.at(a).is_walkable()
    and floor.at(b).is_walkable()
    and is_next_to(a, b, grid.sides)
    and is_next_to(b, a, grid.sides)
}

// A route from inside the patch leads to the gap, so the flood comes back along it.
proof fn a_flood_fills(
  patch: [Square],
  side: Side,
  gap: Gap,
  open: Routes,
  reached: [Square],
  from: Square,
) {
  require is_shut_in(patch, side, gap, open.floor) and is_shut_in(reached, side, gap, open.floor)
  claim if patch.has(from) and open.at(from) is not none { reached.has(from) }
  decreases open.at(from)?.length else 0

  if patch.has(from) and open.at(from) is some(route) {
    a_step_has_corners(open.floor, from, route.next)
    a_flood_fills(patch, side, gap, open, reached, route.next)
  }
}

// A route that keeps off a gap may still pass it diagonally. But the gap is straight, so it can't
// be on both sides of that step, and the patch goes on round the other side.
proof fn a_route_leaves_by_the_gap(
  patch: [Square],
  side: Side,
  gap: Gap,
  open: Routes,
  from: Square,
) {
  require is_shut_in(patch, side, gap, open.floor)
  require every a in gap.squares {
    every b in gap.squares { not grid.is_diagonal(a, b) }
  }

  claim if patch.has(from) and open.at(from) is not none {
    any square in gap.squares { open.passes(from, square) }
  }

  decreases open.at(from)?.length else 0

  if patch.has(from) and open.at(from) is some(route) {
    a_step_has_corners(open.floor, from, route.next)
    prove patch.has(route.next) or gap.squares.has(route.next)
    a_route_leaves_by_the_gap(patch, side, gap, open, route.next)
  }
}

pub proof fn dependents_make_traffic(gap: Gap, site: Building, open: Routes, traffic: [Int]) {
  require straight_gaps.is_straight_gap(gap, site)
    and headcount.is_traffic_of(traffic, site.occupants, open)
  claim site.occupants.count(person => must_cross(person.square, gap, open))
    <= gap.squares.sum(square => traffic[square])

  spec line = gap.squares
  prove every at in 0..line.size {
    if straight_gaps.is_wall_to_wall(site.floor, line, :east, :west) {
      grid.row_of(line[at]) == grid.row_of(line[0])
    } else {
      grid.column_of(line[at]) == grid.column_of(line[0])
    }
  }

  prove every person in site.occupants {
    every side: Side {
      every patch: List<Square> {
        if is_shut_in(patch, side, gap, open.floor)
            and patch.has(person.square)
            and open.at(person.square) is not none {
          headcount.goes_through(person, line, open)
        }
      }
    }
  } by {
    if is_shut_in(patch, side, gap, open.floor) {
      a_route_leaves_by_the_gap(patch, side, gap, open, person.square)
    }
  }

  prove every person in site.occupants {
    if must_cross(person.square, gap, open) { headcount.goes_through(person, line, open) }
  }

  headcount.crossings_add_up(site.occupants, open, line, traffic)
}
