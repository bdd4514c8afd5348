// The proofs that a flood from the exits reaches just the squares that have a route, and that
// whoever depends on a gap walks through it.
part of passages

proof fn the_reached_have_routes(after: Routes, reached: [Square], exits: Size) {
  require every i in exits..reached.size {
    any j in 0..i { flooding.is_next_to(reached[j], reached[i], grid.sides) }
  }

  require every i, square in reached {
    if i < exits { after.floor.at(square) == :exit } else { after.floor.at(square).is_walkable() }
  }

  claim every square in reached { after.at(square) is not none }

  if reached.size > 0 {
    the_reached_have_routes(after, reached[..reached.size - 1], exits)
  }
}

proof fn a_route_is_reached(after: Routes, reached: [Square], square: Square) {
  require every exit: Square {
    if after.floor.at(exit) == :exit { reached.has(exit) }
  }

  require every from in reached {
    every to: Square {
      if flooding.is_next_to(from, to, grid.sides) and after.floor.at(to).is_walkable() {
        reached.has(to)
      }
    }
  }

  claim if after.at(square) is not none { reached.has(square) }
  decreases after.at(square)?.length else 0

  if after.at(square) is some(route) and after.floor.at(square) != :exit {
    a_route_is_reached(after, reached, route.next)
    corner = grid.square_at(grid.column_of(square), grid.row_of(route.next))
    flooding.next_to_is_touching(route.next, square)
    flooding.next_to_is_touching(corner, square)
  }
}

// A route that keeps off a gap may still pass it diagonally. But the gap is straight, so it can't
// be on both sides of that step, and there's a way round by the other side.
proof fn dependents_cross(
  site: Building,
  open: Routes,
  after: Routes,
  gap: [Square],
  from: Square,
) {
  require is_closed_in([], site, open) and is_closed_in(gap, site, after)
  require every a in gap {
    every b in gap { not grid.is_diagonal(a, b) }
  }

  claim if is_stranded(from, open, after) {
    any square in gap { open.passes(from, square) }
  }

  decreases open.at(from)?.length else 0

  if is_stranded(from, open, after) and open.at(from) is some(route) {
    prove route.length > 0
      and open.floor.allows_step(from, route.next)
      and open.at(route.next) is not none
    dependents_cross(site, open, after, gap, route.next)
    if not gap.has(route.next) and after.at(route.next) is not none {
      one = grid.square_at(grid.column_of(from), grid.row_of(route.next))
      other = grid.square_at(grid.column_of(route.next), grid.row_of(from))
      prove not after.floor.allows_step(from, route.next)
      prove grid.is_diagonal(from, route.next) and grid.is_diagonal(one, other)
      side = if gap.has(one) { other } else { one }
      prove after.floor.allows_step(side, route.next) and after.floor.allows_step(from, side)
    }
  }
}

proof fn dependents_make_traffic(
  site: Building,
  open: Routes,
  after: Routes,
  gap: [Square],
  traffic: [Int],
) {
  require is_closed_in([], site, open) and is_gap(site, gap) and traffic.size == square_count
  require every square: Square {
    traffic[square] >= site.occupants.count(person => open.passes(person.square, square))
  }

  claim if is_closed_in(gap, site, after) {
    site.occupants.count(person => is_stranded(person.square, open, after))
      <= gap.sum(square => traffic[square])
  }

  if is_closed_in(gap, site, after) {
    direction = if lines.is_line(site, gap, :east) { grid.Direction.east } else { :south }
    prove every at in 0..gap.size {
      if direction == :east {
        grid.row_of(gap[at]) == grid.row_of(gap[0])
      } else {
        grid.column_of(gap[at]) == grid.column_of(gap[0])
      }
    }

    prove every person in site.occupants {
      if is_stranded(person.square, open, after) { headcount.goes_through(person, gap, open) }
    } by {
      dependents_cross(site, open, after, gap, person.square)
    }

    headcount.crossings_add_up(site.occupants, open, gap, traffic)
  }
}
