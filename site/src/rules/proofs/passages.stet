// The proof that a flood from the exits reaches just the squares that have a route.
part of passages

proof fn the_reached_have_routes(after: Routes, reached: [Square], exits: Size) {
  require every i in exits..reached.size {
    any j in 0..i { flooding.is_next_to(reached[j], reached[i], grid.sides) }
  }

  require every i, square in reached {
    if i < exits { after.floor.at(square) == :exit } else { after.floor.at(square).is_walkable() }
  }

  claim every square in reached { after.at(square) is not none }

  if reached.size > 0 {
    the_reached_have_routes(after, reached[..reached.size - 1], exits)
  }
}

proof fn a_route_is_reached(after: Routes, reached: [Square], square: Square) {
  require every exit: Square {
    if after.floor.at(exit) == :exit { reached.has(exit) }
  }

  require every from in reached {
    every to: Square {
      if flooding.is_next_to(from, to, grid.sides) and after.floor.at(to).is_walkable() {
        reached.has(to)
      }
    }
  }

  claim if after.at(square) is not none { reached.has(square) }
  decreases after.at(square)?.length else 0

  if after.at(square) is some(route) and after.floor.at(square) != :exit {
    a_route_is_reached(after, reached, route.next)
    corner = grid.square_at(grid.column_of(square), grid.row_of(route.next))
    flooding.next_to_is_touching(route.next, square)
    flooding.next_to_is_touching(corner, square)
  }
}
