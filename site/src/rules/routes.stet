// The shortest walk from every square to an exit.
import ./floor { Floor }
import ./grid { Square, column_of, columns, row_of, square_at, square_count }

part route_search

// Lengths are in thousandths of a square's side. The diagonal is rounded up, so that a walk is
// never understated.
pub const straight_step = 1000
const diagonal_step = 1415

// `next` is the first step of the walk, and `end` is the exit's square at which it finishes.
pub data Route { next: Square, end: Square, length: Int }

fn step_length(from: Square, to: Square) -> Int {
  // It's the distance between the squares' middles, by Pythagoras.
  claim if grid.are_touching(from, to) {
    (across, down) = (column_of(from) - column_of(to), row_of(from) - row_of(to))
    squared = (across * across + down * down) * 1_000_000
    result > 0 and (result - 1) * (result - 1) < squared <= result * result
  }

  if grid.is_diagonal(from, to) { diagonal_step } else { straight_step }
}

// A route stays put at an exit. Anywhere else, it's one allowed step and then the route from there.
// That's always shorter, so following the steps has to end at the exit.
spec fn is_sound(floor: Floor, routes: [Route?], square: Square) -> Bool {
  route = routes[square] else return floor.at(square) != :exit
  if floor.at(square) == :exit {
    return route == Route { next: square, end: square, length: 0 }
  }

  onward = routes[route.next] else return false
  floor.allows_step(square, route.next)
    and floor.at(route.end) == :exit
    and onward.length >= 0
    and route.end == onward.end
    and route.length == onward.length + step_length(square, route.next)
}

// Stepping from `from` to `to` opens no way out, and no shorter one, than `from` already has.
// Of two that are equally long, it has the one whose end comes first in reading order, so a tie
// doesn't depend on what else is on the floor.
spec fn is_no_shortcut(floor: Floor, routes: [Route?], from: Square, to: Square) -> Bool {
  if not floor.allows_step(from, to) { return true }
  onward = routes[to] else return true
  route = routes[from] else return false
  length = onward.length + step_length(from, to)
  route.length < length or route.length == length and route.end <= onward.end
}

pub type Routes { pub readonly floor: Floor, pub readonly by_square: List<Route?> }
  claim @by_square.size == square_count
  claim every square: Square { is_sound(@floor, @by_square, square) }
  claim every from: Square {
    every to: Square { is_no_shortcut(@floor, @by_square, from, to) }
  }

// Returns none if there's no way out from the square.
pub fn Routes.at(self, square: Square) -> Route? { @by_square[square] }

// Whether someone who follows the route from `start` sets foot on the square.
pub spec fn Routes.passes(self, start: Square, square: Square) -> Bool {
  decreases @at(start)?.length else 0

  route = @at(start) else return false
  start == square or route.length > 0 and @passes(route.next, square)
}

// It only follows the route as far as the square could be.
pub fn Routes.leads_to(self, start: Square, square: Square) -> Bool {
  claim result == @passes(start, square)

  proof passing_gets_nearer(self, start, square)
  length = @at(square)?.length else return false
  var here = start
  while @at(here) is some(route) and route.length > length {
    invariant @passes(here, square) == @passes(start, square)

    here = route.next
  }

  proof passing_gets_nearer(self, here, square)
  here == square
}

// The squares that a person passes, from `start` to the exit. It's empty if there's no way out.
pub fn Routes.walk(self, start: Square) -> List<Square> {
  claim result.is_empty() == (@at(start) is none)
  claim if @at(start) is some(route) {
    result.first() == start and result.last() == route.end and @floor.at(route.end) == :exit
  }

  claim every i in 1..result.size { @floor.allows_step(result[i - 1], result[i]) }
  claim every square: Square { result.has(square) == @passes(start, square) }
  claim result.all_distinct(square => square)
  claim terminates

  var route = @at(start) else return []
  var squares: List<Square> = [start]
  while route.length > 0 {
    invariant squares.first() == start and @at(start)?.end == route.end
    invariant squares.last() is some(here) and @at(here) == route
    invariant every square: Square {
      @passes(start, square)
        == (squares.has(square) or route.length > 0 and @passes(route.next, square))
    }

    invariant every passed in squares {
      @at(passed) is some(earlier) and earlier.length >= route.length
    }

    decreases route.length

    squares.push(route.next)
    route = @at(route.next) else panic("every route leads on to an exit")
  }

  squares
}

// Whatever a route passes is on the way to the same end, and nearer to it.
pub proof fn passing_gets_nearer(routes: Routes, start: Square, square: Square) {
  claim if routes.passes(start, square) {
    routes.at(start) is some(route)
      and routes.at(square) is some(onward)
      and onward.end == route.end
      and (square == start or onward.length < route.length)
  }

  claim if routes.at(start) is some(route) { routes.passes(start, route.end) }
  decreases routes.at(start)?.length else 0

  if routes.at(start) is some(route) and route.length > 0 {
    passing_gets_nearer(routes, route.next, square)
  }
}

// Nobody walks through a wall, or cuts diagonally past one, let alone between two.
pub proof fn never_squeezes(routes: Routes, from: Square) {
  claim if routes.at(from) is some(route) {
    routes.floor.at(from) != :wall
      and routes.floor.at(route.next) != :wall
      and (column_of(from) - column_of(route.next)).abs() <= 1
      and (row_of(from) - row_of(route.next)).abs() <= 1
      and routes.floor.at(square_at(column_of(from), row_of(route.next))) != :wall
      and routes.floor.at(square_at(column_of(route.next), row_of(from))) != :wall
  }
}

spec fn length_of(walk: [Square]) -> Int {
  if walk.size <= 1 { 0 } else { step_length(walk[0], walk[1]) + length_of(walk[1..]) }
}

// If there's any walk at all to an exit, then there's a route, and it's no longer than that walk.
// So nobody is called trapped who could get out.
pub proof fn is_shortest(routes: Routes, walk: [Square]) {
  require walk.size > 0 and routes.floor.at(walk[walk.size - 1]) == :exit
  require every i in 1..walk.size { routes.floor.allows_step(walk[i - 1], walk[i]) }
  claim routes.at(walk[0]) is some(route) and route.length <= length_of(walk)

  if walk.size > 1 { is_shortest(routes, walk[1..]) }
}

// Adding walls never gives anyone a way out.
pub proof fn walls_open_no_route(before: Routes, after: Routes, from: Square) {
  require every square: Square {
    after.floor.at(square) == before.floor.at(square) or after.floor.at(square) == :wall
  }

  claim if after.at(from) is not none { before.at(from) is not none }
  decreases after.at(from)?.length else 0

  if after.at(from) is some(route) and route.length > 0 {
    walls_open_no_route(before, after, route.next)
  }
}
