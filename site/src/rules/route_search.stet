// The search that finds the routes, with the proof that it finds the shortest.
part of routes

// While the search runs, a route may be longer than it need be, or name the wrong end, if the one
// that it leads on to has since improved.
spec fn is_draft(floor: Floor, routes: [Route?], square: Square) -> Bool {
  route = routes[square] else return floor.at(square) != :exit
  if floor.at(square) == :exit {
    return route == Route { next: square, end: square, length: 0 }
  }

  onward = routes[route.next] else return false
  least = onward.length + step_length(square, route.next)
  floor.allows_step(square, route.next)
    and floor.at(route.end) == :exit
    and onward.length >= 0
    and (route.length > least or route.length == least and route.end >= onward.end)
}

spec fn has_been_offered(floor: Floor, routes: [Route?], to: Square) -> Bool {
  every from: Square { is_no_shortcut(floor, routes, from, to) }
}

spec fn is_better(route: Route?, before: Route?) -> Bool {
  found = route else return false
  known = before else return true
  found.length < known.length or found.length == known.length and found.end <= known.end
}

// The route that ranks lowest is taken. No two rank alike, so the order of the search doesn't
// matter. Between equal walks to one square, a person takes their diagonal steps first.
fn rank(route: Route, from: Square) -> (Int, Int, Bool, Int) {
  (route.length, route.end, not grid.is_diagonal(from, route.next), -route.next)
}

// Spreads outward from all the exits at once. Whenever a square's route improves, it's offered to
// the squares around it, until nothing improves.
pub fn find(floor: Floor) -> Routes {
  claim result.floor == floor

  var routes = List<Route?>(), wave = List<Square>()
  for square in 0..square_count {
    invariant every done in 0..square {
      if floor.tiles[done] == :exit {
        routes[done] == Route { next: done, end: done, length: 0 } and wave.has(done)
      } else {
        routes[done] is none
      }
    }

    if floor.at(square) == :exit {
      routes.push(Route { next: square, end: square, length: 0 })
      wave.push(square)
    } else {
      routes.push(none)
    }
  }

  while not wave.is_empty() {
    // Only the wave has anything left to offer, so once it's empty, no route can be shortened.
    invariant every to: Square { wave.has(to) or has_been_offered(floor, routes, to) }

    wave = spread(floor, wave, edit routes)
  }

  Routes { floor, by_square: routes }
}

// Offers the route of each square in the wave to those around it, and returns those that took one.
fn spread(floor: Floor, wave: [Square], edit routes: List<Route?>) -> List<Square> {
  proved require routes.size == square_count
  proved require every square: Square { is_draft(floor, routes, square) }
  proved require every to: Square { wave.has(to) or has_been_offered(floor, routes, to) }
  claim routes.size == square_count
  claim every square: Square { is_draft(floor, routes, square) }
  claim every to: Square { result.has(to) or has_been_offered(floor, routes, to) }

  var improved = List<Square>()
  for at, square in wave {
    invariant every to: Square {
      wave[at..].has(to) or improved.has(to) or has_been_offered(floor, routes, to)
    }

    offer_around(floor, square, edit routes, edit improved)
  }

  improved
}

// How far away in reading order the eight surrounding squares are.
const surrounding = [-columns, 1, columns, -1, 1 - columns, 1 + columns, columns - 1, -columns - 1]

fn offer_around(floor: Floor, to: Square, edit routes: List<Route?>, edit improved: List<Square>) {
  proved require routes.size == square_count
  proved require every square: Square { is_draft(floor, routes, square) }
  claim routes.size == square_count
  claim every square: Square { is_draft(floor, routes, square) }
  claim has_been_offered(floor, routes, to)
  claim every square in old improved { improved.has(square) }
  claim every square: Square {
    routes[square] == (old routes)[square]
      or improved.has(square) and is_better(routes[square], (old routes)[square])
  }

  onward = routes[to] else return
  for at, offset in surrounding {
    invariant routes.size == square_count and routes[to] == onward
    invariant every square: Square { is_draft(floor, routes, square) }
    invariant every from: Square {
      if surrounding[..at].has(from - to) { is_no_shortcut(floor, routes, from, to) }
    }

    from = Square.of(to + offset) else continue
    route = Route { next: to, end: onward.end, length: onward.length + step_length(from, to) }
    if routes[from] is some(known) and rank(known, from) <= rank(route, from) { continue }
    if not floor.allows_step(from, to) { continue }
    prove is_draft(floor, routes, to) and is_draft(floor, routes, from)

    routes[from] = route
    improved.push(from)
  }
}
