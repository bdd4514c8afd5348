// Counts everyone out of the building.
import ./grid { Square }
import ./occupants { Occupant }
import ./regions { Regions }
import ./routes { Routes }

pub data Headcount { at_exits: List<Int>, trapped: List<Occupant> }

// The exit that's reached from a square, as a position in `exits.all`.
pub fn exit_from(square: Square, routes: Routes, exits: Regions) -> Size? {
  claim every exit, squares in exits.all {
    (result == exit) == (routes.at(square) is some(route) and squares.has(route.end))
  }

  exits.index_at((try routes.at(square)).end)
}

pub fn count_out(people: [Occupant], routes: Routes, exits: Regions) -> Headcount {
  proved require every square: Square {
    if routes.floor.at(square) == :exit { exits.index_at(square) is not none }
  }

  // Each occupant is counted at the one exit where their route ends, or else is listed as trapped.
  claim result.at_exits.size == exits.all.size
  claim every exit, count in result.at_exits {
    count == people.count(person => exit_from(person.square, routes, exits) == exit)
  }

  claim result.trapped == people.filter(person => routes.at(person.square) is none)

  // Nobody goes missing, and nobody is counted twice.
  claim result.at_exits.sum() + result.trapped.size == people.size

  var at_exits = List.filled(exits.all.size, 0), trapped = List<Occupant>()
  for person in people {
    match exit_from(person.square, routes, exits) {
      some(exit) => at_exits[exit] += 1
      none => trapped.push(person)
    }
  }

  Headcount { at_exits, trapped }
}

pub spec fn goes_through(person: Occupant, door: [Square], routes: Routes) -> Bool {
  any square in door { routes.passes(person.square, square) }
}

// How many people pass through each of the doors. Each counts once, however thick the door is.
pub fn count_through(people: [Occupant], routes: Routes, doors: Regions) -> List<Int> {
  claim result.size == doors.all.size
  claim every door, count in result {
    count == people.count(person => goes_through(person, doors.all[door], routes))
  }

  var counts = List.filled(doors.all.size, 0)
  for at, person in people {
    invariant every door, count in counts {
      count == people[..at].count(person => goes_through(person, doors.all[door], routes))
    }

    passed = doors_passed(person, routes, doors)
    spec before = counts
    for door in passed {
      invariant every other: Size {
        if other < counts.size {
          counts[other]
            == before[other] + if passed.has(other) and not _rest.has(other) { 1 } else { 0 }
        }
      }

      counts[door] += 1
    }
  }

  counts
}

fn doors_passed(person: Occupant, routes: Routes, doors: Regions) -> Set<Size> {
  claim every door, squares in doors.all {
    result.has(door) == goes_through(person, squares, routes)
  }

  var passed = Set<Size>()
  walk = routes.walk(person.square)
  for at, square in walk {
    invariant every door: Size {
      passed.has(door) == any done in walk[..at] { doors.index_at(done) == door }
    }

    if doors.index_at(square) is some(door) { passed.add(door) }
  }

  prove every door, squares in doors.all {
    every square in squares {
      if walk.has(square) { passed.has(door) }
    }
  }

  prove every door, squares in doors.all {
    every square in walk {
      if doors.index_at(square) == door { goes_through(person, squares, routes) }
    }
  }

  passed
}

// How many people cross each square, including those who start there.
pub spec fn is_traffic_of(traffic: [Int], people: [Occupant], routes: Routes) -> Bool {
  traffic.size == grid.square_count and every square: Square {
    traffic[square] == people.count(person => routes.passes(person.square, square))
  }
}

pub fn count_traffic(people: [Occupant], routes: Routes) -> List<Int> {
  claim is_traffic_of(result, people, routes)

  var traffic = List.filled(grid.square_count, 0)
  for person in people {
    walk = routes.walk(person.square)
    spec before = traffic
    for step, square in walk {
      invariant every other: Square {
        traffic[other] == before[other] + if walk[..step].has(other) { 1 } else { 0 }
      }

      traffic[square] += 1
    }
  }

  traffic
}

pub proof fn crossings_add_up(people: [Occupant], open: Routes, gap: [Square], traffic: [Int]) {
  require traffic.size == grid.square_count
  require every square: Square {
    traffic[square] >= people.count(person => open.passes(person.square, square))
  }

  claim people.count(person => goes_through(person, gap, open))
    <= gap.sum(square => traffic[square])

  if gap.size > 0 { crossings_add_up(people, open, gap[..gap.size - 1], traffic) }
}
