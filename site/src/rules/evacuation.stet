// One run of the check, with every exit open or with one of them blocked.
import ./building { Building, Opening, Room }
import ./crossings
import ./floor { Floor }
import ./gaps { Gap }
import ./grid { Scale, Square }
import ./headcount { Headcount }
import ./limits { Limits, Place, Reading, Rule }
import ./overloads { per_meter }
import ./regions
import ./routes { Route, Routes }

part proofs/evacuation

// `length` is in micrometers.
pub data Walk { start: Square, length: Int }

// `through_doors` has a count for each door, and `longest_walks` has a walk for each room, which
// is none if the room has no way out. `traffic` has how many people pass each square.
// `overloaded_gaps` has the people through each one that no other place speaks for.
pub data Evacuation {
  blocked: Size?,
  routes: Routes,
  headcount: Headcount,
  through_doors: List<Int>,
  longest_walks: List<Walk?>,
  traffic: List<Int>,
  overloaded_gaps: Map<Place, Int>,
}

// Each occupant is counted at the one exit where their route ends, or has no route and is listed as
// trapped. Together they come to all the people that the rooms hold.
pub spec fn accounts_for_everyone(run: Evacuation, site: Building) -> Bool {
  (at_exits, trapped) = (run.headcount.at_exits, run.headcount.trapped)
  at_exits.size == site.exits.size
    and at_exits.sum() + trapped.size == site.rooms.sum(room => room.people)
    and trapped == site.occupants.filter(person => run.routes.at(person.square) is none)
    and every exit, count in at_exits {
      count == site.occupants.count(
        person => headcount.exit_from(person.square, run.routes, site.exit_regions) == exit
      )
    }
}

// The routes are for the floor as it's painted, with the blocked exit walled up.
pub spec fn is_on_the_painted_floor(run: Evacuation, site: Building) -> Bool {
  every square: Square {
    is_blocked =
      run.blocked is some(exit) and exit < site.exits.size and site.exits[exit].squares.has(square)
    run.routes.floor.at(square) == if is_blocked { :wall } else { site.floor.at(square) }
  }
}

// What's walled up is the whole of the exit that the run names and nothing else, so that exit takes
// nobody.
pub spec fn blocks_just_its_exit(run: Evacuation, site: Building) -> Bool {
  exit = run.blocked else return true
  exit < run.headcount.at_exits.size
    and run.headcount.at_exits[exit] == 0
    and every square: Square {
      if site.exit_regions.index_at(square) == exit {
        site.floor.at(square) == :exit and run.routes.floor.at(square) == :wall
      } else {
        run.routes.floor.at(square) == site.floor.at(square)
      }
    }
}

// A door's load is the number of people whose routes go through it.
pub spec fn loads_every_door(run: Evacuation, site: Building) -> Bool {
  run.through_doors.size == site.doors.size and every door, count in run.through_doors {
    count == site.occupants.count(
      person => headcount.goes_through(person, site.doors[door].squares, run.routes)
    )
  }
}

// A route's exact length on the ground.
pub spec fn in_micrometers(route: Route, scale: Scale) -> Int { route.length * scale.millimeters }

// The walk is from the room's farthest square, and is only missing if no part of the room has a way
// out.
pub spec fn is_longest(walk: Walk?, room: Room, found: Routes, scale: Scale) -> Bool {
  longest = walk else return every square in room.squares { found.at(square) is none }
  farthest = found.at(longest.start) else return false
  room.squares.has(longest.start)
    and (every square in room.squares {
      found.at(square) is some(route) and route.length <= farthest.length
    })
    and longest.length == in_micrometers(farthest, scale)
}

pub spec fn walks_from_every_room(run: Evacuation, site: Building) -> Bool {
  run.longest_walks.size == site.rooms.size and every room, walk in run.longest_walks {
    is_longest(walk, site.rooms[room], run.routes, site.scale)
  }
}

pub spec fn Evacuation.is_true_to(self, site: Building) -> Bool {
  accounts_for_everyone(self, site)
    and is_on_the_painted_floor(self, site)
    and blocks_just_its_exit(self, site)
    and loads_every_door(self, site)
    and walks_from_every_room(self, site)
    and headcount.is_traffic_of(@traffic, site.occupants, @routes)
}

// Each gap that's kept has its true load. For each one that's over the limit, the run has a figure
// that's at least as high, there or at a door, an exit or another gap.
pub spec fn Evacuation.answers_for(self, gaps: [Gap], site: Building, limit: Int) -> Bool {
  overloads.are_true_loads(@overloaded_gaps, gaps, site, @routes) and every gap in gaps {
    figure = per_meter(crossings.load_on(gap.squares, site.occupants, @routes), gap.width)
    figure <= limit or @reaches(figure, site)
  }
}

pub spec fn Evacuation.reaches(self, figure: Int, site: Building) -> Bool {
  any place: Place {
    place is not :room(_) and @figure_at(site, place) is some(there) and there >= figure
  }
}

pub fn evacuate(site: Building, blocked: Size?, gaps: [Gap], local: Limits) -> Evacuation {
  claim result.blocked == blocked and result.is_true_to(site)
  claim result.answers_for(gaps, site, local.of(result.crowding_rule()))

  // A blocked exit is treated as a piece of wall.
  closed: [Square] = if blocked is some(exit) { site.exits[exit].squares } else { [] }
  found = routes.find(site.floor.walled_off(closed))
  prove every room in site.rooms { gets_out_together(room.squares, found) } by {
    prove regions.is_region(site.floor, room.squares)
    prove every square in room.squares { site.floor.at(square) is :room(_) }
    prove every square in room.squares { found.floor.at(square) is :room(_) }
    one_way_out_serves_all(site.floor, room.squares, found)
  }

  traffic = headcount.count_traffic(site.occupants, found)
  limit = if blocked is none { local.crowding } else { local.blocked_crowding }
  run = Evacuation {
    blocked,
    headcount: headcount.count_out(site.occupants, found, site.exit_regions),
    through_doors: headcount.count_through(site.occupants, found, site.door_regions),
    longest_walks: site.rooms.map(room => longest_walk(room, found, site.scale)),
    overloaded_gaps: overloads.find(gaps, site, found, traffic, limit),
    traffic,
    routes: found,
  }

  prove every person in site.occupants {
    blocked is none or headcount.exit_from(person.square, run.routes, site.exit_regions) != blocked
  }

  prove run.is_true_to(site)
  prove every gap in gaps {
    figure = per_meter(crossings.load_on(gap.squares, site.occupants, run.routes), gap.width)
    figure <= limit or run.reaches(figure, site)
  } by {
    a_reached_figure_has_a_place(
      run,
      site,
      per_meter(crossings.load_on(gap.squares, site.occupants, run.routes), gap.width),
    )
  }

  run
}

pub fn walk_from(start: Square, found: Routes, scale: Scale) -> Walk? {
  claim match found.at(start) {
    some(route) =>
      result is some(walk) and walk.start == start and walk.length == in_micrometers(route, scale)
    none => result is none
  }

  route = try found.at(start)
  Walk { start, length: route.length * scale.millimeters }
}

// This starts at the room's farthest square, whether or not anyone happens to be drawn there.
fn longest_walk(room: Room, found: Routes, scale: Scale) -> Walk? {
  claim if gets_out_together(room.squares, found) { is_longest(result, room, found, scale) }

  walk_from(try room.squares.max_by(square => found.at(square)?.length else 0), found, scale)
}

pub fn Evacuation.walk_rule(self) -> Rule {
  if @blocked is none { :walk } else { :blocked_walk }
}

pub fn Evacuation.crowding_rule(self) -> Rule {
  if @blocked is none { :crowding } else { :blocked_crowding }
}

// What has to be judged at a place. That's the people per meter, rounded up, at every exit and
// door and at the overloaded gaps, and the longest walk from every room that holds anyone and has a
// way out.
pub spec fn Evacuation.figure_at(self, site: Building, place: Place) -> Int? {
  match place {
    :exit(exit) => per_meter(try @headcount.at_exits.get(exit), (try site.exits.get(exit)).width())
    :door(door) => per_meter(try @through_doors.get(door), (try site.doors.get(door)).width())
    :room(room) if (try site.rooms.get(room)).people > 0 => (try @longest_walks.get(room))?.length
    :gap(_, _, width) if width > 0 => per_meter(try @overloaded_gaps.get(place), width)
    else => none
  }
}

pub spec fn Evacuation.rule_at(self, place: Place) -> Rule {
  match (place, @blocked) {
    (:room(_), none) => :walk
    (:room(_), some(_)) => :blocked_walk
    (_, none) => :crowding
    (_, some(_)) => :blocked_crowding
  }
}

// The reading is this run's figure for its place, under the right rule.
pub spec fn Evacuation.gives(self, site: Building, reading: Reading) -> Bool {
  reading.blocked == @blocked
    and reading.rule == @rule_at(reading.place)
    and @figure_at(site, reading.place) == reading.measured
}

pub spec fn has_one_for(readings: [Reading], place: Place) -> Bool {
  any reading in readings { reading.place == place }
}

pub fn Evacuation.readings(self, site: Building) -> List<Reading> {
  claim every reading in result { @gives(site, reading) }
  claim every place: Place {
    @figure_at(site, place) is none or has_one_for(result, place)
  }

  var readings = List<Reading>()
  for index, exit in site.exits {
    invariant readings.size == index
      and every done in 0..index { readings[done].place == :exit(done) }

    measured = limits.people_per_meter(@headcount.at_exits[index], exit.width())
    readings.push(Reading {
      place: :exit(index),
      rule: @crowding_rule(),
      measured,
      blocked: @blocked,
    })
  }

  for index, door in site.doors {
    invariant readings.size == site.exits.size + index

    measured = limits.people_per_meter(@through_doors[index], door.width())
    readings.push(Reading {
      place: :door(index),
      rule: @crowding_rule(),
      measured,
      blocked: @blocked,
    })
  }

  for place, people in @overloaded_gaps {
    invariant every done in 0..site.exits.size { has_one_for(readings, :exit(done)) }
    invariant every done in 0..site.doors.size { has_one_for(readings, :door(done)) }

    :gap(_, _, width) = place else panic("only gaps are listed")
    measured = limits.people_per_meter(people, width)
    readings.push(Reading { place, rule: @crowding_rule(), measured, blocked: @blocked })
  }

  for index, room in site.rooms {
    invariant every done in 0..site.exits.size { has_one_for(readings, :exit(done)) }
    invariant every done in 0..site.doors.size { has_one_for(readings, :door(done)) }
    invariant every done, _ in @overloaded_gaps { has_one_for(readings, done) }
    invariant every done in 0..index {
      @figure_at(site, :room(done)) is none or has_one_for(readings, :room(done))
    }

    if room.people == 0 { continue }
    measured = @longest_walks[index]?.length else continue
    readings.push(Reading { place: :room(index), rule: @walk_rule(), measured, blocked: @blocked })
  }

  readings
}

// Only has the rooms in which someone is trapped.
pub fn Evacuation.trapped_by_room(self) -> Map<Size, Int> {
  claim every room: Size {
    trapped = @headcount.trapped.count(person => person.room == room)
    result.get(room) == if trapped > 0 { some(trapped) } else { none }
  }

  var counts = Map<Size, Int>()
  for person in @headcount.trapped { counts.get_or_insert(person.room, 0) += 1 }

  counts
}
