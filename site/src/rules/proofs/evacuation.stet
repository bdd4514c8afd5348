// The proof that a room has a way out from all of its floor, or from none of it.
part of evacuation

// Either every square has a way out, or none has.
spec fn gets_out_together(squares: [Square], found: Routes) -> Bool {
  every square in squares { (found.at(square) is none) == (found.at(squares[0]) is none) }
}

proof fn one_way_out_serves_all(painted: Floor, room: [Square], found: Routes) {
  require regions.is_region(painted, room)
  require every square in room {
    painted.at(square) is :room(_) and found.floor.at(square) is :room(_)
  }

  claim gets_out_together(room, found)

  spec with_a_route = room.filter(square => found.at(square) is not none)
  prove every a in with_a_route {
    every b: Square {
      if regions.are_joined(painted, a, b) {
        room.has(b) and found.floor.allows_step(b, a) and found.at(b) is not none
      }
    }
  }

  prove every square: Square {
    with_a_route.has(square) == (room.has(square) and found.at(square) is not none)
  }

  prove regions.is_whole(painted, with_a_route)
  prove not regions.splits(painted, with_a_route, room)
}

// A room's people are trapped all together or not at all.
pub proof fn traps_whole_rooms(run: Evacuation, site: Building, room: Size) {
  require run.is_true_to(site) and room < site.rooms.size
  claim run.headcount.trapped.count(person => person.room == room)
    == if run.longest_walks[room] is none { site.rooms[room].people } else { 0 }

  prove every person in site.occupants {
    if person.room == room {
      (run.routes.at(person.square) is none) == (run.longest_walks[room] is none)
    }
  }
}

// Nobody sets foot on an exit but those who are counted at it.
proof fn an_exit_takes_whoever_reaches_it(run: Evacuation, site: Building, exit: Size) {
  require run.is_true_to(site) and exit < site.exits.size

  spec squares = site.exits[exit].squares
  claim site.occupants.count(person => headcount.goes_through(person, squares, run.routes))
    <= run.headcount.at_exits[exit]

  prove every person in site.occupants {
    every square in squares {
      if run.routes.passes(person.square, square) {
        headcount.exit_from(person.square, run.routes, site.exit_regions) == exit
      }
    }
  } by {
    routes.passing_gets_nearer(run.routes, person.square, square)
    prove site.exit_regions.index_at(square) == exit and site.floor.at(square) == :exit
  }
}

proof fn a_reached_figure_has_a_place(run: Evacuation, site: Building, figure: Int) {
  require run.is_true_to(site)
  claim if overloads.is_reached(figure, run.overloaded_gaps, site, run.routes) {
    run.reaches(figure, site)
  }

  prove every index, exit in site.exits {
    run.figure_at(site, :exit(index)) is some(there)
      and there >= overloads.crowding_at(exit, site, run.routes)
  } by {
    an_exit_takes_whoever_reaches_it(run, site, index)
  }

  prove every index, door in site.doors {
    run.figure_at(site, :door(index)) == overloads.crowding_at(door, site, run.routes)
  }
}
