// The proof that a room has a way out from all of its floor, or from none of it.
part of evacuation

// Either every square has a way out, or none has.
spec fn gets_out_together(squares: [Square], found: Routes) -> Bool {
  every square in squares { (found.at(square) is none) == (found.at(squares[0]) is none) }
}

proof fn one_way_out_serves_all(painted: Floor, room: [Square], found: Routes) {
  require regions.is_region(painted, room)
  require every square in room {
    painted.at(square) is :room(_) and found.floor.at(square) is :room(_)
  }

  claim gets_out_together(room, found)

  spec with_a_route = room.filter(square => found.at(square) is not none)
  prove every a in with_a_route {
    every b: Square {
      if regions.are_joined(painted, a, b) {
        room.has(b) and found.floor.allows_step(b, a) and found.at(b) is not none
      }
    }
  }

  prove every square: Square {
    with_a_route.has(square) == (room.has(square) and found.at(square) is not none)
  }

  prove regions.is_whole(painted, with_a_route)
  prove not regions.splits(painted, with_a_route, room)
}

// A room's people are trapped all together or not at all.
pub proof fn traps_whole_rooms(run: Evacuation, site: Building, room: Size) {
  require run.is_true_to(site) and room < site.rooms.size
  claim run.headcount.trapped.count(person => person.room == room)
    == if run.longest_walks[room] is none { site.rooms[room].people } else { 0 }

  prove every person in site.occupants {
    if person.room == room {
      (run.routes.at(person.square) is none) == (run.longest_walks[room] is none)
    }
  }
}
