// One run of the check, with every exit open or with one of them blocked.
import ./building { Building, Room }
import ./grid { Scale, Square }
import ./headcount { Headcount }
import ./limits { Reading, Rule }
import ./routes { Routes }

// `length` is in tenths of a meter.
pub data Walk { start: Square, length: Int }

// `through_doors` has a count for each door, and `longest_walks` has a walk for each room, which
// is none if the room has no way out.
pub data Evacuation {
  blocked: Size?,
  routes: Routes,
  headcount: Headcount,
  through_doors: List<Int>,
  longest_walks: List<Walk?>,
}

// Everyone whom the rooms hold is counted at an exit or is listed as trapped.
pub spec fn accounts_for_everyone(run: Evacuation, site: Building) -> Bool {
  run.headcount.at_exits.size == site.exits.size
    and run.headcount.at_exits.sum() + run.headcount.trapped.size
      == site.rooms.sum(room => room.people)
}

pub fn evacuate(site: Building, blocked: Size?) -> Evacuation {
  claim result.blocked == blocked
  claim accounts_for_everyone(result, site)

  // A blocked exit is treated as a piece of wall.
  closed: [Square] = if blocked is some(exit) { site.exits[exit].squares } else { [] }
  found = routes.find(site.floor.walled_off(closed))

  Evacuation {
    blocked,
    headcount: headcount.count_out(site.occupants, found, site.exit_regions),
    through_doors: headcount.count_through(site.occupants, found, site.door_regions),
    longest_walks: site.rooms.map(room => longest_walk(room, found, site.scale)),
    routes: found,
  }
}

pub fn walk_from(start: Square, found: Routes, scale: Scale) -> Walk? {
  route = try found.at(start)
  Walk { start, length: limits.walk_in_tenths(route.length * scale.millimeters) }
}

// This starts at the room's farthest square, whether or not anyone happens to be drawn there.
fn longest_walk(room: Room, found: Routes, scale: Scale) -> Walk? {
  walk_from(try room.squares.max_by(square => found.at(square)?.length else 0), found, scale)
}

pub fn Evacuation.walk_rule(self) -> Rule {
  if @blocked is none { :walk } else { :blocked_walk }
}

pub fn Evacuation.crowding_rule(self) -> Rule {
  if @blocked is none { :crowding } else { :blocked_crowding }
}

// Measures the crowding at each exit and door, and the longest walk from each room that holds
// anyone.
pub fn Evacuation.readings(self, site: Building) -> List<Reading> {
  var readings = List<Reading>()
  for index, exit in site.exits {
    measured = limits.people_per_meter(@headcount.at_exits[index], exit.width())
    readings.push(Reading {
      place: :exit(index),
      rule: @crowding_rule(),
      measured,
      blocked: @blocked,
    })
  }

  for index, door in site.doors {
    measured = limits.people_per_meter(@through_doors[index], door.width())
    readings.push(Reading {
      place: :door(index),
      rule: @crowding_rule(),
      measured,
      blocked: @blocked,
    })
  }

  for index, room in site.rooms {
    if room.people == 0 { continue }
    measured = @longest_walks[index]?.length else continue
    readings.push(Reading { place: :room(index), rule: @walk_rule(), measured, blocked: @blocked })
  }

  readings
}

// Only has the rooms in which someone is trapped.
pub fn Evacuation.trapped_by_room(self) -> Map<Size, Int> {
  var counts = Map<Size, Int>()
  for person in @headcount.trapped { counts.get_or_insert(person.room, 0) += 1 }

  counts
}
