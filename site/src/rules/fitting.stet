// What it means for some of a floor's people to fit within its limits, in exact counts.
import ./building { Building }
import ./crossings
import ./dependence { must_cross }
import ./evacuation { Evacuation }
import ./gaps { Gap }
import ./grid { Square }
import ./inspection { Inspection }
import ./limits { Limits, Place }
import ./occupants { Occupant }
import ./passages { is_closed_in, is_stranded }
import ./routes { Routes }
import ./straight_gaps

pub spec fn in_room(people: [Occupant], room: Int) -> [Occupant] {
  people.filter(person => person.room == room)
}

// The crowd has the first few people of each room.
pub spec fn is_part_of(crowd: [Occupant], site: Building) -> Bool {
  (every person in crowd { person.room < site.rooms.size }) and every room in 0..site.rooms.size {
    in_room(crowd, room).is_prefix_of(in_room(site.occupants, room))
  }
}

// It's none unless the place is an exit, a door or a gap, whose load is judged.
pub spec fn width_at(place: Place, report: Inspection) -> Int? {
  match place {
    :exit(exit) => (try report.site.exits.get(exit)).width()
    :door(door) => (try report.site.doors.get(door)).width()
    :gap(_, _, width) if (any gap in report.gaps { gap.place() == place }) => width
    else => none
  }
}

pub spec fn is_way_into(square: Square, place: Place, site: Building, found: Routes) -> Bool {
  match place {
    :exit(exit) => site.exits.get(exit) is some(opening) and opening.squares.has(square)
    :door(door) => site.doors.get(door) is some(opening) and opening.squares.has(square)
    :gap(_, line, _) => crossings.is_way_through(square, line, found)
    :room(_) => false
  }
}

pub spec fn loads(person: Occupant, place: Place, site: Building, found: Routes) -> Bool {
  any square: Square {
    found.passes(person.square, square) and is_way_into(square, place, site, found)
  }
}

pub spec fn load_limit(blocked: Size?, local: Limits) -> Int {
  if blocked is none { local.crowding } else { local.blocked_crowding }
}

pub spec fn is_within(
  crowd: [Occupant],
  place: Place,
  run: Evacuation,
  report: Inspection,
) -> Bool {
  width = width_at(place, report) else return true
  crowd.count(person => loads(person, place, report.site, run.routes)) * 1000
    <= load_limit(run.blocked, report.limits) * width
}

pub spec fn is_opening(squares: [Square], site: Building) -> Bool {
  (any exit in site.exits { exit.squares == squares })
    or any door in site.doors { door.squares == squares }
}

// No door, exit or gap is overloaded in any run. Closing no door or exit strands too many, and not
// too many must cross a gap along a row or a column.
pub spec fn fits(crowd: [Occupant], report: Inspection) -> Bool {
  (every place: Place { is_within(crowd, place, report.open, report) })
    and (every run in report.blocked {
      every place: Place { is_within(crowd, place, run, report) }
    })
    and (every gap: Gap {
      if straight_gaps.is_straight_gap(gap, report.site) {
        crowd.count(person => must_cross(person.square, gap, report.open.routes))
          <= report.limits.dependence
      }
    })
    and every squares: List<Square> {
      every after: Routes {
        if is_opening(squares, report.site) and is_closed_in(squares, report.site, after) {
          crowd.count(person => is_stranded(person.square, report.open.routes, after))
            <= report.limits.dependence
        }
      }
    }
}

// Whatever is counted, part of the floor's people have no more of it than all of them.
pub proof fn a_part_counts_no_more(
  crowd: [Occupant],
  site: Building,
  is_counted: fn(Occupant) -> Bool,
) {
  require is_part_of(crowd, site)
  claim crowd.count(is_counted) <= site.occupants.count(is_counted)

  room_by_room(crowd, site, site.rooms.size, is_counted)
}

proof fn room_by_room(
  crowd: [Occupant],
  site: Building,
  rooms: Size,
  is_counted: fn(Occupant) -> Bool,
) {
  require is_part_of(crowd, site) and rooms <= site.rooms.size
  claim crowd.count(it => it.room < rooms and is_counted(it))
    <= site.occupants.count(it => it.room < rooms and is_counted(it))

  if rooms > 0 {
    room_by_room(crowd, site, rooms - 1, is_counted)
    one_more_room(crowd, rooms - 1, is_counted)
    one_more_room(site.occupants, rooms - 1, is_counted)
    prove in_room(crowd, rooms - 1).count(is_counted)
      <= in_room(site.occupants, rooms - 1).count(is_counted)
  }
}

proof fn one_more_room(people: [Occupant], room: Int, is_counted: fn(Occupant) -> Bool) {
  claim people.count(it => it.room < room + 1 and is_counted(it))
    == people.count(it => it.room < room and is_counted(it))
      + in_room(people, room).count(is_counted)

  if people.size > 0 { one_more_room(people[..people.size - 1], room, is_counted) }
}

pub proof fn a_part_has_no_strangers(crowd: [Occupant], site: Building) {
  require is_part_of(crowd, site)
  claim every person in crowd { site.occupants.has(person) }

  prove every person in crowd { site.occupants.has(person) } by {
    prove in_room(crowd, person.room).has(person)
  }
}
