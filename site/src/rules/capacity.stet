// How many people each room may hold, found by letting them in one at a time.
import ./bottlenecks { Bottleneck, Bottlenecks }
import ./building { Building, Room }
import ./fitting { in_room }
import ./inspection { Inspection }
import ./limits { Reading, Warning }
import ./occupants { Occupant }

// What keeps a room's next person out. A limit comes as the warning that they would raise.
pub type Hold = no_way_out | limit(Warning)

// `held_by` is none if all the room's people are let in.
pub data Share { may_hold: Size, held_by: Hold? }

// It has a share for each room.
pub data Capacity { shares: List<Share> }

pub fn Capacity.total(self) -> Int { @shares.sum(share => Int(share.may_hold)) }

// The crowd is the first `may_hold` people of each room.
pub spec fn Capacity.lets_in(self, crowd: [Occupant], site: Building) -> Bool {
  @shares.size == site.rooms.size
    and fitting.is_part_of(crowd, site)
    and every room, share in @shares { in_room(crowd, room).size == share.may_hold }
}

// The room's next person has no way out, or the warning is what they would raise by joining the
// crowd.
pub spec fn keeps_out(hold: Hold, room: Int, crowd: [Occupant], report: Inspection) -> Bool {
  inside = in_room(crowd, room).size
  next = in_room(report.site.occupants, room).get(inside) else return false
  :limit(warning) = hold else return report.open.routes.at(next.square) is none
  reading = warning.reading
  if warning.limit != report.limits.of(reading.rule) { return false }
  if reading.rule is :area(holds) {
    return reading.place is :room(at)
      and at == room
      and report.site.rooms.get(room)?.area_holds == holds
      and reading.measured == inside + 1
  }

  any it: Bottleneck {
    it.is_true_to(report)
      and it.is_met_from(next.square, report)
      and it.gives(reading, it.load(crowd, report) + 1)
  }
}

// With the crowd in, everyone has a way out and no limit is broken, apart from those on walks. Each
// room has all its people, or else something keeps the next one out.
pub spec fn Capacity.is_right_for(self, crowd: [Occupant], report: Inspection) -> Bool {
  @lets_in(crowd, report.site)
    and fitting.fits(crowd, report)
    and (every person in crowd { report.open.routes.at(person.square) is not none })
    and every room, share in @shares {
      share.may_hold <= report.site.rooms[room].area_holds and match share.held_by {
        some(hold) => keeps_out(hold, room, crowd, report)
        none => share.may_hold == report.site.rooms[room].people
      }
    }
}

// A bottleneck is given by its position among them all.
type Stop = no_way_out | area | bottleneck(Size)

spec fn is_stopped_by(
  stop: Stop,
  next: Occupant,
  inside: Size,
  loads: [Int],
  narrow: Bottlenecks,
  report: Inspection,
) -> Bool {
  match stop {
    :no_way_out => report.open.routes.at(next.square) is none
    :area => report.site.rooms.get(next.room)?.area_holds == inside
    :bottleneck(at) => narrow.all.get(at) is some(full)
      and full.is_met_from(next.square, report)
      and loads.get(at) == full.most
  }
}

pub fn work_out(report: Inspection) -> Capacity {
  claim any crowd: List<Occupant> { result.is_right_for(crowd, report) }

  rooms = report.site.rooms
  (narrow, queues) = (bottlenecks.find(report), by_room(report.site))
  var inside = List.filled(rooms.size, Size(0)), stops = List<Stop?>.filled(rooms.size, none)
  var loads = List.filled(narrow.all.size, 0)
  spec var crowd = List<Occupant>()
  while next_room(rooms, inside, stops) is some(room) {
    invariant inside.size == rooms.size
      and stops.size == rooms.size
      and loads.size == narrow.all.size
    invariant every person in crowd {
      person.room < rooms.size and report.open.routes.at(person.square) is not none
    }

    invariant every index, count in inside {
      count <= rooms[index].people
        and count <= rooms[index].area_holds
        and in_room(crowd, index) == queues[index][..count]
    }

    invariant every at, load in loads {
      load == narrow.all[at].load(crowd, report) and load <= narrow.all[at].most
    }

    invariant every index, found in stops {
      if found is some(stop) {
        inside[index] < rooms[index].people
          and is_stopped_by(
            stop,
            queues[index][inside[index]],
            inside[index],
            loads,
            narrow,
            report,
          )
      }
    }

    square = queues[room][inside[room]].square
    met = narrow.met_from(square, report)
    if report.open.routes.at(square) is none {
      stops[room] = :no_way_out
    } else if inside[room] >= rooms[room].area_holds {
      stops[room] = :area
    } else if first_full(met, loads, narrow) is some(full) {
      stops[room] = :bottleneck(full)
    } else {
      spec crowd = crowd + [queues[room][inside[room]]]
      add_one(met, edit loads)
      inside[room] += 1
    }
  }

  shares = List.filled_by(rooms.size, room => {
    Share { may_hold: inside[room], held_by: stops[room].map(it => hold(it, room, narrow, report)) }
  })

  proof bottlenecks.a_crowd_that_is_taken_fits(crowd, narrow.all, report)
  proof fitting.a_part_counts_no_more(crowd, report.site, _ => true)
  prove crowd.size <= report.site.occupants.size
  found = Capacity { shares }
  prove found.is_right_for(crowd, report)
  found
}

fn add_one(met: Set<Size>, edit loads: List<Int>) {
  claim loads.size == (old loads).size
  claim every at, load in loads {
    load == (old loads)[at] + if met.has(at) { 1 } else { 0 }
  }

  for at in met {
    invariant loads.size == (old loads).size and every other: Size {
      if other < loads.size {
        loads[other]
          == (old loads)[other] + if met.has(other) and not _rest.has(other) { 1 } else { 0 }
      }
    }

    loads[at] += 1
  }
}

// Each room's people, in the order in which a growing count adds them.
fn by_room(site: Building) -> List<List<Occupant>> {
  claim result.size == site.rooms.size
  claim every room, queue in result {
    queue == in_room(site.occupants, room) and queue.size == site.rooms[room].people
  }

  var queues = List.filled(site.rooms.size, List<Occupant>())
  for at, person in site.occupants {
    invariant every room, queue in queues { queue == in_room(site.occupants[..at], room) }

    queues[person.room].push(person)
  }

  queues
}

// Rooms with counts come first, then the smaller fraction, and then the one that's listed first.
spec fn is_no_later(one: Int, other: Int, rooms: [Room], inside: [Size]) -> Bool {
  if rooms[one].is_counted != rooms[other].is_counted { return rooms[one].is_counted }
  (this, that) = (inside[one] * rooms[other].people, inside[other] * rooms[one].people)
  this < that or this == that and one <= other
}

// Of the rooms that have people waiting and haven't stopped, the one whose turn it is.
fn next_room(rooms: [Room], inside: [Size], stops: [Stop?]) -> Size? {
  proved require inside.size == rooms.size and stops.size == rooms.size
  claim if result is some(room) {
    room < rooms.size and inside[room] < rooms[room].people and stops[room] is none
  }

  claim every other, room in rooms {
    if inside[other] < room.people and stops[other] is none {
      result is some(next) and is_no_later(next, other, rooms, inside)
    }
  }

  var next: Size? = none
  for index, room in rooms {
    if inside[index] >= room.people or stops[index] is not none { continue }
    if next is some(best) and not goes_before(room, inside[index], rooms[best], inside[best]) {
      continue
    }

    next = index
  }

  next
}

// A room with a count goes first, and else the one with the smaller fraction of its people in.
fn goes_before(room: Room, inside: Size, other: Room, inside_other: Size) -> Bool {
  if room.is_counted != other.is_counted { return room.is_counted }
  Int(inside) * other.people < Int(inside_other) * room.people
}

fn first_full(met: Set<Size>, loads: [Int], narrow: Bottlenecks) -> Size? {
  proved require loads.size == narrow.all.size and every at in met { at < loads.size }
  claim match result {
    some(at) => met.has(at) and loads[at] >= narrow.all[at].most
    none => every at in met { loads[at] < narrow.all[at].most }
  }

  var first: Size? = none
  for at in met {
    if loads[at] >= narrow.all[at].most { first = min(at, first else at) }
  }

  first
}

fn hold(stop: Stop, room: Size, narrow: Bottlenecks, report: Inspection) -> Hold {
  holds = report.site.rooms[room].area_holds
  reading = match stop {
    :no_way_out => return :no_way_out
    :area => Reading { place: :room(room), rule: :area(holds), measured: holds + 1 }
    :bottleneck(at) => narrow.all[at].reading(narrow.all[at].most + 1)
  }

  :limit(limits.judge([reading], report.limits).first() else panic("one more is over the limit"))
}

// The rooms that would still have someone in them, and too long a walk in some run.
pub fn Capacity.long_walks(self, report: Inspection) -> List<Size> {
  List.filled_by(@shares.size, room => Size(room)).filter(room => {
    @shares[room].may_hold > 0 and report.warnings.any(warning => warning.is_long_walk_from(room))
  })
}
