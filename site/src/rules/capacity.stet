// How many people each room may hold, found by letting them in one at a time.
import ./bottlenecks { Bottlenecks }
import ./building { Building, Room }
import ./inspection { Inspection }
import ./limits { Reading, Warning }
import ./occupants { Occupant }
import ./plan { Count, Plan }

// What keeps a room's next person out. A limit comes as the warning that they would raise.
pub type Hold = no_way_out | limit(Warning)

// `held_by` is none if all the room's people are let in.
pub data Share { may_hold: Size, held_by: Hold? }

// It has a share for each room.
pub data Capacity { shares: List<Share> }

pub fn Capacity.total(self) -> Int { @shares.sum(share => Int(share.may_hold)) }

// A bottleneck is given by its position among them all.
type Stop = no_way_out | area | bottleneck(Size)

pub fn work_out(report: Inspection) -> Capacity {
  rooms = report.site.rooms
  (narrow, queues) = (bottlenecks.find(report), by_room(report.site))
  var inside = List.filled(rooms.size, Size(0)), stops = List<Stop?>.filled(rooms.size, none)
  var loads = List.filled(narrow.all.size, 0)
  while next_room(rooms, inside, stops) is some(room) {
    square = queues[room][inside[room]].square
    met = narrow.met_from(square, report)
    if report.open.routes.at(square) is none {
      stops[room] = :no_way_out
    } else if inside[room] >= rooms[room].area_holds {
      stops[room] = :area
    } else if first_full(met, loads, narrow) is some(full) {
      stops[room] = :bottleneck(full)
    } else {
      for at in met { loads[at] += 1 }
      inside[room] += 1
    }
  }

  shares = List.filled_by(rooms.size, room => {
    Share { may_hold: inside[room], held_by: stops[room].map(it => hold(it, room, narrow, report)) }
  })

  Capacity { shares }
}

// Each room's people, in the order in which a growing count adds them.
fn by_room(site: Building) -> List<List<Occupant>> {
  var queues = List.filled(site.rooms.size, List<Occupant>())
  for person in site.occupants { queues[person.room].push(person) }

  queues
}

// Of the rooms that have people waiting and haven't stopped, the one whose turn it is.
fn next_room(rooms: [Room], inside: [Size], stops: [Stop?]) -> Size? {
  var next: Size? = none
  for index, room in rooms {
    if inside[index] >= room.people or stops[index] is not none { continue }
    if next is some(best) and not goes_before(room, inside[index], rooms[best], inside[best]) {
      continue
    }

    next = index
  }

  next
}

// A room with a count goes first, and else the one with the smaller fraction of its people in.
fn goes_before(room: Room, inside: Size, other: Room, inside_other: Size) -> Bool {
  if room.is_counted != other.is_counted { return room.is_counted }
  Int(inside) * other.people < Int(inside_other) * room.people
}

fn first_full(met: Set<Size>, loads: [Int], narrow: Bottlenecks) -> Size? {
  var first: Size? = none
  for at in met {
    if loads[at] >= narrow.all[at].most { first = min(at, first else at) }
  }

  first
}

fn hold(stop: Stop, room: Size, narrow: Bottlenecks, report: Inspection) -> Hold {
  holds = report.site.rooms[room].area_holds
  reading = match stop {
    :no_way_out => return :no_way_out
    :area => Reading { place: :room(room), rule: :area(holds), measured: holds + 1 }
    :bottleneck(at) => narrow.all[at].reading(narrow.all[at].most + 1)
  }

  :limit(limits.judge([reading], report.limits).first() else panic("one more is over the limit"))
}

// The rooms that would still have someone in them, and too long a walk in some run.
pub fn Capacity.long_walks(self, report: Inspection) -> List<Size> {
  List.filled_by(@shares.size, room => Size(room)).filter(room => {
    @shares[room].may_hold > 0 and report.warnings.any(warning => warning.is_long_walk_from(room))
  })
}

// The rooms that a limit holds back. One with no way out isn't among them, since a count of 0 there
// would hide its trapped people.
pub fn Capacity.to_enter(self) -> List<Size> {
  List
    .filled_by(@shares.size, room => Size(room))
    .filter(room => { @shares[room].held_by is some(:limit(_)) })
}

// The plan with those rooms' figures as their counts. It's none if the counts would then come to
// too many, which takes a huge one in a room with no way out.
pub fn Capacity.entered_in(self, take source: Plan, site: Building) -> Plan? {
  // The old counts go first, so that they don't add to the total on the way.
  for room in @to_enter() { _ = source.set_count(site.rooms[room].squares, none) }
  for room in @to_enter() {
    figure = try Count.of(@shares[room].may_hold)
    if not source.set_count(site.rooms[room].squares, figure) { return none }
  }

  source
}
