// What a plan amounts to: its rooms, doors and exits, and the people in it.
import ./floor { Floor, Use }
import ./grid { Scale, Square }
import ./occupants { Occupant }
import ./plan { Plan }
import ./regions { Regions }

// `area` is in square millimeters. `people` is the count that was entered, or else `area_holds`.
pub data Room {
  name: Text,
  use: Use,
  squares: List<Square>,
  area: Int,
  area_holds: Size,
  people: Size,
  is_counted: Bool,
}

// A door or an exit. `tag` is its short name on the drawing, and its widths are in millimeters.
pub data Opening {
  tag: Text,
  name: Text,
  squares: List<Square>,
  painted_width: Int,
  measured_width: plan.Millimeters?,
} where painted_width > 0

pub fn Opening.width(self) -> Int { @measured_width else @painted_width }

pub type Building {
  pub readonly floor: Floor,
  pub readonly scale: Scale,
  pub readonly rooms: List<Room>,
  pub readonly doors: List<Opening>,
  pub readonly exits: List<Opening>,
  pub readonly occupants: List<Occupant>,
  pub readonly room_regions: Regions,
  pub readonly door_regions: Regions,
  pub readonly exit_regions: Regions,
}
  claim @occupants.size == @rooms.sum(room => room.people)
  // It has every room, door and exit that's painted, and each is on its own squares.
  claim @room_regions.are_those_of(@floor, :room)
  claim @door_regions.are_those_of(@floor, :door)
  claim @exit_regions.are_those_of(@floor, :exit)
  claim @rooms.size == @room_regions.all.size
  claim @doors.size == @door_regions.all.size
  claim @exits.size == @exit_regions.all.size
  claim every index, room in @rooms { room.squares == @room_regions.all[index] }
  claim every index, door in @doors { door.squares == @door_regions.all[index] }
  claim every index, exit in @exits { exit.squares == @exit_regions.all[index] }
  claim are_in_their_rooms(@occupants, @rooms)
  // The lists and tables tell rooms apart by name.
  claim @rooms.all_distinct(room => room.name)

// Each room has as many people as it holds, and they stand on its floor.
pub spec fn are_in_their_rooms(people: [Occupant], rooms: [Room]) -> Bool {
  (every index, room in rooms { people.count(person => person.room == index) == room.people })
    and every person in people {
      person.room < rooms.size and rooms[person.room].squares.has(person.square)
    }
}

// An area holds the fewest people whose allowances, by the plan, add up to all of it. A room has
// that many, unless the plan has a count for it. A corridor has nobody.
pub spec fn is_filled_by_the_plan(room: Room, source: Plan) -> Bool {
  side = source.scale.millimeters
  if room.area != room.squares.size * side * side { return false }
  if not every square in room.squares { source.floor.at(square) == :room(room.use) } {
    return false
  }

  allowance = source.allowance(room.use)
    else return room.people == 0 and room.area_holds == 0 and not room.is_counted
  (each, count) = (allowance.units * 10_000, source.count_of(room.squares))
  (room.area_holds - 1) * each < room.area <= room.area_holds * each
    and room.is_counted == (count is not none)
    and room.people == (count else room.area_holds)
}

// An opening is as wide as it was measured to be, and otherwise as wide as it's painted.
pub spec fn is_as_wide_as_the_plan_says(opening: Opening, source: Plan) -> Bool {
  if source.measured_width(opening.squares) is some(measured) { return opening.width() == measured }
  opening.width()
    == regions.squares_across(source.floor, opening.squares) * source.scale.millimeters
}

pub spec fn Building.follows(self, source: Plan) -> Bool {
  @floor == source.floor
    and @scale == source.scale
    and (every room in @rooms { is_filled_by_the_plan(room, source) })
    and (every door in @doors { is_as_wide_as_the_plan_says(door, source) })
    and every exit in @exits { is_as_wide_as_the_plan_says(exit, source) }
}

pub fn survey(source: Plan) -> Building {
  claim result.follows(source)

  room_regions = regions.find(source.floor, :room)
  door_regions = regions.find(source.floor, :door)
  exit_regions = regions.find(source.floor, :exit)
  rooms = numbered(room_regions.all.map(squares => room_on(source, squares)))

  Building {
    floor: source.floor,
    scale: source.scale,
    occupants: fill(rooms),
    rooms,
    doors: List.filled_by(door_regions.all.size, index => {
      opening_on(source, door_regions.all[index], "D{index + 1}", "Door {index + 1}")
    }),
    exits: List.filled_by(exit_regions.all.size, index => {
      opening_on(source, exit_regions.all[index], letters(index), "Exit {letters(index)}")
    }),
    room_regions,
    door_regions,
    exit_regions,
  }
}

fn room_on(source: Plan, squares: [Square]) -> Room {
  claim result.squares == squares
  claim if regions.is_region(source.floor, squares) { is_filled_by_the_plan(result, source) }

  :room(use) = source.floor.at(squares[0]) else panic("a room is made of floor")
  area = occupants.area_of(squares, source.scale)
  area_holds = source.allowance(use).map(allowance => occupants.people_in(area, allowance)) else 0
  count = if use == :corridor { none } else { source.count_of(squares) }
  Room {
    name: source.name_of(squares) else use.label,
    use,
    squares,
    area,
    area_holds,
    people: count else area_holds,
    is_counted: count is not none,
  }
}

// Tells apart rooms that have the same name, as in "Office 1" and "Office 2". A number is
// skipped if it would give a room another's name.
fn numbered(rooms: [Room]) -> List<Room> {
  claim result.size == rooms.size
  claim every index, room in result { room == Room { ..rooms[index], name: room.name } }
  claim result.all_distinct(room => room.name)

  var totals = Map<Text, Int>(), so_far = Map<Text, Int>()
  for room in rooms { totals.get_or_insert(room.name, 0) += 1 }
  var named = List<Room>(), used = Set<Text>()
  for room in rooms {
    invariant every done in named { used.has(done.name) }
    invariant named.all_distinct(done => done.name)

    var name = room.name, is_wanted_by_another = totals[room.name] > 1
    while is_wanted_by_another or used.has(name) {
      so_far.get_or_insert(room.name, 0) += 1
      name = "{room.name} {so_far[room.name]}"
      is_wanted_by_another = totals.has(name)
    }

    used.add(name)
    named.push(Room { ..room, name })
  }

  named
}

fn fill(rooms: [Room]) -> List<Occupant> {
  claim result.size == rooms.sum(room => room.people)
  claim are_in_their_rooms(result, rooms)

  var everyone = List<Occupant>()
  for index, room in rooms {
    everyone.append(occupants.spread_out(room.people, index, room.squares))
  }

  everyone
}

fn opening_on(source: Plan, squares: [Square], tag: Str, name: Str) -> Opening {
  claim result.squares == squares and is_as_wide_as_the_plan_says(result, source)

  painted_width = regions.squares_across(source.floor, squares) * source.scale.millimeters
  Opening { tag, name, squares, painted_width, measured_width: source.measured_width(squares) }
}

// Exits are lettered as a spreadsheet's columns are.
fn letters(index: Int) -> Text {
  last = "{Char(u8('A') + u8(index % 26))}"
  if index < 26 { last } else { letters(index / 26 - 1) + last }
}

// The exits and doors whose measured widths the changed plan no longer has.
pub fn Building.widths_dropped_by(self, changed: Plan) -> List<Opening> {
  claim every opening: Opening {
    result.has(opening)
      == ((@exits.has(opening) or @doors.has(opening))
        and opening.measured_width is not none
        and every width in changed.widths { width.squares != opening.squares })
  }

  (@exits + @doors).filter(opening => {
    opening.measured_width is not none and changed.measured_width(opening.squares) is none
  })
}

// The rooms whose counts the changed plan no longer has.
pub fn Building.counts_dropped_by(self, changed: Plan) -> List<Room> {
  claim every room: Room {
    result.has(room)
      == (@rooms.has(room)
        and room.is_counted
        and every count in changed.counts { not room.squares.has(count.square) })
  }

  @rooms.filter(room => room.is_counted and changed.count_of(room.squares) is none)
}

// The names of the rooms that a door or an exit opens on.
pub fn Building.rooms_beside(self, opening: Opening) -> List<Text> {
  beside =
    opening.squares.flat_map(square => grid.sides.filter_map(side => grid.neighbor(square, side)))
  indexes = beside.filter_map(square => @room_regions.index_at(square))
  var names = List<Text>()
  for index in Set.of(indexes.sorted()) { names.push(@rooms[index].name) }

  names
}
