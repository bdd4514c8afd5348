// The rows of the tables of rooms, doors and capacity.
import fields
import ./building { Opening }
import ./capacity { Capacity }
import ./evacuation { Evacuation }
import ./floor { Use }
import ./inspection { Inspection }
import ./limits { Place }
import ./wording

// A table tells its rows apart by this, however they're sorted.
pub trait Row { id(self) -> Int uses nothing }

// `walk` is in micrometers, to sort by, and is none if the room has no way out.
pub data RoomRow {
  index: Int,
  name: Text,
  use: Use,
  area: F64,
  people: Int,
  is_counted: Bool,
  walk: Int?,
  walk_text: Text,
  is_over: Bool,
}

pub RoomRow is fields.Fields

pub RoomRow is Row {
  fn id(self) -> Int { @index }
}

// `index` counts the exits, and then the doors.
pub data DoorRow {
  index: Int,
  name: Text,
  rooms: Text,
  width: Int,
  people: Int,
  per_meter: Int,
  dependents: Int,
  is_blocked: Bool,
  is_over: Bool,
}

pub DoorRow is fields.Fields

pub DoorRow is Row {
  fn id(self) -> Int { @index }
}

// `held_by` is none unless the room is cut.
pub data ShareRow {
  index: Int,
  name: Text,
  people: Int,
  is_counted: Bool,
  may_hold: Int,
  held_by: Text?,
}

pub ShareRow is fields.Fields

pub ShareRow is Row {
  fn id(self) -> Int { @index }
}

pub fn shares(report: Inspection, found: Capacity) -> List<ShareRow> {
  List.filled_by(found.shares.size, index => {
    (room, share) = (report.site.rooms[index], found.shares[index])
    ShareRow {
      index,
      name: room.name,
      people: room.people,
      is_counted: room.is_counted,
      may_hold: share.may_hold,
      held_by: share.held_by.map(hold => wording.held_by(report, hold)),
    }
  })
}

pub fn rooms(report: Inspection, run: Evacuation) -> List<RoomRow> {
  List.filled_by(report.site.rooms.size, index => {
    room = report.site.rooms[index]
    walk = run.longest_walks[index]?.length
    RoomRow {
      index,
      name: room.name,
      use: room.use,
      area: F64(room.area) / 1_000_000.0,
      people: room.people,
      is_counted: room.is_counted,
      walk,
      walk_text: if walk is some(length) {
        wording.walk(report, run, :room(index), Size(length))
      } else {
        "No way out"
      },
      is_over: room.people > 0
        and (walk is none or (walk else 0) > report.limits.of(run.walk_rule())),
    }
  })
}

pub fn doors(report: Inspection, run: Evacuation) -> List<DoorRow> {
  loads = run.headcount.at_exits + run.through_doors
  exit_count = report.site.exits.size
  List.filled_by(loads.size, index => {
    place: Place = if index < exit_count { :exit(index) } else { :door(index - exit_count) }
    opening = opening_at(report, index)
    per_meter = limits.people_per_meter(loads[index], opening.width())
    DoorRow {
      index,
      name: opening.name,
      rooms: wording.place_detail(report, place),
      width: opening.width(),
      people: loads[index],
      per_meter,
      dependents: report.passage_at(place)?.dependents else panic("every opening is tried"),
      is_blocked: run.blocked == index,
      is_over: per_meter > report.limits.of(run.crowding_rule()),
    }
  })
}

pub fn opening_at(report: Inspection, index: Int) -> read Opening {
  exit_count = report.site.exits.size
  if index < exit_count { report.site.exits[index] } else { report.site.doors[index - exit_count] }
}
