// Floors to try the page on. Each has faults for the check to find.
import ./floor { Floor }
import ./grid { Column, Row }
import ./plan { Plan, RoomName }

const hall_picture: Str = embed "../../samples/community_hall.txt"
const club_picture: Str = embed "../../samples/cellar_club.txt"

pub fn community_hall() -> Plan {
  Plan {
    name: "Alder Street Community Hall",
    floor: floor_in(hall_picture),
    room_names: [
      named(12, 5, "Main hall"),
      named(42, 5, "Foyer"),
      named(50, 5, "Café"),
      named(5, 33, "Dance studio"),
    ],
  }
}

pub fn cellar_club() -> Plan {
  Plan {
    name: "The Vault, cellar level",
    floor: floor_in(club_picture),
    room_names: [named(20, 20, "Dance floor"), named(38, 9, "Bar"), named(56, 9, "Keg store")],
  }
}

fn floor_in(picture: Str) -> Floor {
  Floor.from_lines(picture.lines().map(line => Text(line))) else panic("a sample can't be read")
}

fn named(column: Column, row: Row, name: Str) -> RoomName {
  RoomName { square: grid.square_at(column, row), name }
}
