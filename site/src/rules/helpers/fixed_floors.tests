// Floors that several files' tests use, whose answers were worked out by hand.
import ../grid { Square }
import ../limits { Limits }
import ../plan { Plan }
import ./drafting { Patch, drawn, walled_plan }

// 200 people, with an exit of 1 m on each side.
pub fn annex() -> Plan {
  walled_plan([
    Patch { tile: :room(:standing), from: (4, 4), to: (23, 23) },
    Patch { tile: :exit, from: (3, 13), to: (3, 14) },
    Patch { tile: :exit, from: (24, 13), to: (24, 14) },
  ])
}

pub const annex_exit_a: List<Square> = [grid.square_at(3, 13), grid.square_at(3, 14)]

// 150 people reach a room of 200 by a hole of 0.5 m, and that room has the only exit.
pub fn rooms_in_a_row() -> Plan {
  plan = walled_plan([
    Patch { tile: :room(:standing), from: (4, 4), to: (18, 23) },
    Patch { tile: :room(:standing), from: (20, 4), to: (39, 23) },
    Patch { tile: :room(:corridor), from: (19, 13), to: (19, 13) },
    Patch { tile: :exit, from: (40, 13), to: (40, 14) },
  ])

  Plan { ..plan, limits: Limits { dependence: 1000 } }
}

pub const hole_between_the_rooms: List<Square> = [grid.square_at(19, 13)]

// A lobby of corridor on rows 4 to 23, from this column to column 51, with two exits beyond that.
pub fn lobby_from(column: Int) -> List<Patch> {
  [
    Patch { tile: :room(:corridor), from: (column, 4), to: (51, 23) },
    Patch { tile: :exit, from: (52, 5), to: (52, 9) },
    Patch { tile: :exit, from: (52, 18), to: (52, 22) },
  ]
}

// 400 people leave a hall by two holes of 0.5 m. The limit on walks is raised, so none is too long.
pub fn hall_with_holes() -> Plan {
  plan = walled_plan(
    lobby_from(45) + [
      Patch { tile: :room(:standing), from: (4, 4), to: (43, 23) },
      Patch { tile: :room(:corridor), from: (44, 8), to: (44, 8) },
      Patch { tile: :room(:corridor), from: (44, 19), to: (44, 19) },
    ]
  )

  Plan { ..plan, limits: Limits { walk: 30 } }
}

// 240 people leave by a hole in a thick wall, and 3 more stand in it. It's narrowest on a slant.
pub fn hall_with_slanting_hole() -> Plan {
  crowd = List.filled(12, Text("#{"s".repeat(40)}#"))
  hole = [12, 13].map(left => "{"#".repeat(left)}sss".pad_end(42, '#'))
  exit = "E".repeat(10)
  lobby = List.filled(14, Text("#{".".repeat(40)}#")) + ["#{exit}{"#".repeat(20)}{exit}#"]
  Plan { floor: drawn((crowd + hole + lobby).join("\n")) }
}
