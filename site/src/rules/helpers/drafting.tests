// Ways for a test to write down a floor of its own.
import ../building
import ../floor { Floor, Tile, Use }
import ../grid { Column, Row }
import ../inspection { Inspection }
import ../limits { Limits }
import ../painting { Stroke, Tool }
import ../plan { Count, Plan }

pub fn drawn(picture: Str) -> Floor {
  Floor.from_lines(picture.lines().map(line => Text(line))) else panic("the picture can't be read")
}

// Each square is a square meter, and holds one person if it's a standing crowd.
pub fn plan_of(floor: Floor) -> Plan {
  var plan = Plan { floor, scale: :one_meter }
  plan.allowances[:standing] = 1
  plan
}

pub fn report_on(picture: Str, local: Limits = Limits {}) -> Inspection {
  inspection.inspect(Plan { ..plan_of(drawn(picture)), limits: local })
}

// A box of one tile, from its first column and row to its last.
pub data Patch { tile: Tile, from: (Int, Int), to: (Int, Int) }

// Paints the patches in order, and puts walls round all their floor. The scale, the limits and the
// areas are the starting ones.
pub fn walled_plan(patches: [Patch]) -> Plan {
  var floor = Floor()
  for patch in patches.filter(it => it.tile is :room(_)) {
    size = (patch.to.0 - patch.from.0 + 3, patch.to.1 - patch.from.1 + 3)
    paint_box(edit floor, (patch.from.0 - 1, patch.from.1 - 1), size, :wall)
  }

  for patch in patches {
    size = (patch.to.0 - patch.from.0 + 1, patch.to.1 - patch.from.1 + 1)
    paint_box(edit floor, patch.from, size, patch.tile)
  }

  Plan { floor }
}

pub fn paint_box(edit floor: Floor, corner: (Int, Int), size: (Int, Int), tile: Tile) {
  for row in corner.1..corner.1 + size.1 {
    for column in corner.0..corner.0 + size.0 {
      floor.paint(grid.square_at(Column(column), Row(row)), tile)
    }
  }
}

// A drag from one column and row to another.
pub fn stroke(tool: Tool, from: (Int, Int), to: (Int, Int), use: Use = :standing) -> Stroke {
  Stroke {
    tool,
    use,
    from: grid.square_at(Column(from.0), Row(from.1)),
    to: grid.square_at(Column(to.0), Row(to.1)),
  }
}

// Enters counts for the rooms that have these names.
pub fn counted(take source: Plan, counts: [(Str, Count)]) -> Plan {
  rooms = building.survey(source).rooms
  for (name, people) in counts {
    room = rooms.first_where(it => it.name == name) else panic("there's no such room")
    expect source.set_count(room.squares, people)
  }

  source
}
