import ./floor { Floor, Tile }
import ./grid
import ./plan { Plan }

pub fn drawn(picture: Str) -> Floor {
  Floor.from_lines(picture.lines().map(line => Text(line))) else panic("the picture can't be read")
}

// A 9 by 7 floor of jumbled tiles, with enough open floor for routes to form.
pub fn jumbled(dice: [u8; 63]) -> Floor {
  var floor = Floor()
  for index, die in dice {
    tile: Tile = match (Int(die) * 7 + index * index) % 23 {
      0 => :exit
      1 | 2 => :door
      3..=7 => :wall
      8..=12 => :room(:corridor)
      else => :room(:standing)
    }

    floor.paint(grid.square_at(index % 9, index / 9), tile)
  }

  floor
}

// Each square is a square meter, and holds one person if it's a standing crowd.
pub fn plan_of(floor: Floor) -> Plan {
  var plan = Plan { floor, scale: :one_meter }
  plan.allowances[:standing] = 1
  plan
}
