import ./floor { Tile }
import ./helpers/drafting { drawn, plan_of }
import ./helpers/generators { HoleSize, divided }

test "a room holds its area divided by its allowance, rounded up" {
  var source = Plan { floor: drawn("sss#ttt.\nsss#ttt.") }
  expect survey(source).rooms.map(room => Int(room.people)) == [3, 2, 0]
  source.scale = :one_meter
  source.allowances[:dining] = 0.7
  found = survey(source)
  expect found.rooms.map(room => Int(room.people)) == [12, 9, 0]
  expect found.occupants.count(
    person => person.room == 1 and found.floor.at(person.square) == :room(:dining)
  ) == 9
}

test "a count stands in for the area's figure until it's blanked, but never in a corridor" {
  var source = plan_of(drawn("sss#ss."))
  expect source.set_count([0, 1, 2], 7) and source.set_count([4, 5], 0) and source.set_count([6], 9)
  found = survey(source)
  expect found.rooms.map(room => (Int(room.people), Int(room.area_holds), room.is_counted))
    == [(7, 3, true), (0, 2, true), (0, 0, false)]
  expect found.occupants.size == 7

  expect source.set_count([0, 1, 2], none)
  expect survey(source).rooms[0].people == 3 and not survey(source).rooms[0].is_counted
}

test "rooms take the name of their use until they're given one" {
  var source = plan_of(drawn("o#o#oo#s"))
  source.name_room([4, 5], " Manager ")
  expect survey(source).rooms.map(room => room.name)
    == ["Office 1", "Office 2", "Manager", "Standing crowd"]
  source.name_room([4, 5], " ")
  expect survey(source).rooms[2].name == "Office 3"
}

test "a room's number skips a name that another room was given" {
  var source = plan_of(drawn("o#o#o"))
  source.name_room([4], "Office 1")
  expect survey(source).rooms.map(room => room.name) == ["Office 2", "Office 3", "Office 1"]
}

test "a measured width stands in for the painted one" {
  var source = Plan { floor: drawn("EE#EEE\n......") }
  source.set_width([0, 1], 850)
  expect survey(source).exits.map(exit => (exit.name, exit.width()))
    == [("Exit A", 850), ("Exit B", 1500)]
  source.set_width([0, 1], none)
  expect survey(source).exits[0].width() == 1000
}

// How far a stroke runs on from a hole, and which way.
data Overrun { from: u8, direction: u8, length: u8 }

test "however an opening is painted over a wall, it's no wider than the hole that it makes" (
  seed: u64,
  size: HoleSize,
  overruns: [Overrun; 3],
  is_exit: Bool,
) {
  var hall = divided(seed)
  walls = hall.plan.floor.tiles.count(tile => tile == :wall)
  tile: Tile = if is_exit { :exit } else { :door }
  for square in hall.middle[..size] { hall.plan.floor.paint(square, tile) }
  for overrun in overruns {
    var square = hall.middle[overrun.from % size]
    for _ in 0..overrun.length % 6 {
      square = grid.neighbor(square, grid.sides[overrun.direction % 4])
        else panic("it's far from the edge")
      hall.plan.floor.paint(square, tile)
    }
  }

  hole = walls - hall.plan.floor.tiles.count(it => it == :wall)
  site = survey(hall.plan)
  opening = (site.doors + site.exits).first_where(it => it.squares.has(hall.middle[0]))
  expect opening is some(found) and found.width() <= hole * 1000
}

test "a door knows the rooms on each side of it" {
  found = survey(plan_of(drawn("oD.\noD.")))
  expect found.rooms_beside(found.doors[0]) == ["Office", "Corridor"]
}

expect [0, 25, 26, 27, 702].map(letters) == ["A", "Z", "AA", "AB", "AAA"]

test "no two exits share a letter, even on a sheet that's covered in them" {
  site = survey(plan_of(drawn("{"E#".repeat(36)}\n\n".repeat(24))))
  expect site.exits.size == 864 and Set.of(site.exits.map(exit => exit.tag)).size == 864
  expect site.exits.all(exit => exit.name == "Exit {exit.tag}")
}
