import ./helpers { drawn, plan_of }

test "a room holds its area divided by its allowance, rounded up" {
  var source = Plan { floor: drawn("sss#ttt.\nsss#ttt.") }
  expect survey(source).rooms.map(room => Int(room.people)) == [3, 2, 0]
  source.scale = :one_meter
  source.allowances[:dining] = 0.7
  found = survey(source)
  expect found.rooms.map(room => Int(room.people)) == [12, 9, 0]
  expect found.occupants.count(
    person => person.room == 1 and found.floor.at(person.square) == :room(:dining)
  ) == 9
}

test "rooms take the name of their use until they're given one" {
  var source = plan_of(drawn("o#o#oo#s"))
  source.name_room([4, 5], " Manager ")
  expect survey(source).rooms.map(room => room.name)
    == ["Office 1", "Office 2", "Manager", "Standing crowd"]
  source.name_room([4, 5], " ")
  expect survey(source).rooms[2].name == "Office 3"
}

test "a measured width stands in for the painted one" {
  var source = Plan { floor: drawn("EE#EEE\n......") }
  source.set_width([0, 1], 850)
  expect survey(source).exits.map(exit => (exit.name, exit.width()))
    == [("Exit A", 850), ("Exit B", 1500)]
  source.set_width([0, 1], none)
  expect survey(source).exits[0].width() == 1000
}

test "a door knows the rooms on each side of it" {
  found = survey(plan_of(drawn("oD.\noD.")))
  expect found.rooms_beside(found.doors[0]) == ["Office", "Corridor"]
}

expect [0, 25, 26, 27, 702].map(letters) == ["A", "Z", "AA", "AB", "AAA"]

test "no two exits share a letter, even on a sheet that's covered in them" {
  site = survey(plan_of(drawn("{"E#".repeat(36)}\n\n".repeat(24))))
  expect site.exits.size == 864 and Set.of(site.exits.map(exit => exit.tag)).size == 864
  expect site.exits.all(exit => exit.name == "Exit {exit.tag}")
}
