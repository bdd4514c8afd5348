import ./floor { Floor }
import ./building
import ./helpers/drafting { drawn }
import ./helpers/generators { generated_plan }

// Puts one person on each square of a standing crowd.
fn crowd_on(floor: Floor) -> List<Occupant> {
  var people = List<Occupant>()
  for square, tile in floor.tiles {
    if tile == :room(:standing) { people.push(Occupant { room: 0, square }) }
  }

  people
}

test "people are counted at their nearest exit, or listed as trapped" {
  floor = drawn("Esss...sE#ss")
  headcount = count_out(crowd_on(floor), routes.find(floor), regions.find(floor, :exit))
  expect headcount.at_exits == [3, 1]
  expect headcount.trapped.map(person => Int(person.square)) == [10, 11]
}

test "with no exits, everyone is trapped" {
  floor = drawn("sss")
  headcount = count_out(crowd_on(floor), routes.find(floor), regions.find(floor, :exit))
  expect headcount.at_exits == [] and headcount.trapped.size == 3
}

test "a door counts each person once, even in a thick wall" {
  floor = drawn("ssDDsDE#sD")
  expect count_through(crowd_on(floor), routes.find(floor), regions.find(floor, :door)) == [2, 3, 0]
}

test "traffic builds up toward the exit" {
  floor = drawn("s.ss.E#s")
  expect count_traffic(crowd_on(floor), routes.find(floor))[..8] == [1, 1, 2, 3, 3, 3, 0, 0]
}

test "whoever crosses a square started there or came from a square before it" (seed: u64) {
  site = building.survey(generated_plan(seed))
  found = routes.find(site.floor)
  traffic = count_traffic(site.occupants, found)
  var arrivals = List.filled(grid.square_count, 0)
  for person in site.occupants {
    if found.at(person.square) is not none { arrivals[person.square] += 1 }
  }

  for square, route in found.by_square {
    if route is some(step) and step.length > 0 { arrivals[step.next] += traffic[square] }
  }

  expect traffic == arrivals
}
