// Measures a door or an exit between its jambs, which are the separate pieces of wall that touch
// it.
import ./floor { Floor }
import ./grid { Direction, Spot, Square }

// The fewest of the opening's squares that reach from one jamb to another. It's none if there
// aren't two jambs, as with a stair in the middle of a room.
pub fn narrowest(floor: Floor, opening: [Square]) -> Int? {
  spots = opening.map(grid.spot_of)
  is_exit = floor.at(opening[0]) == :exit
  var walls = spots.flat_map(around).filter(spot => is_in_the_way(spot, floor, is_exit))
  var spans = List<Int>()
  while walls.pop() is some(start) {
    jamb = steps_from([start], Set.of(walls))
    walls.retain(spot => not jamb.has(spot))
    others = Set.of(walls)
    for spot, steps in steps_from(jamb.keys(), Set.of(spots)) {
      if around(spot).any(next => others.has(next)) { spans.push(steps) }
    }
  }

  spans.min()
}

// Nobody walks on bare paper, but it's what an exit lets them out on.
fn is_in_the_way(spot: Spot, floor: Floor, is_exit: Bool) -> Bool {
  tile = floor.at(spot.square() else return not is_exit)
  tile == :wall or tile == :outside and not is_exit
}

fn around(spot: Spot) -> List<Spot> { Direction.all.map(way => spot.toward(way)) }

// How many steps, straight or diagonal, it takes to each spot that can be reached.
fn steps_from(starts: [Spot], allowed: Set<Spot>) -> Map<Spot, Int> {
  var steps = Map.of(starts, spot => (spot, 0)), waiting = Deque<Spot>()
  for start in starts { waiting.push_back(start) }
  while waiting.pop_front() is some(spot) {
    for next in around(spot) {
      if steps.has(next) or not allowed.has(next) { continue }
      steps[next] = steps[spot] + 1
      waiting.push_back(next)
    }
  }

  steps
}
