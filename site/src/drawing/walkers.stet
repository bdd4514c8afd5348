// Where everyone is partway through the walk out. Nobody queues, so this shows routes and not time.
import ../rules/building { Building }
import ../rules/evacuation { Evacuation }
import ../rules/floor
import ../rules/grid { Square }
import ../rules/routes { Routes }
import ./paths { Point }
import ./streams

// The people who are still inside after walking `millimeters`, for each exit.
pub fn after(millimeters: Int, site: Building, run: Evacuation) -> List<List<Point>> {
  length = millimeters * routes.straight_step / site.scale.millimeters
  streams.crowds(site, run)
    .map(crowd => crowd.filter_map(start => position(start, length, run.routes)))
}

// Returns none once the person has reached the exit.
fn position(start: Square, walked: Int, found: Routes) -> Point? {
  var here = start, route = try found.at(start)
  left = route.length - walked
  if left <= 0 { return none }
  loop {
    onward = try found.at(route.next)
    if onward.length < left {
      (from, to) = (paths.middle(here), paths.middle(route.next))
      (done, step) = (route.length - left, route.length - onward.length)
      return Point {
        x: from.x + (to.x - from.x) * done / step,
        y: from.y + (to.y - from.y) * done / step,
      }
    }

    (here, route) = (route.next, onward)
  }
}

test "a person moves along their route, and is gone at its end" {
  found = routes.find(floor.Floor.from_lines(["..", "#.", "#E"]) else panic("unreadable"))
  expect position(0, 0, found) == Point { x: 5, y: 5 }
  expect position(0, 500, found) == Point { x: 10, y: 5 }
  expect position(0, 2500, found) == Point { x: 15, y: 20 }
  expect position(0, 3000, found) is none
}
