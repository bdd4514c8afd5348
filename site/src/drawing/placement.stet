// Chooses where labels go.
import ../rules/floor { Floor }
import ../rules/grid { Square }
import ./paths { Point }

// The rectangle through the middles of a region's outermost squares.
data Bounds { left: Int, top: Int, right: Int, bottom: Int }

fn bounds_of(squares: [Square]) -> Bounds {
  first = paths.middle(squares[0])
  var bounds = Bounds { left: first.x, top: first.y, right: first.x, bottom: first.y }
  for point in squares.map(paths.middle) {
    (bounds.left, bounds.right) = (min(bounds.left, point.x), max(bounds.right, point.x))
    (bounds.top, bounds.bottom) = (min(bounds.top, point.y), max(bounds.bottom, point.y))
  }

  bounds
}

pub fn center_of(squares: [Square]) -> Point {
  bounds = bounds_of(squares)
  Point { x: (bounds.left + bounds.right) / 2, y: (bounds.top + bounds.bottom) / 2 }
}

// The room's center, unless the room bends, and then the spot near it that has the most space.
pub fn inside(room: [Square], painted: Floor) -> Point {
  center = center_of(room)
  best = room.min_by(square => {
    point = paths.middle(square)
    (-clearance(square, painted), (point.x - center.x).abs() + (point.y - center.y).abs())
  })

  paths.middle(best else panic("a room has squares"))
}

// How many squares of the same room lie on every side of this one, up to three.
fn clearance(square: Square, painted: Floor) -> Int {
  var edges = List.filled(4, square)
  for steps in 0..3 {
    for index, side in grid.sides {
      edges[index] = grid.neighbor(edges[index], side) else return steps
      if painted.at(edges[index]) != painted.at(square) { return steps }
    }
  }

  3
}

// Just outside an exit, on the side that nobody walks on.
pub fn outside(exit: [Square], painted: Floor) -> Point {
  var across = 0, down = 0
  for square in exit {
    for side in grid.sides {
      beside = grid.neighbor(square, side) else continue
      if painted.at(beside) is :room(_) | :door {
        (across, down) = (across - side.across, down - side.down)
      }
    }
  }

  center = center_of(exit)
  on_paper(center.x + across.clamp(-1, 1) * 20, center.y + down.clamp(-1, 1) * 20)
}

// On the wall, `distance` past one end of an opening. A negative distance is past the other end.
pub fn along(opening: [Square], distance: Int) -> Point {
  (bounds, center) = (bounds_of(opening), center_of(opening))
  if bounds.bottom - bounds.top > bounds.right - bounds.left {
    on_paper(center.x, (if distance < 0 { bounds.top } else { bounds.bottom }) + distance)
  } else {
    on_paper((if distance < 0 { bounds.left } else { bounds.right }) + distance, center.y)
  }
}

fn on_paper(x: Int, y: Int) -> Point {
  margin = 10
  Point { x: x.clamp(margin, paths.width - margin), y: y.clamp(margin, paths.height - margin) }
}

test "the label of an L-shaped room is in the room" {
  painted = Floor.from_lines([".", ".", ".", ".", "....."]) else panic("unreadable")
  room = [0, 72, 144, 216, 288, 289, 290, 291, 292].map(index => Square(index))
  expect room.map(paths.middle).has(inside(room, painted))
}

test "an exit's badge is on its outer side" {
  painted = Floor.from_lines(["", "", "", "", "   .E", "   .E"]) else panic("unreadable")
  expect outside([292, 364], painted) == Point { x: 65, y: 50 }
}
