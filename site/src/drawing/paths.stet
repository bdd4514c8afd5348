// Turns squares into SVG paths. One path for each color keeps the drawing to a few dozen elements.
import ../rules/grid { Square }

// The side of a square, in the drawing's own units.
pub const side = 10
pub const width = grid.columns * side
pub const height = grid.rows * side

pub data Point { x: Int, y: Int }

pub fn middle(square: Square) -> Point {
  Point { x: grid.column_of(square) * side + side / 2, y: grid.row_of(square) * side + side / 2 }
}

// Covers the squares, with one rectangle for each run of them along a row.
pub fn fill(squares: [Square]) -> Text {
  sorted = squares.sorted()
  var path = "", run = 0
  for index, square in sorted {
    run += 1
    if sorted.get(index + 1) is some(next) and next == grid.neighbor(square, :east) { continue }
    (x, y) = ((grid.column_of(square) + 1 - run) * side, grid.row_of(square) * side)
    path.add("M{x} {y}h{run * side}v{side}h{-run * side}z")
    run = 0
  }

  path
}

// A slanting stroke across each square. Neighbors' strokes join up into hatching.
pub fn hatch(squares: [Square]) -> Text {
  squares
    .map(square => "M{middle(square).x - side / 2} {middle(square).y - side / 2}l{side} {side}")
    .join("")
}

// The edges between these squares and all the others.
pub fn outline(squares: [Square]) -> Text {
  members = Set.of(squares)
  var path = ""
  for square in members {
    for direction in grid.sides {
      if grid.neighbor(square, direction) is some(next) and members.has(next) { continue }
      x = middle(square).x + (if direction == :east { side } else { -side }) / 2
      y = middle(square).y + (if direction == :south { side } else { -side }) / 2
      path.add("M{x} {y}{if direction.across == 0 { "h" } else { "v" }}{side}")
    }
  }

  path
}

// A dot at each point, once it's stroked with round caps.
pub fn dots(points: [Point]) -> Text {
  var path = ""
  for point in points { path.add("M{point.x} {point.y}h0") }

  path
}

// A line through the middles of the squares.
pub fn line(squares: [Square]) -> Text {
  "M" + squares.map(square => "{middle(square).x} {middle(square).y}").join("L")
}

expect fill([2, 0, 1, 4]) == "M0 0h30v10h-30zM40 0h10v10h-10z"
expect fill([71, 72]) == "M710 0h10v10h-10zM0 10h10v10h-10z"
expect dots([middle(73)]) == "M15 15h0"
expect line([0, 73]) == "M5 5L15 15"
expect hatch([1]) == "M10 0l10 10"
expect outline([0, 1]) == "M0 0h10M0 10h10M0 0v10M10 0h10M20 0v10M10 10h10"
