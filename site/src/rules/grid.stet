// The squared paper that a floor is painted on.

pub const columns = 72
pub const rows = 48
pub const square_count = columns * rows

// Squares are numbered in reading order, from the top left corner.
pub type Square = Int where 0 <= it < square_count
pub type Column = Int where 0 <= it < columns
pub type Row = Int where 0 <= it < rows

pub fn column_of(square: Square) -> Column { square % columns }
pub fn row_of(square: Square) -> Row { square / columns }
pub fn square_at(column: Column, row: Row) -> Square { row * columns + column }

pub table Direction | across: Int | down: Int {
  north             | 0           | -1
  east              | 1           | 0
  south             | 0           | 1
  west              | -1          | 0
  north_east        | 1           | -1
  south_east        | 1           | 1
  south_west        | -1          | 1
  north_west        | -1          | -1
}

pub const sides: List<Direction> = [:north, :east, :south, :west]

// Returns none at the edge of the paper.
pub fn neighbor(square: Square, direction: Direction) -> Square? {
  column = try Column.of(column_of(square) + direction.across)
  row = try Row.of(row_of(square) + direction.down)
  square_at(column, row)
}

// A column and a row, which may be off the paper.
pub data Spot { column: Int, row: Int }

pub fn spot_of(square: Square) -> Spot { Spot { column: column_of(square), row: row_of(square) } }

pub fn Spot.square(self) -> Square? { square_at(try Column.of(@column), try Row.of(@row)) }

pub fn Spot.toward(self, direction: Direction) -> Spot {
  Spot { column: @column + direction.across, row: @row + direction.down }
}

// Whether two different squares share a side or a corner.
pub fn are_touching(a: Square, b: Square) -> Bool {
  a != b and (column_of(a) - column_of(b)).abs() <= 1 and (row_of(a) - row_of(b)).abs() <= 1
}

pub fn is_diagonal(a: Square, b: Square) -> Bool {
  column_of(a) != column_of(b) and row_of(a) != row_of(b)
}

// The squares on a straight line, including both ends. Each touches the next.
pub fn line(from: Square, to: Square) -> List<Square> {
  (across, down) = (column_of(to) - column_of(from), row_of(to) - row_of(from))
  steps = max(across.abs(), down.abs())
  if steps == 0 { return [from] }
  List.filled_by(
    steps + 1,
    step => square_at(
      Column(column_of(from) + (2 * across * step + steps).floor_div(2 * steps)),
      Row(row_of(from) + (2 * down * step + steps).floor_div(2 * steps)),
    ),
  )
}

pub fn marked(squares: [Square]) -> List<Bool> {
  claim result.size == square_count
  claim every square: Square { result[square] == squares.has(square) }

  var marks = List.filled(square_count, false)
  for square in squares { marks[square] = true }

  marks
}

// The length of a square's side.
pub table Scale | millimeters: Int {
  quarter_meter | 250
  half_meter    | 500
  one_meter     | 1000
}

expect neighbor(square_at(3, 2), :south_west) == square_at(2, 3)
expect neighbor(square_at(0, 5), :west) is none
expect neighbor(square_at(71, 47), :south) is none
expect not are_touching(square_at(71, 0), square_at(0, 1))
