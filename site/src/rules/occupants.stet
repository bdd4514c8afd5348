// How many people a room holds, and where they stand.
import ./grid { Scale, Square }
import ./numbers

pub type SquareMeters = Decimal(2)

// The floor area that's allowed for each person.
pub type Allowance = SquareMeters where 0.1 <= it <= 1000

pub const allowed_areas = "Enter an area from 0.1 to 1,000 m², with at most two decimals."

pub fn read_allowance(typed: Str) -> Allowance? {
  Allowance.of(SquareMeters.units(try numbers.read(typed, places: 2)))
}

// `room` is a position in the floor's list of rooms.
pub data Occupant { room: Size, square: Square }

const square_millimeters_per_hundredth = 10_000

// In square millimeters.
pub fn area_of(squares: [Square], scale: Scale) -> Int {
  squares.size * scale.millimeters * scale.millimeters
}

// Part of a person counts as a person, so that a load is never understated.
pub fn people_in(area: Size, allowance: Allowance) -> Size {
  claim result * allowance.units * 10_000 >= area
  claim (result - 1) * allowance.units * 10_000 < area

  area.ceil_div(allowance.units * square_millimeters_per_hundredth)
}

// Spreads a room's people evenly over its squares.
pub fn spread_out(people: Size, room: Size, squares: [Square]) -> List<Occupant> {
  require squares.size > 0
  claim result.size == people
  claim every occupant in result { occupant.room == room and squares.has(occupant.square) }

  var scattered: List<Square> = squares
  scattered.sort_by(scatter_rank)
  List.filled_by(people, person => Occupant { room, square: scattered[person % scattered.size] })
}

// The squares that rank lowest are evenly scattered, however many are taken. Taking every nth
// square in reading order could line everyone up beside one door. This is Martin Roberts's R2
// dither.
fn scatter_rank(square: Square) -> Int {
  (grid.column_of(square) * 754_878 + grid.row_of(square) * 569_840) % 1_000_000
}

expect people_in(10_000_000, 0.5) == 20
expect people_in(10_250_000, 0.5) == 21
expect people_in(250_000, 30) == 1

test "each half of a room gets about half of its people" (people: u8) {
  squares = List.filled_by(400, index => grid.square_at(index % 20, index / 20))
  crowd = spread_out(people, 0, squares)
  left = crowd.count(occupant => grid.column_of(occupant.square) < 10)
  top = crowd.count(occupant => grid.row_of(occupant.square) < 10)
  expect (left - people / 2).abs() <= 3 and (top - people / 2).abs() <= 3
}

test "no square has two more people than another, however crowded the room is" (people: u8) {
  squares = List.filled_by(12, index => grid.square_at(index % 4, index / 4))
  crowd = spread_out(people, 0, squares)
  for square in squares {
    expect crowd.count(occupant => occupant.square == square) - people / 12 is 0 | 1
  }
}

test "adding a person never moves the others" (people: u8) {
  squares = List.filled_by(35, index => grid.square_at(index % 7, index / 7))
  expect spread_out(people, 0, squares) == spread_out(Size(people) + 1, 0, squares)[..people]
}
