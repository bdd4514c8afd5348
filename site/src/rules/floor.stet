// What is painted on each square, and which steps a person can take.
import ./grid { Square, column_of, row_of, square_at, square_count }

// The symbol stands for a use in a saved plan.
pub table Use | label: Str       | symbol: u8 {
  corridor    | "Corridor"       | '.'
  standing    | "Standing crowd" | 's'
  seating     | "Rows of seats"  | 'r'
  dining      | "Tables"         | 't'
  stage       | "Stage"          | 'g'
  classroom   | "Classroom"      | 'c'
  office      | "Office"         | 'o'
  kitchen     | "Kitchen"        | 'k'
  storage     | "Storage"        | 'x'
}

// A door leads from room to room, and an exit leads to safety.
pub type Tile = outside | wall | door | exit | room(Use)

pub fn Tile.is_walkable(self) -> Bool { self is :door | :exit | :room(_) }

fn Tile.symbol(self) -> u8 {
  match self {
    :outside => ' '
    :wall => '#'
    :door => 'D'
    :exit => 'E'
    :room(use) => use.symbol
  }
}

fn tile_for(symbol: u8) -> Tile? {
  match symbol {
    ' ' => :outside
    '#' => :wall
    'D' => :door
    'E' => :exit
    else => :room(try Use.all.first_where(use => use.symbol == symbol))
  }
}

pub type Floor { pub readonly tiles: List<Tile> } where tiles.size == square_count

// A floor is saved as a picture in text, which a person can read.
pub Floor is StandIn {
  rejection = "must be a picture of at most 72 by 48 known symbols"

  fn stand_in(self) -> List<Text> { @to_lines() }
  fn from_stand_in(take lines: List<Text>) -> Floor? { Floor.from_lines(lines) }
}

pub fn Floor.new() -> Floor { Floor { tiles: List.filled(square_count, Tile.outside) } }

pub fn Floor.at(self, square: Square) -> Tile { @tiles[square] }

pub fn Floor.paint(edit self, square: Square, tile: Tile) { @tiles[square] = tile }

pub fn Floor.walled_off(self, squares: [Square]) -> Floor {
  claim every square: Square {
    result.at(square) == if squares.has(square) { :wall } else { @at(square) }
  }

  var walled = copy self
  for square in squares { walled.paint(square, :wall) }

  walled
}

// A person steps to any of the eight squares around them. A diagonal step needs open floor on both
// sides of it, so it never clips a wall's corner, and a doorway is always entered head on.
pub fn Floor.allows_step(self, from: Square, to: Square) -> Bool {
  if not @at(from).is_walkable() or not @at(to).is_walkable() { return false }
  if not grid.are_touching(from, to) { return false }
  if not grid.is_diagonal(from, to) { return true }

  @at(square_at(column_of(from), row_of(to))) is :room(_)
    and @at(square_at(column_of(to), row_of(from))) is :room(_)
}

// Reads a picture that has a line for each row and a symbol for each square. Whatever it leaves
// out is outside. Returns none if it's too large, or has an unknown symbol.
pub fn Floor.from_lines(lines: [Text]) -> Floor? {
  var floor = Floor()
  for row, line in lines {
    for column, symbol in line.bytes {
      square = square_at(try grid.Column.of(column), try grid.Row.of(row))
      floor.paint(square, try tile_for(symbol))
    }
  }

  floor
}

pub fn Floor.to_lines(self) -> List<Text> {
  var lines = List<Text>()
  for row in @tiles.chunks(grid.columns) {
    length = (row.find_last_where(tile => tile != :outside) else -1) + 1
    lines.push(row[..length].map(tile => tile.symbol()).utf8_lossy())
  }

  while lines.last() == "" { _ = lines.pop() }

  lines
}
