// What each tool does to a plan.
import ./floor { Floor, Tile, Use }
import ./grid { Square, column_of, row_of, square_at }
import ./plan { Counts, Plan, RoomName }
import ./regions
import ./repainted

pub type Tool = inspect | room | wall | door | exit | area | fill | erase

pub data Stroke { tool: Tool, use: Use, from: Square, to: Square }

// The tiles that a stroke lays down.
pub fn Stroke.tiles(self, painted: Floor) -> Map<Square, Tile> {
  match @tool {
    :inspect => Map()
    :room => room_tiles(@from, @to, @use, painted)
    :wall => all_of(:wall, grid.line(@from, @to))
    :door => all_of(:door, grid.line(@from, squared_up(@from, @to)))
    :exit => all_of(:exit, grid.line(@from, squared_up(@from, @to)))
    :area => all_of(:room(@use), box(@from, @to))
    :fill => all_of(:room(@use), fillable(@to, painted))
    :erase => all_of(:outside, box(@from, @to))
  }
}

fn all_of(tile: Tile, squares: [Square]) -> Map<Square, Tile> {
  Map.of(squares, square => (square, tile))
}

// The wall leaves doors and exits alone, so that a room can be drawn against another.
fn room_tiles(from: Square, to: Square, use: Use, painted: Floor) -> Map<Square, Tile> {
  var tiles = Map<Square, Tile>()
  for square in box(from, to) {
    is_edge =
      [from, to].any(end => column_of(end) == column_of(square) or row_of(end) == row_of(square))
    if not is_edge {
      tiles[square] = :room(use)
    } else if painted.at(square) is not :door | :exit {
      tiles[square] = :wall
    }
  }

  tiles
}

// A room, or empty space that's closed in. Space that's open to the paper's edge isn't filled.
fn fillable(start: Square, painted: Floor) -> List<Square> {
  if painted.at(start) is :wall | :door | :exit { return [] }
  region = regions.region_around(painted, start)
  is_open = region.any(square => grid.sides.any(side => grid.neighbor(square, side) is none))
  if painted.at(start) == :outside and is_open { [] } else { region }
}

fn box(from: Square, to: Square) -> List<Square> {
  var squares = List<Square>()
  for row in min(row_of(from), row_of(to))..=max(row_of(from), row_of(to)) {
    for column in min(column_of(from), column_of(to))..=max(column_of(from), column_of(to)) {
      squares.push(square_at(column, row))
    }
  }

  squares
}

// Moves `to` into the row or the column of `from`, whichever is nearer.
fn squared_up(from: Square, to: Square) -> Square {
  is_level = (column_of(to) - column_of(from)).abs() >= (row_of(to) - row_of(from)).abs()
  if is_level {
    square_at(column_of(to), row_of(from))
  } else {
    square_at(column_of(from), row_of(to))
  }
}

// How many squares across and down the stroke is. A room is measured inside its walls.
pub fn Stroke.extent(self) -> (Int, Int) {
  end = if @tool is :door | :exit { squared_up(@from, @to) } else { @to }
  walls = if @tool == :room { 2 } else { 0 }
  across = (column_of(end) - column_of(@from)).abs() + 1
  down = (row_of(end) - row_of(@from)).abs() + 1
  (max(across - walls, 0), max(down - walls, 0))
}

pub fn apply(edit target: Plan, stroke: Stroke) {
  before = copy target.floor
  for square, tile in stroke.tiles(before) { target.floor.paint(square, tile) }
  after = copy target.floor
  target.room_names = target.room_names.filter_map(name => followed(name, before, after))
  target.counts = Counts(repainted.counts_kept(target.counts, before, after))

  // A width that was measured for one opening says nothing about a repainted one.
  target.widths.retain(width => {
    first = width.squares.first() else return false
    after.at(first) == before.at(first) and regions.region_around(after, first) == width.squares
  })
}

// A name moves to what's left of its room when its own square is painted over.
fn followed(name: RoomName, before: Floor, after: Floor) -> RoomName? {
  if after.at(name.square) == before.at(name.square) { return name }
  room = regions.region_around(before, name.square)
  if room.first_where(square => after.at(square) == before.at(square)) is some(square) {
    return RoomName { ..name, square }
  }

  if after.at(name.square) is :room(_) { name } else { none }
}
