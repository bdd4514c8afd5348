// The tests' own geometry, for turning a floor and measuring across it.
import ../floor { Floor }
import ../grid { Column, Row, Scale, Square }
import ../plan { Plan }

// The model knows squares only as numbers.
pub fn numbers(squares: [Square]) -> List<Int> { squares.map(square => Int(square)) }

// One of the eight ways to lay a floor on the paper. Only its first 48 columns can be turned.
pub data Turn { is_on_its_side: Bool, is_mirrored: Bool, is_upside_down: Bool }

pub const as_it_is = Turn { is_on_its_side: false, is_mirrored: false, is_upside_down: false }

pub fn Turn.of(self, square: Square) -> Square {
  var column = Int(square % 72), row = Int(square / 72)
  if @is_on_its_side { (column, row) = (row, column) }
  if @is_mirrored { column = 71 - column }
  if @is_upside_down { row = 47 - row }
  grid.square_at(Column(column), Row(row))
}

pub fn turned(source: Plan, turn: Turn) -> Plan {
  var result = Plan { ..source, floor: Floor(), widths: [] }
  for square, tile in source.floor.tiles {
    if tile != :outside { result.floor.paint(turn.of(square), tile) }
  }

  for width in source.widths {
    result.set_width(width.squares.map(square => turn.of(square)).sorted(), width.millimeters)
  }

  result
}

// By Pythagoras, the millimeters between two corners that are this many squares apart, rounded up
// to the next 50.
pub fn width_across(across: Int, down: Int, scale: Scale) -> Int {
  var width = 50
  while width.pow(2) < (across.pow(2) + down.pow(2)) * scale.millimeters.pow(2) { width += 50 }

  width
}
