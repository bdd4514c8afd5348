// What a gap is. straight_gaps.stet finds those along a row or a column, and slanting_gaps.stet
// finds the rest.
import ./flooding { is_next_to }
import ./floor { Floor }
import ./grid { Spot, Square, column_of, row_of }
import ./limits { Place }

// A gap is at most this many millimeters from wall to wall.
pub const widest_gap = 3000

// A line `from` one wall `to` another, at any angle. Doors may fill part of it, but not all. `room`
// is one that it's in, and `width` is in millimeters.
pub data Gap { room: Size, squares: List<Square>, width: Int, from: Spot, to: Spot }
  where width > 0 and is_by_the_paper(from) and is_by_the_paper(to)

// The paper's edge counts as a wall, which is just off it.
fn is_by_the_paper(spot: Spot) -> Bool {
  -1 <= spot.column <= grid.columns and -1 <= spot.row <= grid.rows
}

pub fn Gap.place(self) -> Place { :gap(@room, @squares, @width) }

// As seen from the gap's first wall.
pub type Side = left | right

pub fn Gap.side_of(self, square: Square) -> Side {
  (across, down) = (column_of(square) - @from.column, row_of(square) - @from.row)
  if across * (@to.row - @from.row) > down * (@to.column - @from.column) { :left } else { :right }
}

// It's one straight step from the gap to the square.
pub spec fn Gap.is_beside(self, square: Square, floor: Floor) -> Bool {
  floor.at(square).is_walkable()
    and not @squares.has(square)
    and any on in @squares { is_next_to(on, square, grid.sides) }
}

pub fn Gap.beside(self, floor: Floor) -> List<Square> {
  claim every square: Square { result.has(square) == @is_beside(square, floor) }

  var found = List<Square>()
  for at, on in @squares {
    invariant every square: Square {
      found.has(square)
        == (floor.at(square).is_walkable()
          and not @squares.has(square)
          and any done in @squares[..at] { is_next_to(done, square, grid.sides) })
    }

    next = grid.sides.filter_map(side => grid.neighbor(on, side))
    found.append(next.filter(square => floor.at(square).is_walkable() and not @squares.has(square)))
  }

  found
}
