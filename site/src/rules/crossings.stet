// Counts the people who cross a line, without following each of them.
import ./grid { Square, column_of, row_of, square_at, square_count }
import ./headcount { goes_through }
import ./occupants { Occupant }
import ./routes { Routes }

part proofs/crossings

// The step goes diagonally between two squares that touch at a corner.
pub spec fn steps_between(from: Square, to: Square, a: Square, b: Square) -> Bool {
  grid.is_diagonal(a, b)
    and (column_of(from) == column_of(a)
        and row_of(from) == row_of(b)
        and column_of(to) == column_of(b)
        and row_of(to) == row_of(a)
      or column_of(from) == column_of(b)
        and row_of(from) == row_of(a)
        and column_of(to) == column_of(a)
        and row_of(to) == row_of(b))
}

// The square is on the line, or its route steps between two squares that are.
pub spec fn is_way_through(square: Square, line: [Square], found: Routes) -> Bool {
  line.has(square)
    or found.at(square) is some(route)
      and any i in 1..line.size { steps_between(square, route.next, line[i - 1], line[i]) }
}

// The people whose routes start on the line or cross it, each counted once.
pub spec fn load_on(line: [Square], people: [Occupant], found: Routes) -> Int {
  people.count(person => {
    any square: Square {
      found.passes(person.square, square) and is_way_through(square, line, found)
    }
  })
}

pub fn ways_through(line: [Square], found: Routes) -> List<Square> {
  claim every square: Square { result.has(square) == is_way_through(square, line, found) }

  var ways: List<Square> = line
  for i in 1..line.size {
    invariant every square: Square {
      if is_way_through(square, line[..min(i, line.size)], found) { ways.has(square) }
    }

    (a, b) = (line[i - 1], line[i])
    if not grid.is_diagonal(a, b) { continue }
    (one, other) = (square_at(column_of(a), row_of(b)), square_at(column_of(b), row_of(a)))
    if found.at(one)?.next == other { ways.push(one) }
    if found.at(other)?.next == one { ways.push(other) }
  }

  ways
}

pub spec fn is_last(square: Square, squares: [Square], found: Routes) -> Bool {
  squares.has(square)
    and every other in squares { other == square or not found.passes(square, other) }
}

// Those of the squares from which the route meets no other. Whoever sets foot on any of the squares
// passes just one of these, so their traffic counts each person once.
pub fn last_of(squares: [Square], found: Routes) -> List<Square> {
  claim result.all_distinct(square => square)
  claim every square: Square { result.has(square) == is_last(square, squares, found) }

  var last = List<Square>()
  for square in squares {
    if last.has(square) { continue }
    if squares.all(other => other == square or not found.leads_to(square, other)) {
      last.push(square)
    }
  }

  last
}
