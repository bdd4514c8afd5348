// Counts the people who cross a line, without following each of them.
import ./grid { Square, column_of, row_of, square_at }
import ./headcount { goes_through }
import ./routes { Routes }

// The line's squares, and those from which a route steps diagonally between two of them.
pub fn ways_through(line: [Square], found: Routes) -> List<Square> {
  var ways: List<Square> = line
  for i in 1..line.size {
    (a, b) = (line[i - 1], line[i])
    if not grid.is_diagonal(a, b) { continue }
    (one, other) = (square_at(column_of(a), row_of(b)), square_at(column_of(b), row_of(a)))
    if found.at(one)?.next == other { ways.push(one) }
    if found.at(other)?.next == one { ways.push(other) }
  }

  ways
}

// Those of the squares from which the route meets no other.
pub fn last_of(squares: [Square], found: Routes) -> List<Square> {
  squares.filter(
    square => not squares.any(other => other != square and found.leads_to(square, other))
  )
}
