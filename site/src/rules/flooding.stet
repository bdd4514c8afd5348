// Spreading from square to square, as water would.
import ./grid { Direction, Square, square_count }

pub spec fn is_next_to(from: Square, to: Square, directions: [Direction]) -> Bool {
  any direction in directions { grid.neighbor(from, direction) == to }
}

pub proof fn next_to_is_touching(a: Square, b: Square) {
  claim is_next_to(a, b, Direction.all) == grid.are_touching(a, b)
  claim is_next_to(a, b, grid.sides) == (grid.are_touching(a, b) and not grid.is_diagonal(a, b))
}

// Each square after the first `count` is a step from one that comes before it.
pub spec fn spreads(
  reached: [Square],
  count: Size,
  directions: [Direction],
  can_step: fn(Square, Square) -> Bool,
) -> Bool {
  every i in count..reached.size {
    any j in 0..i {
      is_next_to(reached[j], reached[i], directions) and can_step(reached[j], reached[i])
    }
  }
}

// The squares that can be reached from `starts`, which are among them.
pub fn flood(
  starts: [Square],
  directions: [Direction],
  can_step: fn(Square, Square) -> Bool,
) -> List<Square> {
  claim starts.is_prefix_of(result) and spreads(result, starts.size, directions, can_step)
  claim if starts.all_distinct(square => square) { result.all_distinct(square => square) }

  // It only stops where it can't go on.
  claim every from in result {
    every to: Square {
      if is_next_to(from, to, directions) and can_step(from, to) { result.has(to) }
    }
  }

  var reached: List<Square> = starts, is_reached = List.filled(square_count, false)
  for at, start in starts {
    invariant every square: Square { is_reached[square] == starts[..at].has(square) }

    is_reached[start] = true
  }

  var visited = 0
  while visited < reached.size {
    invariant every square: Square { is_reached[square] == reached.has(square) }
    invariant spreads(reached, starts.size, directions, can_step)
    invariant if starts.all_distinct(square => square) { reached.all_distinct(square => square) }
    invariant every from in reached[..visited] {
      every to: Square {
        if is_next_to(from, to, directions) and can_step(from, to) { reached.has(to) }
      }
    }

    spec before = reached
    for at, direction in directions {
      invariant before.is_prefix_of(reached)
      invariant every square: Square { is_reached[square] == reached.has(square) }
      invariant spreads(reached, starts.size, directions, can_step)
      invariant if starts.all_distinct(square => square) { reached.all_distinct(square => square) }
      invariant every tried in directions[..at] {
        if grid.neighbor(reached[visited], tried) is some(to) and can_step(reached[visited], to) {
          reached.has(to)
        }
      }

      next = grid.neighbor(reached[visited], direction) else continue
      if is_reached[next] or not can_step(reached[visited], next) { continue }
      prove is_next_to(reached[visited], next, directions)

      is_reached[next] = true
      reached.push(next)
    }

    visited += 1
  }

  reached
}
