import ./helpers/drafting { drawn }
import ./helpers/generators { jumbled }

test "a walk goes round a corner, and not across it" {
  routes = find(drawn("...#E\n..##.\n....."))
  corners = [(0, 0), (1, 1), (1, 2), (2, 2), (3, 2), (4, 2), (4, 1), (4, 0)]
  expect routes.at(0)?.length == 1415 + 6000
  expect routes.walk(0).size == corners.size
  expect routes.walk(square_at(1, 1)) == corners[1..].map(((column, row)) => square_at(column, row))
}

test "a diagonal wall has no gaps" {
  routes = find(drawn("..#.\n.#..\n#..E"))
  expect routes.at(square_at(1, 0)) is none and routes.at(square_at(0, 1)) is none
  expect routes.at(square_at(2, 1)) is not none
}

test "the nearest exit is the nearest on foot" {
  routes = find(drawn("E#...E\n.#.###\n...###"))
  expect routes.at(square_at(2, 0))?.end == square_at(5, 0)
  expect routes.at(square_at(1, 2))?.end == square_at(0, 0)
}

test "a walk doesn't wrap round the edge of the paper" {
  routes = find(drawn(" ".repeat(71) + "E\n."))
  expect routes.walk(square_at(0, 1)) == []
}

// A slow model with its own geometry, which tries every step again and again.
fn model_lengths(floor: Floor) -> Map<(Int, Int), Int> {
  var lengths = Map<(Int, Int), Int>(), open = Set<(Int, Int)>(), rooms = Set<(Int, Int)>()
  for y in 0..7 {
    for x in 0..9 {
      tile = floor.tiles[y * 72 + x]
      if tile == :exit { lengths[(x, y)] = 0 }
      if tile is :room(_) { rooms.add((x, y)) }
      if tile is not :wall { open.add((x, y)) }
    }
  }

  loop {
    before = copy lengths
    for (x, y), length in before {
      for (u, v) in open {
        apart = (x - u) * (x - u) + (y - v) * (y - v)
        is_clear = rooms.has((x, v)) and rooms.has((u, y))
        step = if apart == 1 { 1000 } else if apart == 2 and is_clear { 1415 } else { continue }
        lengths[(u, v)] = min(length + step, lengths.get((u, v)) else length + step)
      }
    }

    if lengths == before { return lengths }
  }
}

test "lengths match a slow model" (dice: [u8; 63]) {
  floor = jumbled(dice)
  (routes, expected) = (find(floor), model_lengths(floor))
  for y in 0..7 {
    for x in 0..9 {
      expect routes.at(square_at(x, y))?.length == expected.get((x, y))
    }
  }
}
