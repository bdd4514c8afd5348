// A slow, plain model of the check, written from README.md. It has its own geometry, and calls none
// of the rules.
import ./floor { Floor, Tile }

// The painted squares. A square's number is 72 times its row, plus its column.
pub type Tiles = Map<Int, Tile>

pub fn tiles_of(floor: Floor, walled: [Int] = []) -> Tiles {
  var tiles = Tiles()
  for square, tile in floor.tiles {
    if tile is not :outside | :wall and not walled.has(square) { tiles[square] = tile }
  }

  tiles
}

// Where someone can step, and how far that is in thousandths of a square.
fn steps(tiles: Tiles, from: Int) -> List<(Int, Int)> {
  var found = List<(Int, Int)>()
  for across in -1..=1 {
    for down in -1..=1 {
      to = from + down * 72 + across
      if to == from or not 0 <= from % 72 + across < 72 or not tiles.has(to) { continue }
      if across == 0 or down == 0 {
        found.push((to, 1000))
      } else if [from + across, from + down * 72].all(it => tiles.get(it) is some(:room(_))) {
        found.push((to, 1415))
      }
    }
  }

  found
}

// The length of the shortest walk from each square that has one, nearest first.
pub fn lengths(tiles: Tiles) -> Map<Int, Int> {
  var settled = Map<Int, Int>(), offered = Map<Int, Int>()
  for square, tile in tiles {
    if tile == :exit { offered[square] = 0 }
  }

  while offered.keys().min_by(square => offered[square]) is some(nearest) {
    length = offered.swap_remove(nearest) else panic("it was just found")
    settled[nearest] = length
    for (to, step) in steps(tiles, nearest) {
      if not settled.has(to) {
        offered[to] = min(length + step, offered.get(to) else length + step)
      }
    }
  }

  settled
}

// A tie between walks may go either way. So this gives how many people have to use the opening,
// since all their shortest walks do, and how many could.
pub fn load_between(tiles: Tiles, opening: [Int], people: [Int]) -> (Int, Int) {
  walks = lengths(tiles)
  var have_to = Set<Int>(), could = Set<Int>()
  for square, length in walks {
    onward = steps(tiles, square).filter(((to, step)) => walks[to] + step == length).map(it => it.0)
    if opening.has(square) or length > 0 and onward.all(to => have_to.has(to)) {
      have_to.add(square)
    }

    if opening.has(square) or onward.any(to => could.has(to)) { could.add(square) }
  }

  (people.count(square => have_to.has(square)), people.count(square => could.has(square)))
}

// The joined patches of one tile, each in reading order, and ordered by their first squares.
pub fn patches(tiles: Tiles, is_wanted: fn(Tile) -> Bool) -> List<List<Int>> {
  var found = List<List<Int>>()
  for start, tile in tiles {
    if not is_wanted(tile) or found.any(patch => patch.has(start)) { continue }
    var patch: List<Int> = [start]
    while tiles.keys().first_where(it => joins(tiles, patch, it)) is some(next) { patch.push(next) }
    found.push(patch.sorted())
  }

  found
}

fn joins(tiles: Tiles, patch: [Int], square: Int) -> Bool {
  if patch.has(square) or tiles[square] != tiles[patch[0]] { return false }
  patch.any(other => {
    apart = (square % 72 - other % 72).pow(2) + (square / 72 - other / 72).pow(2)
    is_one_doorway = tiles[square] == :door and steps(tiles, square).any(it => it.0 == other)
    apart == 1 or apart == 2 and (tiles[square] == :exit or is_one_doorway)
  })
}

// The lines of floor along a row or a column that are at most 3 m from end to end.
pub fn gaps(tiles: Tiles, millimeters: Int) -> List<List<Int>> {
  var found = List<List<Int>>()
  for start in tiles.keys() {
    for stride in [1, 72] {
      if tiles.get(start - stride) is some(:room(_)) { continue }
      var line = List<Int>()
      while tiles.get(start + line.size * stride) is some(:room(_)) {
        line.push(start + line.size * stride)
      }

      if 0 < line.size * millimeters <= 3000 { found.push(line) }
    }
  }

  found
}

// Whether the squares go from one wall to another by the fewest steps, where those walls are
// `width` apart, to the next 50 mm.
pub fn spans(tiles: Tiles, squares: [Int], width: Int, millimeters: Int) -> Bool {
  if not squares.all(square => tiles.get(square) is some(:room(_) | :door)) { return false }
  for at in 1..squares.size {
    if not surrounding(squares[at - 1]).has(squares[at]) { return false }
  }

  for one in surrounding(squares[0]).filter(square => not tiles.has(square)) {
    for other in surrounding(squares[squares.size - 1]).filter(square => not tiles.has(square)) {
      clear = [one % 72 - other % 72, one / 72 - other / 72].map(apart => max(apart.abs() - 1, 0))
      squared = clear.sum(count => (count * millimeters).pow(2))
      if clear.max() == squares.size and (width - 50).pow(2) < squared <= width.pow(2) {
        return true
      }
    }
  }

  false
}

fn surrounding(square: Int) -> List<Int> {
  [-73, -72, -71, -1, 1, 71, 72, 73].map(offset => square + offset)
}

// The people who have a way out, and lose it if these squares are walled up.
pub fn stranded(floor: Floor, closed: [Int], people: [Int]) -> List<Int> {
  (before, after) = (lengths(tiles_of(floor)), lengths(tiles_of(floor, walled: closed)))
  people.filter(square => before.has(square) and not after.has(square) and not closed.has(square))
}
