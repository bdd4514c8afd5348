// A slow, plain model of the check, written from README.md. It has its own geometry, and calls none
// of the rules.
import ./floor { Floor, Tile }

// The painted squares. A square's number is 72 times its row, plus its column.
pub type Tiles = Map<Int, Tile>

pub fn tiles_of(floor: Floor, walled: [Int] = []) -> Tiles {
  var tiles = Tiles()
  for square, tile in floor.tiles {
    if tile is not :outside | :wall and not walled.has(square) { tiles[square] = tile }
  }

  tiles
}

// Where someone can step, and how far that is in thousandths of a square.
fn steps(tiles: Tiles, from: Int) -> List<(Int, Int)> {
  var found = List<(Int, Int)>()
  for across in -1..=1 {
    for down in -1..=1 {
      to = from + down * 72 + across
      if to == from or not 0 <= from % 72 + across < 72 or not tiles.has(to) { continue }
      if across == 0 or down == 0 {
        found.push((to, 1000))
      } else if [from + across, from + down * 72].all(it => tiles.get(it) is some(:room(_))) {
        found.push((to, 1415))
      }
    }
  }

  found
}

// The length of the shortest walk from each square that has one, nearest first.
pub fn lengths(tiles: Tiles) -> Map<Int, Int> {
  var settled = Map<Int, Int>(), offered = Map<Int, Int>()
  for square, tile in tiles {
    if tile == :exit { offered[square] = 0 }
  }

  while offered.keys().min_by(square => offered[square]) is some(nearest) {
    length = offered.swap_remove(nearest) else panic("it was just found")
    settled[nearest] = length
    for (to, step) in steps(tiles, nearest) {
      if not settled.has(to) {
        offered[to] = min(length + step, offered.get(to) else length + step)
      }
    }
  }

  settled
}

// A tie between walks may go either way. So this gives how many people have to use the opening,
// since all their shortest walks do, and how many could.
pub fn load_between(tiles: Tiles, opening: [Int], people: [Int]) -> (Int, Int) {
  walks = lengths(tiles)
  var have_to = Set<Int>(), could = Set<Int>()
  for square, length in walks {
    onward = steps(tiles, square).filter(((to, step)) => walks[to] + step == length).map(it => it.0)
    if opening.has(square) or length > 0 and onward.all(to => have_to.has(to)) {
      have_to.add(square)
    }

    if opening.has(square) or onward.any(to => could.has(to)) { could.add(square) }
  }

  (people.count(square => have_to.has(square)), people.count(square => could.has(square)))
}

// The joined patches of one tile, each in reading order, and ordered by their first squares.
pub fn patches(tiles: Tiles, is_wanted: fn(Tile) -> Bool) -> List<List<Int>> {
  var found = List<List<Int>>()
  for start, tile in tiles {
    if not is_wanted(tile) or found.any(patch => patch.has(start)) { continue }
    var patch: List<Int> = [start]
    while tiles.keys().first_where(it => joins(tiles, patch, it)) is some(next) { patch.push(next) }
    found.push(patch.sorted())
  }

  found
}

fn joins(tiles: Tiles, patch: [Int], square: Int) -> Bool {
  if patch.has(square) or tiles[square] != tiles[patch[0]] { return false }
  patch.any(other => {
    apart = (square % 72 - other % 72).pow(2) + (square / 72 - other / 72).pow(2)
    is_one_doorway = tiles[square] == :door and steps(tiles, square).any(it => it.0 == other)
    apart == 1 or apart == 2 and (tiles[square] == :exit or is_one_doorway)
  })
}

// The people who have a way out, and lose it if these squares are walled up.
pub fn stranded(floor: Floor, closed: [Int], people: [Int]) -> List<Int> {
  (before, after) = (lengths(tiles_of(floor)), lengths(tiles_of(floor, walled: closed)))
  people.filter(square => before.has(square) and not after.has(square) and not closed.has(square))
}

// A line from wall to wall, and its width in millimeters.
pub data Span { squares: List<Int>, width: Int }

fn is_wall(tiles: Tiles, x: Int, y: Int) -> Bool { not 0 <= x < 72 or not tiles.has(y * 72 + x) }

// At each step between two walls, the one or two squares that are nearest to the line.
data Line { one: (Int, Int), other: (Int, Int), width: Int, steps: List<List<Int>> }

// The gaps whose loads are judged, over floor or over floor and doors.
pub fn wall_to_wall(tiles: Tiles, millimeters: Int) -> List<Span> {
  lines(tiles, millimeters)
    .map(line => Span { squares: line.steps.flat_map(step => step), width: line.width })
    .filter(span => span.squares.any(it => tiles[it] != :door))
}

// A gap that's one square thick, and the squares from which people must cross it.
pub data Crossing { span: Span, behind: Set<Int> }

pub fn crossings(tiles: Tiles, millimeters: Int) -> List<Crossing> {
  var found = List<Crossing>()
  with_way_out = lengths(tiles).keys()
  for line in lines(tiles, millimeters) {
    for squares in Set.of([line.steps.map(it => it[0]), line.steps.map(it => it[it.size - 1])]) {
      if squares.all(it => tiles[it] == :door) { continue }
      free = out_without_crossing(tiles, line, squares)
      behind = Set.of(with_way_out.filter(it => not free.has(it) and not squares.has(it)))
      found.push(Crossing { span: Span { squares, width: line.width }, behind })
    }
  }

  found
}

// Walks back from the exits. Whoever steps onto the line may go along it, but has to step off it on
// the same side.
fn out_without_crossing(tiles: Tiles, line: Line, squares: [Int]) -> Set<Int> {
  from = (2 * line.one.0, 2 * line.one.1)
  to = (2 * line.other.0, 2 * line.other.1)
  sides = Map.of(tiles.keys(), it => (it, off_line((it % 72, it / 72), from, to) > 0))
  var waiting = tiles.keys().filter(it => tiles[it] == :exit).map(it => (it, sides[it]))
  var seen = Set.of(waiting)
  while waiting.pop() is some((here, side)) {
    beside = steps(tiles, here).filter(it => it.1 == 1000).map(it => it.0)
    for next in if squares.has(here) { beside + squares } else { beside } {
      if squares.has(here) and not squares.has(next) and sides[next] != side { continue }
      onward = (next, if squares.has(next) { side } else { sides[next] })
      if seen.has(onward) { continue }
      seen.add(onward)
      waiting.push(onward)
    }
  }

  Set.of(tiles.keys().filter(it => seen.has((it, sides[it]))))
}

// Every line of up to 3 m from wall to wall, on a floor in the paper's top left corner. One that
// slants is measured where its two walls come closest.
fn lines(tiles: Tiles, millimeters: Int) -> List<Line> {
  var walls = List<(Int, Int)>(), found = List<Line>()
  for y in -1..=9 {
    for x in -1..=14 {
      if is_wall(tiles, x, y) { walls.push((x, y)) }
    }
  }

  openings = patches(tiles, tile => tile is :door | :exit)
  for at, (x, y) in walls {
    for (u, v) in walls[at + 1..] {
      squared = [u - x, v - y].sum(apart => (max(apart.abs() - 1, 0) * millimeters).pow(2))
      if not 0 < squared <= 3000 * 3000 { continue }
      is_slanting = u != x and v != y
      if is_slanting and not are_closest(tiles, (x, y), (u, v)) { continue }
      if is_slanting and openings.any(it => is_just_between(it, (x, y), (u, v))) { continue }
      between = line_between(tiles, (x, y), (u, v)) else continue
      var width = 50
      while width * width < squared { width += 50 }
      found.push(Line { one: (x, y), other: (u, v), width, steps: between })
    }
  }

  found
}

// It joins the walls' middles if it can, and else their nearest corners, which are half a square
// in.
fn line_between(tiles: Tiles, one: (Int, Int), other: (Int, Int)) -> List<List<Int>>? {
  ((x, y), (u, v)) = (one, other)
  (right, down) = ((u - x).clamp(-1, 1), (v - y).clamp(-1, 1))
  var box = List<(Int, Int)>()
  for across in 0..=(u - x).abs() {
    for along in 0..=v - y { box.push((x + across * right, y + along * down)) }
  }

  for inset in [0, 1] {
    from = (2 * x + inset * right, 2 * y + inset * down)
    to = (2 * u - inset * right, 2 * v - inset * down)
    nearest = List.filled_by(steps_apart(one, other) - 1, step => {
      abreast = box.filter(
        it => step + 1 == if v - y > (u - x).abs() { it.1 - y } else { (it.0 - x).abs() }
      )
      least = abreast.map(it => off_line(it, from, to).abs()).min()
      abreast.filter(it => off_line(it, from, to).abs() == least)
    })

    if nearest.any(step => step.any(it => is_wall(tiles, it.0, it.1))) { continue }
    floor = nearest.map(step => step.map(it => it.1 * 72 + it.0).filter(it => tiles[it] != :exit))
    if floor.all(step => not step.is_empty()) { return floor }
  }

  none
}

// This grows with a square's distance from a line, and changes sign across it. The line's ends are
// in half squares.
fn off_line(square: (Int, Int), from: (Int, Int), to: (Int, Int)) -> Int {
  (2 * square.0 - from.0) * (to.1 - from.1) - (2 * square.1 - from.1) * (to.0 - from.0)
}

// Whether a door or an exit reaches from one wall to the other, and goes past neither.
fn is_just_between(opening: [Int], one: (Int, Int), other: (Int, Int)) -> Bool {
  [one, other].all(wall => {
    distances = opening.map(square => steps_apart((square % 72, square / 72), wall))
    distances.has(1) and distances.all(it => it < steps_apart(one, other))
  })
}

fn steps_apart(a: (Int, Int), b: (Int, Int)) -> Int { max((a.0 - b.0).abs(), (a.1 - b.1).abs()) }

fn is_floor(tiles: Tiles, x: Int, y: Int) -> Bool {
  not is_wall(tiles, x, y) and tiles[y * 72 + x] != :exit
}

// Neither wall goes on beside the same floor to a square that's nearer the other.
fn are_closest(tiles: Tiles, one: (Int, Int), other: (Int, Int)) -> Bool {
  for ((x, y), (u, v)) in [(one, other), (other, one)] {
    floor = touching((x, y)).filter(it => is_floor(tiles, it.0, it.1))
    for (column, row) in touching((x, y)) {
      is_nearer = (column - u).pow(2) + (row - v).pow(2) < (x - u).pow(2) + (y - v).pow(2)
      goes_on = is_wall(tiles, column, row) and floor.any(it => steps_apart(it, (column, row)) == 1)
      if is_nearer and goes_on { return false }
    }
  }

  true
}

fn touching(spot: (Int, Int)) -> List<(Int, Int)> {
  [-1, 0, 1].flat_map(across => [-1, 0, 1].map(down => (spot.0 + across, spot.1 + down)))
}

// Whether the walk sets foot on the line, or steps diagonally between two of its squares.
pub fn crosses(walk: [Int], line: [Int]) -> Bool {
  for at, here in walk {
    next = walk.get(at + 1) else here
    if line.has(here / 72 * 72 + next % 72) and line.has(next / 72 * 72 + here % 72) { return true }
    if line.has(here) { return true }
  }

  false
}
