// Finds the gaps that are overloaded in one run, and leaves out those that another place speaks
// for.
import ./building { Opening }
import ./crossings
import ./grid { Square, square_count }
import ./lines { Gap }
import ./routes { Routes }
import ./limits

pub data GapLoad { gap: Gap, people: Int }

// The people who go through a place. `last` has the squares on which they leave it.
data Crowd { last: List<Square>, people: Int, per_meter: Int }

// `traffic` has how many people pass each square.
pub fn find(
  gaps: [Gap],
  openings: [Opening],
  found: Routes,
  traffic: [Int],
  limit: Int,
) -> List<GapLoad> {
  var over = List<(Gap, Crowd)>()
  for gap in gaps {
    ways = crossings.ways_through(gap.squares, found)
    if crowd_over(limit, ways, gap.width, found, traffic) is some(crowd) { over.push((gap, crowd)) }
  }

  if over.is_empty() { return [] }

  // Whatever could speak for a gap then comes before it.
  over.sort_by(((gap, crowd)) => (-crowd.per_meter, -crowd.people, to_exit(gap, found)))
  first = first_numbers(found, traffic)
  var told = openings.filter_map(it => crowd_over(limit, it.squares, it.width(), found, traffic))
  var kept = List<GapLoad>()
  for (gap, crowd) in over {
    is_told = told.any(other => {
      other.per_meter >= crowd.per_meter and in_both(other, crowd, first, traffic) == crowd.people
    })

    if is_told { continue }
    told.push(crowd)
    kept.push(GapLoad { gap, people: crowd.people })
  }

  kept
}

fn crowd_over(limit: Int, squares: [Square], width: Int, found: Routes, traffic: [Int]) -> Crowd? {
  // Most places are within the limit even if people are counted on each square that they pass.
  if squares.sum(square => traffic[square]) * 1000 <= limit * width { return none }
  last = crossings.last_of(squares.filter(square => traffic[square] > 0), found)
  people = last.sum(square => traffic[square])
  per_meter = limits.people_per_meter(people, width)
  if per_meter > limit { Crowd { last, people, per_meter } } else { none }
}

// Two slanting gaps may share their nearest square, and then the rest of them decide.
fn to_exit(gap: Gap, found: Routes) -> (Int, Int) {
  lengths = gap.squares.filter_map(square => found.at(square)?.length)
  (lengths.min() else panic("someone gets out through it"), lengths.sum())
}

// Numbers the people so that all who pass a square are in one unbroken range, and returns where
// each square's range starts. That can be done since routes join and never part.
fn first_numbers(found: Routes, traffic: [Int]) -> List<Int> {
  var busy = List<(Square, routes.Route)>()
  for square in 0..square_count {
    if traffic[square] > 0 and found.at(square) is some(route) { busy.push((square, route)) }
  }

  busy.sort_by(((_, route)) => route.length)
  var first = List.filled(square_count, 0), unused = List.filled(square_count, 0), numbered = 0
  for (square, route) in busy {
    edit next_number = if route.length == 0 { numbered } else { unused[route.next] }
    first[square] = next_number
    next_number += traffic[square]
    unused[square] = first[square]
  }

  first
}

// How many people are in both crowds.
fn in_both(one: Crowd, other: Crowd, first: [Int], traffic: [Int]) -> Int {
  one.last.sum(a => other.last.sum(b => {
    max(min(first[a] + traffic[a], first[b] + traffic[b]) - max(first[a], first[b]), 0)
  }))
}
