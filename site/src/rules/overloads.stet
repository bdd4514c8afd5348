// Finds the gaps that are overloaded in one run, and leaves out those that another place speaks
// for.
import ./building { Building, Opening }
import ./crossings { load_on }
import ./gaps { Gap }
import ./grid { Square, square_count }
import ./headcount { goes_through, is_traffic_of }
import ./limits { PeopleLimit, Place }
import ./routes { Route, Routes }
import ./slanting_gaps
import ./straight_gaps

pub spec fn per_meter(people: Int, millimeters: Int) -> Int {
  (people * 1000 + millimeters - 1) / millimeters
}

pub spec fn crowding_at(opening: Opening, site: Building, found: Routes) -> Int {
  per_meter(site.occupants.count(it => goes_through(it, opening.squares, found)), opening.width())
}

// A door, an exit or one of the kept gaps has at least this many people per meter.
pub spec fn is_reached(figure: Int, kept: Map<Place, Int>, site: Building, found: Routes) -> Bool {
  (any exit in site.exits { crowding_at(exit, site, found) >= figure })
    or (any door in site.doors { crowding_at(door, site, found) >= figure })
    or any place, people in kept {
      place is :gap(_, _, width) and width > 0 and per_meter(people, width) >= figure
    }
}

pub spec fn are_true_loads(
  kept: Map<Place, Int>,
  gaps: [Gap],
  site: Building,
  found: Routes,
) -> Bool {
  every place, people in kept {
    any gap in gaps {
      gap.place() == place and people == load_on(gap.squares, site.occupants, found)
    }
  }
}

pub fn gaps_to_judge(site: Building) -> List<Gap> {
  claim straight_gaps.has_every_straight_one(result, site)

  straight = straight_gaps.find(site)
  proof straight_gaps.no_line_is_missed(straight, site)
  straight + slanting_gaps.for_loads(site)
}

// The people who go through a place. `last` has the squares on which they leave it.
data Crowd { last: List<Square>, people: Int, per_meter: Int }

// Returns how many people go through each gap that's kept.
pub fn find(
  gaps: [Gap],
  site: Building,
  found: Routes,
  traffic: [Int],
  limit: PeopleLimit,
) -> Map<Place, Int> {
  proved require is_traffic_of(traffic, site.occupants, found)
  claim are_true_loads(result, gaps, site, found)
  claim every gap in gaps {
    figure = per_meter(load_on(gap.squares, site.occupants, found), gap.width)
    figure <= limit or is_reached(figure, result, site, found)
  }

  over = worst_first(gaps, site, found, traffic, limit)
  var kept = Map<Place, Int>()
  if over.is_empty() { return kept }
  first = first_numbers(found, traffic)
  var told = (site.exits + site.doors).filter_map(opening => {
    crowd_over(limit, opening.squares, opening.width(), site, found, traffic)
  })

  for at, (gap, crowd) in over {
    invariant are_true_loads(kept, gaps, site, found)
    invariant every other in told { is_reached(other.per_meter, kept, site, found) }
    invariant every (_, done) in over[..at] { is_reached(done.per_meter, kept, site, found) }

    is_told = told.any(other => {
      other.per_meter >= crowd.per_meter and in_both(other, crowd, first, traffic) == crowd.people
    })

    if is_told { continue }
    told.push(crowd)
    kept[gap.place()] = crowd.people
  }

  kept
}

// The overloaded gaps, each after all those that could speak for it.
fn worst_first(
  gaps: [Gap],
  site: Building,
  found: Routes,
  traffic: [Int],
  limit: PeopleLimit,
) -> List<(Gap, Crowd)> {
  proved require is_traffic_of(traffic, site.occupants, found)
  claim every (gap, crowd) in result {
    gaps.has(gap)
      and crowd.people == load_on(gap.squares, site.occupants, found)
      and crowd.per_meter == per_meter(crowd.people, gap.width)
  }

  claim every gap in gaps {
    per_meter(load_on(gap.squares, site.occupants, found), gap.width) <= limit
      or any (listed, _) in result { listed == gap }
  }

  var over = List<(Gap, Crowd)>()
  for gap in gaps {
    ways = crossings.ways_through(gap.squares, found)
    prove site.occupants.count(it => goes_through(it, ways, found))
      == load_on(gap.squares, site.occupants, found)

    crowd = crowd_over(limit, ways, gap.width, site, found, traffic) else continue
    over.push((gap, crowd))
  }

  over.sorted_by(((gap, crowd)) => (-crowd.per_meter, -crowd.people, to_exit(gap, found)))
}

// The people who set foot on any of the squares, if they're too many for that width.
fn crowd_over(
  limit: PeopleLimit,
  squares: [Square],
  width: Int,
  site: Building,
  found: Routes,
  traffic: [Int],
) -> Crowd? {
  proved require is_traffic_of(traffic, site.occupants, found) and width > 0
  spec load = site.occupants.count(it => goes_through(it, squares, found))
  claim match result {
    some(crowd) => crowd.people == load and crowd.per_meter == per_meter(load, width)
    none => per_meter(load, width) <= limit
  }

  // Most places are within the limit even if people are counted on each square that they pass.
  proof headcount.crossings_add_up(site.occupants, found, squares, traffic)
  if squares.sum(square => traffic[square]) * 1000 <= limit * width { return none }

  busy = squares.filter(square => traffic[square] > 0)
  last = crossings.last_of(busy, found)
  prove every person in site.occupants {
    goes_through(person, busy, found) == goes_through(person, squares, found)
  }

  proof crossings.counts_each_once(site.occupants, last, busy, found)
  people = last.sum(square => traffic[square])
  figure = limits.people_per_meter(people, width)
  if figure > limit { Crowd { last, people, per_meter: figure } } else { none }
}

// Two slanting gaps may share their nearest square, and then the rest of them decide.
fn to_exit(gap: Gap, found: Routes) -> (Int, Int) {
  lengths = gap.squares.filter_map(square => found.at(square)?.length)
  (lengths.min() else panic("someone gets out through it"), lengths.sum())
}

// Numbers the people so that all who pass a square are in one unbroken range, and returns where
// each square's range starts. That can be done since routes join and never part.
fn first_numbers(found: Routes, traffic: [Int]) -> List<Int> {
  var busy = List<(Square, Route)>()
  for square in 0..square_count {
    if traffic[square] > 0 and found.at(square) is some(route) { busy.push((square, route)) }
  }

  busy.sort_by(((_, route)) => route.length)
  var first = List.filled(square_count, 0), unused = List.filled(square_count, 0), numbered = 0
  for (square, route) in busy {
    edit next_number = if route.length == 0 { numbered } else { unused[route.next] }
    first[square] = next_number
    next_number += traffic[square]
    unused[square] = first[square]
  }

  first
}

// How many people are in both crowds.
fn in_both(one: Crowd, other: Crowd, first: [Int], traffic: [Int]) -> Int {
  one.last.sum(a => other.last.sum(b => {
    max(min(first[a] + traffic[a], first[b] + traffic[b]) - max(first[a], first[b]), 0)
  }))
}
