// Finds the places where people depend on one passage, by seeing who is cut off without it.
import ./building { Building }
import ./corridors { Corridors }
import ./crossings
import ./dependence { must_cross }
import ./flooding { flood }
import ./floor { Floor }
import ./gaps { Gap }
import ./grid { Square, marked, square_count }
import ./headcount
import ./limits { Place }
import ./routes { Routes }
import ./slanting_gaps
import ./straight_gaps { is_straight_gap }

part proofs/passages

// `cut_off` has the squares that have no way out but through this passage, and `dependents` is the
// number of people on them. Someone who stands in the passage isn't behind it.
pub data Passage { place: Place, squares: List<Square>, cut_off: List<Square>, dependents: Int }

// These are the routes with those squares walled up.
pub spec fn is_closed_in(squares: [Square], site: Building, after: Routes) -> Bool {
  every square: Square {
    after.floor.at(square) == if squares.has(square) { :wall } else { site.floor.at(square) }
  }
}

pub spec fn is_stranded(square: Square, open: Routes, after: Routes) -> Bool {
  open.at(square) is not none and after.at(square) is none and after.floor.at(square) != :wall
}

// A door or an exit cuts off just the squares that have a route, and would have none if it were
// closed. A gap cuts off just those from which people must cross it.
pub spec fn Passage.is_true_to(self, site: Building, open: Routes) -> Bool {
  @dependents == site.occupants.count(person => @cut_off.has(person.square))
    and if @place is :gap(_, _, _) {
      any gap: Gap { @is_at(gap, open) }
    } else {
      every after: Routes {
        if is_closed_in(@squares, site, after) {
          every square: Square { @cut_off.has(square) == is_stranded(square, open, after) }
        }
      }
    }
}

pub spec fn Passage.is_at(self, gap: Gap, open: Routes) -> Bool {
  @place == gap.place()
    and @squares == gap.squares
    and every square: Square { @cut_off.has(square) == must_cross(square, gap, open) }
}

// The exits come first, and then the doors.
pub spec fn has_every_opening(found: [Passage], site: Building) -> Bool {
  found.size >= site.exits.size + site.doors.size
    and (every index, exit in site.exits {
      found[index].place == :exit(index) and found[index].squares == exit.squares
    })
    and every index, door in site.doors {
      passage = found[site.exits.size + index]
      passage.place == :door(index) and passage.squares == door.squares
    }
}

// If more than `limit` people must cross the gap, then they're all behind one of these.
pub spec fn is_spoken_for(
  gap: Gap,
  found: [Passage],
  site: Building,
  open: Routes,
  limit: Int,
) -> Bool {
  site.occupants.count(person => must_cross(person.square, gap, open)) <= limit
    or any passage in found { passage.speaks_for(gap, site, open) }
}

pub spec fn Passage.speaks_for(self, gap: Gap, site: Building, open: Routes) -> Bool {
  every person in site.occupants {
    if must_cross(person.square, gap, open) { @cut_off.has(person.square) }
  }
}

pub spec fn misses_no_gap(found: [Passage], site: Building, open: Routes, limit: Int) -> Bool {
  every gap: Gap {
    if is_straight_gap(gap, site) { is_spoken_for(gap, found, site, open, limit) }
  }
}

// Returns every exit and door, and the gaps on which more than `limit` people depend. `open` has
// the routes with nothing blocked.
pub fn find(site: Building, open: Routes, limit: Int) -> List<Passage> {
  proved require is_closed_in([], site, open)
  claim has_every_opening(result, site) and misses_no_gap(result, site, open, limit)
  claim every passage in result { passage.is_true_to(site, open) }

  var found = List<Passage>()
  for index, exit in site.exits { found.push(close(site, open, :exit(index), exit.squares)) }
  for index, door in site.doors { found.push(close(site, open, :door(index), door.squares)) }

  // A corridor is a long row of gaps, so only the first that speaks for its people is kept.
  over = all_gaps_over(limit, site, open)
  narrow = corridors.find(site, over.flat_map(gap => gap.squares))
  for at, gap in over {
    invariant every done in over[..at] {
      any other in found { is_behind(other, done, site) }
    }

    if not is_left_out(gap, found, narrow, site) { found.push(gap) }
  }

  found
}

// A gap is left out if a listed passage speaks for all its people. If the gap is a corridor's cross
// section, that passage has to be on the same corridor, so that each corridor is listed. For the
// rest, which slant or are partly a door, any will do, since the gaps along a slanting corridor
// needn't touch.
fn is_left_out(gap: Passage, listed: [Passage], narrow: Corridors, site: Building) -> Bool {
  claim if result {
    any other in listed { is_behind(other, gap, site) }
  }

  if not narrow.has_cross_section(gap.squares) {
    return listed.any(other => covers(other, gap, site))
  }

  is_on_it = marked(narrow.around(gap.squares, site.floor))
  listed.any(other => other.squares.any(square => is_on_it[square]) and covers(other, gap, site))
}

// Every gap on which more than `limit` people depend, including those that another speaks for.
pub fn all_gaps_over(limit: Int, site: Building, open: Routes) -> List<Passage> {
  proved require is_closed_in([], site, open)
  claim misses_no_gap(result, site, open, limit)
  claim every passage in result { passage.is_true_to(site, open) }

  // Whoever must cross a gap walks through it, so a quiet one needn't be tried.
  traffic = headcount.count_traffic(site.occupants, open)
  over = straight_over(limit, site, open, traffic) + slanting_over(limit, site, open, traffic)
  by_rank(over, open)
}

fn cross(gap: Gap, site: Building, open: Routes) -> Passage {
  claim result.is_at(gap, open) and result.is_true_to(site, open)

  counted(gap.place(), gap.squares, dependence.behind(gap, open), site)
}

fn counted(place: Place, squares: [Square], take cut_off: List<Square>, site: Building) -> Passage {
  is_cut_off = marked(cut_off)
  dependents = site.occupants.count(person => is_cut_off[person.square])
  Passage { place, squares, cut_off, dependents }
}

fn close(site: Building, open: Routes, place: Place, squares: [Square]) -> Passage {
  proved require place is :exit(_) | :door(_)
  claim result.place == place and result.squares == squares and result.is_true_to(site, open)

  closed = site.floor.walled_off(squares)
  has_way_out = marked(reach_from_exits(site, closed))
  var cut_off = List<Square>()
  for square in 0..square_count {
    invariant every other: Square {
      cut_off.has(other)
        == (other < square
          and not has_way_out[other]
          and closed.at(other) != :wall
          and open.at(other) is not none)
    }

    if has_way_out[square] or closed.at(square) == :wall { continue }
    if open.at(square) is not none { cut_off.push(square) }
  }

  counted(place, squares, cut_off, site)
}

// Diagonal steps can be left out, since two straight ones can always take the place of one.
fn reach_from_exits(site: Building, closed: Floor) -> List<Square> {
  proved require every square: Square {
    if closed.at(square) == :exit { site.floor.at(square) == :exit }
  }

  claim every after: Routes {
    if every square: Square { after.floor.at(square) == closed.at(square) } {
      every square: Square { result.has(square) == (after.at(square) is not none) }
    }
  }

  starts = site.exits.flat_map(exit => exit.squares).filter(square => closed.at(square) == :exit)
  prove every square: Square { starts.has(square) == (closed.at(square) == :exit) } by {
    if closed.at(square) == :exit and site.exit_regions.index_at(square) is some(exit) {
      prove site.exits[exit].squares.has(square)
    }
  }

  reached = flood(starts, grid.sides, (_, square) => closed.at(square).is_walkable())
  prove every after: Routes {
    if every square: Square { after.floor.at(square) == closed.at(square) } {
      every square: Square { reached.has(square) == (after.at(square) is not none) }
    }
  } by {
    the_reached_have_routes(after, reached, starts.size)
    prove every square: Square {
      if after.at(square) is not none { reached.has(square) }
    } by {
      a_route_is_reached(after, reached, square)
    }
  }

  reached
}

fn straight_over(limit: Int, site: Building, open: Routes, traffic: [Int]) -> List<Passage> {
  proved require headcount.is_traffic_of(traffic, site.occupants, open)
  claim every passage in result { passage.is_true_to(site, open) }
  claim misses_no_gap(result, site, open, limit)

  straight = straight_gaps.find(site)
  var over = List<Passage>()
  for at, gap in straight {
    invariant every done in straight[..at] { is_spoken_for(done, over, site, open, limit) }

    proof dependence.dependents_make_traffic(gap, site, open, traffic)
    if gap.squares.sum(square => traffic[square]) <= limit { continue }
    passage = cross(gap, site, open)
    prove passage.speaks_for(gap, site, open)
      and passage.dependents == site.occupants.count(person => must_cross(person.square, gap, open))
    if passage.dependents > limit { over.push(passage) }
  }

  over
}

fn slanting_over(limit: Int, site: Building, open: Routes, traffic: [Int]) -> List<Passage> {
  claim every passage in result { passage.is_true_to(site, open) }

  var over = List<Passage>()
  for gap in slanting_gaps.for_only_ways_out(site) {
    if crossings.ways_through(gap.squares, open).sum(square => traffic[square]) <= limit {
      continue
    }

    passage = cross(gap, site, open)
    if passage.dependents > limit { over.push(passage) }
  }

  over
}

// Those with the most dependents come first, then the narrowest, and then the nearest to an exit.
// So a corridor is marked at its mouth.
fn by_rank(found: [Passage], open: Routes) -> List<Passage> {
  claim every passage in found { result.has(passage) }
  claim every passage in result { found.has(passage) }

  found.sorted_by(passage => {
    :gap(_, _, width) = passage.place else panic("only gaps are ranked")
    to_exit = open.at(passage.squares[0])?.length else 0
    (-passage.dependents, width, to_exit)
  })
}

spec fn is_behind(outer: Passage, inner: Passage, site: Building) -> Bool {
  every person in site.occupants {
    if inner.cut_off.has(person.square) { outer.cut_off.has(person.square) }
  }
}

// Whether everyone who depends on `inner` depends on `outer` too.
fn covers(outer: Passage, inner: Passage, site: Building) -> Bool {
  claim result == is_behind(outer, inner, site)

  (behind_outer, behind_inner) = (marked(outer.cut_off), marked(inner.cut_off))
  site.occupants.all(person => behind_outer[person.square] or not behind_inner[person.square])
}
