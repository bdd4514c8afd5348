// Finds the places where people depend on one passage, by closing each and seeing who is cut off.
import ./building { Building }
import ./flooding { flood }
import ./floor { Floor }
import ./grid { Square, marked, square_count }
import ./headcount
import ./limits { Place }
import ./lines { gaps_across, is_gap }
import ./pinches
import ./routes { Routes }

part proofs/passages

// `cut_off` has the squares that lose their last way out when this passage is closed, and
// `dependents` is the number of people on them. Someone who stands in the passage isn't behind it.
pub data Passage { place: Place, squares: List<Square>, cut_off: List<Square>, dependents: Int }

// These are the routes with those squares walled up.
pub spec fn is_closed_in(squares: [Square], site: Building, after: Routes) -> Bool {
  every square: Square {
    after.floor.at(square) == if squares.has(square) { :wall } else { site.floor.at(square) }
  }
}

pub spec fn is_stranded(square: Square, open: Routes, after: Routes) -> Bool {
  open.at(square) is not none and after.at(square) is none and after.floor.at(square) != :wall
}

// The passage cuts off just the squares that have a route, and would have none if it were closed.
pub spec fn Passage.is_true_to(self, site: Building, open: Routes) -> Bool {
  @dependents == site.occupants.count(person => @cut_off.has(person.square))
    and every after: Routes {
      if is_closed_in(@squares, site, after) {
        every square: Square { @cut_off.has(square) == is_stranded(square, open, after) }
      }
    }
}

// The exits come first, and then the doors.
pub spec fn has_every_opening(found: [Passage], site: Building) -> Bool {
  found.size >= site.exits.size + site.doors.size
    and (every index, exit in site.exits {
      found[index].place == :exit(index) and found[index].squares == exit.squares
    })
    and every index, door in site.doors {
      passage = found[site.exits.size + index]
      passage.place == :door(index) and passage.squares == door.squares
    }
}

pub spec fn strands_over(limit: Int, site: Building, open: Routes, after: Routes) -> Bool {
  site.occupants.count(person => is_stranded(person.square, open, after)) > limit
}

pub spec fn Passage.speaks_for(self, site: Building, open: Routes, after: Routes) -> Bool {
  every person in site.occupants {
    if is_stranded(person.square, open, after) { @cut_off.has(person.square) }
  }
}

// If closing the line would strand more than `limit` people, then they're all behind one of these.
pub spec fn is_spoken_for(
  line: [Square],
  found: [Passage],
  site: Building,
  open: Routes,
  limit: Int,
) -> Bool {
  every after: Routes {
    if is_closed_in(line, site, after) and strands_over(limit, site, open, after) {
      any passage in found { passage.speaks_for(site, open, after) }
    }
  }
}

pub spec fn misses_no_gap(found: [Passage], site: Building, open: Routes, limit: Int) -> Bool {
  every line: List<Square> {
    if is_gap(site, line) { is_spoken_for(line, found, site, open, limit) }
  }
}

// Returns every exit and door, and the gaps on which more than `limit` people depend. `open` has
// the routes with nothing blocked.
pub fn find(site: Building, open: Routes, limit: Int) -> List<Passage> {
  proved require is_closed_in([], site, open)
  claim has_every_opening(result, site) and misses_no_gap(result, site, open, limit)
  claim every passage in result { passage.is_true_to(site, open) }

  var found = List<Passage>()
  for index, exit in site.exits { found.push(close(site, open, :exit(index), exit.squares)) }
  for index, door in site.doors { found.push(close(site, open, :door(index), door.squares)) }

  // A corridor is a long row of gaps, so only the first that speaks for its people is kept.
  gaps = gaps_across(site, :east) + gaps_across(site, :south)
  straight = Set.of(gaps)
  pinched = pinches_over(limit, straight, site, open)
  narrow = marked(gaps.flat_map(gap => gap) + pinched.flat_map(pinch => pinch.squares))
  over = by_rank(gaps_over(limit, gaps, site, open) + pinched, open)
  for at, gap in over {
    invariant every done in over[..at] {
      any other in found { is_behind(other, done, site) }
    }

    stretch = marked(flood(gap.squares, grid.sides, (_, square) => {
      narrow[square] or site.floor.at(square) is :door | :exit
    }))

    // The pinches along a slanting corridor needn't touch, so any passage may speak for one.
    is_pinch = not straight.has(gap.squares)
    is_told = found.any(
      other => (is_pinch or other.squares.any(square => stretch[square]))
        and covers(other, gap, site)
    )
    if not is_told { found.push(gap) }
  }

  prove every line in gaps { is_spoken_for(line, found, site, open, limit) } by {
    prove is_spoken_for(line, over, site, open, limit)
  }

  prove every line: List<Square> {
    if is_gap(site, line) { gaps.has(line) }
  }

  found
}

// Every gap on which more than `limit` people depend, including those that another speaks for.
pub fn all_gaps_over(limit: Int, site: Building, open: Routes) -> List<Passage> {
  proved require is_closed_in([], site, open)
  claim misses_no_gap(result, site, open, limit)
  claim every passage in result { passage.is_true_to(site, open) }

  gaps = gaps_across(site, :east) + gaps_across(site, :south)
  by_rank(gaps_over(limit, gaps, site, open) + pinches_over(limit, Set.of(gaps), site, open), open)
}

fn close(site: Building, open: Routes, place: Place, squares: [Square]) -> Passage {
  claim result.place == place and result.squares == squares and result.is_true_to(site, open)

  closed = site.floor.walled_off(squares)
  has_way_out = marked(reach_from_exits(site, closed))
  var cut_off = List<Square>()
  for square in 0..square_count {
    invariant every other: Square {
      cut_off.has(other)
        == (other < square
          and not has_way_out[other]
          and closed.at(other) != :wall
          and open.at(other) is not none)
    }

    if has_way_out[square] or closed.at(square) == :wall { continue }
    if open.at(square) is not none { cut_off.push(square) }
  }

  is_cut_off = marked(cut_off)
  dependents = site.occupants.count(person => is_cut_off[person.square])
  Passage { place, squares, cut_off, dependents }
}

// Diagonal steps can be left out, since two straight ones can always take the place of one.
fn reach_from_exits(site: Building, closed: Floor) -> List<Square> {
  proved require every square: Square {
    if closed.at(square) == :exit { site.floor.at(square) == :exit }
  }

  claim every after: Routes {
    if every square: Square { after.floor.at(square) == closed.at(square) } {
      every square: Square { result.has(square) == (after.at(square) is not none) }
    }
  }

  starts = site.exits.flat_map(exit => exit.squares).filter(square => closed.at(square) == :exit)
  prove every square: Square { starts.has(square) == (closed.at(square) == :exit) } by {
    if closed.at(square) == :exit and site.exit_regions.index_at(square) is some(exit) {
      prove site.exits[exit].squares.has(square)
    }
  }

  reached = flood(starts, grid.sides, (_, square) => closed.at(square).is_walkable())
  prove every after: Routes {
    if every square: Square { after.floor.at(square) == closed.at(square) } {
      every square: Square { reached.has(square) == (after.at(square) is not none) }
    }
  } by {
    the_reached_have_routes(after, reached, starts.size)
    prove every square: Square {
      if after.at(square) is not none { reached.has(square) }
    } by {
      a_route_is_reached(after, reached, square)
    }
  }

  reached
}

fn gaps_over(limit: Int, gaps: [List<Square>], site: Building, open: Routes) -> List<Passage> {
  proved require is_closed_in([], site, open) and every gap in gaps { is_gap(site, gap) }
  claim every passage in result { passage.is_true_to(site, open) }
  claim every gap in gaps { is_spoken_for(gap, result, site, open, limit) }

  traffic = headcount.count_traffic(site.occupants, open)
  var over = List<Passage>()
  for at, gap in gaps {
    invariant every done in gaps[..at] { is_spoken_for(done, over, site, open, limit) }

    prove every after: Routes {
      if is_closed_in(gap, site, after) {
        site.occupants.count(person => is_stranded(person.square, open, after))
          <= gap.sum(square => traffic[square])
      }
    } by {
      dependents_make_traffic(site, open, after, gap, traffic)
    }

    // Whoever depends on a gap walks through it, so a quiet one needn't be tried.
    if gap.sum(square => traffic[square]) <= limit { continue }
    room = site.room_regions.index_at(gap[0]) else panic("all floor is in a room")
    passage = close(site, open, :gap(room, gap, gap.size * site.scale.millimeters), gap)
    prove every after: Routes {
      if is_closed_in(gap, site, after) {
        passage.speaks_for(site, open, after)
          and passage.dependents
            == site.occupants.count(person => is_stranded(person.square, open, after))
      }
    }

    if passage.dependents > limit { over.push(passage) }
  }

  over
}

// Leaves out the pinches that are tried as straight gaps.
fn pinches_over(
  limit: Int,
  straight: Set<List<Square>>,
  site: Building,
  open: Routes,
) -> List<Passage> {
  claim every passage in result { passage.is_true_to(site, open) }

  var over = List<Passage>()
  for pinch in pinches.within_walls(site) {
    if straight.has(pinch.squares) { continue }
    passage = close(site, open, pinch.place(), pinch.squares)
    if passage.dependents > limit { over.push(passage) }
  }

  over
}

// Those with the most dependents come first, then the narrowest, and then the nearest to an exit.
// So a corridor is marked at its mouth.
fn by_rank(found: [Passage], open: Routes) -> List<Passage> {
  claim every passage in found { result.has(passage) }
  claim every passage in result { found.has(passage) }

  found.sorted_by(passage => {
    to_exit = open.at(passage.squares[0])?.length else 0
    (-passage.dependents, passage.squares.size, to_exit)
  })
}

spec fn is_behind(outer: Passage, inner: Passage, site: Building) -> Bool {
  every person in site.occupants {
    if inner.cut_off.has(person.square) { outer.cut_off.has(person.square) }
  }
}

// Whether everyone who depends on `inner` depends on `outer` too.
fn covers(outer: Passage, inner: Passage, site: Building) -> Bool {
  claim result == is_behind(outer, inner, site)

  (behind_outer, behind_inner) = (marked(outer.cut_off), marked(inner.cut_off))
  site.occupants.all(person => behind_outer[person.square] or not behind_inner[person.square])
}
