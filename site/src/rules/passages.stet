// Finds the places where people depend on one passage, by closing each and seeing who is cut off.
import ./building { Building }
import ./flooding { flood }
import ./floor { Floor }
import ./grid { Direction, Square, square_count }
import ./headcount
import ./limits { Place }
import ./routes { Routes }

part proofs/passages

// A stretch of floor counts as a passage if it's at most this many millimeters from wall to wall.
pub const widest_gap = 3000

// `cut_off` has the squares that lose their last way out when this passage is closed, and
// `dependents` is the number of people on them. Someone who stands in the passage isn't behind it.
pub data Passage { place: Place, squares: List<Square>, cut_off: List<Square>, dependents: Int }

pub spec fn is_closed_in(passage: Passage, site: Building, after: Routes) -> Bool {
  every square: Square {
    after.floor.at(square)
      == if passage.squares.has(square) { :wall } else { site.floor.at(square) }
  }
}

// The passage cuts off just the squares that have a route, and would have none if it were closed.
pub spec fn Passage.is_true_to(self, site: Building, open: Routes) -> Bool {
  @dependents == site.occupants.count(person => @cut_off.has(person.square))
    and every after: Routes {
      if is_closed_in(self, site, after) {
        every square: Square {
          @cut_off.has(square)
            == (open.at(square) is not none
              and after.at(square) is none
              and after.floor.at(square) != :wall)
        }
      }
    }
}

// The exits come first, and then the doors.
pub spec fn has_every_opening(found: [Passage], site: Building) -> Bool {
  found.size >= site.exits.size + site.doors.size
    and (every index, exit in site.exits {
      found[index].place == :exit(index) and found[index].squares == exit.squares
    })
    and every index, door in site.doors {
      passage = found[site.exits.size + index]
      passage.place == :door(index) and passage.squares == door.squares
    }
}

// Returns every exit and door, and the gaps on which more than `limit` people depend. `open` has
// the routes with nothing blocked.
pub fn find(site: Building, open: Routes, limit: Int) -> List<Passage> {
  claim has_every_opening(result, site)
  claim every passage in result { passage.is_true_to(site, open) }

  var found = List<Passage>()
  for index, exit in site.exits { found.push(close(site, open, :exit(index), exit.squares)) }
  for index, door in site.doors { found.push(close(site, open, :door(index), door.squares)) }

  // A corridor is a long row of gaps, so only the first that speaks for its people is kept.
  gaps = gaps_across(site, :east) + gaps_across(site, :south)
  narrow = marked(gaps.flat_map(gap => gap))
  for gap in gaps_over(limit, gaps, site, open) {
    stretch = marked(flood(gap.squares, grid.sides, square => {
      narrow[square] or site.floor.at(square) is :door | :exit
    }))

    is_told = found.any(other => stretch[other.squares[0]] and covers(other, gap, site))
    if not is_told { found.push(gap) }
  }

  found
}

fn close(site: Building, open: Routes, place: Place, squares: [Square]) -> Passage {
  claim result.place == place and result.squares == squares and result.is_true_to(site, open)

  closed = site.floor.walled_off(squares)
  has_way_out = marked(reach_from_exits(site, closed))
  var cut_off = List<Square>()
  for square in 0..square_count {
    invariant every other: Square {
      cut_off.has(other)
        == (other < square
          and not has_way_out[other]
          and closed.at(other) != :wall
          and open.at(other) is not none)
    }

    if has_way_out[square] or closed.at(square) == :wall { continue }
    if open.at(square) is not none { cut_off.push(square) }
  }

  is_cut_off = marked(cut_off)
  dependents = site.occupants.count(person => is_cut_off[person.square])
  Passage { place, squares, cut_off, dependents }
}

// Diagonal steps can be left out, since two straight ones can always take the place of one.
fn reach_from_exits(site: Building, closed: Floor) -> List<Square> {
  proved require every square: Square {
    if closed.at(square) == :exit { site.floor.at(square) == :exit }
  }

  claim every after: Routes {
    if every square: Square { after.floor.at(square) == closed.at(square) } {
      every square: Square { result.has(square) == (after.at(square) is not none) }
    }
  }

  starts = site.exits.flat_map(exit => exit.squares).filter(square => closed.at(square) == :exit)
  prove every square: Square { starts.has(square) == (closed.at(square) == :exit) } by {
    if closed.at(square) == :exit and site.exit_regions.index_at(square) is some(exit) {
      prove site.exits[exit].squares.has(square)
    }
  }

  reached = flood(starts, grid.sides, square => closed.at(square).is_walkable())
  prove every after: Routes {
    if every square: Square { after.floor.at(square) == closed.at(square) } {
      every square: Square { reached.has(square) == (after.at(square) is not none) }
    }
  } by {
    the_reached_have_routes(after, reached, starts.size)
    prove every square: Square {
      if after.at(square) is not none { reached.has(square) }
    } by {
      a_route_is_reached(after, reached, square)
    }
  }

  reached
}

// The straight lines of floor that run in this direction, and are short enough to be passages.
fn gaps_across(site: Building, direction: Direction) -> List<List<Square>> {
  var gaps = List<List<Square>>(), is_seen = List.filled(square_count, false)
  for start in 0..square_count {
    var line = List<Square>(), next: Square? = start
    while next is some(square) and not is_seen[square] and site.floor.at(square) is :room(_) {
      is_seen[square] = true
      line.push(square)
      next = grid.neighbor(square, direction)
    }

    if 0 < line.size * site.scale.millimeters <= widest_gap { gaps.push(line) }
  }

  gaps
}

// Those with the most dependents come first, then the narrowest, and then the nearest to an exit.
// So a corridor is marked at its mouth.
fn gaps_over(limit: Int, gaps: [List<Square>], site: Building, open: Routes) -> List<Passage> {
  claim every passage in result { passage.is_true_to(site, open) }

  traffic = headcount.count_traffic(site.occupants, open)
  var over = List<Passage>()
  for gap in gaps {
    // Whoever depends on a gap walks through it, so a quiet one needn't be tried.
    if gap.sum(square => traffic[square]) <= limit { continue }
    room = site.room_regions.index_at(gap[0]) else panic("all floor is in a room")
    passage = close(site, open, :gap(room, gap), gap)
    if passage.dependents > limit { over.push(passage) }
  }

  over.sort_by(passage => {
    to_exit = open.at(passage.squares[0])?.length else 0
    (-passage.dependents, passage.squares.size, to_exit)
  })

  over
}

// Whether everyone who depends on `inner` depends on `outer` too.
fn covers(outer: Passage, inner: Passage, site: Building) -> Bool {
  (behind_outer, behind_inner) = (marked(outer.cut_off), marked(inner.cut_off))
  site.occupants.all(person => behind_outer[person.square] or not behind_inner[person.square])
}

fn marked(squares: [Square]) -> List<Bool> {
  claim result.size == square_count
  claim every square: Square { result[square] == squares.has(square) }

  var marks = List.filled(square_count, false)
  for square in squares { marks[square] = true }

  marks
}
