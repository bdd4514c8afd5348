// Finds who must cross a gap, since they have no way out on their own side of it.
import ./building { Building }
import ./flooding { flood, is_next_to }
import ./floor { Floor }
import ./gaps { Gap, Side }
import ./grid { Square, marked }
import ./headcount
import ./routes { Routes }
import ./straight_gaps

part proofs/dependence

// The patch has no exit, and the only way out of it is onto the gap. It has all that's beside the
// gap on one side, and nothing that's beside it on the other. So stepping onto the gap and off
// again on the same side leads nowhere new.
pub spec fn is_shut_in(patch: [Square], side: Side, gap: Gap, floor: Floor) -> Bool {
  (every square in patch {
    floor.at(square) is :room(_) | :door and not gap.squares.has(square)
  })
    and has_all_it_leads_to(patch, gap, floor)
    and every square: Square {
      if gap.is_beside(square, floor) { patch.has(square) == (gap.side_of(square) == side) }
    }
}

pub spec fn has_all_it_leads_to(patch: [Square], gap: Gap, floor: Floor) -> Bool {
  every from in patch {
    every to: Square {
      if is_next_to(from, to, grid.sides) and floor.at(to).is_walkable() {
        patch.has(to) or gap.squares.has(to)
      }
    }
  }
}

// `open` has the routes with nothing blocked. Whoever is trapped anyway crosses nothing.
pub spec fn must_cross(square: Square, gap: Gap, open: Routes) -> Bool {
  any side: Side { is_shut_in_on(side, square, gap, open) }
}

pub spec fn is_shut_in_on(side: Side, square: Square, gap: Gap, open: Routes) -> Bool {
  open.at(square) is not none and any patch: List<Square> {
    is_shut_in(patch, side, gap, open.floor) and patch.has(square)
  }
}

pub fn behind(gap: Gap, open: Routes) -> List<Square> {
  claim every square: Square { result.has(square) == must_cross(square, gap, open) }

  shut_in_on(:left, gap, open) + shut_in_on(:right, gap, open)
}

fn shut_in_on(side: Side, gap: Gap, open: Routes) -> List<Square> {
  claim every square: Square { result.has(square) == is_shut_in_on(side, square, gap, open) }

  (floor, beside, is_on) = (open.floor, gap.beside(open.floor), marked(gap.squares))
  starts = beside.filter(square => gap.side_of(square) == side)
  reached = flood(starts, grid.sides, (_, to) => floor.at(to).is_walkable() and not is_on[to])
  prove every patch: List<Square> {
    if is_shut_in(patch, side, gap, floor) {
      every square in reached { patch.has(square) }
    }
  } by {
    if is_shut_in(patch, side, gap, floor) {
      a_flood_stays_in(patch, side, gap, floor, reached, starts.size)
    }
  }

  if reached.any(square => floor.at(square) == :exit) { return [] }
  if beside.any(square => gap.side_of(square) != side and reached.has(square)) { return [] }
  prove is_shut_in(reached, side, gap, floor)
  prove every square: Square {
    every patch: List<Square> {
      if is_shut_in(patch, side, gap, floor) and patch.has(square) and open.at(square) is not none {
        reached.has(square)
      }
    }
  } by {
    if is_shut_in(patch, side, gap, floor) {
      a_flood_fills(patch, side, gap, open, reached, square)
    }
  }

  reached.filter(square => open.at(square) is not none)
}
