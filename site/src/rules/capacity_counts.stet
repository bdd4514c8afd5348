// What "Use these figures" does, which is to enter a capacity in a plan as its rooms' counts.
import ./building { Building }
import ./capacity { Capacity }
import ./plan { Count, Plan }

// The rooms that a limit holds back. One with no way out isn't among them, since a count of 0 there
// would hide its trapped people.
pub fn rooms_to_enter(found: Capacity) -> List<Size> {
  claim every room: Size {
    result.has(room) == (found.shares.get(room)?.held_by is some(:limit(_)))
  }

  List
    .filled_by(found.shares.size, room => Size(room))
    .filter(room => { found.shares[room].held_by is some(:limit(_)) })
}

// The plan with those rooms' figures as their counts. It's none if the counts would then come to
// too many, which takes a huge one in a room with no way out.
pub fn entered_in(take source: Plan, found: Capacity, site: Building) -> Plan? {
  require found.shares.size == site.rooms.size

  // Each of those rooms gets its figure, and nothing else changes.
  claim if result is some(entered) {
    entered == Plan { ..old source, counts: entered.counts } and every room, share in found.shares {
      squares = site.rooms[room].squares
      entered.count_of(squares)
        == if share.held_by is some(:limit(_)) {
          Count.of(share.may_hold)
        } else {
          (old source).count_of(squares)
        }
    }
  }

  // The old counts go first, so that they don't add to the total on the way.
  chosen = rooms_to_enter(found)
  cleared = try enter_counts(source, site, chosen, List<Count?>.filled(found.shares.size, none))
  enter_counts(cleared, site, chosen, found.shares.map(share => Count.of(share.may_hold)))
}

// `counts` has one for each of the building's rooms, and just the chosen ones are entered.
fn enter_counts(take source: Plan, site: Building, chosen: [Size], counts: [Count?]) -> Plan? {
  proved require counts.size == site.rooms.size
  claim if result is some(entered) { has_counts(entered, old source, site, chosen, counts) }

  for at, room in chosen {
    invariant has_counts(source, old source, site, chosen[..at], counts)

    if not source.set_count(site.rooms[room].squares, counts[room]) { return none }
  }

  source
}

spec fn has_counts(
  entered: Plan,
  source: Plan,
  site: Building,
  chosen: [Size],
  counts: [Count?],
) -> Bool {
  entered == Plan { ..source, counts: entered.counts } and every index, room in site.rooms {
    entered.count_of(room.squares)
      == if chosen.has(index) { counts[index] } else { source.count_of(room.squares) }
  }
}
