// Which counts outlast a change to the floor.
import ./floor { Floor }
import ./grid { Square }
import ./plan { RoomCount }
import ./regions { Regions }

// A count follows its room, unless that's split, joined to another, or replaced altogether.
pub fn counts_kept(counts: [RoomCount], before: Floor, after: Floor) -> List<RoomCount> {
  // A count that's kept has the same people, and is on floor of the same room that wasn't changed.
  claim every count in result {
    after.at(count.square) is :room(_)
      and after.at(count.square) == before.at(count.square)
      and any earlier in counts {
        earlier.people == count.people and are_in_one_room(before, earlier.square, count.square)
      }
  }

  if counts.is_empty() { return [] }
  (was, now) = (regions.find(before, :room), regions.find(after, :room))
  var kept = List<RoomCount>()
  for count in counts {
    room = was.index_at(count.square) else continue
    left = was.all[room].filter(square => after.at(square) == before.at(square))
    square = if left.has(count.square) { count.square } else { left.first() else continue }
    is_split = left.any(other => now.index_at(other) != now.index_at(square))
    is_joined = was.all.any(other => {
      other[0] != was.all[room][0] and is_taken_in(other, now.index_at(square), now, before, after)
    })

    if not is_split and not is_joined { kept.push(RoomCount { ..count, square }) }
  }

  kept
}

pub spec fn are_in_one_room(floor: Floor, a: Square, b: Square) -> Bool {
  any room: List<Square> {
    regions.is_region(floor, room) and room.has(a) and room.has(b)
  }
}

// Whether the new room has all of an earlier one, or any of it that wasn't painted over. To paint
// over a neighbor's edge only moves the line between the two.
fn is_taken_in(earlier: [Square], room: Size?, now: Regions, before: Floor, after: Floor) -> Bool {
  earlier.all(square => now.index_at(square) == room)
    or earlier.any(square => now.index_at(square) == room and after.at(square) == before.at(square))
}
