// Which readings go to be judged, and what it means for none to be missed.
import ./building { Building }
import ./crossings
import ./evacuation { Evacuation }
import ./gaps { Gap }
import ./grid { Square }
import ./headcount
import ./limits { Limits, PeopleLimit, Place, Reading, Warning }
import ./passages { Passage }
import ./straight_gaps
import ./walks { WalkLimit }

part proofs/judging

// Wherever the run is over a limit, there's a warning.
pub spec fn are_enough(
  warnings: [Warning],
  run: Evacuation,
  site: Building,
  local: Limits,
) -> Bool {
  every place: Place {
    if run.figure_at(site, place) is some(figure) and figure > local.of(run.rule_at(place)) {
      any warning in warnings { speaks_for(warning.reading, run, site, place) }
    }
  }
}

// The reading has this run's figure for the place. Or else it's from the run with all exits open,
// and has the same figure, which for a walk means the same when rounded up to a tenth of a meter.
pub spec fn speaks_for(reading: Reading, run: Evacuation, site: Building, place: Place) -> Bool {
  reading.place == place
    and reading.rule is not :dependence | :area(_)
    and run.figure_at(site, place) is some(figure)
    and (reading.blocked == run.blocked and figure == reading.measured
      or reading.blocked is none and roughly(place, figure) == roughly(place, reading.measured))
}

pub spec fn roughly(place: Place, figure: Int) -> Int {
  if place is :room(_) { (figure + 99_999) / 100_000 } else { figure }
}

pub spec fn is_about(reading: Reading, passage: Passage) -> Bool {
  reading.place == passage.place
    and reading.rule == :dependence
    and reading.measured == passage.dependents
    and reading.blocked is none
}

// The reading sets the people in a room against what its area holds.
pub spec fn is_count_of(reading: Reading, site: Building, index: Int) -> Bool {
  reading.place is :room(at)
    and at == index
    and site.rooms.get(at) is some(room)
    and reading.rule == :area(room.area_holds)
    and reading.measured == room.people
    and reading.blocked is none
}

// The reading is a figure from one of the runs, the number who depend on one of the passages, or
// the number in one of the rooms.
pub spec fn was_taken(
  reading: Reading,
  site: Building,
  open: Evacuation,
  blocked: [Evacuation],
  found: [Passage],
) -> Bool {
  open.gives(site, reading)
    or (any run in blocked { run.gives(site, reading) })
    or (any passage in found { is_about(reading, passage) })
    or reading.place is :room(index) and is_count_of(reading, site, index)
}

// Judging these readings would give enough warnings for the run.
pub spec fn has_all_over(
  readings: [Reading],
  run: Evacuation,
  site: Building,
  local: Limits,
) -> Bool {
  every place: Place {
    if run.figure_at(site, place) is some(figure) and figure > local.of(run.rule_at(place)) {
      any reading in readings {
        speaks_for(reading, run, site, place) and reading.measured > local.of(reading.rule)
      }
    }
  }
}

// In exact lengths and counts, with nothing rounded: no door or exit has more people than its width
// allows, and no spot in an occupied room has too long a walk.
pub spec fn keeps_within(
  run: Evacuation,
  site: Building,
  walk: WalkLimit,
  crowding: PeopleLimit,
) -> Bool {
  (every index, exit in site.exits {
    run.headcount.at_exits.get(index) is some(load) and load * 1000 <= crowding * exit.width()
  })
    and (every index, door in site.doors {
      run.through_doors.get(index) is some(load) and load * 1000 <= crowding * door.width()
    })
    and every room in site.rooms {
      every square in room.squares {
        if room.people > 0 and run.routes.at(square) is some(route) {
          route.length * site.scale.millimeters <= walk.units * 100
        }
      }
    }
}

// In exact counts, no gap has more people than its width allows. That goes for those that were
// found, and for any that there is along a row or a column.
pub spec fn spares_every_gap(
  run: Evacuation,
  site: Building,
  found: [Gap],
  crowding: PeopleLimit,
) -> Bool {
  (every gap in found {
    crossings.load_on(gap.squares, site.occupants, run.routes) * 1000 <= crowding * gap.width
  })
    and every line: List<Square> {
      if straight_gaps.is_straight(site, line) {
        site.occupants.count(person => headcount.goes_through(person, line, run.routes)) * 1000
          <= crowding * line.size * site.scale.millimeters
      }
    }
}

pub fn gather_readings(
  site: Building,
  open: Evacuation,
  blocked: [Evacuation],
  found: [Passage],
  local: Limits,
) -> List<Reading> {
  proved require open.blocked is none
  claim has_all_over(result, open, site, local)
  claim every run in blocked { has_all_over(result, run, site, local) }
  claim every passage in found {
    any reading in result { is_about(reading, passage) }
  }

  claim every index in 0..site.rooms.size {
    any reading in result { is_count_of(reading, site, index) }
  }

  claim every reading in result { was_taken(reading, site, open, blocked, found) }

  usual = open.readings(site)
  dependence =
    found.map(it => Reading { place: it.place, rule: :dependence, measured: it.dependents })
  prove every at, reading in dependence { is_about(reading, found[at]) }
  prove every reading in dependence { was_taken(reading, site, open, blocked, found) }

  counts = List.filled_by(site.rooms.size, index => {
    room = site.rooms[index]
    Reading { place: :room(index), rule: :area(room.area_holds), measured: room.people }
  })

  told = told_of(usual, local)
  var changed = List<Reading>()
  for at, run in blocked {
    invariant every done in blocked[..at] { has_all_over(usual + changed, done, site, local) }
    invariant every reading in changed { was_taken(reading, site, open, blocked, found) }

    changed.append(untold(run, site, told))
  }

  usual + dependence + counts + changed
}

// The places that have a warning with all exits open, and the figure that each one names.
fn told_of(usual: [Reading], local: Limits) -> Set<(Place, Int)> {
  claim every (place, figure) in result {
    any reading in usual {
      reading.place == place
        and roughly(place, reading.measured) == figure
        and reading.measured > local.of(reading.rule)
    }
  }

  Set.of(limits.judge(usual, local).map(it => gist_of(it.reading)))
}

// Two readings with the same gist say the same thing. Walks go by tenths of a meter, whichever unit
// they're shown in, or else switching it could add a warning.
fn gist_of(reading: Reading) -> (Place, Int) {
  if reading.place is not :room(_) { return (reading.place, reading.measured) }
  (reading.place, walks.rounded_up(Size(reading.measured), :decimeter).count)
}

// A warning isn't repeated for each blocked exit that makes no difference to it.
fn untold(run: Evacuation, site: Building, told: Set<(Place, Int)>) -> List<Reading> {
  claim every reading in result { run.gives(site, reading) }
  claim every place: Place {
    if run.figure_at(site, place) is some(figure) {
      evacuation.has_one_for(result, place)
        or any (at, measured) in told { at == place and measured == roughly(place, figure) }
    }
  }

  run.readings(site).filter(it => not told.has(gist_of(it)))
}
