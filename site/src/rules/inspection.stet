// The whole check: every exit open, then each one blocked in turn, then the single passages.
import ./building { Building }
import ./dependence
import ./evacuation { Evacuation }
import ./gaps { Gap }
import ./grid { Square }
import ./judging { are_enough, is_about, is_count_of, was_taken }
import ./limits { Limits, Place, Warning }
import ./overloads
import ./passages { Passage }
import ./plan { Plan }
import ./routes { Routes }
import ./straight_gaps

part proofs/inspection

// `blocked` has a run for each exit.
pub type Inspection {
  pub readonly site: Building,
  pub readonly limits: Limits,
  pub readonly gaps: List<Gap>,
  pub readonly open: Evacuation,
  pub readonly blocked: List<Evacuation>,
  pub readonly passages: List<Passage>,
  pub readonly warnings: List<Warning>,
}
  claim @open.blocked is none and @open.is_true_to(@site)
  claim @blocked.size == @site.exits.size
  claim every exit, run in @blocked { run.blocked == exit and run.is_true_to(@site) }
  claim straight_gaps.has_every_straight_one(@gaps, @site)
  claim @open.answers_for(@gaps, @site, @limits.crowding)
  claim every run in @blocked { run.answers_for(@gaps, @site, @limits.blocked_crowding) }
  claim passages.has_every_opening(@passages, @site)
  claim passages.misses_no_gap(@passages, @site, @open.routes, @limits.dependence)
  claim every passage in @passages { passage.is_true_to(@site, @open.routes) }
  claim every warning in @warnings { warning.limit == @limits.of(warning.reading.rule) }
  // Every run, every passage and every count is judged in full, and no warning is made up.
  claim are_enough(@warnings, @open, @site, @limits)
  claim every run in @blocked { are_enough(@warnings, run, @site, @limits) }
  claim every passage in @passages {
    if passage.dependents > @limits.dependence {
      any warning in @warnings { is_about(warning.reading, passage) }
    }
  }
  claim every index, room in @site.rooms {
    if room.people > room.area_holds {
      any warning in @warnings { is_count_of(warning.reading, @site, index) }
    }
  }
  claim every warning in @warnings {
    was_taken(warning.reading, @site, @open, @blocked, @passages)
  }

pub fn inspect(source: Plan) -> Inspection {
  claim result.limits == source.limits and result.site.follows(source)

  site = building.survey(source)
  narrow = overloads.gaps_to_judge(site)
  open = evacuation.evacuate(site, none, narrow, source.limits)
  blocked =
    List.filled_by(site.exits.size, exit => evacuation.evacuate(site, exit, narrow, source.limits))
  found = passages.find(site, open.routes, source.limits.dependence)
  readings = judging.gather_readings(site, open, blocked, found, source.limits)
  warnings = limits.judge(readings, source.limits)
  Inspection { site, limits: source.limits, gaps: narrow, open, blocked, passages: found, warnings }
}

pub fn Inspection.run(self, blocked: Size?) -> read Evacuation {
  claim result.blocked == blocked and result.is_true_to(@site)

  if blocked is some(exit) { @blocked[exit] } else { @open }
}

// All that's over a limit in one run, including what `warnings` doesn't repeat.
pub fn Inspection.warnings_in(self, blocked: Size?) -> List<Warning> {
  claim are_enough(result, @run(blocked), @site, @limits)
  claim every warning in result {
    warning.reading.blocked == blocked and warning.limit == @limits.of(warning.reading.rule)
  }

  claim every warning in result {
    warning.reading.rule == :dependence
      or warning.reading.place is :room(index) and is_count_of(warning.reading, @site, index)
      or @run(blocked).gives(@site, warning.reading)
  }

  if blocked is none {
    return @warnings.filter(warning => warning.reading.blocked is none)
  }

  limits.judge(@run(blocked).readings(@site), @limits)
}

// The squares of occupied rooms from which the walk is over the limit.
pub fn Inspection.too_far(self, blocked: Size?) -> List<Square> {
  claim every square: Square {
    limit = if blocked is none { @limits.walk } else { @limits.blocked_walk }
    result.has(square)
      == ((any room in @site.rooms { room.people > 0 and room.squares.has(square) })
        and @run(blocked).routes.at(square) is some(route)
        and evacuation.in_micrometers(route, @site.scale) > limit.units * 100)
  }

  run = @run(blocked)
  occupied = @site.rooms.filter(room => room.people > 0).flat_map(room => room.squares)
  prove every square in occupied {
    any room in @site.rooms { room.people > 0 and room.squares.has(square) }
  }

  prove every room in @site.rooms {
    if room.people > 0 {
      every square in room.squares { occupied.has(square) }
    }
  }

  occupied.filter(square => {
    walk = evacuation.walk_from(square, run.routes, @site.scale) else return false
    walk.length > @limits.of(run.walk_rule())
  })
}

// A place that needs attention. Its number is the one on the drawing.
pub data Finding { key number: Int, place: Place, warnings: List<Warning> }

// The place whose number a warning is listed under. That's its own, unless it's an overloaded gap
// that lies across one on which people depend, as a slanting one may.
pub fn Inspection.spot_of(self, place: Place) -> Place {
  claim result == place or are_overlapping_gaps(place, result) and @passage_at(place) is none

  if @passage_at(place) is not none { return place }
  @passages.first_where(passage => are_overlapping_gaps(place, passage.place))?.place else place
}

fn are_overlapping_gaps(one: Place, other: Place) -> Bool {
  (:gap(_, these, _), :gap(_, those, _)) = (one, other) else return false
  these.any(square => those.has(square))
}

pub fn Inspection.findings(self) -> List<Finding> {
  // Every warning is listed under its own spot, and no spot has two numbers.
  claim every warning in @warnings {
    any finding in result { finding.place == @spot_of(warning.reading.place) }
  }

  claim every index, finding in result {
    finding.number == index + 1
      and not finding.warnings.is_empty()
      and finding.warnings
        == @warnings.filter(warning => @spot_of(warning.reading.place) == finding.place)
  }

  claim result.all_distinct(finding => finding.place)

  var by_place = Map<Place, List<Warning>>()
  for at, warning in @warnings {
    invariant every done in @warnings[..at] { by_place.has(@spot_of(done.reading.place)) }
    invariant every place, listed in by_place {
      not listed.is_empty()
        and listed == @warnings[..at].filter(it => @spot_of(it.reading.place) == place)
    }

    by_place.get_or_insert(@spot_of(warning.reading.place), []).push(warning)
  }

  var findings = List<Finding>()
  for place, warnings in by_place {
    invariant findings.all_distinct(finding => finding.place)
    invariant every done, _ in by_place {
      _rest.has(done) or any finding in findings { finding.place == done }
    }

    invariant every finding in findings { not _rest.has(finding.place) }

    findings.push(Finding { number: findings.size + 1, place, warnings })
  }

  findings
}

pub fn Inspection.passage_at(self, place: Place) -> read Passage? {
  @passages.first_where(passage => passage.place == place)
}

pub fn Inspection.squares_of(self, place: Place) -> List<Square> {
  match place {
    :room(index) => @site.rooms[index].squares
    :door(index) => @site.doors[index].squares
    :exit(index) => @site.exits[index].squares
    :gap(_, squares, _) => squares
  }
}

pub fn Inspection.place_at(self, square: Square) -> Place? {
  if @site.room_regions.index_at(square) is some(index) { return :room(index) }
  if @site.door_regions.index_at(square) is some(index) { return :door(index) }
  :exit(try @site.exit_regions.index_at(square))
}
