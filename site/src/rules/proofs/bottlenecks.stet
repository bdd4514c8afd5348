// What it means for no bottleneck to be missed, and the proof that a crowd that they all take is
// then within the limits.
part of bottlenecks

pub spec fn Bottleneck.is_at(self, place: Place, run: Evacuation) -> Bool {
  @place == place and @blocked == run.blocked and @rule != :dependence
}

// The place is one of these, unless it takes everyone.
pub spec fn watches(all: [Bottleneck], place: Place, run: Evacuation, report: Inspection) -> Bool {
  is_within(report.site.occupants, place, run, report) or any it in all { it.is_at(place, run) }
}

pub spec fn watches_run(all: [Bottleneck], run: Evacuation, report: Inspection) -> Bool {
  every place: Place { watches(all, place, run, report) }
}

// If too many people depend on something, then they're all behind one of these.
pub spec fn watches_those_who(
  depend: fn(Square) -> Bool,
  all: [Bottleneck],
  report: Inspection,
) -> Bool {
  report.site.occupants.count(person => depend(person.square)) <= report.limits.dependence
    or any it in all {
      it.rule == :dependence and every person in report.site.occupants {
        if depend(person.square) { it.squares.has(person.square) }
      }
    }
}

pub spec fn watches_every_passage(all: [Bottleneck], report: Inspection) -> Bool {
  (every gap: Gap {
    if straight_gaps.is_straight_gap(gap, report.site) {
      watches_those_who(square => must_cross(square, gap, report.open.routes), all, report)
    }
  })
    and every squares: List<Square> {
      every after: Routes {
        if fitting.is_opening(squares, report.site) and is_closed_in(squares, report.site, after) {
          watches_those_who(square => is_stranded(square, report.open.routes, after), all, report)
        }
      }
    }
}

// None is made up, and none is missed.
pub spec fn are_all_of(all: [Bottleneck], report: Inspection) -> Bool {
  (every it in all { it.is_true_to(report) })
    and watches_run(all, report.open, report)
    and (every run in report.blocked { watches_run(all, run, report) })
    and watches_every_passage(all, report)
}

pub proof fn a_crowd_that_is_taken_fits(crowd: [Occupant], all: [Bottleneck], report: Inspection) {
  require fitting.is_part_of(crowd, report.site) and are_all_of(all, report)
  require every it in all { it.load(crowd, report) <= it.most }
  claim fitting.fits(crowd, report)

  prove every place: Place { is_within(crowd, place, report.open, report) } by {
    a_place_is_spared(crowd, place, report.open, all, report)
  }

  prove every run in report.blocked {
    every place: Place { is_within(crowd, place, run, report) }
  } by {
    a_place_is_spared(crowd, place, run, all, report)
  }

  prove every squares: List<Square> {
    every after: Routes {
      if fitting.is_opening(squares, report.site) and is_closed_in(squares, report.site, after) {
        crowd.count(person => is_stranded(person.square, report.open.routes, after))
          <= report.limits.dependence
      }
    }
  } by {
    if fitting.is_opening(squares, report.site) and is_closed_in(squares, report.site, after) {
      few_depend(square => is_stranded(square, report.open.routes, after), crowd, all, report)
    }
  }

  prove every gap: Gap {
    if straight_gaps.is_straight_gap(gap, report.site) {
      crowd.count(person => must_cross(person.square, gap, report.open.routes))
        <= report.limits.dependence
    }
  } by {
    if straight_gaps.is_straight_gap(gap, report.site) {
      few_depend(square => must_cross(square, gap, report.open.routes), crowd, all, report)
    }
  }
}

proof fn a_place_is_spared(
  crowd: [Occupant],
  place: Place,
  run: Evacuation,
  all: [Bottleneck],
  report: Inspection,
) {
  require fitting.is_part_of(crowd, report.site) and routes_of(run.blocked, report) == run.routes
  require every it in all { it.is_true_to(report) and it.load(crowd, report) <= it.most }
  require watches(all, place, run, report)
  claim is_within(crowd, place, run, report)

  fitting.a_part_counts_no_more(
    crowd,
    report.site,
    it => fitting.loads(it, place, report.site, run.routes),
  )
  prove every it in all {
    if it.is_at(place, run) {
      it.load(crowd, report)
        == crowd.count(person => fitting.loads(person, place, report.site, run.routes))
    }
  }
}

proof fn few_depend(
  depend: fn(Square) -> Bool,
  crowd: [Occupant],
  all: [Bottleneck],
  report: Inspection,
) {
  require fitting.is_part_of(crowd, report.site) and watches_those_who(depend, all, report)
  require every it in all { it.is_true_to(report) and it.load(crowd, report) <= it.most }
  claim crowd.count(person => depend(person.square)) <= report.limits.dependence

  fitting.a_part_counts_no_more(crowd, report.site, person => depend(person.square))
  fitting.a_part_has_no_strangers(crowd, report.site)
  prove every it in all {
    if it.rule == :dependence
        and (every person in report.site.occupants {
          if depend(person.square) { it.squares.has(person.square) }
        }) {
      crowd.count(person => depend(person.square)) <= it.load(crowd, report)
    }
  }
}

spec fn is_met_before(run: Int, it: Bottleneck, start: Square, report: Inspection) -> Bool {
  it.is_met_from(start, report) and (it.rule == :dependence or run_number(it.blocked) < run)
}

// A run's index has a bottleneck somewhere along a walk just if that walk adds to it.
proof fn a_walk_meets(
  at: Size,
  all: [Bottleneck],
  run: Size,
  by_square: [List<Size>],
  start: Square,
  walk: [Square],
  found: Routes,
  report: Inspection,
) {
  require is_index(by_square, all, run) and run <= report.blocked.size
  require found == if run == 0 { report.open.routes } else { report.blocked[run - 1].routes }
  require every square: Square { walk.has(square) == found.passes(start, square) }
  claim (any square in walk { by_square[square].has(at) })
    == (at < all.size and layer_of(all[at]) == run and all[at].is_met_from(start, report))

  if at < all.size and layer_of(all[at]) == run {
    prove routes_of(all[at].blocked, report) == found and all[at].rule != :dependence
    prove every square: Square { by_square[square].has(at) == all[at].squares.has(square) }
  }
}
