// The proof that a crowd that every bottleneck takes is within all the limits.
part of bottlenecks

pub proof fn a_crowd_that_is_taken_fits(crowd: [Occupant], all: [Bottleneck], report: Inspection) {
  require fitting.is_part_of(crowd, report.site) and are_all_of(all, report)
  require every it in all { it.load(crowd, report) <= it.most }
  claim fitting.fits(crowd, report)

  prove every place: Place { is_within(crowd, place, report.open, report) } by {
    a_place_is_spared(crowd, place, report.open, all, report)
  }

  prove every run in report.blocked {
    every place: Place { is_within(crowd, place, run, report) }
  } by {
    a_place_is_spared(crowd, place, run, all, report)
  }

  prove every squares: List<Square> {
    every after: Routes {
      if fitting.is_passage(squares, report.site) and is_closed_in(squares, report.site, after) {
        crowd.count(person => is_stranded(person.square, report.open.routes, after))
          <= report.limits.dependence
      }
    }
  } by {
    if fitting.is_passage(squares, report.site) and is_closed_in(squares, report.site, after) {
      few_are_stranded(crowd, after, all, report)
    }
  }
}

proof fn a_place_is_spared(
  crowd: [Occupant],
  place: Place,
  run: Evacuation,
  all: [Bottleneck],
  report: Inspection,
) {
  require fitting.is_part_of(crowd, report.site) and routes_of(run.blocked, report) == run.routes
  require every it in all { it.is_true_to(report) and it.load(crowd, report) <= it.most }
  require watches(all, place, run, report)
  claim is_within(crowd, place, run, report)

  fitting.a_part_counts_no_more(
    crowd,
    report.site,
    it => fitting.loads(it, place, report.site, run.routes),
  )
  prove every it in all {
    if it.is_at(place, run) {
      it.load(crowd, report)
        == crowd.count(person => fitting.loads(person, place, report.site, run.routes))
    }
  }
}

proof fn few_are_stranded(crowd: [Occupant], after: Routes, all: [Bottleneck], report: Inspection) {
  require fitting.is_part_of(crowd, report.site) and watches_the_stranded(all, after, report)
  require every it in all { it.is_true_to(report) and it.load(crowd, report) <= it.most }
  claim crowd.count(person => is_stranded(person.square, report.open.routes, after))
    <= report.limits.dependence

  fitting.a_part_counts_no_more(
    crowd,
    report.site,
    it => is_stranded(it.square, report.open.routes, after),
  )
  fitting.a_part_has_no_strangers(crowd, report.site)
}

// A run's index has a bottleneck somewhere along a walk just if that walk adds to it.
proof fn a_walk_meets(
  at: Size,
  all: [Bottleneck],
  run: Size,
  by_square: [List<Size>],
  start: Square,
  walk: [Square],
  found: Routes,
  report: Inspection,
) {
  require is_index(by_square, all, run) and run <= report.blocked.size
  require found == if run == 0 { report.open.routes } else { report.blocked[run - 1].routes }
  require every square: Square { walk.has(square) == found.passes(start, square) }
  claim (any square in walk { by_square[square].has(at) })
    == (at < all.size and layer_of(all[at]) == run and all[at].is_met_from(start, report))

  if at < all.size and layer_of(all[at]) == run {
    prove routes_of(all[at].blocked, report) == found and all[at].rule != :dependence
    prove every square: Square { by_square[square].has(at) == all[at].squares.has(square) }
  }
}
