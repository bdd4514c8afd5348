// What follows from an inspection's claims, for the people who depend on one passage.
part of inspection

// Blocking an exit traps just the people who depend on it, beside those who were trapped anyway.
pub proof fn blocking_traps_its_dependents(report: Inspection, exit: Size) {
  require exit < report.blocked.size
  claim report.blocked[exit].headcount.trapped.size
    == report.open.headcount.trapped.size + report.passages[exit].dependents

  spec (open, after, passage) =
    (report.open.routes, report.blocked[exit].routes, report.passages[exit])
  prove passage.is_true_to(report.site, open)
    and passages.is_closed_in(passage.squares, report.site, after)
  prove every person in report.site.occupants {
    report.site.floor.at(person.square) is :room(_) and after.floor.at(person.square) != :wall
  }

  prove every person in report.site.occupants {
    if open.at(person.square) is none { after.at(person.square) is none }
  } by {
    routes.walls_open_no_route(open, after, person.square)
  }

  prove every person in report.site.occupants {
    passage.cut_off.has(person.square)
      == (open.at(person.square) is not none and after.at(person.square) is none)
  }

  spec people = report.site.occupants
  prove report.open.headcount.trapped.size == people.count(person => open.at(person.square) is none)
}

// If too many people must cross a gap, then they're all behind a passage that has a warning.
pub proof fn a_gap_over_the_limit_is_warned_of(report: Inspection, gap: Gap) {
  require straight_gaps.is_straight_gap(gap, report.site)
  require report.site.occupants.count(
    it => dependence.must_cross(it.square, gap, report.open.routes)
  ) > report.limits.dependence
  claim any passage in report.passages {
    passage.speaks_for(gap, report.site, report.open.routes)
      and any warning in report.warnings { is_about(warning.reading, passage) }
  }

  prove passages.is_spoken_for(
    gap, report.passages, report.site, report.open.routes, report.limits.dependence,
  )
}
