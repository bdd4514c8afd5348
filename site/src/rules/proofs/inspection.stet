// The proof that the blocked runs and the passages agree on who is trapped.
part of inspection

// Blocking an exit traps just the people who depend on it, beside those who were trapped anyway.
pub proof fn blocking_traps_its_dependents(report: Inspection, exit: Size) {
  require exit < report.blocked.size
  claim report.blocked[exit].headcount.trapped.size
    == report.open.headcount.trapped.size + report.passages[exit].dependents

  spec (open, after, passage) =
    (report.open.routes, report.blocked[exit].routes, report.passages[exit])
  prove passage.is_true_to(report.site, open) and passages.is_closed_in(passage, report.site, after)
  prove every person in report.site.occupants {
    report.site.floor.at(person.square) is :room(_) and after.floor.at(person.square) != :wall
  }

  prove every person in report.site.occupants {
    if open.at(person.square) is none { after.at(person.square) is none }
  } by {
    routes.walls_open_no_route(open, after, person.square)
  }

  prove every person in report.site.occupants {
    passage.cut_off.has(person.square)
      == (open.at(person.square) is not none and after.at(person.square) is none)
  }

  spec people = report.site.occupants
  prove report.open.headcount.trapped.size == people.count(person => open.at(person.square) is none)
}
