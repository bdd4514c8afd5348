// The proof that rounding the figures to judge them lets nothing slip past a limit.
part of judging

pub proof fn no_warning_means_within(run: Evacuation, site: Building, local: Limits) {
  require run.is_true_to(site) and are_enough([], run, site, local)
  claim if run.blocked is none {
    keeps_within(run, site, local.walk, local.crowding)
  } else {
    keeps_within(run, site, local.blocked_walk, local.blocked_crowding)
  }

  spec walk = if run.blocked is none { local.walk } else { local.blocked_walk }
  spec crowding = if run.blocked is none { local.crowding } else { local.blocked_crowding }
  prove every index, exit in site.exits {
    run.headcount.at_exits[index] * 1000 <= crowding * exit.width()
  } by {
    prove run.figure_at(site, :exit(index)) is some(figure) and figure <= crowding
  }

  prove every index, door in site.doors {
    run.through_doors[index] * 1000 <= crowding * door.width()
  } by {
    prove run.figure_at(site, :door(index)) is some(figure) and figure <= crowding
  }

  prove every index, room in site.rooms {
    every square in room.squares {
      if room.people > 0 and run.routes.at(square) is some(route) {
        route.length * site.scale.millimeters <= walk.units * 100
      }
    }
  } by {
    prove run.figure_at(site, :room(index)) is some(figure) and figure <= walk.units * 100
  }
}

pub proof fn no_warning_spares_gaps(run: Evacuation, site: Building, found: [Gap], local: Limits) {
  spec crowding = if run.blocked is none { local.crowding } else { local.blocked_crowding }

  require straight_gaps.has_every_straight_one(found, site)
  require run.answers_for(found, site, crowding) and are_enough([], run, site, local)

  claim spares_every_gap(run, site, found, crowding)

  prove every gap in found {
    site.occupants.count(person => headcount.goes_through(person, gap.squares, run.routes))
      <= crossings.load_on(gap.squares, site.occupants, run.routes)
  }
}
