// Decides what an inspection comes to. Its claims are the page's main promise, since they say when
// a floor is called clear.
import ./inspection { Inspection }
import ./judging { keeps_within, spares_every_gap }

pub type Verdict = nobody_inside | no_exit | trapped(Int) | needs_attention(Int) | clear

pub fn decide(report: Inspection) -> Verdict {
  // The floor is never called clear while a warning stands or someone can't get out.
  claim (result == :clear)
    == (report.warnings.is_empty()
      and report.open.headcount.trapped.is_empty()
      and not report.site.occupants.is_empty())

  // Nor while any walk or load is over its limit, whichever exit is blocked.
  claim if result == :clear {
    (site, local) = (report.site, report.limits)
    keeps_within(report.open, site, local.walk, local.crowding) and every run in report.blocked {
      keeps_within(run, site, local.blocked_walk, local.blocked_crowding)
    }
  }

  // Nor while more people cross a gap than its width allows.
  claim if result == :clear {
    (site, local) = (report.site, report.limits)
    spares_every_gap(report.open, site, report.gaps, local.crowding)
      and every run in report.blocked {
        spares_every_gap(run, site, report.gaps, local.blocked_crowding)
      }
  }

  // Nor while one blocked exit would trap more people than may depend on one passage.
  claim if result == :clear {
    every run in report.blocked { run.headcount.trapped.size <= report.limits.dependence }
  }

  // Nor while a room has more people than its area holds.
  claim if result == :clear {
    every room in report.site.rooms { room.people <= room.area_holds }
  }

  trapped = report.open.headcount.trapped.size
  if report.site.occupants.is_empty() { return :nobody_inside }
  if report.site.exits.is_empty() { return :no_exit }
  if trapped > 0 { return :trapped(trapped) }
  if not report.warnings.is_empty() { return :needs_attention(report.findings().size) }
  proof judging.no_warning_means_within(report.open, report.site, report.limits)

  // An overloaded gap would have a warning, there or at a place that's at least as crowded.
  proof judging.no_warning_spares_gaps(report.open, report.site, report.gaps, report.limits)
  prove every run in report.blocked {
    spares_every_gap(run, report.site, report.gaps, report.limits.blocked_crowding)
  } by {
    judging.no_warning_spares_gaps(run, report.site, report.gaps, report.limits)
  }

  prove every exit, run in report.blocked {
    run.headcount.trapped.size <= report.limits.dependence
  } by {
    inspection.blocking_traps_its_dependents(report, exit)
  }

  :clear
}
