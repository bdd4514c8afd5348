import ./capacity { work_out }
import ./helpers/drafting { drawn, plan_of }
import ./helpers/fixed_floors { rooms_in_a_row }
import ./helpers/generators { generated_plan, pillared_plan, with_counts }
import ./inspection { Inspection }
import ./limits { Limits, Warning }
import ./samples { cellar_club, community_hall }

// The warnings that a smaller crowd could mend.
fn broken_limits(report: Inspection) -> List<Warning> {
  report.warnings.filter(warning => match warning.reading.place {
    :room(room) => warning.reading.rule is :area(_) and report.open.longest_walks[room] is not none
    else => true
  })
}

// Enters the figures, and has the whole check made again.
fn expect_figures_to_hold(source: Plan) {
  report = inspection.inspect(source)
  found = work_out(report)
  entered = entered_in(source, found, report.site) else panic("the counts are small")
  after = inspection.inspect(entered)
  expect broken_limits(after) == [] and rooms_to_enter(work_out(after)) == []
  expect after.open.headcount.trapped == report.open.headcount.trapped
  expect Set.of(found.long_walks(report)) == Set.of(after.warnings.filter_map(warning => {
    :room(room) = warning.reading.place else return none
    if warning.reading.rule is :area(_) { none } else { room }
  }))

  for index, share in found.shares {
    (was, now) = (report.site.rooms[index], after.site.rooms[index])
    some(:limit(named)) = share.held_by else {
      expect now == was and share.may_hold == if share.held_by is none { was.people } else { 0 }
      continue
    }

    expect now.is_counted and now.people == share.may_hold and share.may_hold < was.people
    var one_more = copy entered
    expect one_more.set_count(now.squares, Count(share.may_hold + 1))
    expect_to_be_named(named, inspection.inspect(one_more))
  }
}

// The findings have that very warning, unless it's at a gap that another place speaks for.
fn expect_to_be_named(named: Warning, report: Inspection) {
  expect not broken_limits(report).is_empty()
  raised = report.warnings_in(named.reading.blocked)
  if named.reading.place is not :gap(_, _, _) { expect raised.has(named) }
  expect raised.any(it => {
    it.reading.rule == named.reading.rule and it.reading.measured >= named.reading.measured
  })
}

test "once the figures are used no limit is broken, and one more in a cut room breaks one" (
  seed: u64,
) {
  set_time_limit(2m)
  for source in [generated_plan(seed), pillared_plan(seed)] {
    expect_figures_to_hold(source)
    expect_figures_to_hold(with_counts(source, seed))
  }
}

test "the figures of the samples hold too" {
  for source in [community_hall(), cellar_club(), rooms_in_a_row()] {
    expect_figures_to_hold(source)
  }
}

test "the figures aren't entered if that would take the counts past 50,000, and only then" {
  (sealed, crowded, is_entered) = each((49_998, 0, true), (49_999, 0, false), (0, 50_000, true))
  var source = Plan { ..plan_of(drawn("sssE#s#sE")), limits: Limits { crowding: 2 } }
  expect source.set_count([5], Count(sealed)) and source.set_count([7], Count(crowded))
  report = inspection.inspect(source)
  expect (entered_in(source, work_out(report), report.site) is not none) == is_entered
}
