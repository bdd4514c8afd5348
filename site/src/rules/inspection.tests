import ./helpers { drawn, plan_of }
import ./limits { Reading }

// Three people are 1, 2 and 3 m from exit A, and 8, 7 and 6 m from exit B, which is through a door.
fn readings(local: Limits) -> List<Reading> {
  source = Plan { ..plan_of(drawn("EsssD....E")), limits: local }
  inspect(source).warnings.map(warning => warning.reading)
}

test "a floor within its limits has no warnings" {
  expect readings(Limits {
    walk: 3,
    blocked_walk: 8,
    crowding: 3,
    blocked_crowding: 3,
    dependence: 0,
  }) == []
}

test "each exit is blocked in turn, and judged by the limits for that" {
  expect readings(Limits { blocked_walk: 7.9, blocked_crowding: 2 }) == [
    Reading { place: :exit(1), rule: :blocked_crowding, measured: 3, blocked: 0 },
    Reading { place: :door(0), rule: :blocked_crowding, measured: 3, blocked: 0 },
    Reading { place: :room(0), rule: :blocked_walk, measured: 80, blocked: 0 },
    Reading { place: :exit(0), rule: :blocked_crowding, measured: 3, blocked: 1 },
  ]
}

test "a warning isn't repeated for a blocked exit that doesn't change it" {
  expect readings(Limits { walk: 2, blocked_walk: 2 }) == [
    Reading { place: :room(0), rule: :walk, measured: 30 },
    Reading { place: :room(0), rule: :blocked_walk, measured: 80, blocked: 0 },
  ]
}

test "a place's warnings share one number" {
  source = Plan { ..plan_of(drawn("Esss")), limits: Limits { walk: 2, crowding: 2, dependence: 2 } }
  found = inspect(source).findings().map(it => (it.number, it.place, Int(it.warnings.size)))
  expect found == [(1, :exit(0), 2), (2, :room(0), 1)]
}

test "an empty sheet has nothing to report" { expect inspect(plan_of(drawn(""))).findings() == [] }

test "a run's own warnings and distant squares go by the limits for that run" {
  report =
    inspect(Plan { ..plan_of(drawn("EsssD....E")), limits: Limits { walk: 2, blocked_walk: 2.5 } })
  expect report.warnings_in(1).map(warning => warning.text()) == ["3.0 m, over your limit of 2.5 m"]
  expect report.too_far(none) == [3] and report.too_far(0) == [1, 2, 3]
}
