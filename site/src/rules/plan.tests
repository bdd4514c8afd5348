import ./helpers/drafting { drawn, plan_of }
import ./helpers/generators { generated_plan, in_feet, with_counts }

test "a saved plan reads back with all its figures" (seed: u64, name: Text, room_name: RoomName) {
  saved = Plan { ..with_counts(generated_plan(seed), seed), name, room_names: [room_name] }
  for source in [saved, in_feet(saved, seed)] {
    expect json.try_decode<Plan>(json.encode(source)) == source
  }
}

test "a new floor takes the limits and areas of the last, and nothing else" (seed: u64, next: u64) {
  (last, fresh) = (with_counts(generated_plan(seed), seed), generated_plan(next))
  kept = fresh.with_limits_and_areas_of(last)
  expect kept.limits == last.limits and kept.allowances == last.allowances
  expect kept.floor == fresh.floor and kept.scale == fresh.scale and kept.widths == fresh.widths
  expect kept.counts == []
}

test "all the counts together are at most 50,000, and a room's own makes way for its new one" {
  var source = plan_of(drawn("s#s"))
  expect source.set_count([0], 30_000) and source.set_count([2], 20_000)
  expect not source.set_count([2], 20_001) and source.count_of([2]) == 20_000
  expect source.set_count([0], 29_999) and source.set_count([2], 20_001)
}

test "a file from before there were counts has none, and one with too many can't be read" {
  expect json.try_decode<Plan>(`{"floor": ["s#s"]}`) is some(opened) and opened.counts == []

  (second, is_read) = each(("20000", true), ("20001", false), ("-1", false))
  counts = `[{"square": 0, "people": 30000}, {"square": 2, "people": ` + second + "}]"
  text = `{"floor": ["s#s"], "counts": ` + counts + "}"
  expect (json.try_decode<Plan>(text) is not none) == is_read
}

test "a file from before walks were exact keeps its limits" {
  older = `{"floor": [], "limits": {"walk": 27.5, "blocked_walk": 9999.0, "crowding": 1, "blocked_crowding": 2, "dependence": 3}}`
  expect json.try_decode<Plan>(older)?.limits
    == Limits { walk: 27.5, blocked_walk: 9999, crowding: 1, blocked_crowding: 2, dependence: 3 }
  expect json.try_decode<Plan>(older.replace("27.5", "27.55")) is none
}

test "a count is a whole number from 0 to 50,000, or a blank" {
  for (typed, count) in [("0", 0), (" 007 ", 7), ("1,200", 1200), ("50000", 50_000)] {
    expect read_count(typed) == some(some(Count(count)))
  }

  expect read_count("") == some(none) and read_count(" ") == some(none)
  for typed in [
    "12.5",
    "12,5",
    ",",
    "-1",
    "50001",
    "1e2",
    "1 2",
    "lots",
    "9".repeat(30),
    "+1",
    "1.",
    "1,",
    "١",
  ] {
    expect read_count(typed) is none
  }
}
