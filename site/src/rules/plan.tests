import ./helpers { generated_plan }

test "a saved plan reads back with all its figures" (seed: u64, name: Text, room_name: RoomName) {
  saved = Plan { ..generated_plan(seed), name, room_names: [room_name] }
  expect json.try_decode<Plan>(json.encode(saved)) == saved
}

test "a new floor takes the limits and areas of the last, and nothing else" (seed: u64, next: u64) {
  (last, fresh) = (generated_plan(seed), generated_plan(next))
  kept = fresh.with_figures_of(last)
  expect kept.limits == last.limits and kept.allowances == last.allowances
  expect kept.floor == fresh.floor and kept.scale == fresh.scale and kept.widths == fresh.widths
}
