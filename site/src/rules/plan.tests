import ./helpers { generated_plan }

test "a saved plan reads back with all its figures" (seed: u64, name: Text, room_name: RoomName) {
  saved = Plan { ..generated_plan(seed), name, room_names: [room_name] }
  expect json.try_decode<Plan>(json.encode(saved)) == saved
}
