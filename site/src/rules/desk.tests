import ./floor { Floor }
import ./helpers/generators { generated_plan, in_feet }

test "a sample or a blank floor isn't the inspector's work, whatever its limits and areas" (
  seed: u64,
) {
  for source in [
    samples.community_hall(),
    samples.cellar_club(),
    Plan { name: "Annex", floor: Floor() },
  ] {
    expect not is_own_work(source.with_limits_and_areas_of(generated_plan(seed)))
    expect not is_own_work(in_feet(source, seed))
  }
}

test "any other change to a sample makes it the inspector's work" {
  var sample = each(samples.community_hall(), samples.cellar_club())
  match each(0..5) {
    0 => sample.floor.paint(0, :wall)
    1 => sample.name = "Annex"
    2 => sample.scale = :one_meter
    3 => sample.name_room([sample.room_names[0].square], "Ballroom")
    else => sample.set_width([305, 306], 850)
  }

  expect is_own_work(sample)
}
