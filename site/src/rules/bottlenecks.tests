import ./helpers/fixed_floors { annex, annex_exit_a, hole_between_the_rooms, rooms_in_a_row }
import ./helpers/generators { generated_plan }

fn loads_in(found: Bottlenecks, report: Inspection) -> List<Int> {
  var loads = List.filled(found.all.size, 0)
  for person in report.site.occupants {
    for at in found.met_from(person.square, report) { loads[at] += 1 }
  }

  loads
}

test "a door takes as many whole people as its width allows, and only in the run that loads it" {
  var source = annex()
  source.set_width(annex_exit_a, 603)
  found = find(inspection.inspect(source)).all
  expect found.map(it => (it.place, it.blocked, it.most)) == [(:exit(0), 1, 150)]
  expect [150, 151].map(people => found[0].reading(people).measured) == [249, 251]
}

test "a gap that the findings leave out is still a bottleneck" {
  report = inspection.inspect(rooms_in_a_row())
  expect report.findings().map(finding => finding.place) == [:exit(0)]
  expect find(report).all
    .any(it => it.place == :gap(2, hole_between_the_rooms, 500) and it.most == 100)
}

test "with everyone in, each warning of a load or a passage has a bottleneck to match" (seed: u64) {
  report = inspection.inspect(generated_plan(seed))
  found = find(report)
  loads = loads_in(found, report)
  readings = List.filled_by(loads.size, at => found.all[at].reading(loads[at]))
  for warning in report.warnings.filter(it => it.reading.place is not :room(_)) {
    expect readings.has(warning.reading)
  }

  for at, reading in readings {
    expect (loads[at] > found.all[at].most) == (reading.measured > report.limits.of(reading.rule))
  }
}
