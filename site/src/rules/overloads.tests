import ./grid
import ./helpers { Patch, hall_with_holes, lobby_from, walled_plan }
import ./inspection
import ./plan { Plan }
import ./wording

// Each warning's number, the first column and row of its place, and its words.
fn told(source: Plan) -> List<Text> {
  report = inspection.inspect(source)
  report.findings().flat_map(finding => finding.warnings.map(warning => {
    first = report.squares_of(warning.reading.place)[0]
    place = "{finding.number} at {grid.column_of(first)},{grid.row_of(first)}"
    "{place}. {wording.heading(report, warning)}: {warning.reading.measured} over {warning.limit}. {wording.explanation(report, warning)}"
  }))
}

test "two bare holes are overloaded, as doors there would be" {
  expect told(hall_with_holes()) == [
    "1 at 44,8. Overloaded: 402 over 200. 201 people through 500 mm. It needs 1,005 mm.",
    "1 at 44,8. Overloaded with exit B blocked: 742 over 250. 371 people through 500 mm. It needs 1,484 mm.",
    "2 at 44,19. Overloaded: 398 over 200. 199 people through 500 mm. It needs 995 mm.",
    "2 at 44,19. Overloaded with exit A blocked: 742 over 250. 371 people through 500 mm. It needs 1,484 mm.",
  ]
}

const crowd_of_300 = Patch { tile: :room(:standing), from: (4, 4), to: (33, 23) }

// The crowd leaves by a corridor that's 1 m wide, unless `more` changes it.
fn hall_with_corridor(more: [Patch]) -> Plan {
  corridor = Patch { tile: :room(:corridor), from: (34, 13), to: (43, 14) }
  walled_plan(lobby_from(44) + [crowd_of_300, corridor] + more)
}

const only_way_out = "1 at 43,13. Only way out: 300 over 60. They have no route that avoids it."

const overloaded =
  "1 at 43,13. Overloaded: 300 over 200. 300 people through 1,000 mm. It needs 1,500 mm."

test "a narrow corridor is overloaded once, at its mouth, under the number of its Only way out" {
  expect told(hall_with_corridor([])) == [overloaded, only_way_out]
}

test "a door at the corridor's mouth is reported in its place" {
  source = hall_with_corridor([Patch { tile: :door, from: (43, 13), to: (43, 14) }])
  expect told(source) == [overloaded, only_way_out]
  expect inspection.inspect(source).findings().map(finding => finding.place) == [:door(0)]
}

test "a corridor that's exactly at the limit isn't overloaded" {
  wider = Patch { tile: :room(:corridor), from: (34, 15), to: (43, 15) }
  expect told(hall_with_corridor([wider])) == [only_way_out]
}

test "a line from a door to an exit isn't a gap, however many walk along it" {
  source = walled_plan([
    crowd_of_300,
    Patch { tile: :room(:corridor), from: (35, 4), to: (35, 23) },
    Patch { tile: :door, from: (34, 11), to: (34, 16) },
    Patch { tile: :exit, from: (36, 11), to: (36, 16) },
  ])
  report = inspection.inspect(source)
  expect report.site.occupants.count(
    person => report.open.routes.walk(person.square).has(grid.square_at(35, 11))
  ) == 123
  expect not told(source).any(line => line.contains("Overloaded"))
}
