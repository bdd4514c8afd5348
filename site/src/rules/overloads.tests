import ./evacuation { Evacuation }
import ./grid { Scale }
import ./helpers/drafting { Patch, drawn, walled_plan }
import ./helpers/fixed_floors { hall_with_holes, hall_with_slanting_hole, lobby_from }
import ./helpers/generators { Hole, divided_with_hole, generated_plan, pillared_plan }
import ./helpers/geometry { numbers }
import ./inspection { Inspection }
import ./limits { Limits, PeopleLimit, Warning }
import ./model { Span }
import ./plan { Plan }
import ./wording
import ./building
import ./samples

// Each warning's number, the first column and row of its place, and its words.
fn told(source: Plan) -> List<Text> {
  report = inspection.inspect(source)
  report.findings().flat_map(finding => finding.warnings.map(warning => {
    first = report.squares_of(warning.reading.place)[0]
    place = "{finding.number} at {grid.column_of(first)},{grid.row_of(first)}"
    "{place}. {wording.heading(report, warning)}: {warning.reading.measured} over {warning.limit}. {wording.explanation(report, warning)}"
  }))
}

test "two bare holes are overloaded, as doors there would be" {
  expect told(hall_with_holes()) == [
    "1 at 44,8. Overloaded: 402 over 200. 201 people through 500 mm. It needs 1,005 mm.",
    "1 at 44,8. Overloaded with exit B blocked: 742 over 250. 371 people through 500 mm. It needs 1,484 mm.",
    "2 at 44,19. Overloaded: 398 over 200. 199 people through 500 mm. It needs 995 mm.",
    "2 at 44,19. Overloaded with exit A blocked: 742 over 250. 371 people through 500 mm. It needs 1,484 mm.",
  ]
}

const crowd_of_300 = Patch { tile: :room(:standing), from: (4, 4), to: (33, 23) }

// The crowd leaves by a corridor that's 1 m wide, unless `more` changes it. The limit on walks is
// raised, so none is too long.
fn hall_with_corridor(more: [Patch]) -> Plan {
  corridor = Patch { tile: :room(:corridor), from: (34, 13), to: (43, 14) }
  source = walled_plan(lobby_from(44) + [crowd_of_300, corridor] + more)
  Plan { ..source, limits: Limits { walk: 30 } }
}

const only_way_out = "1 at 43,13. Only way out: 300 over 60. They have no route that avoids it."

const overloaded =
  "1 at 43,13. Overloaded: 300 over 200. 300 people through 1,000 mm. It needs 1,500 mm."

test "a narrow corridor is overloaded once, at its mouth, under the number of its Only way out" {
  expect told(hall_with_corridor([])) == [overloaded, only_way_out]
}

test "a door at the corridor's mouth is reported in its place" {
  source = hall_with_corridor([Patch { tile: :door, from: (43, 13), to: (43, 14) }])
  expect told(source) == [overloaded, only_way_out]
  expect inspection.inspect(source).findings().map(finding => finding.place) == [:door(0)]
}

test "a corridor that's exactly at the limit isn't overloaded" {
  wider = Patch { tile: :room(:corridor), from: (34, 15), to: (43, 15) }
  expect told(hall_with_corridor([wider])) == [only_way_out]
}

test "a line from a door to an exit isn't a gap, however many walk along it" {
  source = walled_plan([
    crowd_of_300,
    Patch { tile: :room(:corridor), from: (35, 4), to: (35, 23) },
    Patch { tile: :door, from: (34, 11), to: (34, 16) },
    Patch { tile: :exit, from: (36, 11), to: (36, 16) },
  ])
  report = inspection.inspect(source)
  expect report.site.occupants.count(
    person => report.open.routes.walk(person.square).has(grid.square_at(35, 11))
  ) == 123
  expect not told(source).any(line => line.contains("Overloaded"))
}

test "both samples keep their findings" {
  (hall, club) = (told(samples.community_hall()), told(samples.cellar_club()))
  expect hall.map(line => line.cut(':').0) == [
    "1 at 17,4. Overloaded",
    "1 at 17,4. Overloaded with exit C blocked",
    "2 at 5,33. Long walk",
    "3 at 41,29. Only way out",
  ]
  expect club.map(line => line.cut(':').0) == [
    "1 at 44,8. Overloaded",
    "1 at 44,8. Overloaded with exit B blocked",
    "2 at 37,15. Only way out",
  ]
}

test "a gap beside a pillar is judged, though there's a way round the other side" {
  source = walled_plan(
    lobby_from(44) + [
      crowd_of_300,
      Patch { tile: :room(:corridor), from: (34, 12), to: (43, 15) },
      Patch { tile: :wall, from: (38, 13), to: (38, 14) },
    ]
  )
  report = inspection.inspect(source)
  loads = report.open.overloaded_gaps
  expect loads.keys().map(place => report.squares_of(place)).sorted()
    == [[grid.square_at(38, 12)], [grid.square_at(38, 15)]]
  expect loads.values().sum() == 300
}

test "a slanting corridor is overloaded once, and no blocked exit moves that along" {
  ((across, down), wide) = (each((1, 1), (1, 2), (1, 3), (2, 3), (3, 2), (-1, 2)), each(3..=5))
  crowd = List.filled(12, Text("#{"s".repeat(40)}#"))
  slant = List.filled_by(
    7,
    row => "{"#".repeat(12 + row * across / down)}{".".repeat(wide)}".pad_end(42, '#'),
  )
  exit = "E".repeat(10)
  lobby = List.filled(14, Text("#{".".repeat(40)}#")) + ["#{exit}{"#".repeat(20)}{exit}#"]
  report = inspection.inspect(Plan {
    floor: drawn((crowd + slant + lobby).join("\n")),
    limits: Limits { crowding: 70, blocked_crowding: 70 },
  })

  [warning] = at_gaps(report.warnings) else panic("there should be one")
  expect wording.explanation(report, warning).starts_with("240 people through")
}

test "an overload shares its number with an Only way out that lies across it" {
  expect told(hall_with_slanting_hole()) == [
    "1 at 14,12. Overloaded: 243 over 200. 243 people through 1,000 mm. It needs 1,215 mm.",
    "1 at 13,13. Only way out: 242 over 60. They have no route that avoids it.",
  ]
}

test "a crowd's one hole is judged by the whole crowd and its width, whatever its angle" (
  seed: u64,
  has_door: Hole,
  scale: Scale,
) {
  (source, width) = divided_with_hole(seed, has_door, scale)
  if width > 3000 or not has_door.has(false) { return }
  load = (building.survey(source).occupants.size * 1000).ceil_div(width)
  local = Limits { crowding: PeopleLimit(load - 1), blocked_crowding: PeopleLimit(load - 1) }
  report = inspection.inspect(Plan { ..source, limits: local })
  for run in [report.open] + report.blocked {
    expect report.warnings_in(run.blocked).any(warning => {
      squares = report.squares_of(warning.reading.place)
      warning.reading.rule == run.crowding_rule()
        and warning.reading.measured >= load
        and report.site.occupants.all(
          it => model.crosses(numbers(run.routes.walk(it.square)), numbers(squares))
        )
    })
  }
}

// An overloaded place by the model. `people` are positions in the list of occupants.
data Overload { span: Span, is_gap: Bool, people: List<Int>, per_meter: Int, to_exit: Int }

// The routes come from the report, since other tests check those.
fn model_overloads(report: Inspection, run: Evacuation, gaps: [Span]) -> List<Overload> {
  limit = if run.blocked is none { report.limits.crowding } else { report.limits.blocked_crowding }
  walks = report.site.occupants.map(person => numbers(run.routes.walk(person.square)))
  openings = (report.site.exits + report.site.doors).map(opening => {
    Span { squares: numbers(opening.squares), width: opening.width() }
  })

  var over = List<Overload>()
  for index, span in openings + gaps {
    is_gap = index >= openings.size
    people = List.filled_by(walks.size, person => Int(person)).filter(person => {
      walk = walks[person]
      if is_gap { model.crosses(walk, span.squares) } else { walk.any(it => span.squares.has(it)) }
    })

    if people.size * 1000 <= limit * span.width { continue }
    to_exit = span.squares.filter_map(square => run.routes.by_square[square]?.length).min()
      else panic("someone gets out")
    per_meter = (people.size * 1000).ceil_div(span.width)
    over.push(Overload { span, is_gap, people, per_meter, to_exit })
  }

  over
}

fn speaks_for(outer: Overload, inner: Overload) -> Bool {
  outer.per_meter >= inner.per_meter and inner.people.all(person => outer.people.has(person))
}

fn is_preferred(outer: Overload, inner: Overload) -> Bool {
  if not speaks_for(outer, inner) { return false }
  not speaks_for(inner, outer) or not outer.is_gap or outer.to_exit < inner.to_exit
}

fn at_gaps(warnings: [Warning]) -> List<Warning> {
  warnings.filter(it => it.reading.place is :gap(_, _, _) and it.reading.rule != :dependence)
}

fn expect_as_the_model(source: Plan) {
  report = inspection.inspect(source)
  gaps = model.wall_to_wall(model.tiles_of(source.floor), source.scale.millimeters)
  usual = at_gaps(report.warnings_in(none))
  var listed = copy usual
  for run in [report.open] + report.blocked {
    over = model_overloads(report, run, gaps)
    var kept = over.filter(it => not it.is_gap)
    for warning in at_gaps(report.warnings_in(run.blocked)) {
      :gap(_, squares, width) = warning.reading.place else panic("it's at a gap")
      gap = over.first_where(it => it.span == Span { squares: numbers(squares), width })
        else panic("it isn't an overloaded gap")
      expect warning.reading.measured == gap.per_meter
      expect wording.explanation(report, warning).starts_with(wording.people(gap.people.size))
      expect not over.any(other => is_preferred(other, gap))
      expect not kept.any(other => speaks_for(other, gap))
      kept.push(gap)

      is_told = usual.any(it => {
        it.reading.place == warning.reading.place and it.reading.measured == gap.per_meter
      })

      if not is_told { listed.push(warning) }
    }

    for gap in over { expect kept.any(other => speaks_for(other, gap)) }
  }

  expect at_gaps(report.warnings) == listed
}

test "the overloaded gaps among rooms are just those of a slow model, in every run" (seed: u64) {
  expect_as_the_model(generated_plan(seed))
}

test "the overloaded gaps among pillars are just those of a slow model, in every run" (seed: u64) {
  expect_as_the_model(pillared_plan(seed))
}
