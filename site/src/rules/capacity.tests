import ./grid { Square }
import ./helpers/drafting { counted, drawn, plan_of }
import ./helpers/fixed_floors { annex, annex_exit_a, hole_between_the_rooms, rooms_in_a_row }
import ./helpers/generators { generated_plan, pillared_plan, with_counts }
import ./helpers/geometry { numbers }
import ./limits { Limits, Place, Rule }
import ./model
import ./plan { Plan }
import ./samples { cellar_club, community_hall }

fn figures(source: Plan) -> List<Int> {
  work_out(inspection.inspect(source)).shares.map(share => Int(share.may_hold))
}

// The place, the rule, the blocked exit, the value with one more, and the limit.
fn limit_on(source: Plan, room: Size) -> (Place, Rule, Size?, Int, Int)? {
  some(:limit(warning)) = work_out(inspection.inspect(source)).shares[room].held_by else return none
  Reading { place, rule, measured, blocked } = copy warning.reading
  (place, rule, blocked, measured, warning.limit)
}

test "the annex is whole until an exit is narrowed, or its count is above its area's figure" {
  expect figures(annex()) == [200] and limit_on(annex(), 0) is none

  var narrowed = annex()
  narrowed.set_width(annex_exit_a, 600)
  expect figures(narrowed) == [150]
  expect limit_on(narrowed, 0) == (:exit(0), :blocked_crowding, 1, 252, 250)

  crowded = counted(annex(), [("Standing crowd", 260)])
  expect figures(crowded) == [200]
    and limit_on(crowded, 0) == (:room(0), :area(200), none, 201, 200)
}

// The hall's rooms are the stage, main hall, foyer, café, kitchen, store, studio, classroom and
// office.
test "the community hall may hold 309, and one long walk would remain" {
  expect figures(community_hall()) == [18, 172, 0, 49, 4, 1, 49, 11, 5]
  for room in [0, 1] {
    expect limit_on(community_hall(), Size(room)) == (:exit(0), :blocked_crowding, 2, 251, 250)
  }

  report = inspection.inspect(community_hall())
  expect work_out(report).total() == 309 and work_out(report).long_walks(report) == [6]
}

test "rooms with counts fill first" {
  expect figures(counted(community_hall(), [("Main hall", 180)]))
    == [14, 180, 0, 49, 4, 1, 46, 10, 5]
  expect figures(counted(community_hall(), [
    ("Stage", 10), ("Dance studio", 30), ("Classroom", 20),
  ])) == [10, 190, 0, 49, 4, 1, 30, 20, 5]
}

test "the cellar club's one door holds back two rooms, and its keg store has no way out" {
  expect figures(cellar_club()) == [5, 55, 52, 0, 3, 0, 2]
  for room in [0, 1] {
    expect limit_on(cellar_club(), Size(room)) == (:door(0), :dependence, none, 61, 60)
  }

  expect work_out(inspection.inspect(cellar_club())).shares[3].held_by == :no_way_out
}

test "a gap that the findings leave out holds back the room behind it" {
  expect figures(rooms_in_a_row()) == [86, 114, 0]
  expect figures(counted(rooms_in_a_row(), [("Standing crowd 1", 150)])) == [100, 100, 0]

  alone = counted(rooms_in_a_row(), [("Standing crowd 1", 150), ("Standing crowd 2", 0)])
  expect figures(alone) == [100, 0, 0]
  expect limit_on(alone, 0) == (:gap(2, hole_between_the_rooms, 500), :crowding, none, 202, 200)
}

test "a tie goes to the room that's listed first" {
  expect figures(Plan { ..plan_of(drawn("sssEsss")), limits: Limits { crowding: 3 } }) == [2, 1]
}

test "nobody may be on a floor that's empty, has no exit, or has a limit of 0" {
  expect figures(plan_of(drawn(""))) == [] and figures(plan_of(drawn("ss"))) == [0]
  expect figures(Plan { ..annex(), limits: Limits { crowding: 0 } }) == [0]
}

test "a long walk changes no figure, and doesn't remain in a room that may hold nobody" {
  var source = Plan { ..plan_of(drawn("Esss#sssE")), limits: Limits { walk: 2, crowding: 5 } }
  source.set_width([8], 100)
  report = inspection.inspect(source)
  expect figures(source) == [3, 0] and work_out(report).long_walks(report) == [0]
}

// A limit by the model: the people on these squares count toward it, and it allows `allowed` of
// them for each thousand.
data Check { starts: Set<Int>, allowed: Int }

// The routes and widths come from the report, since other tests check those.
fn model_checks(source: Plan, report: Inspection) -> List<Check> {
  (site, tiles) = (report.site, model.tiles_of(source.floor))
  (openings, starts) = (site.exits + site.doors, tiles.keys())
  spans = model.wall_to_wall(tiles, source.scale.millimeters)
  var checks = List<Check>()
  for run in [report.open] + report.blocked {
    limit = if run.blocked is none {
      source.limits.crowding
    } else {
      source.limits.blocked_crowding
    }

    walks = Map.of(starts, start => (start, numbers(run.routes.walk(Square(start)))))
    for opening in openings {
      users = starts.filter(start => opening.squares.any(square => walks[start].has(square)))
      checks.push(Check { starts: Set.of(users), allowed: limit * opening.width() })
    }

    for span in spans {
      users = starts.filter(start => model.crosses(walks[start], span.squares))
      checks.push(Check { starts: Set.of(users), allowed: limit * span.width })
    }
  }

  cut_off = openings.map(it => Set.of(model.stranded(source.floor, numbers(it.squares), starts)))
    + model.crossings(tiles, source.scale.millimeters).map(it => it.behind)
  for behind in cut_off {
    checks.push(Check { starts: behind, allowed: source.limits.dependence * 1000 })
  }

  checks
}

// The rule as README.md words it, with every limit counted afresh for each person.
fn model_figures(source: Plan) -> List<Int> {
  report = inspection.inspect(source)
  (rooms, checks) = (report.site.rooms, model_checks(source, report))
  ways_out = model.lengths(model.tiles_of(source.floor))
  var let_in = List.filled(rooms.size, 0), crowd = List<Int>()
  for has_count in [true, false] {
    var going = List.filled_by(rooms.size, room => Int(room)).filter(room => {
      rooms[room].is_counted == has_count and rooms[room].people > 0
    })

    while going.min_by(it => let_in[it] * 1_000_000_000_000 / rooms[it].people) is some(room) {
      spread = occupants.spread_out(Size(let_in[room] + 1), Size(room), rooms[room].squares)
      start = Int(spread[let_in[room]].square)
      is_refused = not ways_out.has(start)
        or let_in[room] + 1 > rooms[room].area_holds
        or checks.any(check => {
          check.starts.has(start)
            and (crowd.count(other => check.starts.has(other)) + 1) * 1000 > check.allowed
        })

      if not is_refused {
        let_in[room] += 1
        crowd.push(start)
      }

      if is_refused or let_in[room] == rooms[room].people { going.retain(it => it != room) }
    }
  }

  let_in
}

test "the figures among rooms are those of a slow model" (seed: u64) {
  set_time_limit(2m)
  source = with_counts(generated_plan(seed), seed)
  expect figures(source) == model_figures(source)
}

test "the figures among pillars are those of a slow model" (seed: u64) {
  set_time_limit(2m)
  source = pillared_plan(seed)
  expect figures(source) == model_figures(source)
}
