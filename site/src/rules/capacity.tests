import ./helpers { annex, counted, drawn, plan_of, rooms_in_a_row }
import ./limits { Limits, Place, Rule }
import ./plan { Plan }
import ./samples { cellar_club, community_hall }

fn figures(source: Plan) -> List<Int> {
  work_out(inspection.inspect(source)).shares.map(share => Int(share.may_hold))
}

// The place, the rule, the blocked exit, the value with one more, and the limit.
fn limit_on(source: Plan, room: Size) -> (Place, Rule, Size?, Int, Int)? {
  some(:limit(warning)) = work_out(inspection.inspect(source)).shares[room].held_by else return none
  Reading { place, rule, measured, blocked } = copy warning.reading
  (place, rule, blocked, measured, warning.limit)
}

test "the annex is whole until an exit is narrowed, or its count is above its area's figure" {
  expect figures(annex()) == [200] and limit_on(annex(), 0) is none

  var narrowed = annex()
  narrowed.set_width([939, 1011], 600)
  expect figures(narrowed) == [150]
  expect limit_on(narrowed, 0) == (:exit(0), :blocked_crowding, 1, 252, 250)

  crowded = counted(annex(), [("Standing crowd", 260)])
  expect figures(crowded) == [200]
    and limit_on(crowded, 0) == (:room(0), :area(200), none, 201, 200)
}

// The hall's rooms are the stage, main hall, foyer, café, kitchen, store, studio, classroom and
// office.
test "the community hall may hold 309, and one long walk would remain" {
  expect figures(community_hall()) == [18, 172, 0, 49, 4, 1, 49, 11, 5]
  for room in [0, 1] {
    expect limit_on(community_hall(), Size(room)) == (:exit(0), :blocked_crowding, 2, 251, 250)
  }

  report = inspection.inspect(community_hall())
  expect work_out(report).total() == 309 and work_out(report).long_walks(report) == [6]
}

test "rooms with counts fill first" {
  expect figures(counted(community_hall(), [("Main hall", 180)]))
    == [14, 180, 0, 49, 4, 1, 46, 10, 5]
  expect figures(counted(community_hall(), [
    ("Stage", 10), ("Dance studio", 30), ("Classroom", 20),
  ])) == [10, 190, 0, 49, 4, 1, 30, 20, 5]
}

test "the cellar club's one door holds back two rooms, and its keg store has no way out" {
  expect figures(cellar_club()) == [5, 55, 52, 0, 3, 0, 2]
  for room in [0, 1] {
    expect limit_on(cellar_club(), Size(room)) == (:door(0), :dependence, none, 61, 60)
  }

  expect work_out(inspection.inspect(cellar_club())).shares[3].held_by == :no_way_out
}

test "a gap that the findings leave out holds back the room behind it" {
  expect figures(rooms_in_a_row()) == [86, 114, 0]
  expect figures(counted(rooms_in_a_row(), [("Standing crowd 1", 150)])) == [100, 100, 0]

  alone = counted(rooms_in_a_row(), [("Standing crowd 1", 150), ("Standing crowd 2", 0)])
  expect figures(alone) == [100, 0, 0]
  expect limit_on(alone, 0) == (:gap(2, [955], 500), :crowding, none, 202, 200)
}

test "a tie goes to the room that's listed first" {
  expect figures(Plan { ..plan_of(drawn("sssEsss")), limits: Limits { crowding: 3 } }) == [2, 1]
}

test "nobody may be on a floor that's empty, has no exit, or has a limit of 0" {
  expect figures(plan_of(drawn(""))) == [] and figures(plan_of(drawn("ss"))) == [0]
  expect figures(Plan { ..annex(), limits: Limits { crowding: 0 } }) == [0]
}

test "a long walk changes no figure, and doesn't remain in a room that may hold nobody" {
  var source = Plan { ..plan_of(drawn("Esss#sssE")), limits: Limits { walk: 2, crowding: 5 } }
  source.set_width([8], 100)
  report = inspection.inspect(source)
  expect figures(source) == [3, 0] and work_out(report).long_walks(report) == [0]
}
