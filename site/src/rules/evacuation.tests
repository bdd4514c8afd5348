import ./helpers/drafting { drawn, plan_of }
import ./helpers/generators { generated_plan, jumbled, with_counts }
import ./helpers/geometry { numbers }
import ./model

fn site_of(picture: Str) -> Building { building.survey(plan_of(drawn(picture))) }

fn run_of(site: Building, blocked: Size?) -> Evacuation {
  evacuate(site, blocked, overloads.gaps_to_judge(site), Limits {})
}

test "blocking an exit sends its people to the next nearest" {
  site = site_of("EsssDs...E")
  open = run_of(site, none)
  expect open.headcount.at_exits == [3, 1] and open.through_doors == [0]
  expect open.longest_walks.map(walk => walk?.length) == [3_000_000, 4_000_000, 3_000_000]

  blocked = run_of(site, 0)
  expect blocked.headcount.at_exits == [0, 4] and blocked.through_doors == [3]
  expect blocked.longest_walks[0] == Walk { start: 1, length: 8_000_000 }
}

test "nobody walks through a blocked exit to reach another" {
  run = run_of(site_of("ssEsE"), 0)
  expect run.headcount.at_exits == [0, 1]
  expect run.trapped_by_room().map((room, count) => (room, count)) == [(0, 2)]
  expect run.longest_walks[0] is none
}

test "an empty room's walk isn't measured" {
  site = site_of("..ssDE")
  measured = run_of(site, none).readings(site).map(it => (it.place, it.rule, it.measured))
  expect measured
    == [(:exit(0), :crowding, 2), (:door(0), :crowding, 2), (:room(1), :walk, 3_000_000)]
}

test "a blocked exit takes nobody, and the others lose nobody" (dice: [u8; 63]) {
  site = building.survey(plan_of(jumbled(dice)))
  open = run_of(site, none)
  for exit in 0..site.exits.size {
    run = run_of(site, exit)
    for other, count in run.headcount.at_exits {
      if other == exit { expect count == 0 } else { expect count >= open.headcount.at_exits[other] }
    }
  }
}

test "blocking an exit changes no step of anyone who wasn't going there" (
  dice: [u8; 63],
  seed: u64,
) {
  for source in [plan_of(jumbled(dice)), generated_plan(seed)] {
    site = building.survey(source)
    open = run_of(site, none)
    for index, exit in site.exits {
      run = run_of(site, index)
      for square, usual in open.routes.by_square {
        if usual is some(route) and not exit.squares.has(route.end) {
          expect run.routes.by_square[square] == route
        }
      }
    }
  }
}

test "someone who's as near to one exit as another keeps theirs when a third is blocked" {
  site = site_of("""
    ED#.sDs#s
    ..##.Es.E
    Ds.##.D..
    sDs#E...#
    ..s#sDss#
    DED#.sDs#
    s..##..s#
    """)
  tied = grid.square_at(7, 4)
  expect run_of(site, 1).routes.at(tied)?.end == run_of(site, none).routes.at(tied)?.end
}

test "the load on each door and exit matches a slow model, in every run" (seed: u64) {
  site = building.survey(generated_plan(seed))
  people = site.occupants.map(person => Int(person.square))
  openings = (site.exits + site.doors).map(opening => numbers(opening.squares))
  for blocked in [none] + List.filled_by(site.exits.size, exit => some(exit)) {
    run = run_of(site, blocked)
    tiles =
      model.tiles_of(site.floor, walled: if blocked is some(exit) { openings[exit] } else { [] })
    loads = run.headcount.at_exits + run.through_doors
    expect loads.size == openings.size
    for index, squares in openings {
      (least, most) = model.load_between(tiles, squares, people)
      expect least <= loads[index] <= most
    }
  }
}

test "whatever the counts, each person is at one exit or trapped, in every run" (seed: u64) {
  source = with_counts(generated_plan(seed), seed)
  site = building.survey(source)
  entered = source.counts.sum(count => Int(count.people))
  everyone = entered + site.rooms.filter(room => not room.is_counted).sum(room => room.area_holds)
  for blocked in [none] + List.filled_by(site.exits.size, exit => some(exit)) {
    run = run_of(site, blocked)
    expect run.headcount.at_exits.sum() + run.headcount.trapped.size == everyone
  }
}

test "a room whose count is 0 has no walk to judge" {
  var source = plan_of(drawn("ssE"))
  expect source.set_count([0, 1], 0)
  site = building.survey(source)
  expect run_of(site, none).readings(site).map(it => it.place) == [:exit(0)]
}
