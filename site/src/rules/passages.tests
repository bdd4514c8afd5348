import ./building
import ./floor { Tile }
import ./grid { Row, Scale }
import ./helpers/drafting { Patch, drawn, plan_of, walled_plan }
import ./helpers/generators { Few, Hole, divided_with_hole, generated_plan, jumbled, pillared_plan }
import ./helpers/geometry { Turn, numbers, turned }
import ./model { Span }
import ./plan { Plan }

fn passages_of(floor: Floor, limit: Int) -> List<Passage> {
  site = building.survey(plan_of(floor))
  find(site, routes.find(floor), limit)
}

fn over(picture: Str, limit: Int) -> List<(Place, Int)> {
  found = passages_of(drawn(picture), limit).filter(passage => passage.dependents > limit)
  found.map(passage => (passage.place, passage.dependents))
}

test "a room with one door depends on it, and one with two doesn't" {
  one_door = """
    ssss#....E
    ssssD....#
    ssss#....#
    ssss#....E
    """
  expect over(one_door, 15) == [(:door(0), 16)]
  expect over(one_door, 16) == []
  expect over(one_door.replace("ssss#....E", "ssssD....E"), 0) == []
}

test "two doors on a dead-end corridor are one way out, which is reported once" {
  picture = """
    ssss#####....E
    ssss#####....#
    ssss#####....#
    ssss#####....#
    D##D#####....#
    .............E
    """
  expect over(picture, 10) == [(:gap(1, [grid.square_at(8, 5)], 1000), 16)]
}

test "a hole in a wall is a passage, even though no door is painted there" {
  picture = """
    ssss#ssssE
    sssssssss#
    ssss#ssss#
    ssss#ssss#
    """
  expect over(picture, 10) == [(:exit(0), 33), (:gap(0, [grid.square_at(4, 1)], 1000), 16)]
}

test "a hole in a slanting wall is a passage, and so is one in a room's corner" {
  slanting = """
    #.......E
    s#......#
    ss#.....#
    sss.....#
    ssss#...#
    sssss#..#
    ssssss#.E
    """
  corner = """
    ssss#...E
    ssss#...#
    ssss#...#
    sss.....#
    ###.....#
    ........#
    ........E
    """
  expect over(slanting, 10).map(found => found.1) == [21]
  expect over(corner, 10).map(found => found.1) == [15]
}

test "a hole is still a passage when a door is painted over part of it" {
  picture = """
    ssss#....E
    ssssD....#
    ssss.....#
    ssss#....E
    """
  expect over(picture, 10).map(found => found.1) == [16]
}

test "a slanting corridor is reported once, with its width from wall to wall" {
  (run, wide, width) = each((1, 4, 2250), (2, 4, 2850), (3, 4, 3000), (1, 2, 1000))
  crowd = List.filled(8, Text("#{"s".repeat(40)}#"))
  slant =
    List.filled_by(12, row => "{"#".repeat(2 + row / run)}{".".repeat(wide)}".pad_end(42, '#'))
  lobby = List.filled(8, Text("#{".".repeat(40)}#")) + ["#E{"#".repeat(38)}E#"]
  [(:gap(_, _, found), 320)] = over((crowd + slant + lobby).join("\n"), 10) else panic("one gap")
  expect found == width
}

test "a hole is found between walls that only the paper's edge joins" {
  row = "ssss#{".".repeat(66)}E\n"
  hole = "ssssD{".".repeat(67)}\nssss{".".repeat(68)}\n"
  expect over(row.repeat(23) + hole + row.repeat(23), 100).map(found => found.1) == [4 * 48]
}

test "a corridor to a lone exit isn't reported beside that exit" {
  expect over("sss.....E", 1) == [(:exit(0), 3)]
}

test "people don't depend on a gap just by standing in it" { expect over("EsssE", 0) == [] }

test "people who are trapped anyway depend on nothing" {
  expect over("sss#sE", 0) == [(:exit(0), 1)]
}

test "the dependents of a door or an exit are those whom the route finder strands" (
  dice: [u8; 63],
) {
  floor = jumbled(dice)
  people = building.survey(plan_of(floor)).occupants
  before = routes.find(floor)
  for passage in passages_of(floor, 1).filter(it => it.place is not :gap(_, _, _)) {
    after = routes.find(floor.walled_off(passage.squares))
    others = people.filter(it => not passage.squares.has(it.square))
    expect passage.dependents
      == others.count(it => before.at(it.square) is not none and after.at(it.square) is none)
  }
}

// Two crowds of 5 by 5 have a wall between them, with a hole of this many squares in it.
fn gaps_with_hole(squares: Int) -> Int {
  rows = List.filled_by(5, row => "sssss{if row < squares { "s" } else { "#" }}sssssE")
  over(rows.join("\n"), 10).count(found => found.0 is :gap(_, _, _))
}

test "a gap of 3 m is a passage, and one of 4 m isn't" {
  expect gaps_with_hole(3) == 1 and gaps_with_hole(4) == 0
}

test "3 m is the widest passage at every scale" (scale: Scale) {
  widest = 3000 / scale.millimeters
  for hole in [widest, widest + 1] {
    rows =
      List.filled_by(15, row => "sssssssssssss{if row < hole { "." } else { "#" }}.............E")
    site = building.survey(Plan { floor: drawn(rows.join("\n")), scale })
    found =
      find(site, routes.find(site.floor), 10).filter(passage => passage.place is :gap(_, _, _))
    expect found.map(passage => Int(passage.squares.size))
      == if hole == widest { [hole] } else { [] }
  }
}

test "a crowd's one way out is reported once if it's at most 3 m wide, whatever its angle" (
  seed: u64,
  has_door: Hole,
  scale: Scale,
) {
  (source, width) = divided_with_hole(seed, has_door, scale)
  site = building.survey(source)
  found = find(site, routes.find(site.floor), site.occupants.size * 3 / 4).filter(passage => {
    site.occupants.all(it => passage.cut_off.has(it.square) or passage.squares.has(it.square))
  })

  expect found.size == if width <= 3000 or not has_door.has(false) { 1 } else { 0 }
}

// Each gap that's reported runs from wall to wall, and has just the people who must cross it. No
// gap that too many must cross goes unspoken for.
fn expect_as_the_model(source: Plan, limit: Int) {
  site = building.survey(source)
  people = site.occupants.map(person => Int(person.square))
  crossings = model.crossings(model.tiles_of(site.floor), source.scale.millimeters)
  found = find(site, routes.find(site.floor), limit)
  for passage in found {
    behind = people.filter(it => passage.cut_off.has(Square(it)))
    expect passage.dependents == behind.size
    :gap(room, squares, width) = passage.place else {
      expect behind == model.stranded(site.floor, numbers(passage.squares), people)
      continue
    }

    first = squares.first_where(square => site.floor.at(square) != :door) else panic("no floor")
    expect squares == passage.squares and site.rooms[room].squares.has(first)
    expect width <= 3000 and behind.size > limit
    expect crossings.any(gap => {
      gap.span == Span { squares: numbers(squares), width }
        and behind == people.filter(it => gap.behind.has(it))
    })
  }

  for gap in crossings {
    behind = people.filter(it => gap.behind.has(it))
    if behind.size > limit {
      expect found.any(passage => behind.all(it => passage.cut_off.has(Square(it))))
    }
  }
}

test "the passages among rooms are those of a slow model" (seed: u64) {
  source = generated_plan(seed)
  expect_as_the_model(source, source.limits.dependence)
}

test "the passages among pillars are those of a slow model" (seed: u64) {
  expect_as_the_model(pillared_plan(seed), 2)
}

test "the passages among jumbled tiles are those of a slow model" (dice: [u8; 63]) {
  expect_as_the_model(plan_of(jumbled(dice)), 2)
}

// `along` is how far it is from the corridor's west end.
data Doorway { along: Few, is_double: Bool, is_exit: Bool }

test "nobody must cross a corridor that leads out both ways, wherever doors and exits open on it" (
  wide: Few,
  above: List<Doorway>,
  below: List<Doorway>,
  scale: Scale,
  turn: Turn,
) {
  var patches: List<Patch> = [
    Patch { tile: :room(:standing), from: (4, 2), to: (17, 14) },
    Patch { tile: :room(:standing), from: (4, 16), to: (17, 15 + wide) },
    Patch { tile: :room(:standing), from: (4, 17 + wide), to: (17, 29 + wide) },
    Patch { tile: :exit, from: (3, 16), to: (3, 15 + wide) },
    Patch { tile: :exit, from: (18, 16), to: (18, 15 + wide) },
  ]

  for (row, doorways) in [(15, above), (16 + wide, below)] {
    for it in doorways {
      tile: Tile = if it.is_exit { :exit } else { :door }
      patches.push(Patch {
        tile,
        from: (5 + it.along, row),
        to: (5 + it.along + Int(it.is_double), row),
      })
    }
  }

  site = building.survey(turned(Plan { ..walled_plan(patches), scale }, turn))
  corridor =
    List.filled_by(14 * wide, at => turn.of(grid.square_at(4 + at % 14, Row(16 + at / 14))))
  found = all_gaps_over(0, site, routes.find(site.floor)).map(passage => passage.squares)
  expect found.filter(squares => squares.any(square => corridor.has(square))) == []
}

test "a gap is reported from one person over the limit" {
  picture = """
    ssss#....E
    ssss.....#
    ssss#....#
    ssss#....E
    """
  expect over(picture, 15) == [(:gap(1, [grid.square_at(4, 1)], 1000), 16)]
  expect over(picture, 16) == []
}

test "a corridor to a door isn't reported beside that door" {
  picture = """
    ssss####....E
    ssss...D....#
    ssss####....#
    ssss####....E
    """
  expect over(picture, 10) == [(:door(0), 16)]
}

test "a slanting gap that's also a corridor's whole cross section isn't left to a distant exit" {
  // It's between the walls at column 4, row 3 and column 5, row 5. Its one square is all the floor
  // from the first of those to the door.
  picture = """
    ssss#.....
    ssss#.....E
    ssss#.....
    ssss#.....
    ssss......
    ssssD#....
    #####.....
    """
  expect over(picture, 10) == [(:exit(0), 24), (:gap(1, [grid.square_at(4, 4)], 1000), 24)]
}

test "a corridor is marked where most people depend on it, and then where it's narrowest" {
  picture = """
    ssss#####....E
    ssss.........#
    ssss###......#
    ssss#####....E
    """
  expect over(picture, 10) == [(:gap(1, [grid.square_at(6, 1)], 1000), 16)]

  // One more person stands where it's wider, so all 17 only depend on its mouth.
  [(:gap(_, squares, _), 17)] = over(picture.replace("###..", "###s."), 10) else panic("one gap")
  expect squares == [grid.square_at(8, 1), grid.square_at(8, 2)]
}
