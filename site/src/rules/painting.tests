import ./building
import ./helpers/drafting { drawn, plan_of, stroke }
import ./helpers/generators { generated_plan }

fn after(picture: Str, painted: Stroke) -> Text {
  var target = plan_of(drawn(picture))
  apply(edit target, painted)
  target.floor.to_lines().join("\n")
}

test "a room is walled, whichever way it's dragged, and keeps a door that's in its wall" {
  expect after("", stroke(:room, (3, 2), (0, 0), use: :office)) == "####\n#oo#\n####"
  expect after("#\nD\n#", stroke(:room, (0, 0), (2, 2), use: :office)) == "###\nDo#\n###"
  expect stroke(:room, (3, 2), (0, 0)).extent() == (2, 1)
}

test "a wall may slant, and a door or an exit is straight" {
  expect after("", stroke(:wall, (0, 0), (2, 2))) == "#\n #\n  #"
  expect after("", stroke(:door, (0, 0), (2, 1))) == "DDD"
  expect after("", stroke(:exit, (0, 0), (1, 2))) == "E\nE\nE"
}

test "a wall at any angle has no holes" (from: Square, to: Square) {
  squares = grid.line(from, to)
  expect squares.first() == from and squares.last() == to
  for index in 1..squares.size { expect grid.are_touching(squares[index - 1], squares[index]) }
}

test "fill changes a room or a closed space, and nothing else" {
  expect after("ss#s", stroke(:fill, (0, 0), (0, 0), use: :office)) == "oo#s"
  expect after("###\n# #\n###", stroke(:fill, (1, 1), (1, 1), use: :office)) == "###\n#o#\n###"
  expect after("###\n#\n###", stroke(:fill, (1, 1), (1, 1), use: :office)) == "###\n#\n###"
  expect after("##", stroke(:fill, (0, 0), (0, 0), use: :office)) == "##"
}

test "a room keeps its name until the last of it is erased" {
  var target = plan_of(drawn("sss"))
  target.name_room([0, 1, 2], "Hall")
  apply(edit target, stroke(:area, (0, 0), (0, 0), use: :office))
  expect building.survey(target).rooms.map(room => room.name) == ["Office", "Hall"]
  apply(edit target, stroke(:fill, (1, 0), (1, 0), use: :office))
  expect building.survey(target).rooms.map(room => room.name) == ["Hall"]
  apply(edit target, stroke(:erase, (0, 0), (2, 0)))
  expect target.room_names == []
}

test "a measured width is forgotten when its opening is repainted, and only then" {
  var target = plan_of(drawn("EE##\nssss"))
  target.set_width([0, 1], 850)
  apply(edit target, stroke(:exit, (3, 0), (3, 0)))
  expect target.widths.size == 1
  apply(edit target, stroke(:exit, (2, 0), (2, 0)))
  expect target.widths == []
}

// A stroke's ends are kept to the corner of the paper that a generated plan is in.
fn in_the_corner(square: Square) -> Square { square_at(square % 15, square / 15 % 10) }

test "no stroke loses an opening's measured width, or hands it to another" (
  seed: u64,
  strokes: [Stroke; 4],
) {
  var target = generated_plan(seed)
  for painted in strokes {
    before = building.survey(target)
    apply(edit target, Stroke {
      ..painted,
      from: in_the_corner(painted.from),
      to: in_the_corner(painted.to),
    })

    now = building.survey(target)
    for (openings, earlier) in [(now.doors, before.doors), (now.exits, before.exits)] {
      for opening in openings {
        expect opening.measured_width
          == earlier.first_where(it => it.squares == opening.squares)?.measured_width
      }
    }
  }
}

test "a door that's painted over an exit doesn't take its measured width" {
  var target = plan_of(drawn("EE##\nssss"))
  target.set_width([0, 1], 850)
  apply(edit target, stroke(:door, (0, 0), (1, 0)))
  expect target.widths == []
}
